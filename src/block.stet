// A block of cubes, packed with a palette of its own.

part proofs/block

import bytes { Bytes }
import ./bit_fields
import ./labels { Label, Labels, rock, swapped }

pub const max_cubes = 32_768

// A line of a palette: a label, and how many of the block's cubes have it.
pub data Tally { label: Label, count: u16 }

pub spec fn cubes_in(palette: [Tally]) -> Int { palette.sum(tally => Int(tally.count)) }

// How many cubes a palette counts for a label, under its own number and its aliases'.
pub spec fn share(palette: [Tally], labels: Labels, label: Label) -> Int {
  palette.sum(tally => if labels.resolve(tally.label) == label { Int(tally.count) } else { 0 })
}

// Whether a palette gives each number as many cubes as have it.
pub spec fn counts_exactly(palette: [Tally], cubes: [Label]) -> Bool {
  every label: Label {
    palette.sum(tally => if tally.label == label { Int(tally.count) } else { 0 })
      == cubes.count(cube => cube == label)
  }
}

// Each cube has an entry in `packed`, which is a position in the palette. The entries are only as
// wide as the palette needs, so they widen as labels multiply, and narrow again as labels go.
pub type Block { pub readonly palette: List<Tally>, packed: List<u8> }
  where 1 <= palette.size <= max_cubes, packed.size >= bit_fields.spare_bytes

pub Block is Bytes { is_saved = true }

// The number that a cube's entry stands for. Code panics on an entry that's past the palette's end.
pub spec fn Block.number_at(self, position: Int) -> Label {
  claim any tally in @palette { tally.label == result }

  @palette[min(Int(bit_fields.number_at(@packed, @width(), position)), @palette.size - 1)].label
}

// The number that's stored for each cube, which may be an alias.
pub spec fn Block.cubes(self) -> [Label] {
  opaque

  claim result.size == cubes_in(@palette)
  claim every i, cube in result { cube == @number_at(i) }

  range_list(0, cubes_in(@palette)).map(position => @number_at(position))
}

// Whether the palette's counts are those of the entries. Every block that's made here is exact. It
// isn't a claim on the type, since each read would then have to count all of the entries.
pub spec fn Block.is_exact(self) -> Bool { counts_exactly(@palette, @cubes()) }

pub fn Block.uniform(label: Label, cube_count: Int) -> Block {
  require 1 <= cube_count <= max_cubes

  claim result.palette is [only] and only.label == label and only.count == cube_count
  claim result.cubes().size == cube_count and every cube in result.cubes() { cube == label }
  claim result.is_exact()

  Block { palette: [Tally { label, count: u16(cube_count) }], packed: bit_fields.pack([], 0) }
}

pub fn Block.pack(cubes: [Label]) -> Block {
  require 1 <= cubes.size <= max_cubes

  claim result.cubes() == cubes
  claim result.is_exact()
  claim every tally in result.palette { cubes.has(tally.label) }

  (palette, entries) = make_palette(cubes)
  Block { packed: bit_fields.pack(entries, bit_fields.width_for(palette.size)), palette }
}

// Returns the cubes' palette, in the order that the labels first appear, and each cube's entry.
fn make_palette(cubes: [Label]) -> (List<Tally>, List<u16>) {
  require cubes.size <= max_cubes
  claim counts_exactly(result.0, cubes)
  claim cubes_in(result.0) == cubes.size
  claim every tally in result.0 { cubes.has(tally.label) }
  claim result.1.size == cubes.size
  claim every i, entry in result.1 { entry < result.0.size and result.0[entry].label == cubes[i] }

  var palette = List<Tally>(), positions = Map<Label, Int>()
  var entries = List.filled(cubes.size, u16(0)), start = 0

  // Neighbors mostly have the same label, so it's looked up once for each run.
  while start < cubes.size {
    invariant every known, at in positions { 0 <= at < palette.size and palette[at].label == known }
    invariant every i in 0..start {
      entries[i] < palette.size and palette[entries[i]].label == cubes[i]
    }

    // The palette counts just the runs that are done.
    invariant counts_exactly(palette, cubes[..start])
    invariant cubes_in(palette) == start

    label = cubes[start]
    var end = start + 1
    while end < cubes.size and cubes[end] == label {
      invariant start < end <= cubes.size and every i in start..end { cubes[i] == label }

      end += 1
    }

    position = positions.get_or_insert(label, palette.size)
    if position == palette.size { palette.push(Tally { label, count: 0 }) }
    palette[position].count += u16(end - start)
    entries[start..end].fill(u16(position))
    start = end
  }

  (palette, entries)
}

pub fn Block.width(self) -> bit_fields.Width { bit_fields.width_for(@palette.size) }
pub fn Block.cube_count(self) -> Int { @palette.sum(tally => Int(tally.count)) }

// Whether the palette counts just this many cubes, and there's an entry for each.
pub fn Block.has_cubes(self, count: Size) -> Bool {
  @cube_count() == count and @packed.size >= bit_fields.packed_size(count, @width())
}

// Such a block isn't stored.
pub fn Block.is_all_rock(self) -> Bool { @palette is [only] and only.label == rock }

// Returns the number that's stored for a cube, which may be an alias.
pub fn Block.stored_at(self, position: Size) -> Label {
  claim result == @number_at(position)

  @palette[bit_fields.get(@packed, @width(), position)].label
}

// Returns each cube's label, with every alias resolved.
pub fn Block.unpack(self, labels: Labels) -> List<Label> {
  claim result.size == @cubes().size
  claim every i, label in result { label == labels.resolve(@cubes()[i]) }

  resolved = @palette.map(tally => labels.resolve(tally.label))
  if resolved is [only] { return List.filled(@cube_count(), only) }

  width = @width()
  List.filled_by(@cube_count(), position => resolved[bit_fields.get(@packed, width, position)])
}

// Returns the block with each alias replaced by its target.
pub fn Block.folded(self, labels: Labels) -> Block {
  // Every cube has the label that it had, and the palette has no alias left.
  claim result.cubes().size == @cubes().size
  claim every i, cube in result.cubes() { cube == labels.resolve(@cubes()[i]) }
  claim every tally in result.palette { not labels.is_alias(tally.label) }
  claim result.is_exact()

  // Every label has the volume that it had.
  claim if @is_exact() {
    every label: Label {
      share(result.palette, labels, label) == share(@palette, labels, label)
    }
  } by {
    prove every label: Label {
      share(result.palette, labels, label) == share(@palette, labels, label)
    } by {
      // Each palette counts its own block's cubes, and those have the same labels.
      share_is_count(self, labels, label)
      share_is_count(result, labels, label)
      same_labels_count_alike(result.cubes(), @cubes(), labels, label)
    }
  }

  if @palette is [only] { return Block.uniform(labels.resolve(only.label), only.count) }
  Block.pack(@unpack(labels))
}

// Returns the block with two numbers traded in its palette. Its entries stay as they are.
pub fn Block.with_swapped(self, a: Label, b: Label) -> Block {
  claim result.is_swap_of(self, a, b)
  claim if @is_exact() { result.is_exact() } by {
    prove every label: Label {
      result.palette.sum(tally => if tally.label == label { Int(tally.count) } else { 0 })
        == result.cubes().count(cube => cube == label)
    } by {
      was = swapped(label, a, b)
      prove result.palette.sum(tally => if tally.label == label { Int(tally.count) } else { 0 })
        == @palette.sum(tally => if tally.label == was { Int(tally.count) } else { 0 })
      prove result.cubes().count(cube => cube == label) == @cubes().count(cube => cube == was)
    }
  }

  palette = @palette.map(tally => Tally { ..tally, label: swapped(tally.label, a, b) })
  Block { palette, packed: @packed }
}

pub spec fn Block.is_swap_of(self, was: Block, a: Label, b: Label) -> Bool {
  @palette.size == was.palette.size
    and (every i, tally in @palette { tally.label == swapped(was.palette[i].label, a, b) })
    and @cubes().size == was.cubes().size
    and every i, cube in @cubes() { cube == swapped(was.cubes()[i], a, b) }
}

// Counts the entries for each line of the palette, without trusting the counts that it has.
// Returns none if an entry is past the palette's end.
pub fn Block.count_entries(self) -> List<Int>? {
  width = @width()
  if width == 0 { return [@cube_count()] }

  var counts = List.filled(@palette.size, 0)
  for position in 0..@cube_count() {
    edit count = counts.get(bit_fields.get(@packed, width, position)) else return none
    count += 1
  }

  counts
}
