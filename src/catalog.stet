// All that a store knows without reading a block. It keeps the labels and the index in step.

import ./block { Block, Tally, cubes_in, share }
import ./geometry { BlockId, Grid, Point, Region }
import ./index { Index, Location, is_in }
import ./labels { Label, Labels, Name, is_swap, rock, same_numbers, volumes_follow }
import ./scan {
  Scan, new_block_is_counted, same_meanings_count_alike, swap_is_counted, swap_is_listed,
}

pub type Catalog { pub readonly grid: Grid, pub readonly labels: Labels, pub readonly index: Index }
  // A number that a palette mentions isn't free, so it can't be given to a new label.
  claim every label, _ in @index.touched { @labels.is_taken(label) }

  // No edit makes or loses a cube.
  claim @labels.total() == @grid.x * @grid.y * @grid.z

// Whether all of the volumes and the index are true of a scan.
pub spec fn Catalog.describes(self, scan: Scan) -> Bool {
  scan.is_counted_by(@labels) and scan.is_listed_by(@index)
}

// Returns the catalog of a store that has no blocks yet.
pub fn Catalog.new(grid: Grid, take labels: Labels) -> Catalog {
  proved require labels.total() == grid.x * grid.y * grid.z

  claim every scan: Scan {
    if scan.is_all_rock(labels.total()) and scan.is_counted_by(labels) { result.describes(scan) }
  }

  Catalog { grid, labels, index: Index.new() }
}

// Returns none if the index has a number that the labels don't, or a block that the grid doesn't.
pub fn Catalog.of(grid: Grid, take labels: Labels, take index: Index) -> Catalog? {
  proved require labels.total() == grid.x * grid.y * grid.z

  block_count = grid.block_count()
  if index.locations.any((id, _) => id >= block_count) { return none }
  if index.touched.all((label, ids) => labels.is_taken(label) and ids.all(id => id < block_count)) {
    Catalog { grid, labels, index }
  } else {
    none
  }
}

// Returns the stored blocks that mention a chosen number, in order. A block that's all rock isn't
// stored.
pub fn Catalog.blocks_mentioning(self, is_chosen: pure fn(Label) -> Bool) -> List<BlockId> {
  claim every label: Label, id: BlockId {
    if is_chosen(label) and @index.touches(label, id) { result.has(id) }
  }

  var found = Set<BlockId>()
  for label, ids in @index.touched {
    invariant every done: Label, id: BlockId {
      if not _rest.has(done) and is_chosen(done) and @index.touches(done, id) { found.has(id) }
    }

    if is_chosen(label) { found.add_all(ids) }
  }

  found.keys().sorted()
}

// Whether the index lists a block for a label or one of its aliases. Rock may be in any block.
pub spec fn Catalog.may_have(self, id: BlockId, label: Label) -> Bool {
  label == rock or any stored: Label {
    @index.touches(stored, id) and @labels.resolve(stored) == label
  }
}

// Returns the blocks that may have cubes of a label, under its own number or an alias's. It may
// leave out those that are outside the region.
pub fn Catalog.blocks_of(self, label: Label, region: Region) -> List<BlockId> {
  claim if label != rock {
    every stored: Label, id: BlockId {
      if @index.touches(stored, id) and @labels.resolve(stored) == label { result.has(id) }
    }
  }

  // So it misses none of the label's cubes.
  claim every scan: Scan, id: BlockId {
    if label != rock
        and @describes(scan)
        and scan.blocks.get(id) is some(block)
        and any cube in block.cubes() { @labels.resolve(cube) == label } {
      result.has(id)
    }
  }

  // Rock may be anywhere, since a block that's all rock isn't in the index.
  claim if label == rock {
    every point: Point {
      if @grid.region().has(point) and region.has(point) {
        any id in result { id == @grid.block_of(point) }
      }
    }
  }

  if label == rock { return @grid.blocks_in(region) }
  @blocks_mentioning(stored => @labels.resolve(stored) == label)
}

// Accounts for a block that has changed. It has no location if it's now all rock.
pub fn Catalog.replace(edit self, id: BlockId, before: Block, after: Block, location: Location?) {
  require after.palette.all(tally => @labels.is_taken(tally.label))
  require after.cube_count() == before.cube_count()
  proved require after.is_exact() and (location is none) == after.is_all_rock()

  // The volumes and the index stay exact.
  claim every scan: Scan {
    if (old self).describes(scan) and scan.blocks.get(id) == before {
      @describes(scan.with_block(id, after))
    }
  } by {
    new_block_is_counted(scan, old @labels, @labels, id, after)
  }

  claim every label: Label {
    @labels.volume(label)
      == (old @labels).volume(label)
        - share(before.palette, old @labels, label)
        + share(after.palette, old @labels, label)
  }

  claim same_numbers(@labels, old @labels)

  // The index has every number in the new palette, and loses nothing about other blocks.
  claim if location is not none {
    every tally in after.palette { @index.touches(tally.label, id) }
  }

  claim every label: Label, other: BlockId {
    other == id or @index.touches(label, other) == (old @index).touches(label, other)
  }

  claim every byte: Int {
    @index.owners(byte)
      == (old @index).owners(byte)
        - Int(is_in(byte, (old @index).locations.get(id)))
        + Int(is_in(byte, location))
  }

  recount(edit @labels, before.palette, after.palette)
  @index.remove(id, before.palette)
  if location is some(stored) { @index.add(id, after.palette, stored) }
}

fn recount(edit labels: Labels, before: [Tally], after: [Tally]) {
  claim same_numbers(labels, old labels)
  claim labels.total() == (old labels).total() - cubes_in(before) + cubes_in(after)
  claim every label: Label {
    labels.volume(label)
      == (old labels).volume(label)
        - share(before, old labels, label)
        + share(after, old labels, label)
  }

  for at, tally in before {
    invariant labels.total() == (old labels).total() - cubes_in(before[..at])
    invariant same_numbers(labels, old labels)
    invariant every label: Label {
      labels.volume(label) == (old labels).volume(label) - share(before[..at], old labels, label)
    }

    labels.add_cubes(tally.label, -Int(tally.count))
  }

  for at, tally in after {
    invariant labels.total() == (old labels).total() - cubes_in(before) + cubes_in(after[..at])
    invariant same_numbers(labels, old labels)

    labels.add_cubes(tally.label, tally.count)
  }
}

// Gives a label a number. From here on, the catalog describes each block with the two numbers
// swapped in its palette.
pub fn Catalog.renumber(edit self, label: Label, number: Label) {
  claim succeeds == (old @labels).can_renumber(label, number)
  claim if succeeds { is_swap(old @labels, @labels, label, number) }
  claim if succeeds { volumes_follow(old @labels, @labels, label, number) }

  // The volumes and the index stay exact.
  claim every scan: Scan, next: Scan {
    if succeeds and (old self).describes(scan) and next.is_swap_of(scan, label, number) {
      @describes(next)
    }
  } by {
    swap_is_counted(scan, next, old @labels, @labels, label, number)
    swap_is_listed(scan, next, old @index, @index, label, number)
  }

  @labels.renumber(label, number)
  @index.swap(label, number)
}

// Frees the number of each alias that no palette mentions any more.
pub fn Catalog.release_aliases(edit self) {
  claim every label: Label { @labels.volume(label) == (old @labels).volume(label) }
  claim every label, _ in @index.touched { @labels.resolve(label) == (old @labels).resolve(label) }
  claim every label: Label { not @labels.is_alias(label) or @index.touched.has(label) }
  claim every scan: Scan {
    if (old self).describes(scan) { @describes(scan) }
  } by {
    same_meanings_count_alike(scan, old @labels, @labels)
  }

  for number in 0..@labels.slots.size {
    invariant every kept, _ in @index.touched { @labels.is_taken(kept) }

    label = u32(number)
    if @labels.is_alias(label) and not @index.touched.has(label) { @labels.release(label) }
  }
}

pub fn Catalog.add_label(edit self, name: Name) -> Label {
  claim every id: BlockId { not @index.touches(result, id) }
  claim every label: Label { @labels.resolve(label) == (old @labels).resolve(label) }
  claim every scan: Scan {
    if (old self).describes(scan) { @describes(scan) and not scan.mentions(result) }
  }

  @labels.add([name])[0]
}

// Adding many labels one at a time would search the table again for each.
pub fn Catalog.add_labels(edit self, names: [Name]) -> List<Label> {
  claim every scan: Scan {
    if (old self).describes(scan) {
      @describes(scan) and every label in result { not scan.mentions(label) }
    }
  }

  @labels.add(names)
}
