// Where each block is stored, and which blocks each label touches.

import bytes { Bytes }
import ./block { Tally }
import ./geometry { BlockId }
import ./labels { Label, swapped }
import ./space { Extent }

// The checksum is kept here and not in the block, so that a stale block fails it too.
pub data Location { extent: Extent, checksum: u32 }

// `touched` goes by the numbers in the palettes, so an alias has its own blocks until it's folded.
pub type Index {
  pub readonly locations: Map<BlockId, Location> = Map(),
  pub readonly touched: Map<Label, Set<BlockId>> = Map(),
}

pub Index is Bytes { is_saved = true }

pub fn Index.new() -> Index { Index {} }

pub fn Index.touches(self, label: Label, id: BlockId) -> Bool {
  @touched.get(label) is some(ids) and ids.has(id)
}

// How many blocks are stored in a byte of the file.
pub spec fn Index.owners(self, byte: Int) -> Int {
  @locations.entry_list().count(entry => entry.value.extent.has(byte))
}

pub spec fn is_in(byte: Int, location: Location?) -> Bool {
  location is some(stored) and stored.extent.has(byte)
}

pub fn Index.add(edit self, id: BlockId, palette: [Tally], location: Location) {
  claim every label: Label, block: BlockId {
    @touches(label, block)
      == ((old self).touches(label, block) or (block == id and lists(palette, label)))
  }

  claim every label, _ in @touched { (old @touched).has(label) or lists(palette, label) }
  claim every block: BlockId {
    @locations.get(block) == if block == id { some(location) } else { (old @locations).get(block) }
  }

  claim every byte: Int {
    @owners(byte)
      == (old self).owners(byte)
        - Int(is_in(byte, (old @locations).get(id)))
        + Int(location.extent.has(byte))
  }

  @locations[id] = location
  for tally in palette { @touched.get_or_insert(tally.label, Set()).add(id) }
}

pub fn Index.remove(edit self, id: BlockId, palette: [Tally]) {
  claim every label: Label, block: BlockId {
    @touches(label, block)
      == ((old self).touches(label, block) and not (block == id and lists(palette, label)))
  }

  claim every label, _ in @touched { (old @touched).has(label) }
  claim every block: BlockId {
    @locations.get(block) == if block == id { none } else { (old @locations).get(block) }
  }

  claim every byte: Int {
    @owners(byte) == (old self).owners(byte) - Int(is_in(byte, (old @locations).get(id)))
  }

  _ = @locations.swap_remove(id)
  for tally in palette {
    edit ids = @touched.get(tally.label) else continue
    _ = ids.swap_remove(id)
    if ids.is_empty() { _ = @touched.swap_remove(tally.label) }
  }
}

// Gives each of two numbers the other's blocks.
pub fn Index.swap(edit self, a: Label, b: Label) {
  claim every label: Label, id: BlockId {
    @touches(label, id) == (old self).touches(swapped(label, a, b), id)
  }

  claim every label, _ in @touched { (old @touched).has(swapped(label, a, b)) }
  claim identical(@locations, old @locations)

  of_a = @touched.swap_remove(a)
  of_b = @touched.swap_remove(b)
  if take of_a is some(ids) { @touched[b] = ids }
  if take of_b is some(ids) { @touched[a] = ids }
}

pub spec fn lists(palette: [Tally], label: Label) -> Bool {
  any tally in palette { tally.label == label }
}

pub fn Index.extents(self) -> List<Extent> {
  claim every byte: Int { result.count(extent => extent.has(byte)) == @owners(byte) }

  @locations.map((_, location) => location.extent)
}

// Returns the size that the file of blocks needs.
pub fn Index.end(self) -> Size {
  claim every _, location in @locations { location.extent.end() <= result }

  @extents().map(extent => extent.end()).max() else 0
}
