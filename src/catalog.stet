// All that a store knows without reading a block. It keeps the labels and the index in step.

import ./block { Block }
import ./geometry { BlockId, Grid }
import ./index { Index, Location }
import ./labels { Label, Labels, Name, rock }

pub type Catalog { pub readonly grid: Grid, pub readonly labels: Labels, pub readonly index: Index }
  // A number that a palette mentions isn't free, so it can't be given to a new label.
  claim every label, _ in @index.touched { @labels.is_taken(label) }

// Returns the catalog of a store that has no blocks yet.
pub fn Catalog.new(grid: Grid, take labels: Labels) -> Catalog {
  Catalog { grid, labels, index: Index.new() }
}

// Returns none if the index has a number that the labels don't.
pub fn Catalog.of(grid: Grid, take labels: Labels, take index: Index) -> Catalog? {
  if index.touched.all((label, _) => labels.is_taken(label)) {
    Catalog { grid, labels, index }
  } else {
    none
  }
}

// Returns the stored blocks that mention a chosen number, in order. A block that's all rock isn't
// stored.
pub fn Catalog.blocks_mentioning(self, is_chosen: fn(Label) -> Bool) -> List<BlockId> {
  var found = Set<BlockId>()
  for label, ids in @index.touched {
    if is_chosen(label) { found.add_all(ids) }
  }

  found.keys().sorted()
}

// Returns the blocks that may have cubes of a label, under its own number or an alias's.
pub fn Catalog.blocks_of(self, label: Label) -> List<BlockId> {
  if label == rock { return @grid.blocks_in(@grid.region()) }
  @blocks_mentioning(stored => @labels.resolve(stored) == label)
}

// Accounts for a block that has changed. It has no location if it's now all rock.
pub fn Catalog.replace(edit self, id: BlockId, before: Block, after: Block, location: Location?) {
  require after.palette.all(tally => @labels.is_taken(tally.label))

  for tally in before.palette { @labels.add_cubes(tally.label, -Int(tally.count)) }
  for tally in after.palette { @labels.add_cubes(tally.label, tally.count) }
  @index.remove(id, before.palette)
  if location is some(stored) { @index.add(id, after.palette, stored) }
}

// Frees the number of each alias that no palette mentions any more.
pub fn Catalog.release_aliases(edit self) {
  for number in 0..@labels.slots.size {
    label = u32(number)
    if @labels.is_alias(label) and not @index.touched.has(label) { @labels.release(label) }
  }
}

pub fn Catalog.add_label(edit self, name: Name) -> Label {
  claim every id: BlockId { not @index.touches(result, id) }

  @labels.add([name])[0]
}
