// Counts every cube afresh, and compares the result with all that the store keeps about them.

import ./block { Block }
import ./catalog { Catalog }
import ./geometry { BlockId }
import ./labels { Label, rock }
import ./snapshot { Snapshot }

pub type Mismatch = palette(BlockId) | index(Label) | volume(Label) | overlap

pub Mismatch is Shown {
  fn text(self) -> LogLine {
    match self {
      :palette(id) => "the palette of block {id} doesn't match its cubes"
      :index(label) => "the index has the wrong blocks for label {label}"
      :volume(label) => "the volume of label {label} isn't its number of cubes"
      :overlap => "two blocks share bytes"
    }
  }
}

// Returns a line that describes the store, or fails at the first thing that's wrong with it.
pub fn audit(snapshot: Snapshot) -> Text {
  catalog = snapshot.catalog
  var census = Census {}
  for id, _ in catalog.index.locations {
    census.add(id, snapshot.block(id), catalog.grid.block_region(id).cube_count())
  }

  census.compare(catalog)

  grid = catalog.grid
  size = catalog.index.extents().sum(extent => extent.size)
  "ok: {grid.x} x {grid.y} x {grid.z} cubes, with {catalog.index.locations.size} of "
    + "{grid.block_count()} blocks stored in {size} bytes"
}

// What was found in the blocks, by the numbers that they hold.
type Census { cubes: Map<Label, Int> = Map(), touched: Map<Label, Set<BlockId>> = Map() }

fn Census.add(edit self, id: BlockId, block: Block, cube_count: Int) {
  if block.cube_count() != cube_count { fail Mismatch.palette(id) }
  counts = block.count_entries() else fail Mismatch.palette(id)
  for position, count in counts {
    tally = block.palette[position]
    if count != tally.count or count == 0 { fail Mismatch.palette(id) }
    @cubes.get_or_insert(tally.label, 0) += count
    @touched.get_or_insert(tally.label, Set()).add(id)
  }
}

fn Census.compare(self, catalog: Catalog) {
  for label in @touched.keys() + catalog.index.touched.keys() {
    if @touched.get(label) != catalog.index.touched.get(label) { fail Mismatch.index(label) }
  }

  var volumes = List.filled(catalog.labels.slots.size, 0)
  volumes[rock] = catalog.grid.region().cube_count() - @cubes.values().sum()
  for stored, count in @cubes { volumes[catalog.labels.resolve(stored)] += count }
  for label, volume in volumes {
    if volume != catalog.labels.volume(label) { fail Mismatch.volume(u32(label)) }
  }

  extents = catalog.index.extents().sorted_by(extent => extent.start)
  for i in 1..extents.size {
    if extents[i - 1].end() > extents[i].start { fail Mismatch.overlap }
  }
}
