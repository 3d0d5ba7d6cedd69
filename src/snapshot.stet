// A store as of its last commit. If that's still in the journal, it's read from there, so reading
// never writes, and works on a full disk.

import io
import ./block { Block }
import ./catalog { Catalog }
import ./files { Damaged, Head }
import ./folder { Folder }
import ./geometry { BlockId }
import ./index { Location }
import ./journal { Journal }
import ./labels { rock }

// A Transaction keeps a snapshot of its own, and changes that one's catalog as it goes.
pub type Snapshot { pub catalog: Catalog, blocks: io.File?, pending: Journal? }

pub fn Snapshot.load(folder: Folder) -> Snapshot {
  blocks: io.File? = folder.open(:blocks) catch io.Error { reason: :missing, .. } { none }
  if Journal.open(folder) is some(pending) {
    return Snapshot { catalog: pending.catalog(), blocks, pending }
  }

  head = Head.load(folder)
  catalog = if files.read_index(folder, head) is some(encoded) {
    files.decode_catalog(head, encoded)
  } else {
    Catalog.new(head.grid, head.labels)
  }

  Snapshot { catalog, blocks, pending: none }
}

pub fn Snapshot.block(self, id: BlockId) -> Block {
  claim if succeeds {
    result.cubes().size == @catalog.grid.block_region(id).cube_count()
  }

  // It's rock if the index doesn't have it, and otherwise was read with the index's checksum.
  claim if succeeds {
    if @catalog.index.locations.get(id) is some(listed) {
      files.read_block(location: listed) returned result
    } else {
      result.is_all_rock()
    }
  }

  cube_count = @catalog.grid.block_region(id).cube_count()
  location = @catalog.index.locations.get(id) else return Block.uniform(rock, cube_count)
  stored = @read_stored(id, location)
  if not stored.has_cubes(cube_count) { fail Damaged.block(id) }
  stored
}

fn Snapshot.read_stored(self, id: BlockId, location: Location) -> Block {
  if @pending is some(pending) and pending.summary.starts.get(id) is some(start) {
    return files.read_block(pending.file, start, id, location)
  }

  some(file) = @blocks else fail Damaged.block(id)
  files.read_block(file, location.extent.start, id, location)
}
