// The formats of a store's files:
//
//   labels   a Head, and then its checksum
//   index    an Index, whose checksum is in the Head
//   blocks   the Blocks, whose extents and checksums are in the Index
//
// So a file that was restored from another backup than the others fails a checksum too.

import bytes { Bytes }
import crc
import io
import ./block { Block }
import ./catalog { Catalog }
import ./folder { Folder }
import ./geometry { BlockId, Grid }
import ./index { Index, Location }
import ./labels { Labels }

// This is all that adding and merging labels have to write. A store has no index until its blocks
// are first edited.
pub type Head {
  pub readonly grid: Grid,
  pub readonly labels: Labels,
  pub readonly index_checksum: u32? = none,
}
  // The volumes add up to the grid's cubes. A file in which they don't is damaged.
  claim @labels.total() == @grid.x * @grid.y * @grid.z

pub Head is Bytes { is_saved = true }

// Returns the head of a store that's all rock.
pub fn Head.new(grid: Grid) -> Head {
  Head { grid, labels: Labels.new(grid.region().cube_count()) }
}

pub fn Head.of(catalog: Catalog, encoded_index: [u8]) -> Head {
  Head { grid: catalog.grid, labels: catalog.labels, index_checksum: checksum(encoded_index) }
}

pub fn Head.change_labels<T: Owned, E>(edit self, change: fn(edit Labels) -> T fails E) -> T {
  change(edit @labels)
}

pub type Damaged = labels | index | journal | stray_journal | blocks | block(BlockId)

pub Damaged is Shown {
  fn text(self) -> LogLine {
    match self {
      :labels => "the file of labels is damaged"
      :index => "the index is damaged"
      :journal => "the journal is damaged"
      :stray_journal => "the journal and the labels are from different times"
      :blocks => "the file of blocks is damaged"
      :block(id) => "block {id} is damaged"
    }
  }
}

pub fn checksum(contents: [u8]) -> u32 { crc.crc32c(0, contents) }

// Returns the contents followed by their checksum.
pub fn seal(take contents: List<u8>) -> List<u8> {
  contents.put_le32(checksum(contents))
  contents
}

pub fn unseal(sealed: [u8]) -> [u8]? {
  contents = try sealed.slice(0, sealed.size - 4)
  if sealed.le32(contents.size) == checksum(contents) { contents } else { none }
}

pub fn Head.encode(self) -> List<u8> { seal(bytes.encode(self)) }

pub fn Head.decode(sealed: [u8]) -> Head {
  contents = unseal(sealed) else fail Damaged.labels
  bytes.try_decode<Head>(contents) else fail Damaged.labels
}

pub fn Head.load(folder: Folder) -> Head { Head.decode(folder.read(:labels)) }

// Returns none if the store's blocks have never been edited.
pub fn read_index(folder: Folder, head: Head) -> List<u8>? {
  if head.index_checksum is none and not folder.has(:index) { return none }
  folder.read(:index)
}

// Fails unless these labels and this index were saved together.
pub fn Head.check_index(self, encoded_index: [u8]) {
  if @index_checksum != checksum(encoded_index) { fail Damaged.index }
}

pub fn decode_catalog(head: Head, encoded_index: [u8]) -> Catalog {
  head.check_index(encoded_index)
  index = bytes.try_decode<Index>(encoded_index) else fail Damaged.index
  Catalog.of(head.grid, head.labels, index) else fail Damaged.index
}

// Fails if the file of blocks is lost or cut short. An edit would fill that part with zeros, and
// the real file would no longer fit the index.
pub fn check_blocks_reach(folder: Folder, end: Size) {
  if (folder.size_of(:blocks) else 0) < end { fail Damaged.blocks }
}

// Reads a block's bytes, which begin at `start` in the journal or in the file of blocks.
pub fn read_encoded_block(file: io.File, start: Size, id: BlockId, location: Location) -> List<u8> {
  claim if succeeds { checksum(result) == location.checksum }

  encoded = file.read_exact(start, location.extent.size) else fail Damaged.block(id)
  if checksum(encoded) != location.checksum { fail Damaged.block(id) }
  encoded
}

pub fn read_block(file: io.File, start: Size, id: BlockId, location: Location) -> Block {
  encoded = read_encoded_block(file, start, id, location)
  bytes.try_decode<Block>(encoded) else fail Damaged.block(id)
}
