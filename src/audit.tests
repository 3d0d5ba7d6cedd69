import bytes { Bytes }
import io
import system { FakeDisk }
import ./block { Tally }
import ./files { Head }
import ./folder { Folder }
import ./geometry { Grid }
import ./index { Index, Location }
import ./labels { Labels }
import ./space { Extent }
import ./store

// Returns the catalog of a store whose two blocks each hold the labels 1 and 0.
fn catalog_with(second_start: Size) -> Catalog {
  var catalog = Catalog.new(Grid { x: 4, y: 1, z: 1, block_side: 2 }, Labels.new(4))
  label = catalog.add_label("skull")
  for id, start in [0, second_start] {
    location = Location { extent: Extent { start, size: 10 }, checksum: 0 }
    catalog.replace(id, Block.uniform(rock, 2), Block.pack([label, rock]), location)
  }

  catalog
}

fn census_of(first: [Label], second: [Label]) -> Census {
  var census = Census {}
  census.add(0, Block.pack(first), 2)
  census.add(1, Block.pack(second), 2)
  census
}

test "each kind of mismatch is found" {
  expect census_of([1, 0], [0, 1]).compare(catalog_with(10)) succeeds
  expect census_of([1, 0], [0, 1]).compare(catalog_with(9)) fails :overlap
  expect census_of([1, 0], [1, 1]).compare(catalog_with(10)) fails :index(0)
  expect census_of([1, 0], [1]) fails :palette(1)

  good = catalog_with(10)
  var labels = copy good.labels
  labels.add_cubes(1, -1)
  labels.add_cubes(labels.add(["jaw"])[0], 1)
  miscounted = Catalog.of(good.grid, labels, good.index) else panic("no number was freed")
  expect census_of([1, 0], [0, 1]).compare(miscounted) fails :volume(1)
}

// This is written just as a Block is, but may have any counts.
data Forged { palette: List<Tally>, packed: List<u8> }

Forged is Bytes

fn Forged.block(self) -> Block? { bytes.try_decode<Block>(bytes.encode(self)) }

// Returns a block of four cubes, with a bit of `entries` for each.
fn forged_block(rock_count: u16, skull_count: u16, entries: u8) -> Block {
  palette = [Tally { label: 0, count: rock_count }, Tally { label: 1, count: skull_count }]
  Forged { palette, packed: [entries, 0, 0, 0] }.block() else panic("it has a block's layout")
}

fn store_with(block: Block) {
  store.create("scan", Grid { x: 4, y: 1, z: 1, block_side: 4 })
  _ = store.change_labels("scan", (edit labels) => labels.add(["skull", "jaw"]))
  store.edit_blocks("scan", (edit transaction) => transaction.rewrite(0, (_, _) => copy block))
}

fn check_store() {
  store.read("scan", snapshot => { _ = audit(snapshot) })
}

with Fs, Disk, FileInfo, FileControl = FakeDisk.new()

test "a check counts a block's entries, and doesn't trust its palette" {
  (skull_count, entries) = each((u16(1), u8(0b0110)), (2, 0b0111), (0, 0))
  store_with(forged_block(4 - skull_count, skull_count, entries))
  expect check_store() fails Mismatch.palette(0)
}

test "a check finds a wrong volume that has a good checksum" {
  store_with(forged_block(2, 2, 0b0110))
  expect check_store() succeeds

  var head = Head.decode(io.read("scan/labels"))
  head.change_labels((edit labels) => {
    labels.add_cubes(1, -1)
    labels.add_cubes(2, 1)
  })

  io.save("scan/labels", head.encode())
  expect check_store() fails Mismatch.volume(1)
}

// Makes a store of the cubes 0, 1, 2 and 2, and gives it this block instead, with good checksums.
fn plant(forged: Forged) {
  store_with(Block.pack([0, 1, 2, 2]))
  encoded = bytes.encode(forged)
  extent = Extent { start: 0, size: encoded.size }
  var index = Index.new()
  index.add(0, forged.palette, Location { extent, checksum: files.checksum(encoded) })

  head = Head.load(Folder.open_to_read("scan"))
  catalog = Catalog.of(head.grid, head.labels, index) else panic("its numbers are in use")
  io.save("scan/blocks", encoded)
  io.save("scan/index", bytes.encode(index))
  io.save("scan/labels", Head.of(catalog, bytes.encode(index)).encode())
}

fn palette_of(counts: [Int]) -> List<Tally> {
  List.filled_by(counts.size, label => Tally { label: u32(label), count: u16(counts[label]) })
}

test "a check reports an entry that's past the end of its palette" {
  plant(Forged { palette: palette_of([1, 1, 2]), packed: [0b11_10_01_00, 0, 0, 0, 0] })
  expect check_store() fails Mismatch.palette(0)
}

test "a block with too few cubes for its place isn't shown" {
  plant(Forged { palette: palette_of([1, 1]), packed: [0b10, 0, 0, 0] })
  expect store.read("scan", snapshot => { _ = snapshot.block(0) }) fails files.Damaged.block(0)
}

type Count = Int where 0 <= it <= 4
type Counts = List<Count> where 1 <= it.size <= 3
type PackedSize = Int where 4 <= it <= 6

test "any block is either right or reported" (drawn: Counts?, entries: u8, size: PackedSize) {
  counts = drawn else [1, 1, 2]
  plant(Forged { palette: palette_of(counts), packed: List.filled(size, entries) })

  cubes = [0, 2, 4, 6].map(bit => (entries >> bit) & 3)
  if counts.sum() != 4 {
    expect store.read("scan", snapshot => { _ = snapshot.block(0) }) fails files.Damaged.block(0)
  } else if counts == [1, 1, 2] and cubes.sorted() == [0, 1, 2, 2] and size >= 5 {
    expect check_store() succeeds
  } else {
    expect check_store() fails
  }
}
