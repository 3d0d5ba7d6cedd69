import ./space { Extent }

const somewhere = Location { extent: Extent { start: 0, size: 1 }, checksum: 0 }

// Returns two blocks of two cubes, which hold the labels 1, 2 and 2, 0. Label 2 is an alias of 1.
fn after_a_merge() -> Catalog {
  var catalog = Catalog.new(Grid { x: 4, y: 1, z: 1, block_side: 2 }, Labels.new(4))
  _ = catalog.labels.add(["skull", "jaw"])
  catalog.replace(0, Block.uniform(rock, 2), Block.pack([1, 2]), somewhere)
  catalog.replace(1, Block.uniform(rock, 2), Block.pack([2, 0]), somewhere)
  catalog.labels.merge(2, 1)
  catalog
}

test "the index lists the blocks that each number touches" {
  catalog = after_a_merge()
  expect catalog.blocks_mentioning(label => label == 1) == [0]
  expect catalog.blocks_mentioning(label => catalog.labels.resolve(label) == 1) == [0, 1]
}

test "an alias's cubes are taken from its target's volume" {
  var catalog = after_a_merge()
  expect catalog.labels.volume(1) == 3 and catalog.labels.volume(rock) == 1
  catalog.replace(1, Block.pack([2, 0]), Block.uniform(rock, 2), none)
  expect catalog.labels.volume(1) == 2 and catalog.labels.volume(rock) == 2
  expect catalog.index.locations.keys() == [0]
}

test "an alias's number is held until its last block is rewritten" {
  var catalog = after_a_merge()
  catalog.replace(0, Block.pack([1, 2]), Block.pack([1, 1]), somewhere)
  catalog.release_aliases()
  expect catalog.add_label("rib") == 3

  catalog.replace(1, Block.pack([2, 0]), Block.pack([1, 0]), somewhere)
  catalog.release_aliases()
  expect catalog.add_label("claw") == 2
}

test "a renumber moves a label's blocks in the index, and frees its old number" {
  var catalog = after_a_merge()
  catalog.renumber(1, 300)
  expect catalog.blocks_mentioning(label => label == 300) == [0]
  expect not catalog.index.touched.has(1) and catalog.add_label("rib") == 1
}

test "an alias that gives up its number holds the label's old one until it's folded" {
  var catalog = after_a_merge()
  catalog.renumber(1, 2)
  catalog.release_aliases()
  expect catalog.blocks_mentioning(label => label == 2) == [0]
  expect catalog.blocks_mentioning(label => label == 1) == [0, 1]
  expect catalog.add_label("rib") == 3
}

test "an index that mentions a free number is refused" {
  catalog = after_a_merge()
  expect Catalog.of(catalog.grid, Labels.new(4), catalog.index) is none
}

test "an index that has a block outside the grid is refused" {
  catalog = after_a_merge()
  var index = copy catalog.index
  index.add(2, Block.uniform(1, 2).palette.first_items(each(0, 1)), somewhere)
  if index.touches(1, 2) { index.remove(2, []) }
  expect Catalog.of(catalog.grid, catalog.labels, index) is none
}
