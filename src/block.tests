type FewLabels = Int where 0 <= it <= 8
type Cubes = List<FewLabels> where 1 <= it.size <= 1000

test "a block gives back its cubes, and counts them" (drawn: Cubes) {
  cubes = drawn.map(label => u32(label))
  block = Block.pack(cubes)
  expect block.unpack(Labels.new(0)) == cubes
  expect block.palette.size == Set.of(cubes).size
  for i, label in cubes { expect block.stored_at(i) == label }
  for tally in block.palette {
    expect tally.count == cubes.count(label => label == tally.label)
  }
}

test "entries widen as labels multiply" {
  for (label_count, width) in [(1, 0), (2, 1), (3, 2), (16, 4), (17, 5), (257, 9), (32_768, 15)] {
    cubes = List.filled_by(max_cubes, i => u32(i % label_count * 1000))
    block = Block.pack(cubes)
    expect block.width() == width and block.packed.size == 4096 * width + 4
    expect block.unpack(Labels.new(0)) == cubes
  }
}

test "a uniform block is what packing would make" {
  cube_count = each(1, 27, max_cubes)
  expect Block.uniform(7, cube_count) == Block.pack(List.filled(cube_count, u32(7)))
}

test "folding resolves aliases, and narrows the entries" {
  var labels = Labels.new(0)
  _ = labels.add(["a", "b"])
  labels.merge(2, 1)
  folded = Block.pack([0, 1, 2, 2]).folded(labels)
  expect folded.palette == [Tally { label: 0, count: 1 }, Tally { label: 1, count: 3 }]
  expect folded.width() == 1
  expect Block.uniform(2, 8).folded(labels) == Block.uniform(1, 8)
}

test "swapping two numbers changes just their cubes" {
  expect Block.pack([0, 1, 2, 2, 3]).with_swapped(1, 2) == Block.pack([0, 2, 1, 1, 3])
  expect Block.pack([0, 1, 2, 2, 3]).with_swapped(2, 300) == Block.pack([0, 1, 300, 300, 3])
}
