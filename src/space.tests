type BlockSize = Int where 1 <= it <= 12

test "a block stays put, fills a gap or goes at the end" {
  first = Extent { start: 0, size: 4 }
  var space = FreeSpace.around([Extent { start: 10, size: 5 }, first]) else panic("they're apart")
  expect space.place(3, first) == Extent { start: 0, size: 3 }
  expect space.place(7, none) == Extent { start: 15, size: 7 }
  expect space.place(4, none) == Extent { start: 4, size: 4 }
  expect space.place(2, none) == Extent { start: 8, size: 2 }
  expect space.place(1, none) == Extent { start: 22, size: 1 }
}

test "extents may touch, but not overlap" {
  first = Extent { start: 2, size: 4 }
  expect FreeSpace.around([Extent { start: 6, size: 1 }, first]) is not none
  expect FreeSpace.around([Extent { start: each(1, 2, 5), size: 2 }, first]) is none
}

// Each edit gives a new size to the first few blocks, or removes them.
test "no two blocks ever share a byte" (edits: List<List<BlockSize?>>) {
  var placed = Map<Int, Extent>()
  for sizes in edits {
    var space = FreeSpace.around(placed.values()) else panic("two blocks overlap")
    for block, wanted in sizes {
      was = placed.swap_remove(block)
      if wanted is some(size) { placed[block] = space.place(size, was) }
    }

    var owned = Set<Int>()
    for _, extent in placed {
      owned.extend(List.filled_by(extent.size, i => extent.start + i))
    }

    expect owned.size == placed.values().sum(extent => extent.size)
  }
}
