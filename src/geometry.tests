type Small = Int where 1 <= it <= 7

fn cube_at(point: Point) -> Region {
  Region {
    x: Span { first: point.x, last: point.x },
    y: Span { first: point.y, last: point.y },
    z: Span { first: point.z, last: point.z },
  }
}

test "each cube has a place of its own in one block" (x: Small, y: Small, z: Small, side: Small) {
  grid = Grid { x, y, z, block_side: side }
  var places = Set<(Int, Int)>()
  for i in 0..x * y * z {
    point = Point { x: i % x, y: i / x % y, z: i / x / y }
    [id] = grid.blocks_in(cube_at(point)) else panic("a cube is in one block")
    region = grid.block_region(id)
    expect region.has(point) and region.position_of(point) < region.cube_count()
    places.add((id, region.position_of(point)))
  }

  expect places.size == x * y * z
  expect grid.blocks_in(grid.region()).sum(id => grid.block_region(id).cube_count()) == x * y * z
}

test "the largest grid's last cube is in its last block" {
  grid = Grid { x: max_side, y: max_side, z: max_side, block_side: each(1, 7, 32) }
  corner = Point { x: max_side - 1, y: max_side - 1, z: max_side - 1 }
  expect grid.blocks_in(cube_at(corner)) == [grid.block_count() - 1]
  expect grid.block_region(grid.block_count() - 1).has(corner)
}

test "a region outside the grid has no blocks" {
  grid = Grid { x: 3, y: 3, z: 3, block_side: 2 }
  expect grid.blocks_in(cube_at(Point { x: 3, y: 0, z: 0 })).is_empty()
}
