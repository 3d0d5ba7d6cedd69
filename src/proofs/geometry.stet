// The arithmetic that shows why positions and block numbers are unique.

part of geometry

proof fn digits_are_unique(base: Int, high_a: Int, low_a: Int, high_b: Int, low_b: Int) {
  require 0 <= low_a < base, 0 <= low_b < base
  claim if high_a * base + low_a == high_b * base + low_b { high_a == high_b and low_a == low_b }
}

proof fn steps_of_point(grid: Grid, point: Point) {
  claim if grid.region().has(point) {
    point.x / grid.block_side < grid.blocks_along(grid.x)
      and point.y / grid.block_side < grid.blocks_along(grid.y)
      and point.z / grid.block_side < grid.blocks_along(grid.z)
  }
}

proof fn steps_of_block(grid: Grid, id: BlockId, x: Int, y: Int, z: Int) {
  spec across = grid.blocks_along(grid.x)
  spec down = grid.blocks_along(grid.y)
  claim if 0 <= x < across and 0 <= y < down and 0 <= z {
    (grid.block_at(x, y, z) == id)
      == (x == id % across and y == id / across % down and z == id / across / down)
  }
}

spec fn Grid.is_listed(self, step: Point, ids: [BlockId]) -> Bool {
  any id in ids { id == @block_at(step.x, step.y, step.z) }
}
