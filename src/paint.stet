// Gives a label to every cube in a shape.

import ./block { Block }
import ./catalog { Catalog }
import ./geometry { BlockId, Grid, OutsideGrid, Point, Region, max_side, row_is_contiguous }
import ./labels { Label, Labels, same_numbers }
import ./shapes { Shape }
import ./snapshot { Snapshot }
import ./transaction { Transaction, was_replaced, was_rewritten }

pub data Stroke { label: Label, shape: Shape }

// Paints the strokes in order. Each block is rewritten once, however many of them reach it.
pub fn paint(edit transaction: Transaction, strokes: [Stroke]) {
  spec start = old transaction.catalog()

  // Each block that changes is as if all of the strokes had been painted on it.
  claim before Catalog.replace(catalog, id, before, after, _) {
    is_painted(after.cubes(), before, catalog.labels, catalog.grid.block_region(id), strokes)
  }

  claim if succeeds { leaves_none_unpainted(start, strokes) }

  // No block is skipped in which a cube would change.
  claim if succeeds {
    every point: Point, was: Label {
      if start.grid.region().has(point) and painted(strokes, point, was) != was {
        was_rewritten(start.grid.block_of(point))
      }
    }
  }

  grid = transaction.catalog().grid
  for stroke in strokes {
    transaction.catalog().labels.check_live(stroke.label)
    if not stroke.shape.fits(grid.region()) { fail OutsideGrid { grid } }
  }

  by_block = group_by_block(strokes, grid)
  for id, reaching in by_block {
    invariant leaves_none_unpainted(start, strokes)
    invariant same_numbers(transaction.catalog().labels, start.labels)
    invariant every done, _ in by_block { _rest.has(done) or was_rewritten(done) }

    region = grid.block_region(id)
    prove every point: Point, was: Label {
      if region.has(point) {
        painted(reaching, point, was) == painted(strokes, point, was)
      }
    }

    transaction.rewrite(id, (block, labels) => paint_block(block, labels, region, reaching))
  }
}

// A block that's been read is only left as it was if the strokes wouldn't change it.
spec fn leaves_none_unpainted(start: Catalog, strokes: [Stroke]) -> Bool {
  after Snapshot.block(_, id) returned found {
    was_replaced(id)
      or (id < start.grid.block_count()
        and is_painted(found.cubes(), found, start.labels, start.grid.block_region(id), strokes))
  }
}

// Returns the strokes that may reach each block, in order.
fn group_by_block(strokes: [Stroke], grid: Grid) -> Map<BlockId, List<Stroke>> {
  claim every point: Point { stands_for(result, strokes, grid, point) }

  var by_block = Map<BlockId, List<Stroke>>()
  for at, stroke in strokes {
    invariant every point: Point { stands_for(by_block, strokes[..at], grid, point) }

    ids = grid.blocks_in(stroke.shape.bounds())
    for next, id in ids {
      invariant every point: Point {
        is_done = any done in ids[..next] { done == grid.block_of(point) }
        stands_for(by_block, strokes[..if is_done { at + 1 } else { at }], grid, point)
      }

      by_block.get_or_insert(id, []).push(stroke)
    }
  }

  by_block
}

// The strokes that are listed for a cube's block do to it just what all of the strokes do.
spec fn stands_for(
  by_block: Map<BlockId, List<Stroke>>,
  strokes: [Stroke],
  grid: Grid,
  point: Point,
) -> Bool {
  not grid.region().has(point) or every was: Label {
    painted(strokes, point, was)
      == if by_block.get(grid.block_of(point)) is some(listed) {
        painted(listed, point, was)
      } else {
        was
      }
  }
}

// A cube gets the label of the last stroke that has it. If none does, it keeps the one that it had.
spec fn painted(strokes: [Stroke], point: Point, was: Label) -> Label {
  top = strokes.last() else return was
  if top.shape.has(point) { top.label } else { painted(strokes[..strokes.size - 1], point, was) }
}

spec fn is_painted(
  cubes: [Label],
  before: Block,
  labels: Labels,
  region: Region,
  strokes: [Stroke],
) -> Bool {
  before.cubes().size == region.cube_count()
    and cubes.size == region.cube_count()
    and every point: Point {
      if region.has(point) {
        at = region.position_of(point)
        cubes[at] == painted(strokes, point, labels.resolve(before.cubes()[at]))
      }
    }
}

fn paint_block(block: Block, labels: Labels, region: Region, strokes: [Stroke]) -> Block {
  claim result.is_exact()
  claim if block.cubes().size == region.cube_count() {
    is_painted(result.cubes(), block, labels, region, strokes)
  }

  if strokes.last() is some(top) and top.shape.covers(region) {
    return Block.uniform(top.label, region.cube_count())
  }

  var cubes = block.unpack(labels)
  for stroke in strokes { paint_cubes(edit cubes, region, stroke) }

  Block.pack(cubes)
}

fn paint_cubes(edit cubes: [Label], region: Region, stroke: Stroke) {
  require cubes.size == region.cube_count()
  claim is_painted_up_to(0, max_side, cubes, old cubes, region, stroke)

  reached = region.overlap(stroke.shape.bounds()) else return
  for z in reached.z.first..reached.z.last + 1 {
    for y in reached.y.first..reached.y.last + 1 {
      invariant is_painted_up_to(y, z, cubes, old cubes, region, stroke)

      row = stroke.shape.row(y, z)?.overlap(region.x) else continue
      start = region.position_of(Point { x: row.first, y, z })
      proof row_is_contiguous(region, row, y, z)
      cubes[start..start + row.length()].fill(stroke.label)
    }
  }
}

// The stroke's cubes in the rows before this one have its label, and the others are as they were.
spec fn is_painted_up_to(
  y: Int,
  z: Int,
  cubes: [Label],
  before: [Label],
  region: Region,
  stroke: Stroke,
) -> Bool {
  cubes.size == before.size and cubes.size == region.cube_count() and every point: Point {
    if region.has(point) {
      at = region.position_of(point)
      is_done = point.z < z or (point.z == z and point.y < y)
      cubes[at] == if is_done and stroke.shape.has(point) { stroke.label } else { before[at] }
    }
  }
}
