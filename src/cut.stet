// Splits a label in two by a plane.

import ./block { Block }
import ./catalog { Catalog }
import ./geometry { BlockId, Point, Region, positions_differ }
import ./labels { Label, Labels, Name, same_numbers }
import ./plane { Plane }
import ./snapshot { Snapshot }
import ./transaction { Transaction, was_replaced, was_rewritten }

// The cubes of `chosen` that the plane faces become `piece`.
data Cut { chosen: Label, piece: Label, plane: Plane }

pub data Missed { label: Label }

pub Missed is Shown {
  fn text(self) -> LogLine { "that plane doesn't split label {@label} in two" }
}

// Returns the new label.
pub fn cut(edit transaction: Transaction, chosen: Label, name: Name, plane: Plane) -> Label {
  spec start = old transaction.catalog()

  // Each block that changes is cut by this plane, and the new label has a number that was free.
  claim before Catalog.replace(catalog, id, before, after, _) {
    any Transaction.add_label(_, _) returned piece {
      region = catalog.grid.block_region(id)
      is_cut(after, before, catalog.labels, region, Cut { chosen, piece, plane })
    }
  }

  claim if succeeds {
    leaves_none_uncut(start, Cut { chosen, piece: result, plane })
  }

  claim if succeeds {
    Transaction.add_label returned result and not start.labels.is_taken(result)
  }

  // No block is skipped that may have a cube of the label on the side that the plane faces.
  claim if succeeds {
    every point: Point, id: BlockId {
      if start.grid.region().has(point)
          and id == start.grid.block_of(point)
          and plane.faces(point)
          and start.may_have(id, chosen) {
        was_rewritten(id)
      }
    }
  }

  transaction.catalog().labels.check_live(chosen)
  grid = transaction.catalog().grid
  faced = plane.faced_part(grid.region()) else fail Missed { label: chosen }
  plan = Cut { chosen, piece: transaction.add_label(name), plane }
  spec with_piece = transaction.catalog().labels
  prove every label: Label { with_piece.resolve(label) == start.labels.resolve(label) }
  ids = transaction.catalog().blocks_of(chosen, faced)
  for at, id in ids {
    invariant leaves_none_uncut(start, plan)
    invariant same_numbers(transaction.catalog().labels, with_piece)
    invariant every done in ids[..at] {
      every point: Point {
        if grid.region().has(point) and done == grid.block_of(point) and plane.faces(point) {
          was_rewritten(done)
        }
      }
    }

    region = grid.block_region(id)
    if not plane.faces_any(region) { continue }
    transaction.rewrite(id, (block, labels) => cut_block(block, labels, region, plan))
  }

  after = transaction.catalog().labels
  if after.volume(chosen) == 0 or after.volume(plan.piece) == 0 { fail Missed { label: chosen } }
  plan.piece
}

// A block that's been read is only left as it was if it has nothing to cut.
spec fn leaves_none_uncut(start: Catalog, plan: Cut) -> Bool {
  after Snapshot.block(_, id) returned found {
    was_replaced(id)
      or (id < start.grid.block_count()
        and is_cut(found, found, start.labels, start.grid.block_region(id), plan))
  }
}

fn cut_block(block: Block, labels: Labels, region: Region, plan: Cut) -> Block {
  claim result.is_exact()
  claim if block.cubes().size == region.cube_count() { is_cut(result, block, labels, region, plan) }

  // No other label gains or loses a cube, even one that's stored under an alias.
  claim if block.cubes().size == region.cube_count() {
    every i, cube in result.cubes() {
      was = labels.resolve(block.cubes()[i])
      cube == was or (was == plan.chosen and cube == plan.piece)
    }
  }

  is_all_chosen = block.palette.all(tally => labels.resolve(tally.label) == plan.chosen)
  if is_all_chosen and plan.plane.faces_all(region) {
    return Block.uniform(plan.piece, region.cube_count())
  }

  var cubes = block.unpack(labels)
  cut_cubes(edit cubes, region, plan)
  Block.pack(cubes)
}

// Just the chosen label's cubes that the plane faces have become the new piece.
spec fn is_cut(after: Block, before: Block, labels: Labels, region: Region, plan: Cut) -> Bool {
  before.cubes().size == region.cube_count()
    and after.cubes().size == region.cube_count()
    and every point: Point {
      if region.has(point) {
        was = labels.resolve(before.cubes()[region.position_of(point)])
        after.cubes()[region.position_of(point)]
          == if was == plan.chosen and plan.plane.faces(point) { plan.piece } else { was }
      }
    }
}

fn cut_cubes(edit cubes: [Label], region: Region, plan: Cut) {
  require cubes.size == region.cube_count()

  // No other label gains or loses a cube.
  claim every i, cube in cubes {
    cube == (old cubes)[i] or ((old cubes)[i] == plan.chosen and cube == plan.piece)
  }

  claim is_cut_up_to(cubes.size, cubes, old cubes, region, plan)

  // The ranges leave out their ends, because `..=` doesn't keep an invariant after its last pass.
  var position = 0
  for z in region.z.first..region.z.last + 1 {
    invariant position == (z - region.z.first) * region.y.length() * region.x.length()
    invariant is_cut_up_to(position, cubes, old cubes, region, plan)

    for y in region.y.first..region.y.last + 1 {
      for x in region.x.first..region.x.last + 1 {
        invariant position
          == ((z - region.z.first) * region.y.length() + (y - region.y.first)) * region.x.length()
            + (x - region.x.first)

        point = Point { x, y, z }
        prove position == region.position_of(point)
        prove every other: Point {
          not region.has(other) or other == point or region.position_of(other) != position
        } by {
          positions_differ(region, point, other)
        }

        if cubes[position] == plan.chosen and plan.plane.faces(point) {
          cubes[position] = plan.piece
        }

        position += 1
      }
    }
  }
}

// Of the cubes before `end`, just the chosen ones that the plane faces have become the new piece.
// The cubes from there on are as they were.
spec fn is_cut_up_to(end: Int, cubes: [Label], before: [Label], region: Region, plan: Cut) -> Bool {
  cubes.size == before.size
    and cubes.size == region.cube_count()
    and every i in 0..cubes.size { i < end or cubes[i] == before[i] }
    and every point: Point {
      if region.has(point) and region.position_of(point) < end {
        at = region.position_of(point)
        cubes[at]
          == if before[at] == plan.chosen and plan.plane.faces(point) {
            plan.piece
          } else {
            before[at]
          }
      }
    }
}
