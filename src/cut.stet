// Splits a label in two by a plane.

import ./block { Block }
import ./geometry { Point, Region }
import ./labels { Label, Labels, Name }
import ./plane { Plane }
import ./store { Transaction }

// The cubes of `chosen` that the plane faces become `piece`.
data Cut { chosen: Label, piece: Label, plane: Plane }

pub data Missed { label: Label }

pub Missed is Shown {
  fn text(self) -> LogLine { "that plane doesn't split label {@label} in two" }
}

// Returns the new label.
pub fn cut(edit transaction: Transaction, chosen: Label, name: Name, plane: Plane) -> Label {
  transaction.catalog().labels.check_live(chosen)
  grid = transaction.catalog().grid
  plan = Cut { chosen, piece: transaction.add_label(name), plane }
  for id in transaction.catalog().blocks_of(chosen) {
    region = grid.block_region(id)
    if not plane.faces_any(region) { continue }
    transaction.rewrite(id, (block, labels) => cut_block(block, labels, region, plan))
  }

  after = transaction.catalog().labels
  if after.volume(chosen) == 0 or after.volume(plan.piece) == 0 { fail Missed { label: chosen } }
  plan.piece
}

fn cut_block(block: Block, labels: Labels, region: Region, plan: Cut) -> Block {
  is_all_chosen = block.palette.all(tally => labels.resolve(tally.label) == plan.chosen)
  if is_all_chosen and plan.plane.faces_all(region) {
    return Block.uniform(plan.piece, region.cube_count())
  }

  var cubes = block.unpack(labels)
  cut_cubes(edit cubes, region, plan)
  Block.pack(cubes)
}

fn cut_cubes(edit cubes: [Label], region: Region, plan: Cut) {
  require cubes.size == region.cube_count()

  var position = 0
  for z in region.z.first..region.z.last + 1 {
    for y in region.y.first..region.y.last + 1 {
      for x in region.x.first..region.x.last + 1 {
        if cubes[position] == plan.chosen and plan.plane.faces(Point { x, y, z }) {
          cubes[position] = plan.piece
        }

        position += 1
      }
    }
  }
}
