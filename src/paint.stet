// Gives a label to every cube in a shape.

import ./block { Block }
import ./geometry { BlockId, OutsideGrid, Point, Region }
import ./labels { Label, Labels }
import ./shapes { Shape }
import ./store { Transaction }

pub data Stroke { label: Label, shape: Shape }

// Paints the strokes in order. Each block is rewritten once, however many of them reach it.
pub fn paint(edit transaction: Transaction, strokes: [Stroke]) {
  grid = transaction.catalog().grid
  var by_block = Map<BlockId, List<Stroke>>()
  for stroke in strokes {
    transaction.catalog().labels.check_live(stroke.label)
    if not stroke.shape.fits(grid.region()) { fail OutsideGrid { grid } }
    for id in grid.blocks_in(stroke.shape.bounds()) { by_block.get_or_insert(id, []).push(stroke) }
  }

  for id, reaching in by_block {
    region = grid.block_region(id)
    transaction.rewrite(id, (block, labels) => paint_block(block, labels, region, reaching))
  }
}

fn paint_block(block: Block, labels: Labels, region: Region, strokes: [Stroke]) -> Block {
  if strokes.last() is some(top) and top.shape.covers(region) {
    return Block.uniform(top.label, region.cube_count())
  }

  var cubes = block.unpack(labels)
  for stroke in strokes { paint_cubes(edit cubes, region, stroke) }
  Block.pack(cubes)
}

fn paint_cubes(edit cubes: [Label], region: Region, stroke: Stroke) {
  reached = region.overlap(stroke.shape.bounds()) else return
  for z in reached.z.first..=reached.z.last {
    for y in reached.y.first..=reached.y.last {
      row = stroke.shape.row(y, z)?.overlap(region.x) else continue
      start = region.position_of(Point { x: row.first, y, z })
      cubes[start..start + row.length()].fill(stroke.label)
    }
  }
}
