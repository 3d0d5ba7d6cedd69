// The part of an imported grid that falls in one layer of blocks.

import ./block { Block, max_cubes }
import ./geometry { Point, Region, max_side, row_is_contiguous }
import ./labels { Label, Labels, rock }

// The labels are in the file's order. To take little memory, each chunk is packed as a block is.
pub type Slab { pub readonly region: Region, chunks: List<Block> }

// `next` returns as many labels as it's asked for.
pub fn Slab.read<E>(region: Region, next: fn(Size) -> List<Label> fails E) -> Slab {
  var chunks = List<Block>()
  for start in 0..region.cube_count() by max_cubes {
    chunks.push(Block.pack(next(min(max_cubes, region.cube_count() - start))))
  }

  Slab { region, chunks }
}

// What `label_at` reads. Past the end, where that panics, this is rock.
spec fn Slab.listed_at(self, position: Int) -> Label {
  opaque

  chunk = @chunks.get(position / max_cubes) else return rock
  chunk.number_at(position % max_cubes)
}

fn Slab.label_at(self, position: Size) -> Label {
  claim result == @listed_at(position)

  @chunks[position / max_cubes].stored_at(position % max_cubes)
}

spec fn laid_over(was: Label, label: Label, is_overlay: Bool) -> Label {
  if is_overlay and label == rock { was } else { label }
}

// The label that a cube ends up with. Outside the slab, it keeps the one that it had.
spec fn Slab.laid_at(self, point: Point, was: Label, is_overlay: Bool) -> Label {
  if not @region.has(point) { return was }
  laid_over(was, @listed_at(@region.position_of(point)), is_overlay)
}

pub spec fn Slab.is_laid(
  self,
  cubes: [Label],
  before: Block,
  labels: Labels,
  region: Region,
  is_overlay: Bool,
) -> Bool {
  before.cubes().size == region.cube_count()
    and cubes.size == region.cube_count()
    and every point: Point {
      if region.has(point) {
        at = region.position_of(point)
        cubes[at] == @laid_at(point, labels.resolve(before.cubes()[at]), is_overlay)
      }
    }
}

// Returns the block with the slab's labels in it.
pub fn Slab.lay_on(self, block: Block, labels: Labels, region: Region, is_overlay: Bool) -> Block {
  claim result.is_exact()
  claim if block.cubes().size == region.cube_count() {
    @is_laid(result.cubes(), block, labels, region, is_overlay)
  }

  var cubes = block.unpack(labels)
  @lay_on_cubes(edit cubes, region, is_overlay)
  Block.pack(cubes)
}

fn Slab.lay_on_cubes(self, edit cubes: [Label], region: Region, is_overlay: Bool) {
  require cubes.size == region.cube_count()
  claim @is_laid_up_to(0, max_side, cubes, old cubes, region, is_overlay)

  shared = region.overlap(@region) else return
  for z in shared.z.first..shared.z.last + 1 {
    for y in shared.y.first..shared.y.last + 1 {
      invariant @is_laid_up_to(y, z, cubes, old cubes, region, is_overlay)

      first = Point { x: shared.x.first, y, z }
      (from, to) = (@region.position_of(first), region.position_of(first))
      proof row_is_contiguous(region, shared.x, y, z)
      @lay_on_row(edit cubes[to..to + shared.x.length()], from, is_overlay)
    }
  }
}

// The rows before this one are done, and the others are as they were.
spec fn Slab.is_laid_up_to(
  self,
  y: Int,
  z: Int,
  cubes: [Label],
  before: [Label],
  region: Region,
  is_overlay: Bool,
) -> Bool {
  cubes.size == before.size and cubes.size == region.cube_count() and every point: Point {
    if region.has(point) {
      at = region.position_of(point)
      is_done = point.z < z or (point.z == z and point.y < y)
      cubes[at] == if is_done { @laid_at(point, before[at], is_overlay) } else { before[at] }
    }
  }
}

fn Slab.lay_on_row(self, edit row: [Label], from: Size, is_overlay: Bool) {
  claim every i, cube in row {
    cube == laid_over((old row)[i], @listed_at(from + i), is_overlay)
  }

  for i, edit cube in row {
    label = @label_at(from + i)
    if label != rock or not is_overlay { cube = label }
  }
}
