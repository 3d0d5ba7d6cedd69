// The part of an imported grid that falls in one layer of blocks.

import ./block { Block, max_cubes }
import ./geometry { Point, Region }
import ./labels { Label, Labels, rock }

// The labels are in the file's order. To take little memory, each chunk is packed as a block is.
pub type Slab { pub readonly region: Region, chunks: List<Block> }

// `next` returns as many labels as it's asked for.
pub fn Slab.read<E>(region: Region, next: fn(Size) -> List<Label> fails E) -> Slab {
  var chunks = List<Block>()
  for start in 0..region.cube_count() by max_cubes {
    chunks.push(Block.pack(next(min(max_cubes, region.cube_count() - start))))
  }

  Slab { region, chunks }
}

fn Slab.label_at(self, position: Size) -> Label {
  @chunks[position / max_cubes].stored_at(position % max_cubes)
}

// Returns the block with the slab's labels in it.
pub fn Slab.lay_on(self, block: Block, labels: Labels, region: Region, is_overlay: Bool) -> Block {
  claim result.is_exact()

  var cubes = block.unpack(labels)
  @lay_on_cubes(edit cubes, region, is_overlay)
  Block.pack(cubes)
}

fn Slab.lay_on_cubes(self, edit cubes: [Label], region: Region, is_overlay: Bool) {
  require cubes.size == region.cube_count()

  shared = region.overlap(@region) else return
  for z in shared.z.first..shared.z.last + 1 {
    for y in shared.y.first..shared.y.last + 1 {
      first = Point { x: shared.x.first, y, z }
      (from, to) = (@region.position_of(first), region.position_of(first))
      @lay_on_row(edit cubes[to..to + shared.x.length()], from, is_overlay)
    }
  }
}

fn Slab.lay_on_row(self, edit row: [Label], from: Size, is_overlay: Bool) {
  for i, edit cube in row {
    label = @label_at(from + i)
    if label != rock or not is_overlay { cube = label }
  }
}
