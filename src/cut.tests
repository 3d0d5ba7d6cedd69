import system { FakeDisk }
import tasks
import ./geometry { Grid }
import ./labels { rock }
import ./plane { Direction }
import ./store

with Fs, Disk, FileInfo, FileControl = FakeDisk.new()

// Just listing this grid's blocks would take 240 MB.
const side = 10_000

// Cuts the rock of a large grid in 16 MB of memory, and returns the new label's volume.
fn chip_off(plane: Plane) -> Int {
  store.create("scan", Grid { x: side, y: side, z: side, block_side: 32 })
  piece = tasks.isolated(limits: tasks.Limits { memory: 16 << 20 }, () => {
    store.edit_blocks("scan", (edit transaction) => cut(edit transaction, rock, "chip", plane))
  })

  store.read_labels("scan").volume(piece)
}

test "four cubes of rock are cut from a large grid in little memory" {
  toward = Direction { x: -1, y: -1, z: -1 }
  expect chip_off(Plane { through: Point { x: 2, y: 0, z: 0 }, toward }) == 4
}

type Slope = Int where -3 <= it <= 3, it != 0
type Depth = Int where 1 <= it <= 12

// Returns the coordinate that's this far in from the end that a slope points to.
fn inward(slope: Slope, depth: Int) -> Int {
  if slope > 0 { side - 1 - depth } else { depth }
}

test "any corner is cut off in little memory" (a: Slope, b: Slope, c: Slope, depth: Depth) {
  through = Point { x: inward(a, depth), y: inward(b, 0), z: inward(c, 0) }
  var cubes = 0
  for x in 0..depth {
    for y in 0..3 * depth {
      for z in 0..3 * depth {
        if a.abs() * x + b.abs() * y + c.abs() * z < a.abs() * depth { cubes += 1 }
      }
    }
  }

  expect chip_off(Plane { through, toward: Direction { x: i32(a), y: i32(b), z: i32(c) } }) == cubes
}
