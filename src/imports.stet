// Puts the grid of an NRRD file into a store.
//
// The file is read twice, since no value's label is known until all that occur have been found.

import io
import ./block { max_cubes }
import ./geometry { Coordinate, Grid, OutsideGrid, Point, Region, Side, Span }
import ./labels { Label, Name, rock }
import ./matching
import ./nrrd { Header, Length, Value }
import ./nrrd_data { Values }
import ./slab { Slab }
import ./store { Transaction }

// Returns a line for each value that occurs, with its label and its name.
pub fn put(edit transaction: Transaction, file: io.File, at: Point, is_overlay: Bool) -> Text {
  file.fail_if_changed(() => {
    var input = file.reader()
    header = Header.read(edit input)
    start = input.position()
    grid = transaction.catalog().grid
    box = place(header, at, grid) else fail OutsideGrid { grid }

    occurring = find_occurring(Values.new(header, input), box.cube_count())
    names = Map.of(occurring, value => (value, header.name_of(value)))
    assigned = matching.assign(edit transaction, names)

    var values = Values.new(header, file.reader(start))
    for layers in grid.divide(box.z) {
      slab = Slab.read(Region { ..box, z: layers }, count => {
        translate(values.read(count), assigned) else fail file.error(:changed)
      })

      lay(edit transaction, slab, is_overlay)
    }

    values.finish()
    names.map((value, name) => "{value}\t{assigned[value]}\t{name}\n").join("")
  })
}

// Returns the box that the file's cubes go in, or none if they don't fit.
fn place(header: Header, at: Point, grid: Grid) -> Region? {
  (x, y, z) = header.sizes
  Region { x: try fit(at.x, x, grid.x), y: try fit(at.y, y, grid.y), z: try fit(at.z, z, grid.z) }
}

fn fit(first: Coordinate, length: Length, side: Side) -> Span? {
  if length <= side - first { Span { first, last: first + length - 1 } } else { none }
}

// Returns the values other than 0, rising.
fn find_occurring(take values: Values, count: Int) -> List<Value> {
  var found = Set<Value>(), previous = u32(0)
  for start in 0..count by max_cubes {
    for value in values.read(min(max_cubes, count - start)) {
      if value != previous and value != 0 { found.add(value) }
      previous = value
    }
  }

  values.finish()
  found.keys().sorted()
}

// Replaces each value by its label. Returns none if one has no label.
fn translate(take cubes: List<Value>, assigned: Map<Value, Label>) -> List<Label>? {
  var value = u32(0), label = rock
  for edit cube in cubes {
    if cube != value {
      value = cube
      label = if value == 0 { rock } else { try assigned.get(value) }
    }

    cube = label
  }

  cubes
}

fn lay(edit transaction: Transaction, slab: Slab, is_overlay: Bool) {
  grid = transaction.catalog().grid
  for id in grid.blocks_in(slab.region) {
    region = grid.block_region(id)
    transaction.rewrite(id, (block, labels) => slab.lay_on(block, labels, region, is_overlay))
  }
}
