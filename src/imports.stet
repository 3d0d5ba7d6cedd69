// Puts the grid of an NRRD file into a store.
//
// The file is read twice, since no value's label is known until all that occur have been found.

import io
import ./block { max_cubes }
import ./catalog { Catalog }
import ./folder { Folder }
import ./geometry { Coordinate, Grid, OutsideGrid, Point, Region, Side, Span }
import ./labels { Label, rock, same_numbers }
import ./matching
import ./nrrd { Header, Length, Value }
import ./nrrd_data { Values }
import ./slab { Slab }
import ./snapshot { Snapshot }
import ./store
import ./transaction { Transaction, was_replaced, was_rewritten }

// Returns a line for each value that occurs, with its label and its name.
pub fn run(store_path: Path, file_path: Path, at: Point, is_overlay: Bool) -> Text {
  folder = Folder.open_to_edit(store_path)

  // A pipe's writer may hold the store, so a pipe is refused before the import waits its turn.
  check_kind(file_path)
  store.edit_blocks_in(folder, (edit transaction) => {
    put(edit transaction, io.open(file_path), at, is_overlay)
  })
}

// Fails for anything but a regular file. One that's missing may yet be written, as by an export.
fn check_kind(path: Path) {
  file = io.open(path) catch io.Error { reason: :missing, .. } { return }
  match file.stat().kind {
    :file => {}
    :folder => fail file.error(:is_folder)
    else => fail file.error(:invalid)
  }
}

fn put(edit transaction: Transaction, file: io.File, at: Point, is_overlay: Bool) -> Text {
  file.fail_if_changed(() => {
    var input = file.reader()
    header = Header.read(edit input)
    start = input.position()
    grid = transaction.catalog().grid
    box = place(header, at, grid) else fail OutsideGrid { grid }

    found = find_occurring(Values.new(header, input), box.cube_count())
    occurring = Map.of(found, value => (value, header.name_of(value)))
    assigned =
      matching.assign(edit transaction, occurring, matching.all_values(occurring, header.names))

    var values = Values.new(header, file.reader(start))
    for layers in grid.divide(box.z) {
      slab = Slab.read(Region { ..box, z: layers }, count => {
        translate(values.read(count), assigned) else fail file.error(:changed)
      })

      lay(edit transaction, slab, is_overlay)
    }

    values.finish()
    occurring.map((value, name) => "{value}\t{assigned[value]}\t{name}\n").join("")
  })
}

// Returns the box that the file's cubes go in, or none if they don't fit.
fn place(header: Header, at: Point, grid: Grid) -> Region? {
  claim (result is not none)
    == (at.x + header.sizes.0 <= grid.x
      and at.y + header.sizes.1 <= grid.y
      and at.z + header.sizes.2 <= grid.z)

  (x, y, z) = header.sizes
  Region { x: try fit(at.x, x, grid.x), y: try fit(at.y, y, grid.y), z: try fit(at.z, z, grid.z) }
}

fn fit(first: Coordinate, length: Length, side: Side) -> Span? {
  if length <= side - first { Span { first, last: first + length - 1 } } else { none }
}

// Returns the values other than 0, rising.
fn find_occurring(take values: Values, count: Int) -> List<Value> {
  var found = Set<Value>(), previous = u32(0)
  for start in 0..count by max_cubes {
    for value in values.read(min(max_cubes, count - start)) {
      if value != previous and value != 0 { found.add(value) }
      previous = value
    }
  }

  values.finish()
  found.keys().sorted()
}

// Replaces each value by its label. Returns none if one has no label.
fn translate(take cubes: List<Value>, assigned: Map<Value, Label>) -> List<Label>? {
  claim if result is some(translated) {
    translated.size == (old cubes).size and every i, value in old cubes {
      if value == 0 { translated[i] == rock } else { assigned.get(value) == translated[i] }
    }
  }

  var value = u32(0), label = rock
  for edit cube in cubes {
    if cube != value {
      value = cube
      label = if value == 0 { rock } else { try assigned.get(value) }
    }

    cube = label
  }

  cubes
}

fn lay(edit transaction: Transaction, slab: Slab, is_overlay: Bool) {
  spec start = old transaction.catalog()

  // Each block that changes has had the slab laid on it.
  claim before Catalog.replace(catalog, id, before, after, _) {
    slab.is_laid(after.cubes(), before, catalog.labels, catalog.grid.block_region(id), is_overlay)
  }

  claim if succeeds { leaves_none_out(start, slab, is_overlay) }

  // No block that has a cube of the slab is skipped.
  claim if succeeds {
    every point: Point {
      if start.grid.region().has(point) and slab.region.has(point) {
        was_rewritten(start.grid.block_of(point))
      }
    }
  }

  grid = transaction.catalog().grid
  ids = grid.blocks_in(slab.region)
  for at, id in ids {
    invariant leaves_none_out(start, slab, is_overlay)
    invariant same_numbers(transaction.catalog().labels, start.labels)
    invariant every done in ids[..at] { was_rewritten(done) }

    region = grid.block_region(id)
    transaction.rewrite(id, (block, labels) => slab.lay_on(block, labels, region, is_overlay))
  }
}

// A block that's been read is only left as it was if the slab wouldn't change it.
spec fn leaves_none_out(start: Catalog, slab: Slab, is_overlay: Bool) -> Bool {
  after Snapshot.block(_, id) returned found {
    was_replaced(id)
      or (id < start.grid.block_count()
        and slab.is_laid(
          found.cubes(),
          found,
          start.labels,
          start.grid.block_region(id),
          is_overlay,
        ))
  }
}
