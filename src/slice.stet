// Prints one layer of cubes as rows of label numbers, with a dot for rock.

import io
import ./geometry { Coordinate, OutsideGrid, Point, Region, Span }
import ./labels { Label, Labels, rock }
import ./snapshot { Snapshot }

pub type Axis = x | y | z

// Of the other two axes, the earlier one runs along each row, and the later one down the page.
pub data Slice { axis: Axis, at: Coordinate, columns: Span? = none, rows: Span? = none }

fn Slice.region(self, columns: Span, rows: Span) -> Region {
  layer = Span { first: @at, last: @at }
  match @axis {
    :x => Region { x: layer, y: columns, z: rows }
    :y => Region { x: columns, y: layer, z: rows }
    :z => Region { x: columns, y: rows, z: layer }
  }
}

fn Slice.columns_of(self, region: Region) -> Span {
  if @axis == :x { region.y } else { region.x }
}

fn Slice.rows_of(self, region: Region) -> Span {
  if @axis == :z { region.y } else { region.z }
}

fn Slice.point(self, column: Coordinate, row: Coordinate) -> Point {
  @region(Span { first: column, last: column }, Span { first: row, last: row }).far_corner()
}

// It works down the page a row of blocks at a time, so that each block is read once.
pub fn print(snapshot: Snapshot, slice: Slice, add: fn([u8]) fails io.Error) {
  claim never uses files except [files.read]

  grid = snapshot.catalog.grid
  columns = slice.columns else slice.columns_of(grid.region())
  rows = slice.rows else slice.rows_of(grid.region())
  if not grid.region().has(slice.point(columns.last, rows.last)) { fail OutsideGrid { grid } }

  cells = cell_texts(snapshot.catalog.labels)
  for band in grid.divide(rows) {
    for line in band_lines(snapshot, slice, slice.region(columns, band), cells) {
      add(line[1..])
      add("\n")
    }
  }
}

// Returns what to print for each number that a block may hold, with a space in front.
fn cell_texts(labels: Labels) -> List<Text> {
  width = "{labels.highest_live()}".size
  List
    .filled_by(labels.slots.size, stored => symbol(labels.resolve(u32(stored))).pad_start(width))
    .map(cell => " {cell}")
}

fn symbol(label: Label) -> Text {
  if label == rock { "." } else { "{label}" }
}

fn band_lines(snapshot: Snapshot, slice: Slice, band: Region, cells: [Text]) -> List<Text> {
  grid = snapshot.catalog.grid
  rows = slice.rows_of(band)
  var lines = List<Text>.filled(rows.length(), "")
  for id in grid.blocks_in(band) {
    block = snapshot.block(id)
    region = grid.block_region(id)
    columns = slice.columns_of(region.overlap(band) else panic("the block is in the band"))
    for row in rows.first..=rows.last {
      for column in columns.first..=columns.last {
        stored = block.stored_at(region.position_of(slice.point(column, row)))
        lines[row - rows.first].add(cells[stored])
      }
    }
  }

  lines
}
