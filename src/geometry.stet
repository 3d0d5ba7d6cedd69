// Points, boxes, and the way that a grid is divided into blocks.

part proofs/geometry

import bytes { Bytes }

// With this limit, the number of cubes in a grid fits in an Int.
pub const max_side = 1_000_000

// With this limit, a position in a block's palette fits in 16 bits.
pub const max_block_side = 32

pub type Side = Int where 1 <= it <= max_side
pub type BlockSide = Int where 1 <= it <= max_block_side
pub type Coordinate = Int where 0 <= it < max_side

// Blocks are numbered from 0, along x first, then y and then z.
pub type BlockId = Int where it >= 0

pub data Point { x: Coordinate, y: Coordinate, z: Coordinate }

pub Point is Shown {
  fn text(self) -> Text { "{@x},{@y},{@z}" }
}

pub Point is FromText {
  misfit = "must be three coordinates, such as 4,0,12"

  fn read(text: Str) -> Point? {
    (x, y, z) = try read_three(text)
    Point { x: try Coordinate.of(x), y: try Coordinate.of(y), z: try Coordinate.of(z) }
  }
}

// Reads three integers with commas between them.
pub fn read_three(text: Str) -> (Int, Int, Int)? {
  [x, y, z] = text.split(',').list() else return none
  (try x.to_int(), try y.to_int(), try z.to_int())
}

// A run of coordinates, which includes both of its ends.
pub data Span { first: Coordinate, last: Coordinate } where first <= last

pub Span is Shown {
  fn text(self) -> Text { "{@first}-{@last}" }
}

pub Span is FromText {
  misfit = "must be a coordinate such as 3, or a range such as 3-9"

  fn read(text: Str) -> Span? {
    (start, end) = text.cut('-')
    first = try Coordinate.of(try start.parse_digits(10))
    last = try Coordinate.of(try (end else start).parse_digits(10))
    if first <= last { Span { first, last } } else { none }
  }
}

pub fn Span.length(self) -> Side { @last - @first + 1 }
pub fn Span.has(self, at: Int) -> Bool { @first <= at <= @last }

pub spec fn Span.has_end(self, at: Int) -> Bool { at == @first or at == @last }

pub fn Span.overlap(self, other: Span) -> Span? {
  first = max(@first, other.first)
  last = min(@last, other.last)
  if first <= last { Span { first, last } } else { none }
}

// A box of cubes.
pub data Region { x: Span, y: Span, z: Span }

pub Region is Shown {
  fn text(self) -> Text { "{@x},{@y},{@z}" }
}

pub Region is FromText {
  misfit = "must be three coordinates or ranges, such as 0-9,4,3-5"

  fn read(text: Str) -> Region? {
    [x, y, z] = text.split(',').list() else return none
    Region { x: try Span.read(x), y: try Span.read(y), z: try Span.read(z) }
  }
}

pub fn Region.cube_count(self) -> Int { @x.length() * @y.length() * @z.length() }

pub fn Region.has(self, point: Point) -> Bool {
  @x.has(point.x) and @y.has(point.y) and @z.has(point.z)
}

pub fn Region.overlap(self, other: Region) -> Region? {
  Region { x: try @x.overlap(other.x), y: try @y.overlap(other.y), z: try @z.overlap(other.z) }
}

pub fn Region.far_corner(self) -> Point { Point { x: @x.last, y: @y.last, z: @z.last } }

pub fn Region.corners(self) -> List<Point> {
  claim every point: Point {
    if @x.has_end(point.x) and @y.has_end(point.y) and @z.has_end(point.z) { result.has(point) }
  }

  var corners = List<Point>()
  for z in [@z.first, @z.last] {
    for y in [@y.first, @y.last] {
      for x in [@x.first, @x.last] { corners.push(Point { x, y, z }) }
    }
  }

  corners
}

// Returns where a cube comes in a list of the region's cubes, which goes along x first.
pub fn Region.position_of(self, point: Point) -> Int {
  require @has(point)
  claim 0 <= result < @cube_count()

  row = (point.z - @z.first) * @y.length() + (point.y - @y.first)
  row * @x.length() + (point.x - @x.first)
}

pub proof fn positions_differ(region: Region, a: Point, b: Point) {
  claim if region.has(a) and region.has(b) and a != b {
    region.position_of(a) != region.position_of(b)
  }

  if region.has(a) and region.has(b) {
    height = region.y.length()
    row_a = (a.z - region.z.first) * height + (a.y - region.y.first)
    row_b = (b.z - region.z.first) * height + (b.y - region.y.first)
    digits_are_unique(region.x.length(), row_a, a.x - region.x.first, row_b, b.x - region.x.first)
  }
}

// The cubes of a row have consecutive positions, and no other cube has one of those.
pub proof fn row_is_contiguous(region: Region, row: Span, y: Coordinate, z: Coordinate) {
  require region.has(Point { x: row.first, y, z }), region.x.has(row.last)

  spec start = region.position_of(Point { x: row.first, y, z })

  claim every point: Point {
    if region.has(point) {
      (start <= region.position_of(point) < start + row.length())
        == (point.y == y and point.z == z and row.has(point.x))
    }
  } by {
    offset = region.position_of(point) - start
    if 0 <= offset < row.length() {
      positions_differ(region, point, Point { x: row.first + offset, y, z })
    }
  }
}

// The size of a scan in cubes. A block at one of its far edges is cut short to fit.
pub data Grid { x: Side, y: Side, z: Side, block_side: BlockSide }

pub Grid is Bytes { is_saved = true }

pub data OutsideGrid { grid: Grid }

pub OutsideGrid is Shown {
  fn text(self) -> LogLine {
    all = @grid.region()
    "that's outside the grid, which has x {all.x}, y {all.y} and z {all.z}"
  }
}

pub fn Grid.region(self) -> Region {
  Region {
    x: Span { first: 0, last: @x - 1 },
    y: Span { first: 0, last: @y - 1 },
    z: Span { first: 0, last: @z - 1 },
  }
}

fn Grid.blocks_along(self, side: Side) -> Side { (side - 1) / @block_side + 1 }

pub fn Grid.block_count(self) -> Int { @blocks_along(@x) * @blocks_along(@y) * @blocks_along(@z) }

// The number of the block that a cube of the grid is in.
pub spec fn Grid.block_of(self, point: Point) -> Int {
  claim 0 <= result <= Int.max_value()

  @block_at(point.x / @block_side, point.y / @block_side, point.z / @block_side)
}

spec fn Grid.block_at(self, x: Int, y: Int, z: Int) -> Int {
  (z * @blocks_along(@y) + y) * @blocks_along(@x) + x
}

pub fn Grid.block_region(self, id: BlockId) -> Region {
  require id < @block_count()

  // So each cube of the grid is in just one block, and no block reaches outside the grid.
  claim every point: Point {
    result.has(point) == (@region().has(point) and @block_of(point) == id)
  } by {
    steps_of_point(self, point)
    steps_of_block(self, id, point.x / @block_side, point.y / @block_side, point.z / @block_side)
  }

  row = id / @blocks_along(@x)
  Region {
    x: @block_span(id % @blocks_along(@x), @x),
    y: @block_span(row % @blocks_along(@y), @y),
    z: @block_span(row / @blocks_along(@y), @z),
  }
}

fn Grid.block_span(self, step: Int, side: Side) -> Span {
  claim every at: Coordinate { result.has(at) == (at < side and at / @block_side == step) }

  first = step * @block_side
  Span { first, last: min(first + @block_side, side) - 1 }
}

// Returns the blocks that have a cube in the region, in order.
pub fn Grid.blocks_in(self, region: Region) -> List<BlockId> {
  claim every point: Point {
    if region.has(point) and @region().has(point) {
      any id in result { id == @block_of(point) }
    }
  }

  inside = region.overlap(@region()) else return []
  steps = Region { x: @steps_over(inside.x), y: @steps_over(inside.y), z: @steps_over(inside.z) }
  var ids = List<BlockId>()
  for z in steps.z.first..steps.z.last + 1 {
    invariant every step: Point {
      if steps.has(step) and step.z < z { @is_listed(step, ids) }
    }

    for y in steps.y.first..steps.y.last + 1 {
      invariant every step: Point {
        if steps.has(step) and (step.z < z or (step.z == z and step.y < y)) {
          @is_listed(step, ids)
        }
      }

      for x in steps.x.first..steps.x.last + 1 {
        invariant every step: Point {
          if steps.has(step)
              and (step.z < z or (step.z == z and (step.y < y or (step.y == y and step.x < x)))) {
            @is_listed(step, ids)
          }
        }

        ids.push((z * @blocks_along(@y) + y) * @blocks_along(@x) + x)
      }
    }
  }

  prove every point: Point {
    if inside.has(point) {
      any id in ids { id == @block_of(point) }
    }
  } by {
    step = Point { x: point.x / @block_side, y: point.y / @block_side, z: point.z / @block_side }
    prove steps.has(step)
    prove @is_listed(step, ids)
  }

  ids
}

// Returns the blocks that a span reaches, counted along its axis.
fn Grid.steps_over(self, span: Span) -> Span {
  claim every at: Coordinate {
    if span.has(at) { result.has(at / @block_side) }
  }

  Span { first: span.first / @block_side, last: span.last / @block_side }
}

// Divides a span where one block ends and the next begins.
pub fn Grid.divide(self, span: Span) -> List<Span> {
  steps = @steps_over(span)
  List.filled_by(steps.length(), i => {
    start = (steps.first + i) * @block_side
    Span { first: max(start, span.first), last: min(start + @block_side - 1, span.last) }
  })
}
