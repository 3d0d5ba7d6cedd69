// A plane, in whole numbers so that the side that a cube is on is exact.

import ./geometry { Point, Region, Span, read_three }

pub data Direction { x: i32, y: i32, z: i32 }

pub Direction is Shown {
  fn text(self) -> Text { "{@x},{@y},{@z}" }
}

pub Direction is FromText {
  misfit = "must be three 32-bit integers that aren't all 0, such as 1,0,-2"

  fn read(text: Str) -> Direction? {
    (x, y, z) = try read_three(text)
    if x == 0 and y == 0 and z == 0 { return none }
    Direction { x: try i32.of(x), y: try i32.of(y), z: try i32.of(z) }
  }
}

// It goes through a point, at right angles to a direction.
pub data Plane { through: Point, toward: Direction }

// Whether a cube is on the side that the plane faces. One that's on the plane isn't.
pub fn Plane.faces(self, point: Point) -> Bool {
  // It's nearer to a spot in front of the plane than to that spot's mirror image.
  claim result == (@squared_distance(point, 1) < @squared_distance(point, -1))

  @height(point) > 0
}

fn Plane.height(self, point: Point) -> Int {
  Int(@toward.x) * (point.x - @through.x)
    + Int(@toward.y) * (point.y - @through.y)
    + Int(@toward.z) * (point.z - @through.z)
}

// From a cube to the spot that's this many steps in front of the plane's own point.
spec fn Plane.squared_distance(self, point: Point, steps: Int) -> Int {
  x = point.x - (@through.x + steps * @toward.x)
  y = point.y - (@through.y + steps * @toward.y)
  z = point.z - (@through.z + steps * @toward.z)
  x * x + y * y + z * z
}

pub fn Plane.faces_any(self, region: Region) -> Bool {
  claim if not result {
    every point: Point { not (region.has(point) and @faces(point)) }
  }

  @faces(@highest_corner(region))
}

fn Plane.highest_corner(self, region: Region) -> Point {
  Point {
    x: if @toward.x > 0 { region.x.last } else { region.x.first },
    y: if @toward.y > 0 { region.y.last } else { region.y.first },
    z: if @toward.z > 0 { region.z.last } else { region.z.first },
  }
}

pub fn Plane.faces_all(self, region: Region) -> Bool {
  claim if result {
    every point: Point { not region.has(point) or @faces(point) }
  }

  @faces(Point {
    x: if @toward.x > 0 { region.x.first } else { region.x.last },
    y: if @toward.y > 0 { region.y.first } else { region.y.last },
    z: if @toward.z > 0 { region.z.first } else { region.z.last },
  })
}

// Returns the smallest box around the cubes of a region that the plane faces, if there are any.
pub fn Plane.faced_part(self, region: Region) -> Region? {
  claim (result is not none) == @faces_any(region)
  claim every point: Point {
    if region.has(point) and @faces(point) { result is some(part) and part.has(point) }
  } by {
    prove @height(@highest_corner(region)) - @height(point)
      == drop(region.x, @toward.x, point.x)
        + drop(region.y, @toward.y, point.y)
        + drop(region.z, @toward.z, point.z)
  }

  height = @height(@highest_corner(region))
  if height <= 0 { return none }
  Region {
    x: high_end(region.x, @toward.x, height),
    y: high_end(region.y, @toward.y, height),
    z: high_end(region.z, @toward.z, height),
  }
}

// Returns the part of a sloping span that's less than `height` below its top.
fn high_end(span: Span, slope: Int, height: Int) -> Span {
  require height > 0
  claim every at: Int {
    result.has(at) == (span.has(at) and drop(span, slope, at) < height)
  }

  if slope == 0 { return span }
  reach = (height - 1) / slope.abs()
  if slope > 0 {
    Span { first: max(span.last - reach, span.first), last: span.last }
  } else {
    Span { first: span.first, last: min(span.first + reach, span.last) }
  }
}

// How far a spot on a sloping span is below its top.
spec fn drop(span: Span, slope: Int, at: Int) -> Int {
  claim if span.has(at) { result >= 0 }

  top = if slope > 0 { span.last } else { span.first }
  slope * (top - at)
}
