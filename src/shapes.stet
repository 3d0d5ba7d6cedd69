// The shapes that can be painted.

part proofs/shapes

import cli
import ./geometry { Coordinate, Point, Region, Span, max_side }

// The largest radius covers the largest grid from any of its corners.
pub type Radius = Int where 0 <= it <= 2 * max_side

pub type Shape =
  | box(x: Span, y: Span, z: Span)  // a box, with each side as 3 or as 3-9, which includes 9
  | ball(x: Coordinate, y: Coordinate, z: Coordinate, radius: Radius)  // the cubes within a radius

pub Shape is cli.Cli

pub fn Shape.has(self, point: Point) -> Bool {
  match self {
    :box(x, y, z) => Region { x, y, z }.has(point)
    :ball(x, y, z, radius) => {
      square(point.x - x) + square(point.y - y) + square(point.z - z) <= square(radius)
    }
  }
}

fn square(n: Int) -> Int { n * n }

// A box has to lie inside the grid. A ball's center has to, and the rest is clipped.
pub fn Shape.fits(self, grid: Region) -> Bool {
  match self {
    :box(x, y, z) => grid.has(Region { x, y, z }.far_corner())
    :ball(x, y, z, _) => grid.has(Point { x, y, z })
  }
}

pub fn Shape.bounds(self) -> Region {
  claim every point: Point {
    if @has(point) { result.has(point) }
  } by {
    if self is :ball(x, y, z, radius) {
      square_grows(point.x - x, radius)
      square_grows(point.y - y, radius)
      square_grows(point.z - z, radius)
    }
  }

  match self {
    :box(x, y, z) => Region { x, y, z }
    :ball(x, y, z, radius) => {
      Region { x: around(x, radius), y: around(y, radius), z: around(z, radius) }
    }
  }
}

fn around(center: Coordinate, radius: Int) -> Span {
  Span { first: max(center - radius, 0), last: min(center + radius, max_side - 1) }
}

// Both shapes are convex, so it's enough to look at the corners.
pub fn Shape.covers(self, region: Region) -> Bool {
  claim if result {
    every point: Point {
      if region.has(point) { @has(point) }
    }
  } by {
    corners_are_enough(self, region)
  }

  region.corners().all(corner => @has(corner))
}

// Returns the x coordinates of the shape's cubes in one row.
pub fn Shape.row(self, row_y: Coordinate, row_z: Coordinate) -> Span? {
  claim every x: Coordinate {
    @has(Point { x, y: row_y, z: row_z }) == (result is some(span) and span.has(x))
  }

  match self {
    :box(x, y, z) => if y.has(row_y) and z.has(row_z) { x } else { none }
    :ball(x, y, z, radius) => {
      room = square(radius) - square(row_y - y) - square(row_z - z)
      if room >= 0 { around(x, room.isqrt()) } else { none }
    }
  }
}
