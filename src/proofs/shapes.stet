// Facts about distances, for the proofs about balls.

part of shapes

proof fn square_grows(n: Int, limit: Int) {
  require limit >= 0
  claim n * n >= 0
  claim if n * n <= limit * limit { -limit <= n <= limit }
}

spec fn farther_end(span: Span, center: Coordinate) -> Coordinate {
  claim result == span.first or result == span.last
  claim every at: Coordinate {
    if span.has(at) { square(at - center) <= square(result - center) }
  }

  if center - span.first > span.last - center { span.first } else { span.last }
}

proof fn corners_are_enough(shape: Shape, region: Region) {
  require every point: Point {
    if region.x.has_end(point.x) and region.y.has_end(point.y) and region.z.has_end(point.z) {
      shape.has(point)
    }
  }

  claim every point: Point {
    if region.has(point) { shape.has(point) }
  }

  farthest = match shape {
    :box(_, _, _) => region.far_corner()
    :ball(x, y, z, _) => Point {
      x: farther_end(region.x, x),
      y: farther_end(region.y, y),
      z: farther_end(region.z, z),
    }
  }

  prove shape.has(farthest)
  prove shape.has(Point { x: region.x.first, y: region.y.first, z: region.z.first })
}
