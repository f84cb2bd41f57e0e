// Plain geometry for the tests of several modules, which doesn't use the code's own.
import ./shape { Point, Shape }

pub fn is_near(a: F64, b: F64) -> Bool { (a - b).abs() < 0.01 }

// Returns how far a point is from the nearest edge, which is negative if it's outside.
pub fn depth_in(shape: Shape, point: Point) -> F64 {
  var depth = F64.infinity()
  for at, from in shape.corners {
    edge = shape.corners[(at + 1) % shape.corners.size] - from
    if edge.length() > 1e-6 { depth = min(depth, edge.cross(point - from) / edge.length()) }
  }

  if shape.corners.is_empty() { -F64.infinity() } else { depth }
}

pub fn is_within(inner: Shape, outer: Shape) -> Bool {
  inner.corners.all(corner => depth_in(outer, corner) > -0.01)
}
