// Plain geometry for the tests of several modules, which doesn't use the code's own.
import vectors { vec2 }
import ./shape { Point, Shape }

pub fn is_near(a: F64, b: F64) -> Bool { (a - b).abs() < 0.01 }

pub fn rectangle(width: F64, height: F64) -> Shape {
  Shape { corners: [vec2(0.0, 0.0), vec2(width, 0.0), vec2(width, height), vec2(0.0, height)] }
}

// Returns how far a point is from the nearest edge, which is negative if it's outside.
pub fn depth_in(shape: Shape, point: Point) -> F64 {
  var depth = F64.infinity()
  for at, from in shape.corners {
    edge = shape.corners[(at + 1) % shape.corners.size] - from
    if edge.length() > 1e-6 { depth = min(depth, edge.cross(point - from) / edge.length()) }
  }

  if shape.corners.is_empty() { -F64.infinity() } else { depth }
}

pub fn is_within(inner: Shape, outer: Shape) -> Bool {
  inner.corners.all(corner => depth_in(outer, corner) > -0.01)
}

// Returns points around an ellipse that's `stretch` times as tall as it's wide.
pub fn rim(center: Point, radius: F64, stretch: F64 = 1.0) -> List<Point> {
  List.filled_by(24, step => {
    angle = F64(step * 15).to_radians()
    center + vec2(angle.cos(), angle.sin() * stretch).scale(radius)
  })
}

// Says whether a mark's disk is as wide as it should be, on a shield or a half that shows this many
// quarters. The SVG rounds a radius to two places.
pub fn is_mark_width(diameter: F64, width: F64, is_half: Bool, shown: Int) -> Bool {
  least = min(21.0, width / 6.5 - 1.0)
  if width <= 180.0 or shown > if is_half { 7 } else { 14 } {
    return (diameter - least).abs() <= 0.01
  }

  max(least, width / 12.0) <= diameter <= max(least, width / 12.0 + 1.0)
}
