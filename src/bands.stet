// Fits a band, such as a fess or a chevron, to a compartment of any proportions.
import vectors { vec2 }
import ./blazon { Ordinary }
import ./shape { Point, Shape, across, down }

// The band is all of its pieces together. The gaps are the parts of the field that it leaves, in
// the order that emblems fill them.
pub data Fitted { pieces: List<Shape>, gaps: List<Shape> }

// The height that the cell would have as a rectangle. A shield's point adds little to it.
fn mean_height(cell: Shape) -> F64 { cell.area() / cell.span(across).length() }

// Returns the direction across a bend, which is down and to the left. A bend runs from corner to
// corner, so it's steeper in a narrow cell.
pub fn across_bend(cell: Shape) -> Point {
  vec2(-mean_height(cell), cell.span(across).length()).normalize_or_zero()
}

fn mirrored(direction: Point) -> Point { vec2(-direction.x, direction.y) }

// Returns a straight band through a point.
fn straight(cell: Shape, center: Point, direction: Point, thickness: F64) -> Fitted {
  low = center.dot(direction) - thickness / 2.0
  high = low + thickness
  Fitted {
    pieces: [cell.between(direction, low, high)],
    gaps: [cell.before(direction, low), cell.after(direction, high)],
  }
}

fn crossed(cell: Shape, first: Point, second: Point, thickness: F64) -> Fitted {
  center = cell.center()
  one = straight(cell, center, first, thickness)
  Fitted {
    pieces: one.pieces + straight(cell, center, second, thickness).pieces,
    gaps: one.gaps.flat_map(side => straight(side, center, second, thickness).gaps),
  }
}

fn chevron(cell: Shape, thickness: F64) -> Fitted {
  apex = cell.center() - down.scale(0.27 * mean_height(cell))
  right = vec2(1.05 * mean_height(cell), -cell.span(across).length()).normalize_or_zero()
  left = mirrored(right)
  wedge = cell.before(left, apex.dot(left)).before(right, apex.dot(right))
  Fitted {
    pieces: [
      wedge.after(left, apex.dot(left) - thickness),
      wedge.after(right, apex.dot(right) - thickness),
    ],
    gaps: [
      cell.after(left, apex.dot(left)).before(across, apex.x),
      cell.after(right, apex.dot(right)).after(across, apex.x),
      wedge.before(left, apex.dot(left) - thickness).before(right, apex.dot(right) - thickness),
    ],
  }
}

fn chief(cell: Shape, depth: F64) -> Fitted {
  bottom = cell.span(down).low + depth
  Fitted { pieces: [cell.before(down, bottom)], gaps: [cell.after(down, bottom)] }
}

fn bordure(cell: Shape, thickness: F64) -> Fitted {
  Fitted {
    pieces: cell.sides().map(side => cell.after(side.outward, side.limit - thickness)),
    gaps: [cell.inset(thickness)],
  }
}

// A band is broader if it carries emblems.
pub fn fit(ordinary: Ordinary, cell: Shape, is_carrying: Bool) -> Fitted {
  width = cell.span(across).length()
  height = mean_height(cell)
  size = min(width, height)
  breadth = if is_carrying { 0.36 } else { 0.27 }
  match ordinary {
    :fess => straight(cell, cell.center(), down, breadth * height)
    :pale => straight(cell, cell.center(), across, (breadth + 0.05) * width)
    :bend => straight(cell, cell.center(), across_bend(cell), breadth * size)
    :chief => chief(cell, (breadth + 0.02) * height)
    :chevron => chevron(cell, 0.19 * size)
    :cross => crossed(cell, down, across, 0.21 * size)
    :saltire => crossed(cell, across_bend(cell), mirrored(across_bend(cell)), 0.19 * size)
    :bordure => bordure(cell, 0.11 * size)
  }
}
