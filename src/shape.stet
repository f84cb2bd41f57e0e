// Convex shapes, in pixels, with y growing downward. Every compartment, stripe and band is cut from
// the shield's outline by straight lines, so none of them can stray outside it.
import vectors { Vec2, vec2 }

pub type Point = Vec2<F64>

pub const across: Point = Vec2 { x: 1.0, y: 0.0 }
pub const down: Point = Vec2 { x: 0.0, y: 1.0 }

// The corners run clockwise. A shape with none is empty.
pub data Shape { corners: List<Point> }
pub data Span { low: F64, high: F64 }

pub fn Span.length(self) -> F64 { @high - @low }
pub fn Span.at(self, fraction: F64) -> F64 { @low + @length() * fraction }

// Each search halves its range this many times, which is finer than the SVG's two decimal places.
const search_steps = 18
const negligible = 1e-6

pub const shield_height_ratio = 1.2

// The sides stay straight for most of the way down, which leaves room for the lowest quarters.
pub fn Shape.shield(width: F64) -> Shape {
  steps = 14
  curve = [vec2(0.5, 0.7), vec2(0.5, 1.0), vec2(0.27, 1.11), vec2(0.0, shield_height_ratio)]
  var right_side = List.filled_by(steps + 1, step => {
    t = F64(step) / F64(steps)
    start = curve[0].mix(curve[1], t)
    middle = curve[1].mix(curve[2], t)
    end = curve[2].mix(curve[3], t)
    start.mix(middle, t).mix(middle.mix(end, t), t)
  })

  right_side.insert(0, vec2(0.5, 0.0))
  left_side = right_side[..steps + 1].reversed().map(point => vec2(-point.x, point.y))
  Shape {
    corners: (right_side + left_side).map(point => vec2(point.x + 0.5, point.y).scale(width)),
  }
}

pub fn Shape.is_empty(self) -> Bool { @corners.size < 3 }

fn Shape.edge(self, at: Size) -> (Point, Point) {
  (@corners[at], @corners[(at + 1) % @corners.size])
}

// Returns how far the shape reaches in a direction.
pub fn Shape.span(self, direction: Point) -> Span {
  first = @corners.first() else return Span { low: 0.0, high: 0.0 }
  var span = Span { low: first.dot(direction), high: first.dot(direction) }
  for corner in @corners {
    span = Span {
      low: min(span.low, corner.dot(direction)),
      high: max(span.high, corner.dot(direction)),
    }
  }

  span
}

// Returns the part that reaches no further than `limit` in a direction.
pub fn Shape.before(self, direction: Point, limit: F64) -> Shape {
  var corners = List<Point>()
  for at in 0..@corners.size {
    (from, to) = @edge(at)
    from_past = from.dot(direction) - limit
    to_past = to.dot(direction) - limit
    if from_past <= 0.0 { corners.push(from) }
    if from_past * to_past < 0.0 {
      corners.push(from.mix(to, from_past / (from_past - to_past)))
    }
  }

  Shape { corners: if corners.size < 3 { [] } else { corners } }
}

pub fn Shape.after(self, direction: Point, limit: F64) -> Shape {
  @before(direction.scale(-1.0), -limit)
}

pub fn Shape.between(self, direction: Point, low: F64, high: F64) -> Shape {
  @after(direction, low).before(direction, high)
}

pub fn Shape.area(self) -> F64 {
  var doubled = 0.0
  for at in 0..@corners.size {
    (from, to) = @edge(at)
    doubled += (from - @corners[0]).cross(to - @corners[0])
  }

  doubled / 2.0
}

// Returns the center of gravity.
pub fn Shape.center(self) -> Point {
  area = @area()
  if area < negligible { return vec2(@span(across).at(0.5), @span(down).at(0.5)) }

  var moment = vec2(0.0, 0.0)
  for at in 0..@corners.size {
    (from, to) = @edge(at)
    weight = (from - @corners[0]).cross(to - @corners[0]) / 2.0
    moment = moment + (@corners[0] + from + to).scale(weight / 3.0)
  }

  moment.scale(1.0 / area)
}

// The line along an edge. The shape reaches as far as `limit` in the outward direction.
pub data Side { outward: Point, limit: F64 }

pub fn Shape.sides(self) -> List<Side> {
  var sides = List<Side>()
  for at in 0..@corners.size {
    (from, to) = @edge(at)
    length = (to - from).length()
    if length < negligible { continue }  // Its direction would be mostly rounding error.
    outward = vec2(to.y - from.y, from.x - to.x).scale(1.0 / length)
    sides.push(Side { outward, limit: from.dot(outward) })
  }

  sides
}

// Returns the part that's at least `margin` from every edge.
pub fn Shape.inset(self, margin: F64) -> Shape {
  var inner = Shape { corners: @corners }
  for side in @sides() { inner = inner.before(side.outward, side.limit - margin) }
  inner
}

// Returns the furthest point of a span at which `holds` is still true.
fn search(span: Span, holds: fn(F64) -> Bool) -> F64 {
  var range = span
  for _ in 0..search_steps {
    middle = range.at(0.5)
    if holds(middle) { range.low = middle } else { range.high = middle }
  }

  range.low
}

pub fn Shape.holds_circle(self, radius: F64) -> Bool {
  2.0 * radius <= min(@span(across).length(), @span(down).length())
    and not @inset(radius).is_empty()
}

// Returns the radius of the largest circle that fits inside.
pub fn Shape.inner_radius(self) -> F64 {
  widest = min(@span(across).length(), @span(down).length()) / 2.0
  search(Span { low: 0.0, high: widest }, radius => not @inset(radius).is_empty())
}

// Cuts the shape into parts that follow each other in a direction, with areas in these proportions.
pub fn Shape.split(self, direction: Point, shares: [Int]) -> List<Shape> {
  span = @span(direction)
  area_per_share = @area() / F64(shares.sum())
  var parts = List<Shape>(), low = span.low, shares_so_far = 0
  for share in shares {
    shares_so_far += share
    wanted = area_per_share * F64(shares_so_far)
    high = search(span, limit => @before(direction, limit).area() <= wanted)
    parts.push(@between(direction, low, high))
    low = high
  }

  parts
}

// Cuts each row into that row's number of cells, of equal area. They're returned in reading order.
pub fn split_rows(rows: [Shape], row_sizes: [Int]) -> List<Shape> {
  var cells = List<Shape>()
  for at, row in rows {
    cells.append(row.split(across, List.filled(row_sizes[at], 1)))
  }

  cells
}

// Cuts the shape into cells that all have the same area, with this many in each row.
pub fn Shape.split_evenly(self, row_sizes: [Int]) -> List<Shape> {
  split_rows(@split(down, row_sizes), row_sizes)
}
