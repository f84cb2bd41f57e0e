// Fits a divided field's stripes or checks to an area, with as many as can be read.
import ./bands
import ./blazon { Count, Pattern, Stripes }
import ./shape { Point, Shape, Span, across, down }

// The narrowest stripes that can be read, in pixels.
table min_stripe(pattern: Pattern) -> F64 {
  :chequy                   => 9.0
  :barry or :paly or :bendy => 6.0
}

fn stripe_direction(pattern: Pattern, cell: Shape) -> Point {
  match pattern {
    :barry => down
    :paly | :chequy => across
    :bendy => bands.across_bend(cell)
  }
}

spec fn are_too_fine(pattern: Pattern, count: Count, cell: Shape) -> Bool {
  cell.span(stripe_direction(pattern, cell)).length() / F64(count) < min_stripe(pattern)
}

// Stripes are left out in pairs, so that the first and the last keep their tinctures.
pub fn readable_count(stripes: Stripes, cell: Shape) -> Count {
  claim min(stripes.count, 2) <= result <= stripes.count and (stripes.count - result) % 2 == 0

  // Any compartment that can be read has room for three, even beside a chief or a bordure.
  claim result <= 3 or not are_too_fine(stripes.pattern, result, cell)
  claim every more: Count {
    if result < more <= stripes.count and (more - result) % 2 == 0 {
      are_too_fine(stripes.pattern, more, cell)
    }
  }

  length = cell.span(stripe_direction(stripes.pattern, cell)).length()
  var count = Int(stripes.count)
  while count > 3 and length / F64(count) < min_stripe(stripes.pattern) { count -= 2 }
  count
}

fn slices(area: Shape, direction: Point, span: Span, count: Int) -> List<Shape> {
  List.filled_by(
    count,
    at => area.between(direction, span.at(F64(at) / F64(count)), span.at(F64(at + 1) / F64(count))),
  )
}

// Checks are as nearly square as they can be without being too low to read.
fn chequy_row_count(cell: Shape, columns: Int) -> Int {
  height = cell.span(down).length()
  square = (height / cell.span(across).length() * F64(columns)).round()
  rows =
    min(square, (height / min_stripe(:chequy)).floor()).to_int() else panic("a cell has a width")
  max(rows, 2)
}

// Returns the parts of the field that have its second tincture.
pub fn alternate_stripes(pattern: Pattern, count: Int, cell: Shape) -> List<Shape> {
  direction = stripe_direction(pattern, cell)
  if count == 2 and pattern is not :chequy {
    return [cell.after(direction, cell.center().dot(direction))]
  }

  span = cell.span(direction)
  rows = if pattern is :chequy { chequy_row_count(cell, count) } else { 1 }
  var shapes = List<Shape>()
  for row, part in slices(cell, down, cell.span(down), rows) {
    for at, stripe in slices(part, direction, span, count) {
      if (row + at) % 2 == 1 and not stripe.is_empty() { shapes.push(stripe) }
    }
  }

  shapes
}
