import vectors { vec2 }
import ./blazon { Blazon, Ordinary }
import ./marshalling { Part, area_of }
import ./measuring { depth_in, is_near, is_within, rectangle }
import ./quartering
import ./refitting { Cells, Width, design_of, refit }

test "stripes are spaced to fill the compartment, and thinned out if they're too fine" {
  roomy = design_of("Barry of ten or and vert", rectangle(40.0, 100.0))
  expect roomy.simplifications.is_empty()
  expect roomy.layers[1].shapes.map(stripe => stripe.span(down).low.round())
    == [10.0, 30.0, 50.0, 70.0, 90.0]

  cramped = design_of("Barry of ten or and vert", rectangle(100.0, 40.0))
  expect cramped.simplifications == [:fewer_stripes(:barry, 10, 6)]
  expect cramped.layers[1].shapes.size == 3

  checks = design_of("Chequy of eight or and vert", rectangle(40.0, 60.0))
  expect checks.simplifications == [:fewer_stripes(:chequy, 8, 4)]
  expect checks.layers[1].shapes.size == 12
    and checks.layers[1].shapes.all(check => is_near(check.area(), 100.0))
}

test "stripes stay in their compartment, and both tinctures show" (stripes: Stripes, count: Cells) {
  arms = Blazon { field: :striped(Stripes { ..stripes, count: max(stripes.count, 2) }) }
  for cell in quartering.compartments(Shape.shield(180.0), count) {
    shapes = refit(arms, cell, none).layers[1].shapes
    expect shapes.all(stripe => is_within(stripe, cell))
    expect 0.25 < shapes.sum(stripe => stripe.area()) / cell.area() < 0.75
  }
}

fn least_width(pattern: Pattern) -> F64 {
  if pattern is :chequy { 9.0 } else { 6.0 }
}

// Expects the second tincture on every other stripe, near both of its edges, and nowhere else.
fn expect_alternating(shapes: [Shape], cell: Shape, direction: Point, count: Int, rows: Int) {
  sideways = vec2(-direction.y, direction.x)
  samples = if rows > 1 { rows } else { 5 }
  for sample in 0..samples {
    for at in 0..count {
      for offset in [0.02, 0.98] {
        along = cell.span(direction).at((F64(at) + offset) / F64(count))
        aside = cell.span(sideways).at((F64(sample) + offset) / F64(samples))
        point = direction.scale(along) + sideways.scale(aside)
        row = if rows > 1 { sample } else { 0 }
        if depth_in(cell, point) > 0.01 {
          expect shapes.count(stripe => depth_in(stripe, point) > 0.0) == (row + at) % 2
        }
      }
    }
  }
}

// `charges` are the words that follow the field's description. The stripes have to fill all that a
// chief or a bordure leaves to be seen, and otherwise the whole compartment.
fn expect_readable_stripes(pattern: Pattern, count: Count, cell: Shape, charges: Str = "") {
  arms = blazon.parse("{pattern} of {count} or and vert {charges}")
  design = refit(arms, cell, none)
  expect design.layers.map(layer => layer.tincture)
    == if charges.is_empty() { [:gold, :vert] } else { [:gold, :vert, :gules] }
  expect design.layers[0].shapes == [cell]

  var field = cell
  if arms.band is some(band) and band.ordinary is :chief | :bordure {
    fitted = bands.fit(band.ordinary, cell, is_carrying: charges.starts_with("on"))
    expect design.layers[2].shapes == fitted.pieces
    field = fitted.gaps[0]
  }

  direction = match pattern {
    :barry => down
    :paly | :chequy => across
    :bendy => bands.across_bend(field)
  }

  length = field.span(direction).length()
  most = List
      .filled_by(count, at => at + 1)
      .last_where(fewer => (count - fewer) % 2 == 0 and length / F64(fewer) >= least_width(pattern))
    else panic("a compartment has room for two or three stripes")
  expect design.simplifications.filter(change => change != :fewer_emblems(:key, 1, 0))
    == if most == count { [] } else { [:fewer_stripes(pattern, count, most)] }

  shapes = design.layers[1].shapes
  expect shapes.all(stripe => is_within(stripe, field))
  if pattern is :chequy {
    heights = shapes.map(check => check.span(down).length())
    height = heights.max_by(height => height) else panic("there are checks")
    expect height >= least_width(pattern)
    rows = (field.span(down).length() / height).round().to_int() else panic("a check has a height")

    // It takes two rows to make checks, however low the field is.
    tallness = height / (length / F64(most))
    expect ((0.6 < tallness or rows == 2) and tallness < 1.5) or most <= 3
    expect_alternating(shapes, field, direction, most, rows)
  } else if most == 2 {
    // The line goes through the center of gravity, which isn't halfway across a shield's base.
    expect shapes is [half] and is_near(half.span(direction).low, field.center().dot(direction))
    expect least_width(pattern)
      <= shapes[0].span(direction).length()
      <= length - least_width(pattern)
  } else {
    expect_alternating(shapes, field, direction, most, 1)
  }
}

test "as many stripes are drawn as can be read, and that number is reported" (
  pattern: Pattern,
  count: Count,
  width: Width,
  part: Part,
  wanted_cells: Cells,
  which: u8,
) {
  area = area_of(part, F64(width))
  cells = quartering.compartments(area, min(wanted_cells, quartering.room_in(area, wanted_cells)))
  expect_readable_stripes(pattern, max(count, 2), cells[Int(which) % cells.size])
}

test "every compartment of a full shield has as many stripes as can be read" {
  area = area_of(each(Part.whole, Part.sinister), each(90.0, 180.0))
  pattern = each(Pattern.all)
  for cell in quartering.compartments(area, quartering.room_in(area, 99)) {
    for count in 2..=12 { expect_readable_stripes(pattern, count, cell) }
  }
}

const edges: List<Text> = ["a chief gules", "on a chief gules a key or", "a bordure gules"]

test "stripes are fitted below a chief or inside a bordure, and lie under any other band" (
  pattern: Pattern,
  count: Count,
  width: Width,
  part: Part,
  wanted_cells: Cells,
  which: u8,
) {
  area = area_of(part, F64(width))
  cells = quartering.compartments(area, min(wanted_cells, quartering.room_in(area, wanted_cells)))
  for charges in edges + Ordinary.all.map(ordinary => "a {ordinary} gules") {
    expect_readable_stripes(pattern, max(count, 2), cells[Int(which) % cells.size], charges)
  }
}

test "no chief or bordure hides a stripe, in any compartment of a full shield" {
  area = area_of(each(Part.whole, Part.sinister), each(90.0, 113.0, 180.0))
  (pattern, charges) = (each(Pattern.all), each(edges))
  for cell in quartering.compartments(area, quartering.room_in(area, 99)) {
    for count in 2..=12 { expect_readable_stripes(pattern, count, cell, charges) }
  }
}

test "a low field below a chief still has two rows of checks" {
  expect_readable_stripes(:chequy, 4, rectangle(110.0, 50.0), "on a chief gules a key or")
}

test "checks are tall enough to read, as well as wide enough" {
  expect_readable_stripes(:chequy, 6, rectangle(54.0, 41.0))
}
