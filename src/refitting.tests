import ./blazon { Band }
import ./marshalling { Part, area_of }
import ./measuring { depth_in, is_near, is_within, rim }
import ./sample_arms { counted }

fn rectangle(width: F64, height: F64) -> Shape {
  Shape { corners: [vec2(0.0, 0.0), vec2(width, 0.0), vec2(width, height), vec2(0.0, height)] }
}

fn design_of(description: Str, cell: Shape) -> Design {
  refit(blazon.parse(description), cell, none)
}

// Marks of the usual size reach this far down.
const mark_depth = 16.0

fn disks_over(span: Span) -> Disks { Disks { count: 1, span, radius: 10.5 } }

// Returns the number of emblems in each row.
fn rows_of(design: Design) -> List<Int> {
  var rows = Map<Text, Int>()
  for spot in design.spots { rows.increment(spot.center.y.to_fixed(0)) }
  rows.values()
}

test "three emblems are two and one on a shield, and in a line where it's narrow or low" {
  expect rows_of(design_of("Or, three roses gules", Shape.shield(180.0))) == [2, 1]
  expect rows_of(design_of("Or, three roses gules", rectangle(50.0, 160.0))) == [1, 1, 1]
  expect rows_of(design_of("Or, three roses gules", rectangle(160.0, 50.0))) == [3]
}

test "a lion grows taller in a narrow compartment, and a roundel stays round" {
  expect design_of("Or, a lion gules", rectangle(50.0, 160.0)).spots[0].stretch == 1.35
  expect design_of("Or, a lion gules", rectangle(160.0, 50.0)).spots[0].stretch == 1.0
  expect design_of("Or, a roundel gules", rectangle(50.0, 160.0)).spots[0].stretch == 1.0
}

test "stripes are spaced to fill the compartment, and thinned out if they're too fine" {
  roomy = design_of("Barry of ten or and vert", rectangle(40.0, 100.0))
  expect roomy.simplifications.is_empty()
  expect roomy.layers[1].shapes.map(stripe => stripe.span(down).low.round())
    == [10.0, 30.0, 50.0, 70.0, 90.0]

  cramped = design_of("Barry of ten or and vert", rectangle(100.0, 40.0))
  expect cramped.simplifications == [:fewer_stripes(:barry, 10, 6)]
  expect cramped.layers[1].shapes.size == 3

  checks = design_of("Chequy of eight or and vert", rectangle(40.0, 60.0))
  expect checks.simplifications == [:fewer_stripes(:chequy, 8, 4)]
  expect checks.layers[1].shapes.size == 12
    and checks.layers[1].shapes.all(check => is_near(check.area(), 100.0))
}

test "emblems that are too small become fewer, or leave the band to stand alone" {
  square = rectangle(40.0, 40.0)
  expect design_of("Or, nine roundels gules", square).simplifications
    == [:fewer_emblems(:roundel, 9, 4)]
  expect design_of("Or, a cross vert between four lions gules", square).simplifications
    == [:fewer_emblems(:lion, 4, 0)]
}

test "a mark above a fess doesn't cost the lion below it" {
  arms = blazon.parse("Argent, a fess gules between two lions sable")
  expect refit(
    arms,
    rectangle(90.0, 96.0),
    disks_over(Span { low: 0.0, high: 40.0 }),
  ).simplifications == [:fewer_emblems(:lion, 2, 1)]
}

test "lions that fit aren't left out for being too narrow when stretched" {
  expect design_of("Or, four lions gules", rectangle(45.0, 50.0)).spots.size == 4
}

test "roundels that only just fit in three rows aren't left out for two" {
  expect design_of("Or, six roundels gules", rectangle(43.0, 44.0)).spots.size == 6
}

fn least_radius(emblem: Emblem) -> F64 {
  if emblem is :lion | :eagle | :dragon { 10.0 } else { 6.5 }
}

test "each emblem is kept down to its least size, and no further" {
  emblem = each(Emblem.all)
  side = 2.0 * least_radius(emblem) / fullness
  arms = "Or, {counted(emblem, 1)} gules"
  expect design_of(arms, rectangle(side + 0.1, side + 0.1)).spots.size == 1
  expect design_of(arms, rectangle(side - 0.1, side - 0.1)).spots.is_empty()
}

test "marks leave room for an emblem in the smallest compartment" {
  arms = blazon.parse("Or, {counted(each(Emblem.all), 1)} gules")
  expect refit(arms, rectangle(40.0, 40.0), disks_over(Span { low: 0.0, high: 40.0 })).spots.size
    == 1
}

test "all the emblems are drawn where there's plenty of room" (
  emblems: Emblems,
  ordinary: Ordinary?,
) {
  is_on_band = emblems.is_on_band and (ordinary?.can_carry else false)
  band = ordinary.map(kind => Band { ordinary: kind, tincture: :vert })
  arms = Blazon { field: :plain(:gold), band, emblems: Emblems { ..emblems, is_on_band } }
  expect refit(arms, Shape.shield(400.0), none).spots.size == emblems.count
}

type Width = Int where 90 <= it <= 400
type Cells = Int where 1 <= it <= 12

test "emblems are readable and accounted for, and clear of the edges, the marks and each other" (
  emblems: Emblems,
  ordinary: Ordinary?,
  width: Width,
  is_half: Bool,
  wanted_cells: Cells,
  which: u8,
  has_marks: Bool,
) {
  shield = Shape.shield(F64(width))
  area = if is_half { shield.before(across, F64(width) / 2.0) } else { shield }
  cells = quartering.compartments(area, min(wanted_cells, quartering.room_in(area, wanted_cells)))
  cell = cells[Int(which) % cells.size]
  is_on_band = emblems.is_on_band and (ordinary?.can_carry else false)
  band = ordinary.map(kind => Band { ordinary: kind, tincture: :vert })
  marks = Span { low: 0.0, high: F64(width) / 2.0 }
  arms = Blazon { field: :plain(:gold), band, emblems: Emblems { ..emblems, is_on_band } }
  design = refit(arms, cell, if has_marks { disks_over(marks) } else { none })

  drawn = design.spots.size
  expect design.simplifications
    == if drawn == emblems.count {
      []
    } else {
      [:fewer_emblems(emblems.emblem, emblems.count, drawn)]
    }

  expect drawn > 0 or band is not none
  for at, spot in design.spots {
    expect spot.radius >= least_radius(emblems.emblem)
    for point in rim(spot.center, spot.radius, spot.stretch) {
      expect depth_in(cell, point) > 0.0
      expect not (has_marks and point.y < mark_depth and point.x < marks.high)
      if band is not none {
        expect design.layers[1].shapes.any(piece => depth_in(piece, point) > 0.0) == is_on_band
      }
    }

    for other in design.spots[..at] {
      apart = spot.center - other.center
      expect vec2(apart.x, apart.y / spot.stretch).length() > spot.radius + other.radius
    }
  }
}

// Counts the emblems that fit in a rectangle when each has a square of its least size.
fn squares_in(gap: Shape, emblem: Emblem) -> Int {
  side = 2.0 * least_radius(emblem) / fullness + 0.01
  along = [across, down].map(direction => (gap.span(direction).length() / side).floor())
  (along[0] * along[1]).to_int() else panic("a gap is finite")
}

type Length = Int where 40 <= it <= 130

test "each gap keeps as many of its own emblems as there are squares for, and takes no others" (
  emblems: Emblems,
  width: Length,
  height: Length,
  has_marks: Bool,
) {
  cell = rectangle(F64(width), F64(height))
  ordinaries: List<Ordinary?> = [none, :fess, :pale, :cross, :chief, :bordure]
  band = each(ordinaries).map(ordinary => Band { ordinary, tincture: :vert })
  arms = Blazon { field: :plain(:gold), band, emblems: Emblems { ..emblems, is_on_band: false } }
  spots = refit(arms, cell, if has_marks { disks_over(cell.span(across)) } else { none }).spots
  gaps: List<Shape> =
    band.map(it => bands.fit(it.ordinary, cell, is_carrying: false).gaps) else [cell]
  for at, gap in gaps {
    own = List.filled_by(emblems.count, dealt => dealt % gaps.size).count(to => to == at)
    free = if has_marks { gap.after(down, mark_depth) } else { gap }
    drawn = spots.count(spot => depth_in(gap, spot.center) > 0.0)
    expect min(own, squares_in(free, emblems.emblem)) <= drawn
    expect drawn <= own or spots.size == 1
  }
}

test "the last emblem goes only if no gap has room for it" (
  emblems: Emblems,
  cells: Cells,
  which: u8,
) {
  cell = quartering.compartments(Shape.shield(180.0), cells)[Int(which) % cells]
  band = Band { ordinary: each(Ordinary.all), tincture: :vert }
  arms = Blazon { field: :plain(:gold), band, emblems: Emblems { ..emblems, is_on_band: false } }
  if refit(arms, cell, disks_over(cell.span(across))).spots.is_empty() {
    radius = least_radius(emblems.emblem) / fullness + 0.01
    gaps = bands.fit(band.ordinary, cell, is_carrying: false).gaps
    expect not gaps.any(gap => gap.after(down, mark_depth).holds_circle(radius))
  }
}

test "stripes stay in their compartment, and both tinctures show" (stripes: Stripes, count: Cells) {
  arms = Blazon { field: :striped(Stripes { ..stripes, count: max(stripes.count, 2) }) }
  for cell in quartering.compartments(Shape.shield(180.0), count) {
    shapes = refit(arms, cell, none).layers[1].shapes
    expect shapes.all(stripe => is_within(stripe, cell))
    expect 0.25 < shapes.sum(stripe => stripe.area()) / cell.area() < 0.75
  }
}

fn least_width(pattern: Pattern) -> F64 {
  if pattern is :chequy { 9.0 } else { 6.0 }
}

// Expects the second tincture on every other stripe, near both of its edges, and nowhere else.
fn expect_alternating(shapes: [Shape], cell: Shape, direction: Point, count: Int, rows: Int) {
  sideways = vec2(-direction.y, direction.x)
  samples = if rows > 1 { rows } else { 5 }
  for sample in 0..samples {
    for at in 0..count {
      for offset in [0.02, 0.98] {
        along = cell.span(direction).at((F64(at) + offset) / F64(count))
        aside = cell.span(sideways).at((F64(sample) + offset) / F64(samples))
        point = direction.scale(along) + sideways.scale(aside)
        row = if rows > 1 { sample } else { 0 }
        if depth_in(cell, point) > 0.01 {
          expect shapes.count(stripe => depth_in(stripe, point) > 0.0) == (row + at) % 2
        }
      }
    }
  }
}

// `charges` are the words that follow the field's description. The stripes have to fill all that a
// chief or a bordure leaves to be seen, and otherwise the whole compartment.
fn expect_readable_stripes(pattern: Pattern, count: Count, cell: Shape, charges: Str = "") {
  arms = blazon.parse("{pattern} of {count} or and vert {charges}")
  design = refit(arms, cell, none)
  expect design.layers.map(layer => layer.tincture)
    == if charges.is_empty() { [:gold, :vert] } else { [:gold, :vert, :gules] }
  expect design.layers[0].shapes == [cell]

  var field = cell
  if arms.band is some(band) and band.ordinary is :chief | :bordure {
    fitted = bands.fit(band.ordinary, cell, is_carrying: charges.starts_with("on"))
    expect design.layers[2].shapes == fitted.pieces
    field = fitted.gaps[0]
  }

  direction = match pattern {
    :barry => down
    :paly | :chequy => across
    :bendy => bands.across_bend(field)
  }

  length = field.span(direction).length()
  most = List
      .filled_by(count, at => at + 1)
      .last_where(fewer => (count - fewer) % 2 == 0 and length / F64(fewer) >= least_width(pattern))
    else panic("a compartment has room for two or three stripes")
  expect design.simplifications.filter(change => change != :fewer_emblems(:key, 1, 0))
    == if most == count { [] } else { [:fewer_stripes(pattern, count, most)] }

  shapes = design.layers[1].shapes
  expect shapes.all(stripe => is_within(stripe, field))
  if pattern is :chequy {
    heights = shapes.map(check => check.span(down).length())
    height = heights.max_by(height => height) else panic("there are checks")
    expect height >= least_width(pattern)
    rows = (field.span(down).length() / height).round().to_int() else panic("a check has a height")

    // It takes two rows to make checks, however low the field is.
    tallness = height / (length / F64(most))
    expect ((0.6 < tallness or rows == 2) and tallness < 1.5) or most <= 3
    expect_alternating(shapes, field, direction, most, rows)
  } else if most == 2 {
    // The line goes through the center of gravity, which isn't halfway across a shield's base.
    expect shapes is [half] and is_near(half.span(direction).low, field.center().dot(direction))
    expect least_width(pattern)
      <= shapes[0].span(direction).length()
      <= length - least_width(pattern)
  } else {
    expect_alternating(shapes, field, direction, most, 1)
  }
}

test "as many stripes are drawn as can be read, and that number is reported" (
  pattern: Pattern,
  count: Count,
  width: Width,
  part: Part,
  wanted_cells: Cells,
  which: u8,
) {
  area = area_of(part, F64(width))
  cells = quartering.compartments(area, min(wanted_cells, quartering.room_in(area, wanted_cells)))
  expect_readable_stripes(pattern, max(count, 2), cells[Int(which) % cells.size])
}

test "every compartment of a full shield has as many stripes as can be read" {
  area = area_of(each(Part.whole, Part.sinister), each(90.0, 180.0))
  pattern = each(Pattern.all)
  for cell in quartering.compartments(area, quartering.room_in(area, 99)) {
    for count in 2..=12 { expect_readable_stripes(pattern, count, cell) }
  }
}

const edges: List<Text> = ["a chief gules", "on a chief gules a key or", "a bordure gules"]

test "stripes are fitted below a chief or inside a bordure, and lie under any other band" (
  pattern: Pattern,
  count: Count,
  width: Width,
  part: Part,
  wanted_cells: Cells,
  which: u8,
) {
  area = area_of(part, F64(width))
  cells = quartering.compartments(area, min(wanted_cells, quartering.room_in(area, wanted_cells)))
  for charges in edges + Ordinary.all.map(ordinary => "a {ordinary} gules") {
    expect_readable_stripes(pattern, max(count, 2), cells[Int(which) % cells.size], charges)
  }
}

test "no chief or bordure hides a stripe, in any compartment of a full shield" {
  area = area_of(each(Part.whole, Part.sinister), each(90.0, 113.0, 180.0))
  (pattern, charges) = (each(Pattern.all), each(edges))
  for cell in quartering.compartments(area, quartering.room_in(area, 99)) {
    for count in 2..=12 { expect_readable_stripes(pattern, count, cell, charges) }
  }
}

test "a low field below a chief still has two rows of checks" {
  expect_readable_stripes(:chequy, 4, rectangle(110.0, 50.0), "on a chief gules a key or")
}

test "checks are tall enough to read, as well as wide enough" {
  expect_readable_stripes(:chequy, 6, rectangle(54.0, 41.0))
}
