import ./bands
import ./blazon { Band, Blazon }
import ./measuring { depth_in, rectangle, rim }
import ./refitting { Cells, Design, Width, design_of, refit }
import ./sample_arms { counted }
import ./shape { Span, across }

// Marks of the usual size reach this far down.
const mark_depth = 16.0

fn disks_over(span: Span) -> Disks { Disks { count: 1, span, radius: 10.5 } }

// Returns the number of emblems in each row.
fn rows_of(design: Design) -> List<Int> {
  var rows = Map<Text, Int>()
  for spot in design.spots { rows.increment(spot.center.y.to_fixed(0)) }
  rows.values()
}

test "three emblems are two and one on a shield, and in a line where it's narrow or low" {
  expect rows_of(design_of("Or, three roses gules", Shape.shield(180.0))) == [2, 1]
  expect rows_of(design_of("Or, three roses gules", rectangle(50.0, 160.0))) == [1, 1, 1]
  expect rows_of(design_of("Or, three roses gules", rectangle(160.0, 50.0))) == [3]
}

test "a lion grows taller in a narrow compartment, and a roundel stays round" {
  expect design_of("Or, a lion gules", rectangle(50.0, 160.0)).spots[0].stretch == 1.35
  expect design_of("Or, a lion gules", rectangle(160.0, 50.0)).spots[0].stretch == 1.0
  expect design_of("Or, a roundel gules", rectangle(50.0, 160.0)).spots[0].stretch == 1.0
}

test "emblems that are too small become fewer, or leave the band to stand alone" {
  square = rectangle(40.0, 40.0)
  expect design_of("Or, nine roundels gules", square).simplifications
    == [:fewer_emblems(:roundel, 9, 4)]
  expect design_of("Or, a cross vert between four lions gules", square).simplifications
    == [:fewer_emblems(:lion, 4, 0)]
}

test "a mark above a fess doesn't cost the lion below it" {
  arms = blazon.parse("Argent, a fess gules between two lions sable")
  expect refit(
    arms,
    rectangle(90.0, 96.0),
    disks_over(Span { low: 0.0, high: 40.0 }),
  ).simplifications == [:fewer_emblems(:lion, 2, 1)]
}

test "lions that fit aren't left out for being too narrow when stretched" {
  expect design_of("Or, four lions gules", rectangle(45.0, 50.0)).spots.size == 4
}

test "roundels that only just fit in three rows aren't left out for two" {
  expect design_of("Or, six roundels gules", rectangle(43.0, 44.0)).spots.size == 6
}

fn least_radius(emblem: Emblem) -> F64 {
  if emblem is :lion | :eagle | :dragon { 10.0 } else { 6.5 }
}

test "each emblem is kept down to its least size, and no further" {
  emblem = each(Emblem.all)
  side = 2.0 * least_radius(emblem) / fullness
  arms = "Or, {counted(emblem, 1)} gules"
  expect design_of(arms, rectangle(side + 0.1, side + 0.1)).spots.size == 1
  expect design_of(arms, rectangle(side - 0.1, side - 0.1)).spots.is_empty()
}

test "marks leave room for an emblem in the smallest compartment" {
  arms = blazon.parse("Or, {counted(each(Emblem.all), 1)} gules")
  expect refit(arms, rectangle(40.0, 40.0), disks_over(Span { low: 0.0, high: 40.0 })).spots.size
    == 1
}

test "all the emblems are drawn where there's plenty of room" (
  emblems: Emblems,
  ordinary: Ordinary?,
) {
  is_on_band = emblems.is_on_band and (ordinary?.can_carry else false)
  band = ordinary.map(kind => Band { ordinary: kind, tincture: :vert })
  arms = Blazon { field: :plain(:gold), band, emblems: Emblems { ..emblems, is_on_band } }
  expect refit(arms, Shape.shield(400.0), none).spots.size == emblems.count
}

test "emblems are readable and accounted for, and clear of the edges, the marks and each other" (
  emblems: Emblems,
  ordinary: Ordinary?,
  width: Width,
  is_half: Bool,
  wanted_cells: Cells,
  which: u8,
  has_marks: Bool,
) {
  shield = Shape.shield(F64(width))
  area = if is_half { shield.before(across, F64(width) / 2.0) } else { shield }
  cells = quartering.compartments(area, min(wanted_cells, quartering.room_in(area, wanted_cells)))
  cell = cells[Int(which) % cells.size]
  is_on_band = emblems.is_on_band and (ordinary?.can_carry else false)
  band = ordinary.map(kind => Band { ordinary: kind, tincture: :vert })
  marks = Span { low: 0.0, high: F64(width) / 2.0 }
  arms = Blazon { field: :plain(:gold), band, emblems: Emblems { ..emblems, is_on_band } }
  design = refit(arms, cell, if has_marks { disks_over(marks) } else { none })

  drawn = design.spots.size
  expect design.simplifications
    == if drawn == emblems.count {
      []
    } else {
      [:fewer_emblems(emblems.emblem, emblems.count, drawn)]
    }

  expect drawn > 0 or band is not none
  for at, spot in design.spots {
    expect spot.radius >= least_radius(emblems.emblem)
    for point in rim(spot.center, spot.radius, spot.stretch) {
      expect depth_in(cell, point) > 0.0
      expect not (has_marks and point.y < mark_depth and point.x < marks.high)
      if band is not none {
        expect design.layers[1].shapes.any(piece => depth_in(piece, point) > 0.0) == is_on_band
      }
    }

    for other in design.spots[..at] {
      apart = spot.center - other.center
      expect vec2(apart.x, apart.y / spot.stretch).length() > spot.radius + other.radius
    }
  }
}

// Counts the emblems that fit in a rectangle when each has a square of its least size.
fn squares_in(gap: Shape, emblem: Emblem) -> Int {
  side = 2.0 * least_radius(emblem) / fullness + 0.01
  along = [across, down].map(direction => (gap.span(direction).length() / side).floor())
  (along[0] * along[1]).to_int() else panic("a gap is finite")
}

type Length = Int where 40 <= it <= 130

test "each gap keeps as many of its own emblems as there are squares for, and takes no others" (
  emblems: Emblems,
  width: Length,
  height: Length,
  has_marks: Bool,
) {
  cell = rectangle(F64(width), F64(height))
  ordinaries: List<Ordinary?> = [none, :fess, :pale, :cross, :chief, :bordure]
  band = each(ordinaries).map(ordinary => Band { ordinary, tincture: :vert })
  arms = Blazon { field: :plain(:gold), band, emblems: Emblems { ..emblems, is_on_band: false } }
  spots = refit(arms, cell, if has_marks { disks_over(cell.span(across)) } else { none }).spots
  gaps: List<Shape> =
    band.map(it => bands.fit(it.ordinary, cell, is_carrying: false).gaps) else [cell]
  for at, gap in gaps {
    own = List.filled_by(emblems.count, dealt => dealt % gaps.size).count(to => to == at)
    free = if has_marks { gap.after(down, mark_depth) } else { gap }
    drawn = spots.count(spot => depth_in(gap, spot.center) > 0.0)
    expect min(own, squares_in(free, emblems.emblem)) <= drawn
    expect drawn <= own or spots.size == 1
  }
}

test "the last emblem goes only if no gap has room for it" (
  emblems: Emblems,
  cells: Cells,
  which: u8,
) {
  cell = quartering.compartments(Shape.shield(180.0), cells)[Int(which) % cells]
  band = Band { ordinary: each(Ordinary.all), tincture: :vert }
  arms = Blazon { field: :plain(:gold), band, emblems: Emblems { ..emblems, is_on_band: false } }
  if refit(arms, cell, disks_over(cell.span(across))).spots.is_empty() {
    radius = least_radius(emblems.emblem) / fullness + 0.01
    gaps = bands.fit(band.ordinary, cell, is_carrying: false).gaps
    expect not gaps.any(gap => gap.after(down, mark_depth).holds_circle(radius))
  }
}
