// Redraws a house's shield to suit one compartment, and simplifies what would be too small to read.
import vectors { vec2 }
import ./bands
import ./blazon { Blazon, Count, Emblem, Emblems, Ordinary, Pattern, Stripes, Tincture }
import ./disks { Disks }
import ./quartering { share_out, smallest_radius }
import ./shape { Point, Shape, Span, across, down }

// The smallest sizes that can be read, in pixels.
table min_stripe(pattern: Pattern) -> F64 {
  :chequy                   => 9.0
  :barry or :paly or :bendy => 6.0
}

table min_radius(emblem: Emblem) -> F64 {
  :lion or :eagle or :dragon => 10.0
  _                          => 6.5
}

// An emblem fills this much of the largest circle that would fit, which leaves it a margin.
const fullness = 0.9

// Shapes that are painted in one tincture, over the layers before them.
pub data Layer { tincture: Tincture, shapes: List<Shape> }

// An emblem lies inside an ellipse, which is `stretch` times as tall as it's wide.
pub data Spot { center: Point, radius: F64, stretch: F64 }

pub type Simplification =
  | fewer_stripes(pattern: Pattern, from: Count, to: Int)
  | fewer_emblems(emblem: Emblem, from: Count, to: Int)

pub data Design { layers: List<Layer>, spots: List<Spot>, simplifications: List<Simplification> }

fn Spot.touches(self, disks: Disks) -> Bool {
  @center.y - @radius * @stretch < disks.depth()
    and disks.span.low - @radius < @center.x < disks.span.high + @radius
}

fn stripe_direction(pattern: Pattern, cell: Shape) -> Point {
  match pattern {
    :barry => down
    :paly | :chequy => across
    :bendy => bands.across_bend(cell)
  }
}

spec fn are_too_fine(pattern: Pattern, count: Count, cell: Shape) -> Bool {
  cell.span(stripe_direction(pattern, cell)).length() / F64(count) < min_stripe(pattern)
}

// Stripes are left out in pairs, so that the first and the last keep their tinctures.
fn readable_count(stripes: Stripes, cell: Shape) -> Count {
  claim min(stripes.count, 2) <= result <= stripes.count and (stripes.count - result) % 2 == 0

  // Any compartment that can be read has room for three, even beside a chief or a bordure.
  claim result <= 3 or not are_too_fine(stripes.pattern, result, cell)
  claim every more: Count {
    if result < more <= stripes.count and (more - result) % 2 == 0 {
      are_too_fine(stripes.pattern, more, cell)
    }
  }

  length = cell.span(stripe_direction(stripes.pattern, cell)).length()
  var count = Int(stripes.count)
  while count > 3 and length / F64(count) < min_stripe(stripes.pattern) { count -= 2 }
  count
}

fn slices(area: Shape, direction: Point, span: Span, count: Int) -> List<Shape> {
  List.filled_by(
    count,
    at => area.between(direction, span.at(F64(at) / F64(count)), span.at(F64(at + 1) / F64(count))),
  )
}

// Checks are as nearly square as they can be without being too low to read.
fn check_rows(cell: Shape, columns: Int) -> Int {
  height = cell.span(down).length()
  square = (height / cell.span(across).length() * F64(columns)).round()
  rows =
    min(square, (height / min_stripe(:chequy)).floor()).to_int() else panic("a cell has a width")
  max(rows, 2)
}

// Returns the parts of the field that have its second tincture.
fn alternate_stripes(pattern: Pattern, count: Int, cell: Shape) -> List<Shape> {
  direction = stripe_direction(pattern, cell)
  if count == 2 and pattern is not :chequy {
    return [cell.after(direction, cell.center().dot(direction))]
  }

  span = cell.span(direction)
  rows = if pattern is :chequy { check_rows(cell, count) } else { 1 }
  var shapes = List<Shape>()
  for row, part in slices(cell, down, cell.span(down), rows) {
    for at, stripe in slices(part, direction, span, count) {
      if (row + at) % 2 == 1 and not stripe.is_empty() { shapes.push(stripe) }
    }
  }

  shapes
}

fn is_band_carrying(blazon: Blazon) -> Bool { blazon.emblems?.is_on_band else false }

// Stripes are fitted below a chief or inside a bordure. Any other band lies over them.
fn striped_area(blazon: Blazon, cell: Shape) -> Shape {
  if blazon.band is some(band) and band.ordinary.is_at_edge {
    return bands.fit(band.ordinary, cell, is_band_carrying(blazon)).gaps[0]
  }

  cell
}

fn Design.add_field(edit self, blazon: Blazon, cell: Shape) {
  match blazon.field {
    :plain(tincture) => @layers.push(Layer { tincture, shapes: [cell] })
    :striped(stripes) => {
      area = striped_area(blazon, cell)
      count = readable_count(stripes, area)
      @layers.push(Layer { tincture: stripes.first, shapes: [cell] })
      @layers.push(Layer {
        tincture: stripes.second,
        shapes: alternate_stripes(stripes.pattern, count, area),
      })

      if count < stripes.count {
        @simplifications.push(:fewer_stripes(stripes.pattern, stripes.count, count))
      }
    }
  }
}

// Returns a cell for each emblem, in the rows that let the emblems be largest. Another arrangement
// has to be clearly better to replace one with fewer rows, with rows of equal area, or with its
// longer rows on top, unless it's the first in which they can be read.
fn arrange(emblem: Emblem, region: Shape, count: Int) -> List<Shape> {
  readable = min_radius(emblem) / fullness
  var best = List<Shape>(), best_radius = 0.0
  for rows in 1..=count {
    row_sizes = share_out(count, rows)
    layouts = [
      shape.split_rows(region.split(down, List.filled(rows, 1)), row_sizes),
      region.split_evenly(row_sizes),
      region.split_evenly(row_sizes.reversed()),
    ]
    for cells in layouts {
      better = best_radius * 1.04
      needed = if best_radius < readable { min(better, readable) } else { better }
      if best.is_empty() or cells.all(cell => cell.holds_circle(needed)) {
        best = cells
        best_radius = smallest_radius(cells)
      }
    }
  }

  best
}

spec fn are_one_size(spots: [Spot]) -> Bool {
  every spot in spots { identical(spot.radius, spots[0].radius) }
}

// Returns spots of one size, with `shares` of them in each region. An ellipse fits a region just
// where a circle fits a squashed copy of it.
fn place(emblem: Emblem, regions: [Shape], shares: [Int], stretch: F64) -> List<Spot> {
  claim are_one_size(result)

  var cells = List<Shape>()
  for at, region in regions {
    squashed = Shape { corners: region.corners.map(corner => vec2(corner.x, corner.y / stretch)) }
    cells.append(arrange(emblem, squashed, shares[at]))
  }

  radius = smallest_radius(cells) * fullness
  cells.map(cell => {
    center = cell.inset(radius).center()
    Spot { center: vec2(center.x, center.y * stretch), radius, stretch }
  })
}

fn Spot.prominence(self) -> F64 { @radius * @stretch.pow(0.4) }

// Returns none if the emblems would be too small to read. Stretching never makes them wider.
fn place_largest(emblem: Emblem, regions: [Shape], shares: [Int]) -> List<Spot>? {
  claim if result is some(spots) { are_one_size(spots) }
  claim if result is some(spots) { spots.all(spot => spot.radius >= min_radius(emblem)) }

  var best = place(emblem, regions, shares, 1.0)
  if not (best[0].radius >= min_radius(emblem)) { return none }
  if not emblem.can_stretch { return best }
  for stretch in [1.15, 1.35] {
    spots = place(emblem, regions, shares, stretch)
    if spots[0].radius >= min_radius(emblem) and spots[0].prominence() > best[0].prominence() {
      best = spots
    }
  }

  best
}

// The two sides of a chevron match, and the rest go below it.
fn share_among(regions: [Shape], ordinary: Ordinary?, count: Int) -> List<Int> {
  if ordinary != :chevron { return share_out(count, regions.size) }
  each_side = (count + 1) / 3
  [each_side, each_side, count - 2 * each_side]
}

// Takes an emblem from the region where they're smallest. Beside a chevron a pair goes, and one of
// them moves below it if there were fewer there.
fn thin_out(edit shares: [Int], emblem: Emblem, regions: [Shape], ordinary: Ordinary?) {
  radii =
    List.filled_by(regions.size, at => smallest_radius(arrange(emblem, regions[at], shares[at])))
  crowded = radii.find_min_by(radius => radius) else panic("there is always a region")
  if ordinary == :chevron and crowded < 2 {
    if shares[2] < shares[0] { shares[2] += 1 }
    shares[0] -= 1
    shares[1] -= 1
  } else {
    shares[crowded] -= 1
  }
}

// Returns spots for as many of the emblems as can be read, which may be none. They keep to their
// own regions, except that the last one goes wherever there's room.
fn readable_spots(emblems: Emblems, regions: [Shape], ordinary: Ordinary?) -> List<Spot> {
  claim result.all(spot => spot.radius >= min_radius(emblems.emblem))

  var shares = share_among(regions, ordinary, emblems.count)
  while shares.sum() > 0 {
    if place_largest(emblems.emblem, regions, shares) is some(spots) { return spots }
    thin_out(edit shares, emblems.emblem, regions, ordinary)
  }

  for region in regions {
    if place_largest(emblems.emblem, [region], [1]) is some(spots) { return spots }
  }

  []
}

// Emblems stay clear of the disks that the shield's marks are on.
pub fn refit(blazon: Blazon, cell: Shape, disks: Disks?) -> Design {
  claim if blazon.emblems is some(emblems) {
    result.spots.all(spot => spot.radius >= min_radius(emblems.emblem))
  }

  // Whatever is left out is reported, and nothing else is.
  claim every change: Simplification {
    result.simplifications.has(change) == match change {
      :fewer_stripes(pattern, from, to) => blazon.field is :striped(stripes)
        and (pattern, from) == (stripes.pattern, stripes.count)
        and to == readable_count(stripes, striped_area(blazon, cell))
        and to < from
      :fewer_emblems(emblem, from, to) => blazon.emblems is some(emblems)
        and (emblem, from) == (emblems.emblem, emblems.count)
        and to == result.spots.size
        and to < from
    }
  }

  var design = Design { layers: [], spots: [], simplifications: [] }
  design.add_field(blazon, cell)

  var regions: List<Shape> = [cell]
  if blazon.band is some(band) {
    is_carrying = is_band_carrying(blazon)
    fitted = bands.fit(band.ordinary, cell, is_carrying)
    design.layers.push(Layer { tincture: band.tincture, shapes: fitted.pieces })
    regions = if is_carrying { fitted.pieces } else { fitted.gaps }
  }

  emblems = blazon.emblems else return design
  design.spots = readable_spots(emblems, regions, blazon.band?.ordinary)
  if disks is some(row) and design.spots.any(spot => spot.touches(row)) {
    lowered = regions.map(region => region.after(down, row.depth()))
    design.spots = readable_spots(emblems, lowered, blazon.band?.ordinary)
  }

  if design.spots.size < emblems.count {
    design.simplifications.push(:fewer_emblems(emblems.emblem, emblems.count, design.spots.size))
  }

  design
}
