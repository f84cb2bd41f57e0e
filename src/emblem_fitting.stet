// Finds places for a house's emblems in a compartment, with as many as can be read.
import vectors { vec2 }
import ./blazon { Emblem, Emblems, Ordinary }
import ./disks { Disks }
import ./quartering { share_out, smallest_radius }
import ./shape { Point, Shape, down }

// The smallest emblems that can be read, in pixels.
pub table min_radius(emblem: Emblem) -> F64 {
  :lion or :eagle or :dragon => 10.0
  _                          => 6.5
}

// An emblem fills this much of the largest circle that would fit, which leaves it a margin.
const fullness = 0.9

// An emblem lies inside an ellipse, which is `stretch` times as tall as it's wide.
pub data Spot { center: Point, radius: F64, stretch: F64 }

fn Spot.touches(self, disks: Disks) -> Bool {
  @center.y - @radius * @stretch < disks.depth()
    and disks.span.low - @radius < @center.x < disks.span.high + @radius
}

// Returns a cell for each emblem, in the rows that let the emblems be largest. Another arrangement
// has to be clearly better to replace one with fewer rows, with rows of equal area, or with its
// longer rows on top, unless it's the first in which they can be read.
fn arrange(emblem: Emblem, region: Shape, count: Int) -> List<Shape> {
  readable = min_radius(emblem) / fullness
  var best = List<Shape>(), best_radius = 0.0
  for rows in 1..=count {
    row_sizes = share_out(count, rows)
    layouts = [
      shape.split_rows(region.split(down, List.filled(rows, 1)), row_sizes),
      region.split_evenly(row_sizes),
      region.split_evenly(row_sizes.reversed()),
    ]
    for cells in layouts {
      better = best_radius * 1.04
      needed = if best_radius < readable { min(better, readable) } else { better }
      if best.is_empty() or cells.all(cell => cell.holds_circle(needed)) {
        best = cells
        best_radius = smallest_radius(cells)
      }
    }
  }

  best
}

spec fn are_one_size(spots: [Spot]) -> Bool {
  every spot in spots { identical(spot.radius, spots[0].radius) }
}

// Returns spots of one size, with `shares` of them in each region. An ellipse fits a region just
// where a circle fits a squashed copy of it.
fn place(emblem: Emblem, regions: [Shape], shares: [Int], stretch: F64) -> List<Spot> {
  claim are_one_size(result)

  var cells = List<Shape>()
  for at, region in regions {
    squashed = Shape { corners: region.corners.map(corner => vec2(corner.x, corner.y / stretch)) }
    cells.append(arrange(emblem, squashed, shares[at]))
  }

  radius = smallest_radius(cells) * fullness
  cells.map(cell => {
    center = cell.inset(radius).center()
    Spot { center: vec2(center.x, center.y * stretch), radius, stretch }
  })
}

// With an exponent of 0.5, prominence would rank spots by their area. A little less counts against
// the distortion, so a stretched emblem has to cover 3 to 6 percent more to be chosen.
const stretch_exponent = 0.4

fn Spot.prominence(self) -> F64 { @radius * @stretch.pow(stretch_exponent) }

// Returns none if the emblems would be too small to read. Stretching never makes them wider.
fn place_largest(emblem: Emblem, regions: [Shape], shares: [Int]) -> List<Spot>? {
  claim if result is some(spots) { are_one_size(spots) }
  claim if result is some(spots) { spots.all(spot => spot.radius >= min_radius(emblem)) }

  var best = place(emblem, regions, shares, 1.0)
  if not (best[0].radius >= min_radius(emblem)) { return none }
  if not emblem.can_stretch { return best }
  for stretch in [1.15, 1.35] {
    spots = place(emblem, regions, shares, stretch)
    if spots[0].radius >= min_radius(emblem) and spots[0].prominence() > best[0].prominence() {
      best = spots
    }
  }

  best
}

// The two sides of a chevron match, and the rest go below it.
fn share_among(regions: [Shape], ordinary: Ordinary?, count: Int) -> List<Int> {
  if ordinary != :chevron { return share_out(count, regions.size) }
  each_side = (count + 1) / 3
  [each_side, each_side, count - 2 * each_side]
}

// Takes an emblem from the region where they're smallest. Beside a chevron a pair goes, and one of
// them moves below it if there were fewer there.
fn thin_out(edit shares: [Int], emblem: Emblem, regions: [Shape], ordinary: Ordinary?) {
  radii =
    List.filled_by(regions.size, at => smallest_radius(arrange(emblem, regions[at], shares[at])))
  crowded = radii.find_min_by(radius => radius) else panic("there is always a region")
  if ordinary == :chevron and crowded < 2 {
    if shares[2] < shares[0] { shares[2] += 1 }
    shares[0] -= 1
    shares[1] -= 1
  } else {
    shares[crowded] -= 1
  }
}

// Returns spots for as many of the emblems as can be read, which may be none. They keep to their
// own regions, except that the last one goes wherever there's room.
fn readable_spots(emblems: Emblems, regions: [Shape], ordinary: Ordinary?) -> List<Spot> {
  claim result.all(spot => spot.radius >= min_radius(emblems.emblem))

  var shares = share_among(regions, ordinary, emblems.count)
  while shares.sum() > 0 {
    if place_largest(emblems.emblem, regions, shares) is some(spots) { return spots }
    thin_out(edit shares, emblems.emblem, regions, ordinary)
  }

  for region in regions {
    if place_largest(emblems.emblem, [region], [1]) is some(spots) { return spots }
  }

  []
}

// If any emblem would touch the disks that the marks are on, they all keep below them.
pub fn fit_emblems(
  emblems: Emblems,
  regions: [Shape],
  ordinary: Ordinary?,
  disks: Disks?,
) -> List<Spot> {
  claim result.all(spot => spot.radius >= min_radius(emblems.emblem))

  spots = readable_spots(emblems, regions, ordinary)
  row = disks else return spots
  if not spots.any(spot => spot.touches(row)) { return spots }
  readable_spots(emblems, regions.map(region => region.after(down, row.depth())), ordinary)
}
