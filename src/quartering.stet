// Decides which quarters a shield has room for, and where each of them goes.
import ./shape { Shape, across, down, split_rows }

// A compartment has to hold a circle this many pixels wide, or its arms couldn't be read.
const min_compartment = 40.0

// A number of compartments. There is always one, for the principal house.
pub type Room = Int where it >= 1

// `placed` has the house for each compartment, in reading order.
pub data Quartering { shown: List<Size>, dropped: List<Size>, placed: List<Size> }

pub fn Quartering.new(quarters: [Size], room: Room) -> Quartering {
  // The most junior quarters go first, only when they have to, and none goes unlisted.
  claim result.shown + result.dropped == quarters
  claim result.shown.size == min(quarters.size, room) and result.placed.size <= room

  // The principal house is never dropped, and has the first compartment.
  claim if not quarters.is_empty() {
    not result.placed.is_empty() and result.placed[0] == quarters[0]
  }

  // Each house that's shown has one compartment, except that two houses fill four crosswise.
  claim result.placed
    == if quarters.size == 2 and room >= 4 {
      [quarters[0], quarters[1], quarters[1], quarters[0]]
    } else {
      result.shown
    }

  shown = quarters.first_items(room)
  placed: List<Size> = if shown is [first, second] and room >= 4 {
    [first, second, second, first]
  } else {
    shown
  }

  Quartering { shown, dropped: quarters[shown.size..], placed }
}

// Shares out items among rows or places as evenly as possible, with any extra ones first.
pub fn share_out(count: Int, parts: Size) -> List<Int> {
  require count >= 0 and parts > 0

  List.filled_by(parts, part => count / parts + if part < count % parts { 1 } else { 0 })
}

// Columns are measured across the whole area, so that they line up from row to row. A row is taller
// where the shield narrows.
fn cut_grid(area: Shape, row_sizes: [Int]) -> List<Shape> {
  width = area.span(across)
  var cells = List<Shape>()
  for at, row in area.split(down, row_sizes) {
    columns = F64(row_sizes[at])
    for column in 0..row_sizes[at] {
      cells.push(
        row.between(across, width.at(F64(column) / columns), width.at(F64(column + 1) / columns))
      )
    }
  }

  cells
}

pub fn smallest_radius(shapes: [Shape]) -> F64 {
  var smallest = F64.infinity()
  for shape in shapes {
    // Most cells are alike, and one test is far quicker than a search.
    if not shape.holds_circle(smallest) { smallest = min(smallest, shape.inner_radius()) }
  }

  smallest
}

pub fn are_readable(cells: [Shape]) -> Bool { 2.0 * smallest_radius(cells) >= min_compartment }

// Returns the numbers of rows that give roughly square compartments. There is never a single row of
// several, which would look like a marriage.
fn row_counts(area: Shape, count: Room) -> List<Int> {
  if count == 1 { return [1] }
  if count == 4 { return [2] }
  tallness = area.span(down).length() / area.span(across).length()
  ideal = (F64(count) * tallness).sqrt().round().to_int() else panic("an area has a width")
  [ideal - 1, ideal, ideal + 1].map(rows => rows.clamp(2, count))
}

fn roomiest(layouts: [List<Shape>]) -> List<Shape> {
  layouts.max_by(cells => smallest_radius(cells)) else panic("there is always a layout to try")
}

fn row_plans(area: Shape, count: Room) -> List<List<Int>> {
  row_counts(area, count).map(rows => share_out(count, rows))
}

// No size has more awkward numbers of compartments in a row than this, as slow/room.sh checks.
// Looking further ahead would only slow down the largest shields.
const longest_gap = 6

// A short last row can be too small to read where a full one isn't, so six compartments may fit
// though five of equal area don't. This looks up to a row ahead for a number that fits, and puts
// fewer compartments in the same rows.
fn in_fuller_rows(area: Shape, count: Room) -> List<Shape>? {
  row_length = (area.span(across).length() / min_compartment).floor().to_int()
    else panic("an area has a width")
  for fuller in count + 1..=count + min(row_length, longest_gap) {
    for row_sizes in row_plans(area, fuller) {
      if row_sizes.size > count { continue }
      rows = area.split(down, row_sizes)
      if are_readable(cut_grid(area, row_sizes)) or are_readable(split_rows(rows, row_sizes)) {
        return split_rows(rows, share_out(count, rows.size))
      }
    }
  }

  none
}

// Returns compartments in reading order. Their columns line up, unless that would leave the corners
// of the base too small.
pub fn compartments(area: Shape, count: Room) -> List<Shape> {
  plans = row_plans(area, count)
  grid = roomiest(plans.map(row_sizes => cut_grid(area, row_sizes)))
  if are_readable(grid) { return grid }
  even = roomiest(plans.map(row_sizes => area.split_evenly(row_sizes)))
  if are_readable(even) { even } else { in_fuller_rows(area, count) else even }
}

// Returns how many compartments the area can have, counting no further than is needed to show
// `most_houses`.
pub fn room_in(area: Shape, most_houses: Int) -> Room {
  claim every count: Room {
    if 2 <= count <= result { are_readable(compartments(area, count)) }
  }

  claim result >= max(most_houses, 4) or not are_readable(compartments(area, result + 1))

  var room: Room = 1
  while room < max(most_houses, 4) and are_readable(compartments(area, room + 1)) { room += 1 }

  room
}
