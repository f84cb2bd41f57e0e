// Lays out a shield and its halves at every size, with every number of compartments that they have
// room for. It stops at a size of 400 unless it's given another, as it is by slow/room.sh.
import cores
import /src/marshalling { Part, area_of }
import /src/quartering { compartments, room_in, smallest_radius }
import /src/shape { Shape, across, down }

const min_width = 90

// Returns the width at which each number of compartments first holds circles of 40 pixels, up to as
// many as there are squares of that size on the largest shield. A layout only scales with the
// width, and there are two kinds: a huge shield has columns that line up, and a tiny one has equal
// areas.
fn widths_needed(part: Part, max_width: Int) -> List<F64> {
  largest = area_of(part, F64(max_width))
  squares = largest.span(across).length() * largest.span(down).length() / (40.0 * 40.0)
  counts = List.filled_by(squares.to_int_clamped(0, 9999), at => at + 1)
  cores.map(counts, count => {
    widths = [10.0, 10_000.0].map(width => {
      width * 20.0 / smallest_radius(compartments(area_of(part, width), count))
    })

    min(widths[0], widths[1])
  })
}

fn fault_in(area: Shape, count: Int) -> Text? {
  cells = compartments(area, count)
  if cells.size != count { return "there are {cells.size}" }
  if not cells.all(cell => cell.holds_circle(19.999)) { return "one is too small" }
  if (cells.sum(cell => cell.area()) / area.area() - 1.0).abs() > 0.001 {
    return "they don't fill the area"
  }

  rows = cells.chunks_by(cell => cell.span(down).low.to_fixed(1)).map(row => row.size)
  if count == 4 and rows != [2, 2] { return "they couldn't be quartered crosswise" }
  if count > 1 and rows.size == 1 { return "they look like a marriage" }
  none
}

fn faults_at(part: Part, width: Int, needed: [F64]) -> List<Text> {
  area = area_of(part, F64(width))
  room = room_in(area, needed.size)
  var faults = List<Text>()
  for count in 1..=needed.size {
    fault: Text? = if count <= room {
      fault_in(area, count)
    } else if needed[count - 1] < F64(width) - 0.05 {
      "they fit, but the room is only {room}"
    } else {
      none
    }

    if fault is some(text) {
      faults.push("{part} of {width}, in {count} compartments: {text}")
    }
  }

  faults
}

fn main() -> u8 {
  max_width = if Env.args() is [size] {
    size.to_int() else panic("a size is a number")
  } else {
    400
  }

  widths = List.filled_by(max_width - min_width + 1, at => min_width + at)
  var faults = List<Text>()
  for part in Part.all {
    needed = widths_needed(part, max_width)
    for found in cores.map(widths, width => faults_at(part, width, needed)) { faults.extend(found) }
  }

  for fault in faults { Console.print(fault) }
  if faults.is_empty() { 0 } else { 1 }
}
