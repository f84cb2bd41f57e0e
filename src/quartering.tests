import ./measuring { depth_in, is_near, is_within }

test "the most junior quarters are dropped, and the principal house never is" {
  expect Quartering([7, 3, 5, 1], 3)
    == Quartering { shown: [7, 3, 5], dropped: [1], placed: [7, 3, 5] }
  expect Quartering([7, 3, 5], 1) == Quartering { shown: [7], dropped: [3, 5], placed: [7] }
  expect Quartering([], 1) == Quartering { shown: [], dropped: [], placed: [] }
}

test "two houses are quartered crosswise if there's room" {
  expect Quartering([7, 3], 4).placed == [7, 3, 3, 7]
  expect Quartering([7, 3], 3).placed == [7, 3]
}

fn shield_or_half(width: F64) -> Shape {
  shield = Shape.shield(width)
  match each(0..3) {
    0 => shield
    1 => shield.before(across, width / 2.0)
    else => shield.after(across, width / 2.0)
  }
}

test "compartments fill the area, in reading order, and each can be read" {
  area = shield_or_half(each(90.0, 113.0, 153.0, 180.0, 207.0, 250.0))
  for count in 1..=room_in(area, 99) {
    cells = compartments(area, count)
    expect cells.size == count
      and (cells.sum(cell => cell.area()) / area.area() - 1.0).abs() < 0.001
    for at, cell in cells {
      expect is_within(cell, area) and cell.inner_radius() >= 20.0
      for earlier in cells[..at] {
        is_above = earlier.span(down).high <= cell.span(down).low + 0.01
        is_left = earlier.span(across).high <= cell.span(across).low + 0.01
        expect is_above or (is_left and is_near(earlier.span(down).low, cell.span(down).low))
        expect depth_in(earlier, cell.center()) < 0.0
      }
    }
  }
}

test "a larger shield has more room, and a half has less" {
  expect [90.0, 180.0, 360.0].map(width => room_in(Shape.shield(width), 99)) == [4, 14, 39]
  expect [90.0, 180.0].map(width => room_in(Shape.shield(width).before(across, width / 2.0), 99))
    == [2, 7]
  expect room_in(Shape.shield(10.0), 99) == 1
}

// Five compartments of equal area don't fit on a shield of 113, though six do.
test "one awkward number of quarters doesn't use up the room" {
  expect [113.0, 125.0, 153.0, 300.0].map(width => room_in(Shape.shield(width), 99))
    == [6, 8, 11, 39]
  expect room_in(Shape.shield(113.0), 5) == 5
  expect room_in(Shape.shield(207.0).before(across, 103.5), 99) == 9
}
