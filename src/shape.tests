import ./measuring { depth_in, is_near, is_within }

const triangle = Shape { corners: [vec2(0.0, 0.0), vec2(40.0, 0.0), vec2(0.0, 30.0)] }

test "the measures of a 3-4-5 triangle" {
  expect is_near(triangle.area(), 600.0) and is_near(triangle.inner_radius(), 10.0)
  expect is_near(triangle.center().x, 40.0 / 3.0) and is_near(triangle.center().y, 10.0)
  expect is_near(triangle.split(down, [3, 1])[0].span(down).high, 15.0)
  expect triangle.split_evenly([3, 1]).all(cell => (cell.area() - 150.0).abs() < 0.05)
  expect is_near(triangle.inset(5.0).area(), 150.0) and triangle.inset(10.1).is_empty()
}

test "a shield is convex, and as large as it was asked to be" {
  shield = Shape.shield(100.0)
  expect is_within(shield, shield)
  expect is_near(shield.span(across).length(), 100.0) and is_near(shield.span(down).high, 120.0)
}

test "a cut loses nothing, and a circle fits in each part" (degrees: u8, limit: i8) {
  shield = Shape.shield(100.0)
  direction = vec2(F64(degrees).to_radians().cos(), F64(degrees).to_radians().sin())
  parts = [shield.before(direction, F64(limit)), shield.after(direction, F64(limit))]
  expect is_near(parts[0].area() + parts[1].area(), shield.area())
  for part in parts {
    expect is_within(part, shield)
    radius = part.inner_radius()
    if not part.is_empty() {
      expect depth_in(part, part.inset(radius).center()) > radius - 0.01
    }
  }
}
