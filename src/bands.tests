import ./measuring { depth_in, is_within }
import ./quartering

test "a band and its gaps cover a compartment, and no gap lies under the band" {
  shield = Shape.shield(180.0)
  area = if each(true, false) { shield } else { shield.before(across, 90.0) }
  cells = quartering.compartments(area, each(1, 3, 4, 7))
  ordinary = each(Ordinary.all)
  is_carrying = ordinary.can_carry and each(false, true)
  for cell in cells {
    fitted = fit(ordinary, cell, is_carrying)
    expect (fitted.pieces + fitted.gaps).all(part => not part.is_empty() and is_within(part, cell))
    for x in 0..180 by 5 {
      for y in 0..216 by 5 {
        point = vec2(F64(x) + 0.31, F64(y) + 0.17)
        is_on_band = fitted.pieces.any(piece => depth_in(piece, point) > 0.0)
        gaps = fitted.gaps.count(gap => depth_in(gap, point) > 0.0)
        if depth_in(cell, point) > 0.01 {
          expect gaps == if is_on_band { 0 } else { 1 }
        }
      }
    }
  }
}

test "a bend runs from the top left corner to the bottom right, however narrow the cell" {
  width = each(40.0, 100.0, 250.0)
  cell = Shape { corners: [vec2(0.0, 0.0), vec2(width, 0.0), vec2(width, 100.0), vec2(0.0, 100.0)] }
  bend = fit(:bend, cell, is_carrying: false).pieces[0]
  expect bend.corners.has(vec2(0.0, 0.0)) and bend.corners.has(vec2(width, 100.0))
}
