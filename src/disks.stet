// The size and place of the disks that marks are drawn on, along the shield's top edge.
import vectors { vec2 }
import ./shape { Point, Shape, Span, across }

// In pixels. A disk's outer width includes the line around it.
const line_width = 1.0
const usual_outer_width = 22.0
const usual_depth = 16.0

// However large they are, disks stand no further than this above the edge.
const overhang = 5.25

// A small shield's disks shrink until this many fit across it, which is three on each half with a
// little to spare.
const fewest_across = 6.5

// A large shield's disks grow until this many would fill its width.
const most_across = 12

// With more compartments than these, disks don't grow, since they could hide one.
const most_uncrowded = 14
const most_uncrowded_on_half = 7

fn outer_width(shield_width: Int, compartments: Int, is_half: Bool) -> F64 {
  usual = min(usual_outer_width, F64(shield_width) / fewest_across)
  is_crowded = compartments > if is_half { most_uncrowded_on_half } else { most_uncrowded }
  if is_crowded { return usual }
  max(usual, F64(shield_width.ceil_div(most_across)) + line_width)
}

// `span` is the part of the top edge that the disks take up.
pub data Disks { count: Int, span: Span, radius: F64 }

// The disks sit side by side in the middle of the area, which is a whole shield or half of one.
pub fn Disks.new(
  count: Int,
  area: Shape,
  shield_width: Int,
  compartments: Int,
  is_half: Bool,
) -> Disks {
  width = outer_width(shield_width, compartments, is_half)
  middle = area.span(across).at(0.5)
  length = F64(count) * width
  Disks {
    count,
    span: Span { low: middle - length / 2.0, high: middle + length / 2.0 },
    radius: (width - line_width) / 2.0,
  }
}

pub fn Disks.center(self, at: Int) -> Point {
  vec2(@span.at((F64(at) + 0.5) / F64(@count)), max(@radius / 2.0, @radius - overhang))
}

// Returns how far down the emblems have to keep. Even the smallest compartment has room for one
// below the usual depth, and disks only reach further where the compartments are larger too.
pub fn Disks.depth(self) -> F64 {
  usual_depth + max(2.0 * @radius + line_width - usual_outer_width, 0.0)
}
