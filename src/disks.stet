// The size and place of the disks that marks are drawn on, along the shield's top edge.
import vectors { vec2 }
import ./shape { Point, Span }

// In pixels. A slot is a disk with the line around it.
const usual_slot = 22.0
const usual_depth = 16.0

// However large they are, disks stand no further than this above the edge.
const overhang = 5.25

// `span` is the part of the top edge that the disks take up.
pub data Disks { span: Span, radius: F64 }

// Disks shrink if three wouldn't fit on a half. They grow to a twelfth of the shield's width,
// unless it's so crowded that they could hide a quarter.
pub fn Disks.new(middle: F64, count: Int, width: Int, is_crowded: Bool) -> Disks {
  usual = min(usual_slot, F64(width) / 6.5)
  slot = if is_crowded { usual } else { max(usual, F64(width.ceil_div(12)) + 1.0) }
  length = F64(count) * slot
  Disks {
    span: Span { low: middle - length / 2.0, high: middle + length / 2.0 },
    radius: slot / 2.0 - 0.5,
  }
}

pub fn Disks.center(self, at: Int, count: Int) -> Point {
  vec2(@span.at((F64(at) + 0.5) / F64(count)), max(@radius / 2.0, @radius - overhang))
}

// Returns how far down the emblems have to keep. Even the smallest compartment has room for one
// below the usual depth, and disks only reach further where the compartments are larger too.
pub fn Disks.depth(self) -> F64 { usual_depth + max(2.0 * @radius + 1.0 - usual_slot, 0.0) }
