// The tests of stripe_fitting and emblem_fitting both go through `refit`, and share these.
pub type Width = Int where 90 <= it <= 400
pub type Cells = Int where 1 <= it <= 12

pub fn design_of(description: Str, cell: Shape) -> Design {
  refit(blazon.parse(description), cell, none)
}
