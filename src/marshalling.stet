// Puts together what one person shows on a shield, or on their half of a marriage's shield.
import ./cadency { MarkRow }
import ./family { Realm }
import ./inheritance { Inheritance }
import ./quartering { Quartering, Room }
import ./refitting { Design }
import ./shape { Shape, Span, across }

// In pixels. Half of the smallest shield is just wide enough for one compartment, and the largest
// fills a screen.
pub type Width = Int where 90 <= it <= 1000

pub type Part = whole | dexter | sinister
pub data Panel { house: Size, cell: Shape, design: Design }

// `marked` is the part of the top edge that the marks take up.
pub data Bearing {
  area: Shape,
  quartering: Quartering,
  panels: List<Panel>,
  marks: MarkRow,
  marked: Span?,
}

data Space { area: Shape, room: Room }

pub type Herald {
  pub readonly realm: Realm,
  pub readonly inheritance: Inheritance,
  pub readonly width: Width,
  spaces: Map<Part, Space>,
}

fn area_of(part: Part, width: F64) -> Shape {
  shield = Shape.shield(width)
  match part {
    :whole => shield
    :dexter => shield.before(across, width / 2.0)
    :sinister => shield.after(across, width / 2.0)
  }
}

pub fn Herald.new(take realm: Realm, width: Width) -> Herald {
  spaces = Map.of(Part.all, part => {
    area = area_of(part, F64(width))
    (part, Space { area, room: quartering.room_in(area, realm.houses.size) })
  })

  Herald { inheritance: Inheritance(realm.people), realm, width, spaces }
}

// Marks sit side by side in the middle of the top edge, and shrink if three wouldn't fit on a half.
fn marked_span(area: Shape, marks: MarkRow, width: Width) -> Span? {
  if marks.slots_used() == 0 { return none }
  length = F64(marks.slots_used()) * min(22.0, F64(width) / 6.5)
  middle = area.span(across).at(0.5)
  Span { low: middle - length / 2.0, high: middle + length / 2.0 }
}

fn Herald.bearing_of(self, quarters: [Size], marks: MarkRow, part: Part) -> Bearing {
  space = @spaces.get(part) else panic("there is a space for every part")
  chosen = Quartering(quarters, space.room)
  marked = marked_span(space.area, marks, @width)
  var panels = List<Panel>()
  if not chosen.placed.is_empty() {
    for at, cell in quartering.compartments(space.area, chosen.placed.size) {
      house = chosen.placed[at]
      panels.push(Panel {
        house,
        cell,
        design: refitting.refit(@realm.houses[house].blazon, cell, marked),
      })
    }
  }

  Bearing { area: space.area, quartering: chosen, panels, marks, marked }
}

pub fn Herald.house_bearing(self, house: Size) -> Bearing {
  @bearing_of([house], MarkRow([]), :whole)
}

pub fn Herald.bearing(self, person: Size, part: Part) -> Bearing {
  @bearing_of(@inheritance.quarters[person], MarkRow(cadency.marks_of(@inheritance, person)), part)
}
