// Puts together what one person shows on a shield, or on their half of a marriage's shield.
import ./cadency { MarkRow }
import ./family { Realm }
import ./inheritance { Inheritance }
import ./quartering { Quartering, Room }
import ./refitting { Design }
import ./shape { Shape, Span, across }

// In pixels. Half of the smallest shield is just wide enough for one compartment, and the largest
// fills a screen.
pub type Width = Int where 90 <= it <= 1000

pub type Part = whole | dexter | sinister
pub data Panel { house: Size, cell: Shape, design: Design }

// `marked` is the part of the top edge that the marks take up.
pub data Bearing {
  area: Shape,
  quartering: Quartering,
  panels: List<Panel>,
  marks: MarkRow,
  marked: Span?,
}

// The panels start with the principal house, and hold just the houses that are shown. Those are the
// most senior, and all the rest are listed as dropped.
spec fn Bearing.accounts_for(self, quarters: [Size]) -> Bool {
  houses = @panels.map(panel => panel.house)
  shown = @quartering.shown
  shown + @quartering.dropped == quarters
    and (quarters.size == 0 or (houses.size > 0 and houses[0] == quarters[0]))
    and (houses == shown
      or (shown.size == 2 and houses == [shown[0], shown[1], shown[1], shown[0]]))
}

// `layouts[n]` has n compartments, for each n up to the room.
data Space { area: Shape, room: Room, layouts: List<List<Shape>> }

// All that a panel's design depends on. Relatives share most of their panels, and fitting emblems
// is most of the work, so each design is only made once.
data PanelKey { house: Size, part: Part, compartments: Size, position: Size, mark_slots: Int }

pub type Herald {
  pub readonly realm: Realm,
  pub readonly inheritance: Inheritance,
  pub readonly width: Width,
  spaces: Map<Part, Space>,
  designs: Map<PanelKey, Design> = Map(),
}

pub fn area_of(part: Part, width: F64) -> Shape {
  shield = Shape.shield(width)
  match part {
    :whole => shield
    :dexter => shield.before(across, width / 2.0)
    :sinister => shield.after(across, width / 2.0)
  }
}

pub fn Herald.new(take realm: Realm, width: Width) -> Herald {
  spaces = Map.of(Part.all, part => {
    area = area_of(part, F64(width))
    room = quartering.room_in(area, realm.houses.size)
    layouts = List.filled_by(room + 1, count => if count == 0 {
      List<Shape>()
    } else {
      quartering.compartments(area, count)
    })

    (part, Space { area, room, layouts })
  })

  Herald { inheritance: Inheritance(realm.people), realm, width, spaces }
}

// Marks sit side by side in the middle of the top edge, and shrink if three wouldn't fit on a half.
fn marked_span(area: Shape, marks: MarkRow, width: Width) -> Span? {
  if marks.slots_used() == 0 { return none }
  length = F64(marks.slots_used()) * min(22.0, F64(width) / 6.5)
  middle = area.span(across).at(0.5)
  Span { low: middle - length / 2.0, high: middle + length / 2.0 }
}

fn Herald.bearing_of(edit self, quarters: [Size], marks: MarkRow, part: Part) -> Bearing {
  claim result.accounts_for(quarters)

  space = @spaces.get(part) else panic("there is a space for every part")
  chosen = Quartering(quarters, space.room)
  marked = marked_span(space.area, marks, @width)
  var panels = List<Panel>()
  compartments = chosen.placed.size
  for position, house in chosen.placed {
    cell = space.layouts[compartments][position]
    blazon = @realm.houses[house].blazon
    key = PanelKey { house, part, compartments, position, mark_slots: marks.slots_used() }
    design = @designs.get_or_insert_by(key, () => refitting.refit(blazon, cell, marked))
    panels.push(Panel { house, cell, design })
  }

  Bearing { area: space.area, quartering: chosen, panels, marks, marked }
}

pub fn Herald.house_bearing(edit self, house: Size) -> Bearing {
  @bearing_of([house], MarkRow([]), :whole)
}

pub fn Herald.bearing(edit self, person: Size, part: Part) -> Bearing {
  claim result.accounts_for((old self).inheritance.quarters[person])

  quarters = copy @inheritance.quarters[person]
  marks = MarkRow(cadency.marks_of(@inheritance, person))
  @bearing_of(quarters, marks, part)
}
