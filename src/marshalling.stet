// Puts together what one person shows on a shield, or on their half of a marriage's shield.
import ./cadency { MarkRow }
import ./family { Realm }
import ./inheritance { Inheritance, has_houses_below }
import ./quartering { Quartering, Room, are_readable, compartments }
import ./refitting { Design }
import ./shape { Shape, Span, across }

// In pixels. Half of the smallest shield is just wide enough for one compartment, and the largest
// fills a screen.
pub type Width = Int where 90 <= it <= 1000

pub type Part = whole | dexter | sinister
pub data Panel { house: Size, cell: Shape, design: Design }

// `marked` is the part of the top edge that the marks take up.
pub data Bearing {
  area: Shape,
  quartering: Quartering,
  panels: List<Panel>,
  marks: MarkRow,
  marked: Span?,
}

// The panels start with the principal house, and hold just the houses that are shown. Those are the
// most senior, as many as there's room for, and all the rest are listed as dropped.
spec fn Bearing.accounts_for(self, quarters: [Size], room: Room) -> Bool {
  houses = @panels.map(panel => panel.house)
  shown = @quartering.shown
  shown + @quartering.dropped == quarters
    and shown.size == min(quarters.size, room)
    and (quarters.size == 0 or (houses.size > 0 and houses[0] == quarters[0]))
    and houses
      == if quarters.size == 2 and room >= 4 {
        [shown[0], shown[1], shown[1], shown[0]]
      } else {
        shown
      }
}

// `layouts[n]` has n compartments, for each n up to the room.
data Space { area: Shape, room: Room, layouts: List<List<Shape>> }

// All that a panel's design depends on. Relatives share most of their panels, and fitting emblems
// is most of the work, so each design is only made once.
data PanelKey { house: Size, part: Part, compartments: Size, position: Size, mark_slots: Int }

pub type Herald {
  pub readonly realm: Realm,
  pub readonly inheritance: Inheritance,
  pub readonly width: Width,
  spaces: Map<Part, Space>,
  designs: Map<PanelKey, Design> = Map(),
}
  claim @inheritance.people == @realm.people and has_houses_below(@realm.people, @realm.houses.size)
  claim every part, space in @spaces { space.room == room_for(part, @width, @realm.houses.size) }

pub fn area_of(part: Part, width: F64) -> Shape {
  shield = Shape.shield(width)
  match part {
    :whole => shield
    :dexter => shield.before(across, width / 2.0)
    :sinister => shield.after(across, width / 2.0)
  }
}

fn room_for(part: Part, width: Width, houses: Size) -> Room {
  quartering.room_in(area_of(part, F64(width)), houses)
}

pub fn Herald.new(take realm: Realm, width: Width) -> Herald {
  require has_houses_below(realm.people, realm.houses.size)
  claim result.realm == old realm and result.width == width

  spaces = Map.of(Part.all, part => {
    area = area_of(part, F64(width))
    room = room_for(part, width, realm.houses.size)
    layouts = List.filled_by(room + 1, count => if count == 0 {
      List<Shape>()
    } else {
      compartments(area, count)
    })

    (part, Space { area, room, layouts })
  })

  Herald { inheritance: Inheritance(realm.people), realm, width, spaces }
}

// Marks sit side by side in the middle of the top edge, and shrink if three wouldn't fit on a half.
fn marked_span(area: Shape, marks: MarkRow, width: Width) -> Span? {
  if marks.slots_used() == 0 { return none }
  length = F64(marks.slots_used()) * min(22.0, F64(width) / 6.5)
  middle = area.span(across).at(0.5)
  Span { low: middle - length / 2.0, high: middle + length / 2.0 }
}

fn Herald.bearing_of(edit self, quarters: [Size], marks: MarkRow, part: Part) -> Bearing {
  claim result.accounts_for(quarters, room_for(part, @width, @realm.houses.size))
  claim result.marks == marks
  claim identical(self, Herald { ..old self, designs: @designs })

  space = @spaces.get(part) else panic("there is a space for every part")
  chosen = Quartering(quarters, space.room)
  marked = marked_span(space.area, marks, @width)
  var panels = List<Panel>()
  count = chosen.placed.size
  for position, house in chosen.placed {
    cell = space.layouts[count][position]
    blazon = @realm.houses[house].blazon
    key = PanelKey { house, part, compartments: count, position, mark_slots: marks.slots_used() }
    design = @designs.get_or_insert_by(key, () => refitting.refit(blazon, cell, marked))
    panels.push(Panel { house, cell, design })
  }

  Bearing { area: space.area, quartering: chosen, panels, marks, marked }
}

pub fn Herald.house_bearing(edit self, house: Size) -> Bearing {
  @bearing_of([house], MarkRow([]), :whole)
}

pub fn Herald.bearing(edit self, person: Size, part: Part) -> Bearing {
  claim result.accounts_for(
    @inheritance.quarters[person],
    room_for(part, @width, @realm.houses.size),
  )
  claim result.marks == MarkRow(cadency.marks_of(@inheritance, person))
  claim identical(self, Herald { ..old self, designs: @designs })

  // Nothing is dropped while one more compartment could be read.
  claim result.quartering.dropped.is_empty()
    or not are_readable(compartments(area_of(part, F64(@width)), result.panels.size + 1))

  quarters = copy @inheritance.quarters[person]
  proof inheritance.quarters_are_few(@inheritance, person, @realm.houses.size)
  marks = MarkRow(cadency.marks_of(@inheritance, person))
  @bearing_of(quarters, marks, part)
}
