// Puts together what one person shows on a shield, or on their half of a marriage's shield.
import ./cadency { MarkRow }
import ./disks { Disks }
import ./family { House, Realm }
import ./inheritance { Inheritance, has_houses_below, quarters_are_few }
import ./quartering { Quartering, Room, are_readable, compartments }
import ./refitting { Design }
import ./shape { Shape, across }

// In pixels. Half of the smallest shield is just wide enough for one compartment, and the largest
// fills a screen.
pub type Width = Int where 90 <= it <= 1000

pub type Part = whole | dexter | sinister
pub data Panel { house: Size, cell: Shape, design: Design }

// `marked` is where the marks are drawn.
pub data Bearing {
  area: Shape,
  quartering: Quartering,
  panels: List<Panel>,
  marks: MarkRow,
  marked: Disks?,
}

// The panels start with the principal house, and hold just the houses that are shown. Those are the
// most senior, as many as there's room for, and all the rest are listed as dropped.
spec fn Bearing.accounts_for(self, quarters: [Size], room: Room) -> Bool {
  houses = @panels.map(panel => panel.house)
  shown = @quartering.shown
  shown + @quartering.dropped == quarters
    and shown.size == min(quarters.size, room)
    and (quarters.size == 0 or (houses.size > 0 and houses[0] == quarters[0]))
    and houses
      == if quarters.size == 2 and room >= 4 {
        [shown[0], shown[1], shown[1], shown[0]]
      } else {
        shown
      }
}

// The panel is in the compartment for its position, and is its own house's arms, refitted to that.
spec fn Panel.is_fitted(self, at: Int, cells: [Shape], houses: [House], marked: Disks?) -> Bool {
  0 <= at < cells.size
    and identical(@cell, cells[at])
    and @house < houses.size
    and identical(@design, refitting.refit(houses[@house].blazon, @cell, marked))
}

spec fn Bearing.is_fitted(self, houses: [House]) -> Bool {
  every at, panel in @panels {
    panel.is_fitted(at, compartments(@area, @panels.size), houses, @marked)
  }
}

// Marks are only drawn if they have a place.
spec fn Bearing.shows(self, marks: MarkRow) -> Bool {
  @marks == marks and (marks.newest.size == 0 or @marked is not none)
}

// `layouts[n]` has n compartments, for each n up to the room.
data Space { area: Shape, room: Room, layouts: List<List<Shape>> }

// All that a panel's design depends on. Relatives share most of their panels, and fitting emblems
// is most of the work, so each design is only made once.
data PanelKey { house: Size, part: Part, compartments: Room, position: Size, mark_slots: Int }

// Designs a realm's shields at one width. Layouts and designs are the same in every year.
pub type Herald {
  pub readonly realm: Realm,
  pub readonly width: Width,
  spaces: Map<Part, Space>,
  designs: Map<PanelKey, Design> = Map(),
}
  claim has_houses_below(@realm.people, @realm.houses.size)
  claim every part, space in @spaces { space.is_for(part, @width, @realm.houses.size) }

  // A design that's used again is the one that would have been made afresh.
  claim every key, design in @designs { key.has_design(design, @realm.houses, @width) }

spec fn Space.is_for(self, part: Part, width: Width, houses: Size) -> Bool {
  identical(@area, area_of(part, F64(width)))
    and @room == room_for(part, width, houses)
    and @layouts.size == @room + 1
    and every count: Room {
      if count <= @room { identical(@layouts[count], compartments(@area, count)) }
    }
}

spec fn PanelKey.has_design(self, design: Design, houses: [House], width: Width) -> Bool {
  area = area_of(@part, F64(width))
  cells = compartments(area, @compartments)
  marked = disks_for(area, @part, @compartments, @mark_slots, width)
  @house < houses.size
    and @position < cells.size
    and identical(design, refitting.refit(houses[@house].blazon, cells[@position], marked))
}

pub fn area_of(part: Part, width: F64) -> Shape {
  shield = Shape.shield(width)
  match part {
    :whole => shield
    :dexter => shield.before(across, width / 2.0)
    :sinister => shield.after(across, width / 2.0)
  }
}

fn room_for(part: Part, width: Width, houses: Size) -> Room {
  quartering.room_in(area_of(part, F64(width)), houses)
}

pub fn Herald.new(take realm: Realm, width: Width) -> Herald {
  require has_houses_below(realm.people, realm.houses.size)
  claim result.realm == old realm and result.width == width

  spaces = Map.of(Part.all, part => {
    area = area_of(part, F64(width))
    room = room_for(part, width, realm.houses.size)
    layouts = List.filled_by(room + 1, count => if count == 0 {
      List<Shape>()
    } else {
      compartments(area, count)
    })

    (part, Space { area, room, layouts })
  })

  Herald { realm, width, spaces }
}

// Marks sit side by side in the middle of the top edge.
fn disks_for(area: Shape, part: Part, compartments: Int, slots: Int, width: Width) -> Disks? {
  if slots == 0 { return none }
  middle = area.span(across).at(0.5)
  Disks(middle, slots, width, is_crowded: compartments > if part is :whole { 14 } else { 7 })
}

fn Herald.space(self, part: Part) -> read Space {
  @spaces.get(part) else panic("there is a space for every part")
}

fn Herald.panel(edit self, key: PanelKey) -> Panel {
  spec area = area_of(key.part, F64(old @width))
  claim result.house == key.house
  claim result.is_fitted(
    key.position,
    compartments(area, key.compartments),
    @realm.houses,
    disks_for(area, key.part, key.compartments, key.mark_slots, @width),
  )
  claim identical(self, Herald { ..old self, designs: @designs })

  space = @space(key.part)
  cell = space.layouts[key.compartments][key.position]
  blazon = @realm.houses[key.house].blazon
  marked = disks_for(space.area, key.part, key.compartments, key.mark_slots, @width)
  design = @designs.get_or_insert_by(key, () => refitting.refit(blazon, cell, marked))
  Panel { house: key.house, cell, design }
}

fn Herald.bearing_of(edit self, quarters: [Size], marks: MarkRow, part: Part) -> Bearing {
  claim result.accounts_for(quarters, room_for(part, @width, @realm.houses.size))
  claim result.shows(marks)
  claim identical(result.area, area_of(part, F64(@width))) and result.is_fitted(@realm.houses)
  claim identical(self, Herald { ..old self, designs: @designs })

  area = @space(part).area
  chosen = Quartering(quarters, @space(part).room)
  mark_slots = marks.slots_used()
  count = chosen.placed.size
  marked = disks_for(area, part, count, mark_slots, @width)
  var panels = List<Panel>()
  for position, house in chosen.placed {
    invariant panels.size == position
    invariant every at, panel in panels {
      panel.is_fitted(at, compartments(area, count), @realm.houses, marked)
    }

    panels.push(@panel(PanelKey { house, part, compartments: count, position, mark_slots }))
  }

  Bearing { area, quartering: chosen, panels, marks, marked }
}

pub fn Herald.house_bearing(edit self, house: Size) -> Bearing {
  claim result.panels.size == 1 and result.panels[0].house == house
  claim identical(result.area, area_of(:whole, F64(@width))) and result.is_fitted(@realm.houses)

  @bearing_of([house], MarkRow([]), :whole)
}

// The shield is of the same year as the inheritance.
pub fn Herald.bearing(edit self, inheritance: Inheritance, person: Size, part: Part) -> Bearing {
  proved require inheritance.is_of(@realm)
  claim result.accounts_for(
    inheritance.quarters[person],
    room_for(part, @width, @realm.houses.size),
  )
  claim result.shows(MarkRow(cadency.marks_of(inheritance, person)))
  claim identical(result.area, area_of(part, F64(@width))) and result.is_fitted(@realm.houses)
  claim identical(self, Herald { ..old self, designs: @designs })

  // Nothing is dropped while one more compartment could be read.
  claim result.quartering.dropped.is_empty()
    or not are_readable(compartments(area_of(part, F64(@width)), result.panels.size + 1))

  quarters = inheritance.quarters[person]
  proof quarters_are_few(inheritance, person, @realm.houses.size)
  marks = MarkRow(cadency.marks_of(inheritance, person))
  @bearing_of(quarters, marks, part)
}
