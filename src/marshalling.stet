// Puts together what one person shows on a shield, or on their half of a marriage's shield.
import ./cadency { MarkRow }
import ./disks { Disks }
import ./family { House, Realm }
import ./inheritance { Inheritance, has_houses_below, quarters_are_few }
import ./quartering { Quartering, Room, are_readable, compartments }
import ./refitting { Design }
import ./shape { Shape, across }

// In pixels. Half of the smallest shield is just wide enough for one compartment, and the largest
// fills a screen.
pub type Width = Int where 90 <= it <= 1000

pub type Part = whole | dexter | sinister
pub data Panel { house: Size, cell: Shape, design: Design }

// The marks are drawn on the disks.
pub data Bearing {
  area: Shape,
  quartering: Quartering,
  panels: List<Panel>,
  marks: MarkRow,
  disks: Disks?,
}

// The panels start with the principal house, and hold just the houses that are shown. Those are the
// most senior, as many as there's room for, and all the rest are listed as dropped.
spec fn Bearing.accounts_for(self, quarters: [Size], room: Room) -> Bool {
  houses = @panels.map(panel => panel.house)
  shown = @quartering.shown
  shown + @quartering.dropped == quarters
    and shown.size == min(quarters.size, room)
    and (quarters.size == 0 or (houses.size > 0 and houses[0] == quarters[0]))
    and houses
      == if quarters.size == 2 and room >= 4 {
        [shown[0], shown[1], shown[1], shown[0]]
      } else {
        shown
      }
}

// The panel is in the compartment for its position, and is its own house's arms, refitted to that.
spec fn Panel.is_fitted(self, at: Int, cells: [Shape], houses: [House], disks: Disks?) -> Bool {
  0 <= at < cells.size
    and identical(@cell, cells[at])
    and @house < houses.size
    and identical(@design, refitting.refit(houses[@house].blazon, @cell, disks))
}

spec fn Bearing.is_fitted(self, houses: [House]) -> Bool {
  every at, panel in @panels {
    panel.is_fitted(at, compartments(@area, @panels.size), houses, @disks)
  }
}

// There is a disk for each mark, and for any count of the older ones.
spec fn Bearing.shows(self, marks: MarkRow) -> Bool {
  @marks == marks
    and (marks.newest.size == 0 or @disks is not none)
    and (@disks?.count else 0) == marks.disk_count()
}

// `layouts[n]` has n compartments, for each n up to the room.
data Space { area: Shape, room: Room, layouts: List<List<Shape>> }

// How a shield or a half is divided, and how many disks are on it.
data Plan { part: Part, compartments: Size, disk_count: Int }

// `area` is the part's own, which callers already have.
fn Plan.disks(self, area: Shape, width: Width) -> Disks? {
  if @disk_count == 0 { return none }
  Disks(@disk_count, area, width, @compartments, is_half: @part is not :whole)
}

// All that a panel's design depends on. Relatives share most of their panels, and fitting emblems
// is most of the work, so each design is only made once.
data PanelKey { house: Size, plan: Plan, position: Size }

// Designs a realm's shields at one width. Layouts and designs are the same in every year.
pub type Herald {
  pub readonly realm: read Realm,
  pub readonly width: Width,
  spaces: Map<Part, Space>,
  designs: Map<PanelKey, Design> = Map(),
}
  claim has_houses_below(@realm.people, @realm.houses.size)
  claim every part, space in @spaces { space.is_for(part, @width, @realm.houses.size) }

  // A design that's used again is the one that would have been made afresh.
  claim every key, design in @designs { key.has_design(design, @realm.houses, @width) }

spec fn Space.is_for(self, part: Part, width: Width, houses: Size) -> Bool {
  identical(@area, area_of(part, F64(width)))
    and @room == room_for(part, width, houses)
    and @layouts.size == @room + 1
    and every count: Room {
      if count <= @room { identical(@layouts[count], compartments(@area, count)) }
    }
}

spec fn PanelKey.has_design(self, design: Design, houses: [House], width: Width) -> Bool {
  if @position >= @plan.compartments { return false }
  area = area_of(@plan.part, F64(width))
  cells = compartments(area, @plan.compartments)
  @house < houses.size
    and @position < cells.size
    and identical(
      design,
      refitting.refit(houses[@house].blazon, cells[@position], @plan.disks(area, width)),
    )
}

pub fn area_of(part: Part, width: F64) -> Shape {
  shield = Shape.shield(width)
  match part {
    :whole => shield
    :dexter => shield.before(across, width / 2.0)
    :sinister => shield.after(across, width / 2.0)
  }
}

fn room_for(part: Part, width: Width, houses: Size) -> Room {
  quartering.room_in(area_of(part, F64(width)), houses)
}

pub fn Herald.new(realm: Realm, width: Width) -> Herald {
  require has_houses_below(realm.people, realm.houses.size)
  claim result.realm == realm and result.width == width

  spaces = Map.of(Part.all, part => {
    area = area_of(part, F64(width))
    room = room_for(part, width, realm.houses.size)
    layouts = List.filled_by(room + 1, count => if count == 0 {
      List<Shape>()
    } else {
      compartments(area, count)
    })

    (part, Space { area, room, layouts })
  })

  Herald { realm, width, spaces }
}

fn Herald.space(self, part: Part) -> read Space {
  @spaces.get(part) else panic("there is a space for every part")
}

fn Herald.panel(edit self, key: PanelKey) -> Panel {
  require key.position < key.plan.compartments
  spec area = area_of(key.plan.part, F64(old @width))
  claim result.house == key.house
  claim result.is_fitted(
    key.position,
    compartments(area, key.plan.compartments),
    @realm.houses,
    key.plan.disks(area, @width),
  )
  claim identical(self, Herald { ..old self, designs: @designs })

  space = @space(key.plan.part)
  cell = space.layouts[key.plan.compartments][key.position]
  blazon = @realm.houses[key.house].blazon
  disks = key.plan.disks(space.area, @width)
  design = @designs.get_or_insert_by(key, () => refitting.refit(blazon, cell, disks))
  Panel { house: key.house, cell, design }
}

fn Herald.bearing_of(edit self, quarters: [Size], marks: MarkRow, part: Part) -> Bearing {
  claim result.accounts_for(quarters, room_for(part, @width, @realm.houses.size))
  claim result.shows(marks)
  claim identical(result.area, area_of(part, F64(@width))) and result.is_fitted(@realm.houses)
  claim identical(self, Herald { ..old self, designs: @designs })

  area = @space(part).area
  chosen = Quartering(quarters, @space(part).room)
  plan = Plan { part, compartments: chosen.placed.size, disk_count: marks.disk_count() }
  disks = plan.disks(area, @width)
  var panels = List<Panel>()
  for position, house in chosen.placed {
    invariant panels.size == position
    invariant every at, panel in panels {
      panel.is_fitted(at, compartments(area, plan.compartments), @realm.houses, disks)
    }

    panels.push(@panel(PanelKey { house, plan, position }))
  }

  Bearing { area, quartering: chosen, panels, marks, disks }
}

pub fn Herald.house_bearing(edit self, house: Size) -> Bearing {
  claim result.panels.size == 1 and result.panels[0].house == house
  claim identical(result.area, area_of(:whole, F64(@width))) and result.is_fitted(@realm.houses)

  @bearing_of([house], MarkRow([]), :whole)
}

// The shield is of the same year as the inheritance.
pub fn Herald.bearing(edit self, inheritance: Inheritance, person: Size, part: Part) -> Bearing {
  proved require inheritance.is_of(@realm)
  claim result.accounts_for(
    inheritance.quarters[person],
    room_for(part, @width, @realm.houses.size),
  )
  claim result.shows(MarkRow(cadency.marks_of(inheritance, person)))
  claim identical(result.area, area_of(part, F64(@width))) and result.is_fitted(@realm.houses)
  claim identical(self, Herald { ..old self, designs: @designs })

  // Nothing is dropped while one more compartment could be read.
  claim result.quartering.dropped.is_empty()
    or not are_readable(compartments(area_of(part, F64(@width)), result.panels.size + 1))

  quarters = inheritance.quarters[person]
  proof quarters_are_few(inheritance, person, @realm.houses.size)
  marks = MarkRow(cadency.marks_of(inheritance, person))
  @bearing_of(quarters, marks, part)
}
