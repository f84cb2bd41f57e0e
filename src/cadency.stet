// The marks that younger children add. They pass down with the principal arms.
import ./blazon { Emblem }
import ./family { are_siblings, has_sound_births }
import ./inheritance { Inheritance, has_right }
import ./succession { Ranking, is_ahead, living_line_is_counted }

// The marks of the second child to the ninth.
const pictures: List<Emblem> = [
  :crescent,
  :mullet,
  :martlet,
  :annulet,
  :fleur,
  :rose,
  :moline,
  :octofoil,
]

pub type YoungerPlace = Int where it >= 2
pub data Mark { added_by: Size, place: YoungerPlace }

// Returns none after the ninth child, whose mark is the last that heralds have a picture for.
pub fn Mark.picture(self) -> Emblem? { pictures.get(@place - 2) }

pub fn Mark.describe(self) -> Text {
  picture = @picture() else return "the number {@place}"
  "{if picture.singular[0] is 'a' | 'o' { "an" } else { "a" }} {picture.singular}"
}

// The parent who passes on the principal arms, and a child's place among that parent's children.
pub data PlaceInLine { parent: Size, place: Int }

pub fn place_in_line(inheritance: Inheritance, at: Size) -> PlaceInLine? {
  :child(birth) = inheritance.people[at].origin else return none
  if inheritance.quarters[at].is_empty() { return none }
  if inheritance.quarters[birth.father].is_empty() {
    PlaceInLine { parent: birth.mother, place: inheritance.places[at].by_mother }
  } else {
    PlaceInLine { parent: birth.father, place: inheritance.places[at].by_father }
  }
}

// The realm's rule: a child has the marks of the parent that the principal house came from, and one
// more unless they're first in line to that parent. Someone with no arms has no marks.
pub spec fn marks_due(inheritance: Inheritance, at: Size) -> [Mark] {
  decreases at

  if at >= inheritance.people.size or inheritance.quarters[at].size == 0 { return [] }
  :child(birth) = inheritance.people[at].origin else return []
  if birth.father >= at or birth.mother >= at { return [] }
  is_fathers =
    has_right(inheritance.people, inheritance.heiresses, birth.father, inheritance.quarters[at][0])
  inherited = marks_due(inheritance, if is_fathers { birth.father } else { birth.mother })
  place = if is_fathers {
    inheritance.places[at].by_father
  } else {
    inheritance.places[at].by_mother
  }

  if place < 2 { inherited } else { inherited + [Mark { added_by: at, place }] }
}

// Returns all of a person's marks, from the oldest to the newest.
pub fn marks_of(inheritance: Inheritance, person: Size) -> List<Mark> {
  claim result == marks_due(inheritance, person)

  var marks = List<Mark>(), at = person
  while place_in_line(inheritance, at) is some(in_line) {
    invariant marks_due(inheritance, person) == marks_due(inheritance, at) + marks.reversed()

    if in_line.place >= 2 { marks.push(Mark { added_by: at, place: in_line.place }) }
    at = in_line.parent
  }

  marks.reverse()
  marks
}

// Half of the smallest shield has room for this many disks side by side.
const most_disks = 3

// The marks that a shield shows. If they don't all fit, a count of the older ones takes the first
// disk. Without that count, four crescents would look like an elder brother's three.
pub data MarkRow { older_count: Size, newest: List<Mark> }

pub fn MarkRow.new(marks: [Mark]) -> MarkRow {
  claim result.older_count <= marks.size and result.newest == marks[result.older_count..]
  claim result.disk_count() <= most_disks
  claim if not marks.is_empty() { not result.newest.is_empty() }

  older_count = if marks.size <= most_disks { 0 } else { marks.size - (most_disks - 1) }
  MarkRow { older_count, newest: marks[older_count..] }
}

pub fn MarkRow.disk_count(self) -> Int {
  @newest.size + if @older_count > 0 { 1 } else { 0 }
}

// Someone looking at a shield sees each mark's picture or number, but not who added it.
spec fn look_alike(a: MarkRow, b: MarkRow) -> Bool {
  a.older_count == b.older_count
    and a.newest.size == b.newest.size
    and every at in 0..a.newest.size {
      a.newest[at].picture() == b.newest[at].picture()
        and (a.newest[at].picture() is not none or a.newest[at].place == b.newest[at].place)
    }
}

// No two living children of a marriage show the same marks, however many they inherit.
pub proof fn siblings_differ(inheritance: Inheritance, one: Size, other: Size) {
  require has_sound_births(inheritance.people)
  require one < inheritance.people.size, other < inheritance.people.size, one != other
  require are_siblings(inheritance.people[one], inheritance.people[other])
  require inheritance.people[one].life.is_living(inheritance.year)
  require inheritance.people[other].life.is_living(inheritance.year)
  require inheritance.quarters[one].size > 0

  claim if marks_of(inheritance, one) returns ones and marks_of(inheritance, other) returns others {
    not look_alike(MarkRow(ones), MarkRow(others))
  }

  people = inheritance.people
  :child(birth) = people[one].origin else return
  ranking = Ranking.in_line(inheritance.precedence)
  (first, second) = if is_ahead(people[one], people[other], ranking) {
    (one, other)
  } else {
    (other, one)
  }

  living_line_is_counted(people, ranking, inheritance.lines, first, second, birth.father)
  living_line_is_counted(people, ranking, inheritance.lines, first, second, birth.mother)
}
