// The marks that younger children add. They pass down with the principal arms.
import ./blazon { Emblem }
import ./inheritance { Inheritance }

// The marks of the second child to the ninth.
const pictures: List<Emblem> = [
  :crescent,
  :mullet,
  :martlet,
  :annulet,
  :fleur,
  :rose,
  :moline,
  :octofoil,
]

pub type YoungerPlace = Int where it >= 2
pub data Mark { added_by: Size, place: YoungerPlace }

// Returns none after the ninth child, whose mark is the last that heralds have a picture for.
pub fn Mark.picture(self) -> Emblem? { pictures.get(@place - 2) }

pub fn Mark.describe(self) -> Text {
  picture = @picture() else return "the number {@place}"
  "{if picture.singular[0] is 'a' | 'o' { "an" } else { "a" }} {picture.singular}"
}

// The parent who passes on the principal arms, and a child's place among that parent's children.
pub data Succession { parent: Size, place: Int }

pub fn succession(inheritance: Inheritance, at: Size) -> Succession? {
  :child(birth) = inheritance.people[at].origin else return none
  if inheritance.quarters[at].is_empty() { return none }
  if inheritance.quarters[birth.father].is_empty() {
    Succession { parent: birth.mother, place: birth.place_by_mother }
  } else {
    Succession { parent: birth.father, place: birth.place_by_father }
  }
}

// Returns all of a person's marks, from the oldest to the newest.
pub fn marks_of(inheritance: Inheritance, person: Size) -> List<Mark> {
  var marks = List<Mark>(), at = person
  while succession(inheritance, at) is some(link) {
    if link.place >= 2 { marks.push(Mark { added_by: at, place: link.place }) }
    at = link.parent
  }

  marks.reverse()
  marks
}

// Half of the smallest shield has room for this many side by side.
const slots = 3

// The marks that a shield shows. If they don't all fit, a count of the older ones takes the first
// slot. Without that count, four crescents would look like an elder brother's three.
pub data MarkRow { older_count: Size, newest: List<Mark> }

pub fn MarkRow.new(marks: [Mark]) -> MarkRow {
  claim result.older_count <= marks.size and result.newest == marks[result.older_count..]
  claim result.slots_used() <= slots
  claim if not marks.is_empty() { not result.newest.is_empty() }

  older_count = if marks.size <= slots { 0 } else { marks.size - (slots - 1) }
  MarkRow { older_count, newest: marks[older_count..] }
}

pub fn MarkRow.slots_used(self) -> Int {
  @newest.size + if @older_count > 0 { 1 } else { 0 }
}
