// The family tree. Houses and people are identified by their positions in the Realm's lists.
import unicode
import ./blazon { Blazon }

pub data House { name: Text, description: Text, blazon: Blazon }
pub type Sex = man | woman

// A place is counted from 1 for the eldest, over all of that parent's marriages.
pub data Birth { father: Size, mother: Size, place_by_father: Int, place_by_mother: Int }

// Someone whose parents aren't in the tree is either a founder, who has a house's arms, or has
// none.
pub type Origin = founder(Size) | child(Birth) | unarmed

pub data Person { name: Text, sex: Sex, origin: Origin, is_heiress: Bool, generation: Int }

// Dexter is the viewer's left, and sinister is the right.
pub data Marriage { dexter: Size, sinister: Size }

// People are in order of generation, so parents come before their children.
pub data Realm { title: Text, houses: List<House>, people: List<Person>, marriages: List<Marriage> }

pub fn Realm.find_person(self, name: Str) -> Size? {
  key = name_key(name)
  @people.find_where(person => name_key(person.name) == key)
}

// Two names are the same if they differ only in case, in spacing or in how an accent was typed.
pub fn name_key(name: Str) -> Text { unicode.name_key(unicode.words(name).join(" ")) }
