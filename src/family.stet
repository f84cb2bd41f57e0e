// The family tree. Houses and people are identified by their positions in the Realm's lists.
import unicode
import ./blazon { Blazon }
import ./years { Date, Life }

pub data House { name: Text, description: Text, blazon: Blazon }

pub table Sex | possessive: Str {
  man         | "his"
  woman       | "her"
}

pub data Birth { father: Size, mother: Size }

// Someone whose parents aren't in the tree is either a founder, who has a house's arms, or has
// none.
pub type Origin = founder(Size) | child(Birth) | unarmed

// `listed` is the position among the people in the family file.
pub data Person {
  name: Text,
  sex: Sex,
  origin: Origin,
  stated_heiress: Bool?,
  listed: Size,
  generation: Int,
  life: Life,
}

// Dexter is the viewer's left, and sinister is the right.
pub data Marriage { dexter: Size, sinister: Size, married: Date }

// The order in which a parent's children stand in line.
pub type Precedence = as_listed | sons_first

// People are in order of generation, so parents come before their children.
pub data Realm {
  title: Text,
  precedence: Precedence,
  houses: List<House>,
  people: List<Person>,
  marriages: List<Marriage>,
}

// A child's father is a man and its mother is a woman, and people are listed without ties. Marks
// depend on that to tell children apart.
pub spec fn has_sound_births(people: [Person]) -> Bool {
  (every person in people { is_born_to_couple(people, person) }) and every a in 0..people.size {
    every b in 0..people.size { a == b or people[a].listed != people[b].listed }
  }
}

spec fn is_born_to_couple(people: [Person], person: Person) -> Bool {
  :child(birth) = person.origin else return true
  birth.father < people.size
    and birth.mother < people.size
    and people[birth.father].sex is :man
    and people[birth.mother].sex is :woman
}

// Children are counted in the order of their parent's marriages, so nobody's marriage may come
// before one whose written year is earlier.
pub spec fn are_in_order(marriages: [Marriage]) -> Bool {
  every below, later in marriages {
    every above in 0..below {
      earlier = marriages[above]
      is_remarriage = [later.dexter, later.sinister].has(earlier.dexter)
        or [later.dexter, later.sinister].has(earlier.sinister)
      if is_remarriage and earlier.married.is_written and later.married.is_written {
        earlier.married.year <= later.married.year
      }
    }
  }
}

pub spec fn are_siblings(a: Person, b: Person) -> Bool {
  a.origin is :child(first)
    and b.origin is :child(second)
    and first.father == second.father
    and first.mother == second.mother
}

pub fn has_parents_first(people: [Person]) -> Bool {
  every at, person in people {
    not (person.origin is :child(birth) and max(birth.father, birth.mother) >= at)
  }
}

// `order` has each position below `count` exactly once.
pub spec fn is_reordering(order: [Size], count: Int) -> Bool {
  order.size == count
    and (every at in 0..count { order[at] < count and order.has(at) })
    and every a in 0..count {
      every b in 0..a { order[a] != order[b] }
    }
}

spec fn is_moved_to(order: [Size], now: Int, before: Int) -> Bool {
  0 <= now < order.size and order[now] == before
}

spec fn is_same_person(order: [Size], now: Person, before: Person) -> Bool {
  now == Person { ..before, origin: now.origin }
    and if before.origin is :child(birth) {
      now.origin is :child(moved)
        and is_moved_to(order, moved.father, birth.father)
        and is_moved_to(order, moved.mother, birth.mother)
    } else {
      now.origin == before.origin
    }
}

// Returns the same realm with its people in another order. Everyone keeps their parents and
// spouses.
pub fn Realm.reordered(self, order: [Size]) -> Realm {
  proved require is_reordering(order, @people.size)
  claim result.title == @title and result.precedence == @precedence and result.houses == @houses
  claim result.people.size == @people.size and result.marriages.size == @marriages.size
  claim every at in 0..order.size { is_same_person(order, result.people[at], @people[order[at]]) }
  claim every at, marriage in result.marriages {
    is_moved_to(order, marriage.dexter, @marriages[at].dexter)
      and is_moved_to(order, marriage.sinister, @marriages[at].sinister)
      and marriage.married == @marriages[at].married
  }

  claim if has_sound_births(@people) { has_sound_births(result.people) }

  var new_position: List<Size> = List.filled(order.size, 0)
  for position, at in order { new_position[at] = position }

  prove every at in 0..order.size { is_moved_to(order, new_position[at], at) }

  people = order.map(at => {
    :child(birth) = @people[at].origin else return @people[at]
    father = new_position[birth.father]
    mother = new_position[birth.mother]
    Person { ..@people[at], origin: :child(Birth { father, mother }) }
  })

  marriages = @marriages.map(marriage => Marriage {
    dexter: new_position[marriage.dexter],
    sinister: new_position[marriage.sinister],
    married: marriage.married,
  })

  Realm { title: @title, precedence: @precedence, houses: @houses, people, marriages }
}

// A marriage that a death has ended keeps the arms of its last year.
pub fn Realm.year_of_marriage_arms(self, marriage: Marriage, asked: Int) -> Int {
  claim result == min(
    asked,
    min(
      @people[marriage.dexter].life.died else asked,
      @people[marriage.sinister].life.died else asked,
    ),
  )

  @people[marriage.sinister].life.year_of_arms(@people[marriage.dexter].life.year_of_arms(asked))
}

pub fn Realm.find_person(self, name: Str) -> Size? {
  key = name_key(name)
  @people.find_where(person => name_key(person.name) == key)
}

// Two names are the same if they differ only in case, in spacing or in how an accent was typed.
pub fn name_key(name: Str) -> Text { unicode.name_key(unicode.words(name).join(" ")) }
