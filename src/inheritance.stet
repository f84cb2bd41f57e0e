// Works out which houses' arms each person inherits in some year, and by what line of descent.
import ./family { Person, Precedence, Realm }
import ./succession { Places }

// The realm's rule: a house's arms go from its founder to all of a man's children, and to a woman's
// only if she is an heiress.
pub spec fn has_right(people: [Person], heiresses: [Bool], at: Int, house: Int) -> Bool {
  decreases at

  if not 0 <= at < people.size == heiresses.size { return false }
  match people[at].origin {
    :founder(own) => own == house
    :unarmed => false
    :child(birth) => {
      if birth.father >= at or birth.mother >= at { return false }
      has_right(people, heiresses, birth.father, house)
        or (heiresses[birth.mother] and has_right(people, heiresses, birth.mother, house))
    }
  }
}

spec fn is_distinct(houses: [Size]) -> Bool {
  every i in 0..houses.size {
    every j in 0..i { houses[i] != houses[j] }
  }
}

// The father's quarters come first, and then any others that an heiress mother brings, each in the
// order that the parent has them.
spec fn is_in_seniority(
  people: [Person],
  heiresses: [Bool],
  quarters: [List<Size>],
  at: Int,
) -> Bool {
  :child(birth) = people[at].origin else return true
  if birth.father >= at or birth.mother >= at { return false }
  fathers = quarters[birth.father]
  if not heiresses[birth.mother] { return quarters[at] == fathers }
  quarters[at] == fathers + quarters[birth.mother].filter(house => not fathers.has(house))
}

spec fn is_settled(people: [Person], heiresses: [Bool], quarters: [List<Size>], at: Int) -> Bool {
  is_distinct(quarters[at])
    and is_in_seniority(people, heiresses, quarters, at)
    and every house: Size {
      quarters[at].has(house) == has_right(people, heiresses, at, house)
    }
}

// Everyone's quarters in one year, from the principal house to the most junior. For the dead, they
// are those that pass down in that year, and not those that they died with.
pub type Inheritance {
  pub readonly people: List<Person>,
  pub readonly precedence: Precedence,
  pub readonly year: Int,
  pub readonly lines: List<Bool>,
  pub readonly heiresses: List<Bool>,
  pub readonly places: List<Places>,
  pub readonly quarters: List<List<Size>>,
}
  claim @lines.size == @heiresses.size == @places.size == @quarters.size == @people.size
  claim every at in 0..@people.size { @lines[at] == succession.has_living_line(@people, @year, at) }
  claim every at in 0..@people.size { @heiresses[at] == succession.is_heiress(@people, @lines, at) }
  claim if family.has_sound_births(@people) {
    every at in 0..@people.size {
      succession.has_places(@people, :in_line(@precedence), @lines, at, @places[at])
    }
  }
  claim every at in 0..@people.size { is_settled(@people, @heiresses, @quarters, at) }

pub spec fn Inheritance.is_of(self, realm: Realm) -> Bool {
  @people == realm.people and @precedence == realm.precedence
}

fn quarter_together(senior: [Size], junior: [Size]) -> List<Size> {
  claim result == senior + junior.filter(house => not senior.has(house))
  claim if is_distinct(senior) and is_distinct(junior) { is_distinct(result) }

  held = Set.of(senior)
  var quarters = copy senior
  for house in junior {
    if not held.has(house) { quarters.push(house) }
  }

  quarters
}

fn settle_quarters(people: [Person], heiresses: [Bool]) -> List<List<Size>> {
  require family.has_parents_first(people) and heiresses.size == people.size
  claim result.size == people.size
  claim every at in 0..people.size { is_settled(people, heiresses, result, at) }

  var quarters = List<List<Size>>()
  for at, person in people {
    invariant quarters.size == at
    invariant every earlier in 0..at { is_settled(people, heiresses, quarters, earlier) }

    quarters.push(match person.origin {
      :founder(house) => [house]
      :unarmed => []
      :child(birth) if heiresses[birth.mother] =>
        quarter_together(quarters[birth.father], quarters[birth.mother])
      :child(birth) => quarters[birth.father]
    })
  }

  quarters
}

pub fn Inheritance.new(realm: Realm, year: Int) -> Inheritance {
  claim result.is_of(realm) and result.year == year

  people = realm.people
  lines = succession.living_lines(people, year)
  heiresses = succession.find_heiresses(people, lines)
  places = succession.count_places(people, :in_line(realm.precedence), lines)
  quarters = settle_quarters(people, heiresses)
  Inheritance { people, precedence: realm.precedence, year, lines, heiresses, places, quarters }
}

pub fn has_houses_below(people: [Person], houses: Int) -> Bool {
  not people.any(person => person.origin is :founder(house) and house >= houses)
}

proof fn right_is_to_a_house(
  people: [Person],
  heiresses: [Bool],
  at: Int,
  house: Int,
  houses: Int,
) {
  require has_houses_below(people, houses)
  claim if has_right(people, heiresses, at, house) { house < houses }
}

// Nobody has more quarters than there are houses.
pub proof fn quarters_are_few(inheritance: Inheritance, at: Size, houses: Size) {
  require at < inheritance.people.size, has_houses_below(inheritance.people, houses)
  claim inheritance.quarters[at].size <= houses

  spec quarters = inheritance.quarters[at]
  prove every i in 0..quarters.size { quarters[i] < houses } by {
    right_is_to_a_house(inheritance.people, inheritance.heiresses, at, quarters[i], houses)
  }

  pigeonhole_in_range(quarters, house => house, 0, houses)
}

spec fn passes_arms(people: [Person], heiresses: [Bool], parent: Int, child: Int) -> Bool {
  0 <= child < people.size
    and 0 <= parent < people.size == heiresses.size
    and people[child].origin is :child(birth)
    and (parent == birth.father or (parent == birth.mother and heiresses[parent]))
}

// Where both parents pass on a house, the quarter that's kept is the father's.
spec fn is_senior_source(
  people: [Person],
  heiresses: [Bool],
  parent: Int,
  child: Int,
  house: Int,
) -> Bool {
  0 <= child < people.size
    and people[child].origin is :child(birth)
    and parent
      == if has_right(people, heiresses, birth.father, house) { birth.father } else { birth.mother }
}

// Returns the people through whom a quarter came, from its bearer back to the house's founder.
pub fn Inheritance.line_of_descent(self, bearer: Size, house: Size) -> List<Size> {
  require bearer < @quarters.size and @quarters[bearer].has(house)
  claim result.size > 0 and result[0] == bearer
  claim every step in 1..result.size {
    passes_arms(@people, @heiresses, result[step], result[step - 1])
  }

  claim @people[result[result.size - 1]].origin == :founder(house)
  claim every step in 1..result.size {
    is_senior_source(@people, @heiresses, result[step], result[step - 1], house)
  }

  var line: List<Size> = [bearer], at = bearer
  while @people[at].origin is :child(birth) {
    invariant has_right(@people, @heiresses, at, house)
    invariant line.size > 0 and line[0] == bearer and line[line.size - 1] == at

    at = if @quarters[birth.father].has(house) { birth.father } else { birth.mother }
    line.push(at)
  }

  line
}

// Returns the houses that reach this person through both parents.
pub fn Inheritance.inherited_twice(self, at: Size) -> List<Size> {
  claim is_distinct(result)
  claim every house: Size {
    result.has(house)
      == (@people[at].origin is :child(birth)
        and has_right(@people, @heiresses, birth.father, house)
        and has_right(@people, @heiresses, birth.mother, house)
        and @heiresses[birth.mother])
  }

  :child(birth) = @people[at].origin else return []
  if not @heiresses[birth.mother] { return [] }
  mothers = Set.of(@quarters[birth.mother])
  @quarters[birth.father].filter(house => mothers.has(house))
}
