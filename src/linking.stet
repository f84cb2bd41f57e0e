// Links the lines of the family file into a tree, once they've all been read.
part of family_file

// The two people of a marriage line, before its year is worked out. Dexter and sinister are as in a
// Marriage. A list of couples is in the order of the marriage lines.
data Couple { dexter: Size, sinister: Size }

fn Draft.find_spouse(self, line: Int, name: Str) -> Size {
  @person_by_name.get(name_key(name))
    else fail Mistake { line, message: "no man, woman, son or daughter is called {name}" }
}

spec fn Draft.is_called(self, at: Int, name: Text) -> Bool {
  0 <= at < @people.size and name_key(@people[at].name) == name_key(name)
}

// A marriage is between the two people that its line names. A husband is on the left of his wife,
// and otherwise the first named is.
spec fn Draft.is_marriage_of(self, couple: Couple, line: MarriageLine) -> Bool {
  (left, right) = (couple.dexter, couple.sinister)
  if @is_called(left, line.first) and @is_called(right, line.second) {
    return @people[left].sex is :man or @people[right].sex is :woman
  }

  @is_called(left, line.second)
    and @is_called(right, line.first)
    and @people[left].sex is :man
    and @people[right].sex is :woman
}

fn Draft.link_couples(self) -> List<Couple> {
  claim if succeeds { result.size == @marriage_lines.size }
  claim if succeeds {
    every at in 0..result.size { @is_marriage_of(result[at], @marriage_lines[at]) }
  }

  var couples = List<Couple>(), seen = Set<(Int, Int)>()
  for marriage in @marriage_lines {
    line = marriage.line
    first = @find_spouse(line, marriage.first)
    second = @find_spouse(line, marriage.second)
    if first == second {
      fail Mistake { line, message: "a marriage needs two people" }
    }

    if not seen.add((min(first, second), max(first, second))) {
      fail Mistake { line, message: "{marriage.first} and {marriage.second} are already married" }
    }

    is_wife_first = @people[first].sex is :woman and @people[second].sex is :man
    (dexter, sinister) = if is_wife_first { (second, first) } else { (first, second) }
    couples.push(Couple { dexter, sinister })
  }

  couples
}

// A child's parents are the spouses of its marriage.
spec fn Draft.is_origin_of(self, origin: Origin, at: Int, couples: [Couple]) -> Bool {
  if not 0 <= at < @people.size { return false }
  match @people[at].descent {
    :unarmed => origin is :unarmed
    :of_house(name) => origin is :founder(house)
      and house < @houses.size
      and name_key(@houses[house].name) == name_key(name)
    :of_marriage(marriage) => origin is :child(birth)
      and marriage < couples.size
      and birth.father == couples[marriage].dexter
      and birth.mother == couples[marriage].sinister
      and birth.father < @people.size
      and birth.mother < @people.size
      and @people[birth.father].sex != @people[birth.mother].sex
  }
}

fn Draft.link_origins(self, couples: [Couple]) -> List<Origin> {
  claim if succeeds { result.size == @people.size }
  claim if succeeds {
    every at in 0..result.size { @is_origin_of(result[at], at, couples) }
  }

  var origins = List<Origin>()
  for person in @people {
    line = person.line
    match person.descent {
      :unarmed => origins.push(:unarmed)
      :of_house(name) => {
        house = @house_by_name.get(name_key(name))
          else fail Mistake { line, message: "no house is called {name}" }
        origins.push(:founder(house))
      }
      :of_marriage(marriage) => {
        father = couples[marriage].dexter
        mother = couples[marriage].sinister
        if @people[father].sex == @people[mother].sex {
          fail Mistake { line, message: "a child needs a father and a mother to inherit from" }
        }

        origins.push(:child(Birth { father, mother }))
      }
    }
  }

  origins
}

// A child is one generation after the later of its parents.
fn Draft.count_generations(self, origins: [Origin]) -> List<Int> {
  parents = graph.Graph.of(origins, (edit edges, origin) => {
    if origin is :child(birth) { edges.add_all([birth.father, birth.mother]) }
  })

  order = parents.reverse_toposort() catch cycle {
    person = @people[cycle.nodes[0]]
    fail Mistake { line: person.line, message: "{person.name} would be their own ancestor" }
  }

  var generations = List.filled(origins.size, 1)
  for person in order {
    if origins[person] is :child(birth) {
      generations[person] = max(generations[birth.father], generations[birth.mother]) + 1
    }
  }

  generations
}

// Returns the realm with its people in the order of the file.
fn Draft.link(self) -> Realm {
  claim if succeeds { @is_linked_as(result) }
  claim if succeeds { has_sound_births(result.people) }
  claim if succeeds { family.are_in_order(result.marriages) }

  couples = @link_couples()
  origins = @link_origins(couples)
  generations = @count_generations(origins)
  dates = @link_dates(couples, generations)
  people = List.filled_by(@people.size, at => Person {
    name: @people[at].name,
    sex: @people[at].sex,
    origin: origins[at],
    stated_heiress: @people[at].is_heiress,
    listed: at,
    generation: generations[at],
    life: Life { born: dates.births[at], died: @people[at].died },
  })

  marriages = List.filled_by(couples.size, at => Marriage {
    dexter: couples[at].dexter,
    sinister: couples[at].sinister,
    married: dates.weddings[at],
  })

  Realm {
    title: @title else "A Roll of Arms",
    precedence: @precedence,
    houses: @houses,
    people,
    marriages,
  }
}

spec fn Draft.is_linked_as(self, realm: Realm) -> Bool {
  couples =
    realm.marriages.map(marriage => Couple { dexter: marriage.dexter, sinister: marriage.sinister })

  realm.houses == @houses
    and realm.precedence == @precedence
    and realm.people.size == @people.size
    and realm.marriages.size == @marriage_lines.size
    and (every at, couple in couples { @is_marriage_of(couple, @marriage_lines[at]) })
    and (every at, marriage in realm.marriages {
      is_as_written(marriage.married, @marriage_lines[at].married)
    })
    and every at, person in realm.people {
      person.name == @people[at].name
        and person.sex == @people[at].sex
        and @is_origin_of(person.origin, at, couples)
        and person.stated_heiress == @people[at].is_heiress
        and person.listed == at
        and is_as_written(person.life.born, @people[at].born)
        and person.life.died == @people[at].died
    }
}

fn by_generation(generations: [Int]) -> List<Size> {
  claim family.is_reordering(result, generations.size)

  positions: List<Size> = List.filled_by(generations.size, at => at)
  positions.sorted_by(at => generations[at])
}
