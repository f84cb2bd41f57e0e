// Works out who is an heiress in some year, and each child's place. Both depend on whose lines are
// living.
import ./family { Person, Precedence, has_sound_births }

pub spec fn is_child_of(person: Person, parent: Int) -> Bool {
  person.origin is :child(birth) and (birth.father == parent or birth.mother == parent)
}

// People are living from their year of birth through their year of death, and their line is living
// while they or any descendant is.
pub spec fn has_living_line(people: [Person], year: Int, at: Int) -> Bool {
  decreases people.size - at

  if not 0 <= at < people.size { return false }
  life = people[at].life
  (life.born.year <= year and if life.died is some(died) { year <= died })
    or any child in at + 1..people.size {
      is_child_of(people[child], at) and has_living_line(people, year, child)
    }
}

pub fn living_lines(people: [Person], year: Int) -> List<Bool> {
  require family.has_parents_first(people)
  claim result.size == people.size
  claim every at in 0..people.size { result[at] == has_living_line(people, year, at) }

  var lines = people.map(person => person.life.is_living(year))
  for at, person in reverse people {
    invariant every parent in 0..at {
      lines[parent]
        == (people[parent].life.is_living(year) or any child in at..people.size {
          is_child_of(people[child], parent) and has_living_line(people, year, child)
        })
    }

    if lines[at] and person.origin is :child(birth) {
      lines[birth.father] = true
      lines[birth.mother] = true
    }
  }

  lines
}

// Unless the file says otherwise, a daughter is an heiress while no son of her father has a living
// line.
pub spec fn is_heiress(people: [Person], lines: [Bool], at: Int) -> Bool {
  if not (0 <= at < people.size == lines.size) or people[at].sex is :man { return false }
  if people[at].stated_heiress is some(stated) { return stated }
  people[at].origin is :child(birth) and every other in 0..people.size {
    if people[other].origin is :child(sibling) and sibling.father == birth.father {
      people[other].sex is :woman or not lines[other]
    }
  }
}

pub fn find_heiresses(people: [Person], lines: [Bool]) -> List<Bool> {
  require lines.size == people.size
  claim result.size == people.size
  claim every at in 0..people.size { result[at] == is_heiress(people, lines, at) }

  var has_son = List.filled(people.size, false)
  for at, person in people {
    invariant every father in 0..has_son.size {
      has_son[father] == any son in 0..at {
        people[son].origin is :child(birth)
          and birth.father == father
          and people[son].sex is :man
          and lines[son]
      }
    }

    if person.origin is :child(birth) and person.sex is :man and lines[at] {
      has_son[birth.father] = true
    }
  }

  people.map(person => {
    person.sex is :woman
      and (person.stated_heiress
        else (person.origin is :child(birth) and not has_son[birth.father]))
  })
}

// A place is counted from 1, over all of that parent's marriages.
pub data Places { by_father: Int, by_mother: Int }

// Children stand in line by their realm's precedence. Captions compare that with the order of
// birth.
pub type Ranking = in_line(Precedence) | by_birth

pub spec fn is_ahead(one: Person, other: Person, ranking: Ranking) -> Bool {
  if ranking is :in_line(:sons_first) and one.sex != other.sex { return one.sex is :man }
  (born, other_born) = (one.life.born.year, other.life.born.year)
  if ranking is :by_birth and born != other_born { return born < other_born }
  one.listed < other.listed
}

spec fn is_counted(people: [Person], lines: [Bool], child: Int, parent: Int) -> Bool {
  0 <= child < people.size == lines.size and lines[child] and is_child_of(people[child], parent)
}

// A child's place counts only those ahead whose lines are living.
pub spec fn place_of(
  people: [Person],
  ranking: Ranking,
  lines: [Bool],
  at: Int,
  parent: Int,
) -> Int {
  if not 0 <= at < people.size == lines.size { return 0 }
  1 + range_list(0, people.size).count(other => {
    is_counted(people, lines, other, parent) and is_ahead(people[other], people[at], ranking)
  })
}

pub spec fn has_places(
  people: [Person],
  ranking: Ranking,
  lines: [Bool],
  at: Int,
  places: Places,
) -> Bool {
  0 <= at < people.size
    and if people[at].origin is :child(birth) {
      places.by_father == place_of(people, ranking, lines, at, birth.father)
        and places.by_mother == place_of(people, ranking, lines, at, birth.mother)
    }
}

// Whoever is ahead with a living line has an earlier place.
pub proof fn living_line_is_counted(
  people: [Person],
  ranking: Ranking,
  lines: [Bool],
  one: Int,
  other: Int,
  parent: Int,
) {
  require is_counted(people, lines, one, parent), 0 <= other < people.size
  require is_ahead(people[one], people[other], ranking)
  claim 1
    <= place_of(people, ranking, lines, one, parent)
    < place_of(people, ranking, lines, other, parent)
}

// Those with lower ranks are ahead.
fn rank_of(person: Person, ranking: Ranking) -> (Int, Int) {
  match ranking {
    :in_line(:as_listed) => (0, person.listed)
    :in_line(:sons_first) => (if person.sex is :man { 0 } else { 1 }, person.listed)
    :by_birth => (person.life.born.year, person.listed)
  }
}

// `order` has everyone once, each after all who are ahead of them.
spec fn is_line_up(order: [Int], people: [Person], ranking: Ranking) -> Bool {
  is_permutation(order, range_list(0, people.size))
    and order.size == people.size
    and (every at in order { 0 <= at < people.size })
    and (every at in 0..people.size { order.has(at) })
    and every i in 0..order.size {
      every j in 0..order.size {
        is_ahead(people[order[j]], people[order[i]], ranking) == (j < i)
      }
    }
}

fn line_up(people: [Person], ranking: Ranking) -> List<Int> {
  claim if has_sound_births(people) { is_line_up(result, people, ranking) }

  positions = List.filled_by(people.size, at => at)
  positions.sorted_by(at => rank_of(people[at], ranking))
}

proof fn place_counts_those_before(
  people: [Person],
  ranking: Ranking,
  lines: [Bool],
  order: [Int],
  step: Int,
  parent: Int,
) {
  require is_line_up(order, people, ranking), lines.size == people.size, 0 <= step < order.size
  claim place_of(people, ranking, lines, order[step], parent)
    == 1 + order[..step].count(other => is_counted(people, lines, other, parent))

  at = order[step]
  count_join(order[..step], order[step..], other => {
    is_counted(people, lines, other, parent) and is_ahead(people[other], people[at], ranking)
  })

  count_same(
    order[..step],
    other => is_counted(people, lines, other, parent),
    other => {
      is_counted(people, lines, other, parent) and is_ahead(people[other], people[at], ranking)
    },
  )
}

pub fn count_places(people: [Person], ranking: Ranking, lines: [Bool]) -> List<Places> {
  require lines.size == people.size
  claim result.size == people.size
  claim if has_sound_births(people) {
    every at in 0..people.size { has_places(people, ranking, lines, at, result[at]) }
  }

  order = line_up(people, ranking)
  var places = List.filled(people.size, Places { by_father: 1, by_mother: 1 })
  var ahead = List.filled(people.size, 0)
  for step, at in order {
    invariant if has_sound_births(people) {
      every parent in 0..people.size {
        ahead[parent] == order[..step].count(other => is_counted(people, lines, other, parent))
      }
    }

    invariant if has_sound_births(people) {
      every done in 0..step {
        has_places(people, ranking, lines, order[done], places[order[done]])
      }
    }

    :child(birth) = people[at].origin else continue
    prove if has_sound_births(people) {
      place_of(people, ranking, lines, at, birth.father) == ahead[birth.father] + 1
    } by {
      place_counts_those_before(people, ranking, lines, order, step, birth.father)
    }

    prove if has_sound_births(people) {
      place_of(people, ranking, lines, at, birth.mother) == ahead[birth.mother] + 1
    } by {
      place_counts_those_before(people, ranking, lines, order, step, birth.mother)
    }

    places[at] = Places { by_father: ahead[birth.father] + 1, by_mother: ahead[birth.mother] + 1 }
    if lines[at] {
      ahead[birth.father] += 1
      ahead[birth.mother] += 1
    }
  }

  places
}

// Here everyone counts, whether or not their line is living.
pub fn places_by_birth(people: [Person]) -> List<Places> {
  count_places(people, :by_birth, List.filled(people.size, true))
}
