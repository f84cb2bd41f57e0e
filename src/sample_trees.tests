// Builds family trees from generated values, for the tests of several modules.
import random
import ./sample_arms { description_of, random_arms }
import ./tree_model { Couple, Parents, Relative, Tree }

pub type Pick = Int where 0 <= it <= 7

// A step brings in an outsider, gives a child to two of the latest men and women, or marries any
// two of the latest people. So cousins marry, people remarry and generations cross.
pub type Step =
  | founder(house: Pick, is_heiress: Bool, is_woman: Bool)
  | outsider(is_woman: Bool)
  | child(father: Pick, mother: Pick, is_woman: Bool, is_heiress: Bool?)
  | wedding(first: Pick, second: Pick)

const blazons: List<Text> = [
  "Azure, a lion or",
  "Argent, a chevron sable between three roses gules",
  "Barry of ten or and vert",
  "Gules, on a bend argent three mullets sable",
  "Chequy of eight or and azure, a bordure gules",
  "Sable, nine roundels or",
  "Vert, a cross or between four keys argent",
  "Or, on a chief purpure three crowns or",
]

fn latest(people: [Size], pick: Pick) -> Size { people[people.size - 1 - pick % people.size] }

pub fn tree_of(steps: [Step]) -> Tree {
  var tree = Tree {
    blazons,
    people: [
      Relative { name: "Adam", is_woman: false, house: 0 },
      Relative { name: "Eve", is_woman: true, house: 1, stated_heiress: true },
    ],
  }

  for at, step in steps { take_step(edit tree, step, "P{at}") }
  tree
}

fn take_step(edit tree: Tree, step: Step, name: Str) {
  everyone = tree.everyone()
  match step {
    :founder(house, is_heiress, is_woman) =>
      tree.people.push(Relative { name, is_woman, house, stated_heiress: is_heiress })
    :outsider(is_woman) => tree.people.push(Relative { name, is_woman })
    :child(man, woman, is_woman, stated_heiress) => {
      father = latest(everyone.filter(at => not tree.people[at].is_woman), man)
      mother = latest(everyone.filter(at => tree.people[at].is_woman), woman)
      couple = marry(edit tree, father, mother)
      tree.couples[couple].children.push(tree.people.size)
      tree.people.push(Relative {
        name,
        is_woman,
        parents: Parents { father, mother },
        stated_heiress,
      })
    }
    :wedding(first, second) => if latest(everyone, first) != latest(everyone, second) {
      _ = marry(edit tree, latest(everyone, first), latest(everyone, second))
    }
  }
}

// Returns the couple's position, whether or not they were married already.
fn marry(edit tree: Tree, first: Size, second: Size) -> Size {
  if tree.couples.find_where(couple => couple.has(first) and couple.has(second)) is some(at) {
    return at
  }

  tree.couples.push(Couple { first, second })
  tree.couples.size - 1
}

// Generated steps seldom gather many quarters. Here most people are children of the last few, and
// most women are heiresses, so a late child has several houses and marks, and some houses twice.
pub fn dynasty(seed: u64, step_count: Size) -> Tree {
  var rng = random.new(seed)
  steps = List.filled_by(step_count, _ => match rng.below(12) {
    0..=3 => Step.founder(rng.below(8), rng.chance(0.9), rng.chance(0.8))
    4 => Step.outsider(rng.chance(0.5))
    5 => Step.wedding(rng.below(8), rng.below(8))
    else => Step.child(
      rng.below(2),
      rng.below(2),
      rng.chance(0.4),
      if rng.chance(0.6) { rng.chance(0.9) } else { none },
    )
  })

  var arms = List<Text>()
  while arms.size < blazons.size { arms.push_unique(description_of(random_arms(edit rng))) }
  Tree { ..shuffled(tree_of(steps), seed), blazons: arms }
}

// Lists the marriages in another order, and names either spouse first.
pub fn shuffled(tree: Tree, seed: u64) -> Tree {
  var rng = random.new(seed), couples = copy tree.couples
  rng.shuffle(edit couples)
  for edit couple in couples {
    if rng.chance(0.5) { swap(edit couple.first, edit couple.second) }
  }

  Tree { ..tree, couples }
}

// Gives the tree years that are possible, and close enough for many to tie. Some are left out.
// Half of these trees put sons first. Someone's marriages may be listed out of order.
pub fn dated_in_any_order(tree: Tree, seed: u64) -> Tree {
  var rng = random.new(seed), with_years = copy tree
  with_years.is_sons_first = rng.chance(0.5)
  for at in tree.everyone() {
    years = with_years.years()
    for index, couple in tree.couples {
      is_due = if couple.children.is_empty() {
        max(couple.first, couple.second) == at - 1
      } else {
        couple.children[0] == at
      }

      if is_due and rng.chance(0.7) {
        with_years.couples[index].married = years.married[index] + rng.below(3)
      }
    }

    if rng.chance(0.8) {
      with_years.people[at].born = with_years.years().born[at] + rng.below(4)
    }
  }

  years = with_years.years()
  for at, edit person in with_years.people {
    if rng.chance(0.8) {
      person.died = tree.earliest_death(at, years) + rng.below(1 + rng.below(12))
    }
  }

  with_years
}

// Leaves out the year of any marriage that's listed out of order, so that the file is accepted.
pub fn dated(tree: Tree, seed: u64) -> Tree {
  var in_order = dated_in_any_order(tree, seed)
  while in_order.first_out_of_order() is some(at) { in_order.couples[at].married = none }
  in_order
}

pub fn dated_dynasty(seed: u64, step_count: Size) -> Tree { dated(dynasty(seed, step_count), seed) }

// The year may be before the first birth, or after the last death.
pub fn in_some_year(tree: Tree, seed: u64) -> Tree {
  var rng = random.new(seed)
  tree.in_year(1 + rng.below((tree.years().born.max() else 0) + 12))
}
