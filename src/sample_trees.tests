// Builds family trees and their files from generated values, for the tests of several modules. A
// Tree applies the realm's rules in its own plain way, and never asks the program for an answer.
import random
import ./sample_arms { description_of, random_arms }

pub type Pick = Int where 0 <= it <= 7

// A step brings in an outsider, gives a child to two of the latest men and women, or marries any
// two of the latest people. So cousins marry, people remarry and generations cross.
pub type Step =
  | founder(house: Pick, is_heiress: Bool, is_woman: Bool)
  | outsider(is_woman: Bool)
  | child(father: Pick, mother: Pick, is_woman: Bool, is_heiress: Bool?)
  | wedding(first: Pick, second: Pick)

const blazons: List<Text> = [
  "Azure, a lion or",
  "Argent, a chevron sable between three roses gules",
  "Barry of ten or and vert",
  "Gules, on a bend argent three mullets sable",
  "Chequy of eight or and azure, a bordure gules",
  "Sable, nine roundels or",
  "Vert, a cross or between four keys argent",
  "Or, on a chief purpure three crowns or",
]

pub data Parents { father: Size, mother: Size }

// `stated_heiress` is what the file says, which only counts for a woman.
pub data Relative {
  name: Text,
  is_woman: Bool,
  house: Size? = none,
  parents: Parents? = none,
  stated_heiress: Bool? = none,
  born: Int? = none,
  died: Int? = none,
}

pub data Couple { first: Size, second: Size, children: List<Size> = [], married: Int? = none }

// House N is called HN. Parents come before their children, and couples are in the file's order.
// The rules are applied as of `year`, when those in `lineless` have no living line.
pub data Tree {
  blazons: List<Text>,
  people: List<Relative>,
  couples: List<Couple> = [],
  is_sons_first: Bool = false,
  year: Int = 10_000,
  lineless: Set<Size> = Set(),
}

fn latest(people: [Size], pick: Pick) -> Size { people[people.size - 1 - pick % people.size] }

pub fn Tree.new(steps: [Step]) -> Tree {
  var tree = Tree {
    blazons,
    people: [
      Relative { name: "Adam", is_woman: false, house: 0 },
      Relative { name: "Eve", is_woman: true, house: 1, stated_heiress: true },
    ],
  }

  for at, step in steps { tree.take_step(step, "P{at}") }
  tree
}

fn Tree.take_step(edit self, step: Step, name: Str) {
  everyone = @everyone()
  match step {
    :founder(house, is_heiress, is_woman) =>
      @people.push(Relative { name, is_woman, house, stated_heiress: is_heiress })
    :outsider(is_woman) => @people.push(Relative { name, is_woman })
    :child(man, woman, is_woman, stated_heiress) => {
      father = latest(everyone.filter(at => not @people[at].is_woman), man)
      mother = latest(everyone.filter(at => @people[at].is_woman), woman)
      couple = @marry(father, mother)
      @couples[couple].children.push(@people.size)
      @people.push(Relative { name, is_woman, parents: Parents { father, mother }, stated_heiress })
    }
    :wedding(first, second) => if latest(everyone, first) != latest(everyone, second) {
      _ = @marry(latest(everyone, first), latest(everyone, second))
    }
  }
}

pub fn Couple.has(self, spouse: Size) -> Bool { @first == spouse or @second == spouse }

// Returns the couple's position, whether or not they were married already.
fn Tree.marry(edit self, first: Size, second: Size) -> Size {
  if @couples.find_where(couple => couple.has(first) and couple.has(second)) is some(at) {
    return at
  }

  @couples.push(Couple { first, second })
  @couples.size - 1
}

// Generated steps seldom gather many quarters. Here most people are children of the last few, and
// most women are heiresses, so a late child has several houses and marks, and some houses twice.
pub fn Tree.dynasty(seed: u64, step_count: Size) -> Tree {
  var rng = random.new(seed)
  steps = List.filled_by(step_count, _ => match rng.below(12) {
    0..=3 => Step.founder(rng.below(8), rng.chance(0.9), rng.chance(0.8))
    4 => Step.outsider(rng.chance(0.5))
    5 => Step.wedding(rng.below(8), rng.below(8))
    else => Step.child(
      rng.below(2),
      rng.below(2),
      rng.chance(0.4),
      if rng.chance(0.6) { rng.chance(0.9) } else { none },
    )
  })

  var arms = List<Text>()
  while arms.size < blazons.size { arms.push_unique(description_of(random_arms(edit rng))) }
  Tree { ..Tree(steps).shuffled(seed), blazons: arms }
}

// Lists the marriages in another order, and names either spouse first.
pub fn Tree.shuffled(self, seed: u64) -> Tree {
  var rng = random.new(seed), couples = copy @couples
  rng.shuffle(edit couples)
  for edit couple in couples {
    if rng.chance(0.5) { swap(edit couple.first, edit couple.second) }
  }

  Tree { ..self, couples }
}

// Gives the tree years that are possible, and close enough for many to tie. Some are left out.
// Half of these trees put sons first. Someone's marriages may be listed out of order.
pub fn Tree.dated_in_any_order(self, seed: u64) -> Tree {
  var rng = random.new(seed), tree = copy self
  tree.is_sons_first = rng.chance(0.5)
  for at in @everyone() {
    years = tree.years()
    for index, couple in @couples {
      is_due = if couple.children.is_empty() {
        max(couple.first, couple.second) == at - 1
      } else {
        couple.children[0] == at
      }

      if is_due and rng.chance(0.7) {
        tree.couples[index].married = years.married[index] + rng.below(3)
      }
    }

    if rng.chance(0.8) { tree.people[at].born = tree.years().born[at] + rng.below(4) }
  }

  years = tree.years()
  for at, edit person in tree.people {
    if rng.chance(0.8) {
      person.died = @earliest_death(at, years) + rng.below(1 + rng.below(12))
    }
  }

  tree
}

// Leaves out the year of any marriage that's listed out of order, so that the file is accepted.
pub fn Tree.dated(self, seed: u64) -> Tree {
  var tree = @dated_in_any_order(seed)
  while tree.first_out_of_order() is some(at) { tree.couples[at].married = none }
  tree
}

// Looks for a marriage whose written year is before that of either spouse's marriage further up.
pub fn Tree.first_out_of_order(self) -> Size? {
  for at, couple in @couples {
    year = couple.married else continue
    above = @couples[..at].filter(other => other.has(couple.first) or other.has(couple.second))
    if above.any(other => other.married is some(later) and later > year) { return at }
  }

  none
}

pub data Years { born: List<Int>, married: List<Int> }

// Starts each missing year at 1, and raises it until nothing that has to come first is later.
pub fn Tree.years(self) -> Years {
  var years = Years {
    born: @people.map(person => person.born else 1),
    married: @couples.map(couple => couple.married else 1),
  }

  loop {
    before = copy years
    for at, couple in @couples {
      years.married[at] =
        couple.married else max(years.born[couple.first], years.born[couple.second])
      var latest = years.married[at]
      for child in couple.children {
        years.born[child] = @people[child].born else latest
        latest = years.born[child]
      }
    }

    if years == before { return years }
  }
}

pub fn Tree.has_possible_years(self) -> Bool {
  years = @years()
  for at, couple in @couples {
    order = [max(years.born[couple.first], years.born[couple.second]), years.married[at]]
      + couple.children.map(child => years.born[child])
    if not order.is_sorted() { return false }
  }

  @everyone().all(at => (@people[at].died else 9999) >= @earliest_death(at, years))
}

fn Tree.earliest_death(self, at: Size, years: Years) -> Int {
  var earliest = years.born[at]
  for index, couple in @couples {
    if couple.has(at) { earliest = max(earliest, years.married[index]) }
  }

  for child in @children_of(at) {
    earliest = max(earliest, years.born[child] - if @people[at].is_woman { 0 } else { 1 })
  }

  earliest
}

fn Relative.line(self) -> Text {
  keywords = if @parents is none { ["man", "woman"] } else { ["son", "daughter"] }
  var details = List<Text>()
  if @house is some(house) { details.push("house H{house}") }
  if @is_woman and @stated_heiress is some(is_heiress) {
    details.push(if is_heiress { "heiress" } else { "not heiress" })
  }

  if @born is some(year) { details.push("born {year}") }
  if @died is some(year) { details.push("died {year}") }

  start = "{keywords[if @is_woman { 1 } else { 0 }]} {@name}"
  if details.is_empty() { start } else { "{start}: {details.join(", ")}" }
}

fn Tree.house_lines(self) -> List<Text> {
  List.filled_by(@blazons.size, house => "house H{house}: {@blazons[house]}")
}

fn Tree.succession_lines(self) -> List<Text> {
  if @is_sons_first { ["succession sons first"] } else { [] }
}

fn Tree.outsider_lines(self) -> List<Text> {
  @people.filter(person => person.parents is none).map(person => person.line())
}

fn Tree.marriage_line(self, couple: Couple) -> Text {
  detail = if couple.married is some(year) { ": married {year}" } else { "" }
  "marriage {@people[couple.first].name} + {@people[couple.second].name}{detail}"
}

fn Tree.marriage_lines(self) -> List<Text> {
  @couples.flat_map(
    couple => [@marriage_line(couple)] + couple.children.map(child => @people[child].line())
  )
}

pub fn Tree.text(self) -> Text {
  (@house_lines() + @succession_lines() + @outsider_lines() + @marriage_lines()).join("\n")
}

// The same tree, with its houses and outsiders anywhere among the marriages and children.
pub fn Tree.scattered_text(self, seed: u64) -> Text {
  var rng = random.new(seed), lines = @marriage_lines()
  for line in @house_lines() + @succession_lines() + @outsider_lines() {
    lines.insert(rng.below(lines.size + 1), line)
  }

  lines.join("\n")
}

fn Tree.outline_of(self, at: Size, indent: Str, edit written: Set<Size>) -> List<Text> {
  if not written.add(at) { return [] }
  var lines: List<Text> = [indent + @marriage_line(@couples[at])]
  for child in @couples[at].children {
    lines.push("{indent}  {@people[child].line()}")
    for index, couple in @couples {
      if couple.has(child) {
        lines.append(@outline_of(index, "{indent}    ", edit written))
      }
    }
  }

  lines
}

// The same tree, with children indented under their parents' marriage, and their own marriages
// indented under them.
pub fn Tree.outline_text(self) -> Text {
  var lines = @house_lines() + @outsider_lines(), written = Set<Size>()
  for at in 0..@couples.size { lines.append(@outline_of(at, "", edit written)) }
  lines.join("\n")
}

pub fn family_text(steps: [Step]) -> Text { Tree(steps).text() }

pub fn Tree.everyone(self) -> List<Size> { List.filled_by(@people.size, at => at) }

pub fn Tree.children_of(self, parent: Size) -> List<Size> {
  @couples.filter(couple => couple.has(parent)).flat_map(couple => couple.children)
}

// Everyone who is living gives a living line to each of their ancestors.
pub fn Tree.in_year(self, year: Int) -> Tree {
  born = @years().born
  var lineless = Set.of(@everyone())
  var waiting = @everyone().filter(at => born[at] <= year <= (@people[at].died else year))
  while waiting.pop() is some(at) {
    if lineless.swap_remove(at) and @people[at].parents is some(parents) {
      waiting.append([parents.father, parents.mother])
    }
  }

  Tree { ..self, year, lineless }
}

// Returns the tree in the last year that all of these people lived to see.
pub fn Tree.while_living(self, people: [Size]) -> Tree {
  @in_year((people.filter_map(at => @people[at].died) + [@year]).min() else @year)
}

// Returns the file as it would have been written in the tree's year, with nothing that comes later.
pub fn Tree.text_so_far(self) -> Text {
  years = @years()
  var tree = copy self
  for edit person in tree.people {
    if person.died is some(died) and died >= @year { person.died = none }
  }

  for edit couple in tree.couples { couple.children.retain(child => years.born[child] <= @year) }
  tree.couples = List
    .filled_by(@couples.size, at => at)
    .filter(at => years.married[at] <= @year)
    .map(at => tree.couples[at])
  outsiders = @everyone().filter(at => @people[at].parents is none and years.born[at] <= @year)
  (
    tree.house_lines()
      + tree.succession_lines()
      + outsiders.map(at => tree.people[at].line())
      + tree.marriage_lines()
  ).join("\n")
}

// The year may be before the first birth, or after the last death.
pub fn Tree.in_some_year(self, seed: u64) -> Tree {
  var rng = random.new(seed)
  @in_year(1 + rng.below((@years().born.max() else 0) + 12))
}

pub fn Tree.place_of(self, child: Size, parent: Size) -> Int {
  var children = @children_of(parent)
  if @is_sons_first {
    children =
      children.filter(at => not @people[at].is_woman) + children.filter(at => @people[at].is_woman)
  }

  position = children.find(child) else panic("the child is this parent's")
  children[..position].count(ahead => not @lineless.has(ahead)) + 1
}

pub fn Tree.is_heiress(self, at: Size) -> Bool {
  person = @people[at]
  if not person.is_woman { return false }
  if person.stated_heiress is some(stated) { return stated }
  person.parents is some(parents)
    and @children_of(parents.father).all(child => @people[child].is_woman or @lineless.has(child))
}

pub fn Tree.generations(self) -> List<Int> {
  var generations = List<Int>()
  for person in @people {
    generations.push(match person.parents {
      some(parents) => max(generations[parents.father], generations[parents.mother]) + 1
      none => 1
    })
  }

  generations
}

// Returns the spouse on the viewer's left, and then the other.
pub fn Tree.sides_of(self, couple: Couple) -> (Size, Size) {
  if @people[couple.first].is_woman and not @people[couple.second].is_woman {
    (couple.second, couple.first)
  } else {
    (couple.first, couple.second)
  }
}

pub fn Tree.names(self, people: [Size]) -> List<Text> { people.map(at => @people[at].name) }

// Searches upward through all who can pass on arms, with fathers before mothers, and returns the
// first line that it finds to each ancestor who has no parents.
fn Tree.first_lines(self, at: Size, edit visited: Set<Size>) -> List<List<Size>> {
  if not visited.add(at) { return [] }
  parents = @people[at].parents else return [[at]]
  var lines = @first_lines(parents.father, edit visited)
  if @is_heiress(parents.mother) { lines.append(@first_lines(parents.mother, edit visited)) }
  lines.map(line => [at] + line)
}

// The line runs from the bearer back to the house's founder.
pub data Quarter { house: Size, line: List<Size> }

pub fn Tree.quarters_of(self, at: Size) -> List<Quarter> {
  var quarters = List<Quarter>(), visited = Set<Size>()
  for line in @first_lines(at, edit visited) {
    house = @people[line[line.size - 1]].house else continue
    if not quarters.any(quarter => quarter.house == house) {
      quarters.push(Quarter { house, line })
    }
  }

  quarters
}

pub fn Tree.houses_of(self, at: Size) -> List<Size> {
  @quarters_of(at).map(quarter => quarter.house)
}

pub fn Tree.inherited_twice(self, at: Size) -> List<Size> {
  parents = @people[at].parents else return []
  brought: List<Size> = if @is_heiress(parents.mother) { @houses_of(parents.mother) } else { [] }
  @houses_of(parents.father).filter(house => brought.has(house))
}

pub data YoungerChild { child: Size, parent: Size, place: Int }

// Returns the younger children on the line of the principal arms, from the founder down.
pub fn Tree.marks_of(self, at: Size) -> List<YoungerChild> {
  principal = @quarters_of(at).first() else return []
  line = principal.line.reversed()
  var marks = List<YoungerChild>()
  for step in 1..line.size {
    (parent, child) = (line[step - 1], line[step])
    place = @place_of(child, parent)
    if place > 1 { marks.push(YoungerChild { child, parent, place }) }
  }

  marks
}
