// The plain model that the tests of several modules compare the program with. A Tree applies the
// realm's rules in its own way, and never asks the program for an answer.

pub data Parents { father: Size, mother: Size }

// `stated_heiress` is what the file says, which only counts for a woman.
pub data Relative {
  name: Text,
  is_woman: Bool,
  house: Size? = none,
  parents: Parents? = none,
  stated_heiress: Bool? = none,
  born: Int? = none,
  died: Int? = none,
}

pub data Couple { first: Size, second: Size, children: List<Size> = [], married: Int? = none }

// House N is called HN. Parents come before their children, and couples are in the file's order.
// The rules are applied as of `year`, when those in `lineless` have no living line.
pub data Tree {
  blazons: List<Text>,
  people: List<Relative>,
  couples: List<Couple> = [],
  is_sons_first: Bool = false,
  year: Int = 10_000,
  lineless: Set<Size> = Set(),
}

pub fn Couple.has(self, spouse: Size) -> Bool { @first == spouse or @second == spouse }

pub fn Tree.everyone(self) -> List<Size> { List.filled_by(@people.size, at => at) }

pub fn Tree.children_of(self, parent: Size) -> List<Size> {
  @couples.filter(couple => couple.has(parent)).flat_map(couple => couple.children)
}

// Looks for a marriage whose written year is before that of either spouse's marriage further up.
pub fn Tree.first_out_of_order(self) -> Size? {
  for at, couple in @couples {
    year = couple.married else continue
    above = @couples[..at].filter(other => other.has(couple.first) or other.has(couple.second))
    if above.any(other => other.married is some(later) and later > year) { return at }
  }

  none
}

pub data Years { born: List<Int>, married: List<Int> }

// Starts each missing year at 1, and raises it until nothing that has to come first is later.
pub fn Tree.years(self) -> Years {
  var years = Years {
    born: @people.map(person => person.born else 1),
    married: @couples.map(couple => couple.married else 1),
  }

  loop {
    before = copy years
    for at, couple in @couples {
      years.married[at] =
        couple.married else max(years.born[couple.first], years.born[couple.second])
      var latest = years.married[at]
      for child in couple.children {
        years.born[child] = @people[child].born else latest
        latest = years.born[child]
      }
    }

    if years == before { return years }
  }
}

pub fn Tree.has_possible_years(self) -> Bool {
  years = @years()
  for at, couple in @couples {
    order = [max(years.born[couple.first], years.born[couple.second]), years.married[at]]
      + couple.children.map(child => years.born[child])
    if not order.is_sorted() { return false }
  }

  @everyone().all(at => (@people[at].died else 9999) >= @earliest_death(at, years))
}

pub fn Tree.earliest_death(self, at: Size, years: Years) -> Int {
  var earliest = years.born[at]
  for index, couple in @couples {
    if couple.has(at) { earliest = max(earliest, years.married[index]) }
  }

  for child in @children_of(at) {
    earliest = max(earliest, years.born[child] - if @people[at].is_woman { 0 } else { 1 })
  }

  earliest
}

// Everyone who is living gives a living line to each of their ancestors.
pub fn Tree.in_year(self, year: Int) -> Tree {
  born = @years().born
  var lineless = Set.of(@everyone())
  var waiting = @everyone().filter(at => born[at] <= year <= (@people[at].died else year))
  while waiting.pop() is some(at) {
    if lineless.swap_remove(at) and @people[at].parents is some(parents) {
      waiting.append([parents.father, parents.mother])
    }
  }

  Tree { ..self, year, lineless }
}

// Returns the tree in the last year that all of these people lived to see.
pub fn Tree.while_living(self, people: [Size]) -> Tree {
  @in_year((people.filter_map(at => @people[at].died) + [@year]).min() else @year)
}

pub fn Tree.place_of(self, child: Size, parent: Size) -> Int {
  var children = @children_of(parent)
  if @is_sons_first {
    children =
      children.filter(at => not @people[at].is_woman) + children.filter(at => @people[at].is_woman)
  }

  position = children.find(child) else panic("the child is this parent's")
  children[..position].count(ahead => not @lineless.has(ahead)) + 1
}

pub fn Tree.is_heiress(self, at: Size) -> Bool {
  person = @people[at]
  if not person.is_woman { return false }
  if person.stated_heiress is some(stated) { return stated }
  person.parents is some(parents)
    and @children_of(parents.father).all(child => @people[child].is_woman or @lineless.has(child))
}

pub fn Tree.generations(self) -> List<Int> {
  var generations = List<Int>()
  for person in @people {
    generations.push(match person.parents {
      some(parents) => max(generations[parents.father], generations[parents.mother]) + 1
      none => 1
    })
  }

  generations
}

// Returns the spouse on the viewer's left, and then the other.
pub fn Tree.sides_of(self, couple: Couple) -> (Size, Size) {
  if @people[couple.first].is_woman and not @people[couple.second].is_woman {
    (couple.second, couple.first)
  } else {
    (couple.first, couple.second)
  }
}

pub fn Tree.names(self, people: [Size]) -> List<Text> { people.map(at => @people[at].name) }

// Searches upward through all who can pass on arms, with fathers before mothers, and returns the
// first line that it finds to each ancestor who has no parents.
fn Tree.first_lines(self, at: Size, edit visited: Set<Size>) -> List<List<Size>> {
  if not visited.add(at) { return [] }
  parents = @people[at].parents else return [[at]]
  var lines = @first_lines(parents.father, edit visited)
  if @is_heiress(parents.mother) { lines.append(@first_lines(parents.mother, edit visited)) }
  lines.map(line => [at] + line)
}

// The line runs from the bearer back to the house's founder.
pub data Quarter { house: Size, line: List<Size> }

pub fn Tree.quarters_of(self, at: Size) -> List<Quarter> {
  var quarters = List<Quarter>(), visited = Set<Size>()
  for line in @first_lines(at, edit visited) {
    house = @people[line[line.size - 1]].house else continue
    if not quarters.any(quarter => quarter.house == house) {
      quarters.push(Quarter { house, line })
    }
  }

  quarters
}

pub fn Tree.houses_of(self, at: Size) -> List<Size> {
  @quarters_of(at).map(quarter => quarter.house)
}

pub fn Tree.inherited_twice(self, at: Size) -> List<Size> {
  parents = @people[at].parents else return []
  brought: List<Size> = if @is_heiress(parents.mother) { @houses_of(parents.mother) } else { [] }
  @houses_of(parents.father).filter(house => brought.has(house))
}

pub data YoungerChild { child: Size, parent: Size, place: Int }

// Returns the younger children on the line of the principal arms, from the founder down.
pub fn Tree.marks_of(self, at: Size) -> List<YoungerChild> {
  principal = @quarters_of(at).first() else return []
  line = principal.line.reversed()
  var marks = List<YoungerChild>()
  for step in 1..line.size {
    (parent, child) = (line[step - 1], line[step])
    place = @place_of(child, parent)
    if place > 1 { marks.push(YoungerChild { child, parent, place }) }
  }

  marks
}
