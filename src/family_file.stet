// Reads the novelist's family file. README.md describes its lines.
part dating, indenting

import graph
import unicode
import ./blazon { Blazon }
import ./family {
  Birth, House, Marriage, Origin, Person, Precedence, Realm, Sex, has_sound_births, name_key,
}
import ./years { Date, Life, Year }

pub data Mistake { line: Int, message: Text }

// A name may be used before the line that introduces it, so the lines are all read first, and then
// linked to each other.
type Descent = of_house(Text) | of_marriage(Size) | unarmed

data PersonLine {
  line: Int,
  name: Text,
  sex: Sex,
  descent: Descent,
  is_heiress: Bool?,
  born: Year? = none,
  died: Year? = none,
}

data MarriageLine { line: Int, first: Text, second: Text, married: Year? }

// Dexter and sinister are as in a Marriage.
data Spouses { dexter: Size, sinister: Size }

type Draft {
  title: Text? = none,
  precedence: Precedence = :as_listed,
  houses: List<House> = [],
  people: List<PersonLine> = [],
  marriages: List<MarriageLine> = [],
  household: Household? = none,  // This is the latest marriage's.
  house_by_name: Map<Text, Size> = Map(),
  person_by_name: Map<Text, Size> = Map(),
}
  claim every key, at in @house_by_name { at < @houses.size and name_key(@houses[at].name) == key }
  claim every key, at in @person_by_name { at < @people.size and name_key(@people[at].name) == key }

pub fn parse(text: Str) -> Realm {
  claim if succeeds { has_sound_births(result.people) }
  claim if succeeds { family.are_in_order(result.marriages) }

  var draft = Draft {}
  for index, line in lines_of(text.trim_prefix("\u{feff}")) {
    (content, _) = line.cut('#')
    draft.read_line(Start(index + 1, content), unicode.words(content).join(" "))
  }

  realm = draft.link()
  realm.reordered(by_generation(realm.people.map(person => person.generation)))
}

// Word processors and old editors end lines with these.
const other_line_ends: List<Text> = [
  "\r\n",
  "\r",
  "\u{b}",
  "\u{c}",
  "\u{85}",
  "\u{2028}",
  "\u{2029}",
]

fn lines_of(text: Str) -> List<Text> {
  var plain: Text = text
  for ending in other_line_ends { plain = plain.replace(ending, "\n") }
  plain.split('\n').map(line => "{line}")
}

fn Draft.read_line(edit self, start: Start, text: Str) {
  line = start.line
  if text.is_empty() { return }
  if text.chars.any(c => unicode.category(c).label == "Cc") {
    fail Mistake { line, message: "the line has a control character in it" }
  }

  (keyword, after) = text.cut(' ')
  rest = after else ""
  match keyword.lower_ascii() {
    "title" => @read_title(line, rest)
    "succession" => @read_succession(line, rest)
    "house" => @read_house(line, rest)
    "marriage" => @read_marriage(start, rest)
    "man" => @read_outsider(start, rest, :man)
    "woman" => @read_outsider(start, rest, :woman)
    "son" => @read_child(start, rest, :man)
    "daughter" => @read_child(start, rest, :woman)
    else => fail Mistake {
      line,
      message: "expected title, succession, house, man, woman, marriage, son or daughter, but found '{keyword}'",
    }
  }
}

fn read_name(line: Int, text: Str) -> Text {
  name = text.trim()
  if name.is_empty() { fail Mistake { line, message: "a name is missing" } }
  name
}

fn Draft.read_title(edit self, line: Int, text: Str) {
  if @title is not none {
    fail Mistake { line, message: "the roll already has a title" }
  }

  @title = read_name(line, text)
}

fn Draft.read_succession(edit self, line: Int, text: Str) {
  if text.lower_ascii() != "sons first" {
    fail Mistake { line, message: "expected 'succession sons first'" }
  }

  @precedence = :sons_first
}

fn Draft.read_house(edit self, line: Int, text: Str) {
  (before, some(description)) = text.cut(':')
    else fail Mistake { line, message: "expected a line such as 'house Varr: Azure, a lion or'" }
  name = read_name(line, before)
  if name.has(',') {
    fail Mistake { line, message: "a house's name can't have a comma in it" }
  }

  if @house_by_name.has(name_key(name)) {
    fail Mistake { line, message: "there is already a house called {name}" }
  }

  arms = blazon.parse(description) catch e { fail Mistake { line, message: e.message } }

  // Otherwise the same arms could appear twice on one shield, under two names.
  if @houses.first_where(house => house.blazon == arms) is some(other) {
    fail Mistake { line, message: "house {other.name} already has these arms" }
  }

  @house_by_name[name_key(name)] = @houses.size
  @houses.push(House { name, description: description.trim().trim_suffix("."), blazon: arms })
}

fn Draft.read_marriage(edit self, start: Start, text: Str) {
  line = start.line
  (names, detail) = text.cut(':')
  [first, second] = names.split('+').list()
    else fail Mistake { line, message: "expected a line such as 'marriage Aldric + Maud'" }
  @marriages.push(MarriageLine {
    line,
    first: read_name(line, first),
    second: read_name(line, second),
    married: if detail is some(words) { read_wedding(line, words.trim()) } else { none },
  })

  @household = Household { marriage: start }
}

fn read_wedding(line: Int, detail: Str) -> Year {
  if detail.cut(' ').0.lower_ascii() != "married" {
    fail Mistake { line, message: "expected 'married YEAR', but found '{detail}'" }
  }

  read_year(line, detail)
}

// Reads the year from words such as "born 250".
fn read_year(line: Int, detail: Str) -> Year {
  (_, digits) = detail.cut(' ')
  if digits?.parse_digits(10) is some(number) and Year.of(number) is some(year) { return year }
  fail Mistake { line, message: "expected a year from 1 to 9999 in '{detail}'" }
}

fn Draft.read_outsider(edit self, start: Start, text: Str, sex: Sex) {
  if edit @household is some(household) { household.add_outsider(start) }
  @read_person(start.line, text, sex, :unarmed)
}

fn Draft.read_child(edit self, start: Start, text: Str, sex: Sex) {
  edit household = @household
    else fail Mistake { line: start.line, message: "a child has to come below a marriage" }
  household.add_child(start)
  @read_person(start.line, text, sex, :of_marriage(@marriages.size - 1))
}

// An accent may be typed as a character of its own.
fn is_part_of_word(c: Char) -> Bool {
  unicode.is_letter(c) or unicode.is_digit(c) or unicode.category(c).label.starts_with("M")
}

// Looks for words such as "born 277", which belong after the colon.
fn has_year_in(name: Str) -> Bool {
  var previous = ""
  for word in unicode.words(name) {
    if previous is "born" | "died" and unicode.is_digit(word.char_list()[0]) { return true }
    previous = unicode.split_suffix_where(word, c => is_part_of_word(c)).1.lower_ascii()
  }

  false
}

fn Draft.read_person(edit self, line: Int, text: Str, sex: Sex, descent: Descent) {
  (before, details) = text.cut(':')
  name = read_name(line, before)
  if name.has('+') {
    fail Mistake { line, message: "a person's name can't have a + in it" }
  }

  if has_year_in(name) {
    fail Mistake { line, message: "a colon is missing between the name and the years in '{name}'" }
  }

  if @person_by_name.get(name_key(name)) is some(other) {
    fail Mistake { line, message: "the name {name} is already used on line {@people[other].line}" }
  }

  var person = PersonLine { line, name, sex, descent, is_heiress: none }
  if details is some(list) {
    for detail in list.split(',') { person.read_detail(detail.trim()) }
  }

  @person_by_name[name_key(name)] = @people.size
  @people.push(person)
}

fn PersonLine.read_detail(edit self, detail: Str) {
  line = @line
  words = detail.lower_ascii()
  if words == "heiress" or words == "not heiress" {
    if @sex is :man {
      fail Mistake { line, message: "only a woman can be an heiress" }
    }

    if @is_heiress is not none { fail Mistake { line, message: "'heiress' is there twice" } }
    @is_heiress = words == "heiress"
  } else if words.starts_with("house ") {
    if @descent is not :unarmed {
      fail Mistake { line, message: "{@name} already has a house, or parents to inherit from" }
    }

    @descent = :of_house(detail["house ".size..])
  } else if words.cut(' ').0 == "born" {
    if @born is not none { fail Mistake { line, message: "'born' is there twice" } }
    @born = read_year(line, detail)
  } else if words.cut(' ').0 == "died" {
    if @died is not none { fail Mistake { line, message: "'died' is there twice" } }
    @died = read_year(line, detail)
  } else {
    fail Mistake {
      line,
      message: "expected 'house NAME', 'heiress', 'not heiress', 'born YEAR' or 'died YEAR', but found '{detail}'",
    }
  }
}

fn Draft.find_spouse(self, line: Int, name: Str) -> Size {
  @person_by_name.get(name_key(name))
    else fail Mistake { line, message: "no man, woman, son or daughter is called {name}" }
}

spec fn Draft.is_called(self, at: Int, name: Text) -> Bool {
  0 <= at < @people.size and name_key(@people[at].name) == name_key(name)
}

// A marriage is between the two people that its line names. A husband is on the left of his wife,
// and otherwise the first named is.
spec fn Draft.is_marriage_of(self, marriage: Spouses, line: MarriageLine) -> Bool {
  (left, right) = (marriage.dexter, marriage.sinister)
  if @is_called(left, line.first) and @is_called(right, line.second) {
    return @people[left].sex is :man or @people[right].sex is :woman
  }

  @is_called(left, line.second)
    and @is_called(right, line.first)
    and @people[left].sex is :man
    and @people[right].sex is :woman
}

fn Draft.link_marriages(self) -> List<Spouses> {
  claim if succeeds { result.size == @marriages.size }
  claim if succeeds {
    every at in 0..result.size { @is_marriage_of(result[at], @marriages[at]) }
  }

  var marriages = List<Spouses>(), couples = Set<(Int, Int)>()
  for marriage in @marriages {
    line = marriage.line
    first = @find_spouse(line, marriage.first)
    second = @find_spouse(line, marriage.second)
    if first == second {
      fail Mistake { line, message: "a marriage needs two people" }
    }

    if not couples.add((min(first, second), max(first, second))) {
      fail Mistake { line, message: "{marriage.first} and {marriage.second} are already married" }
    }

    is_wife_first = @people[first].sex is :woman and @people[second].sex is :man
    (dexter, sinister) = if is_wife_first { (second, first) } else { (first, second) }
    marriages.push(Spouses { dexter, sinister })
  }

  marriages
}

// A child's parents are the spouses of its marriage.
spec fn Draft.is_origin_of(self, origin: Origin, at: Int, marriages: [Spouses]) -> Bool {
  if not 0 <= at < @people.size { return false }
  match @people[at].descent {
    :unarmed => origin is :unarmed
    :of_house(name) => origin is :founder(house)
      and house < @houses.size
      and name_key(@houses[house].name) == name_key(name)
    :of_marriage(marriage) => origin is :child(birth)
      and marriage < marriages.size
      and birth.father == marriages[marriage].dexter
      and birth.mother == marriages[marriage].sinister
      and birth.father < @people.size
      and birth.mother < @people.size
      and @people[birth.father].sex != @people[birth.mother].sex
  }
}

fn Draft.link_origins(self, marriages: [Spouses]) -> List<Origin> {
  claim if succeeds { result.size == @people.size }
  claim if succeeds {
    every at in 0..result.size { @is_origin_of(result[at], at, marriages) }
  }

  var origins = List<Origin>()
  for person in @people {
    line = person.line
    match person.descent {
      :unarmed => origins.push(:unarmed)
      :of_house(name) => {
        house = @house_by_name.get(name_key(name))
          else fail Mistake { line, message: "no house is called {name}" }
        origins.push(:founder(house))
      }
      :of_marriage(marriage) => {
        father = marriages[marriage].dexter
        mother = marriages[marriage].sinister
        if @people[father].sex == @people[mother].sex {
          fail Mistake { line, message: "a child needs a father and a mother to inherit from" }
        }

        origins.push(:child(Birth { father, mother }))
      }
    }
  }

  origins
}

// A child is one generation after the later of its parents.
fn Draft.count_generations(self, origins: [Origin]) -> List<Int> {
  parents = graph.Graph.of(origins, (edit edges, origin) => {
    if origin is :child(birth) { edges.add_all([birth.father, birth.mother]) }
  })

  order = parents.reverse_toposort() catch cycle {
    person = @people[cycle.nodes[0]]
    fail Mistake { line: person.line, message: "{person.name} would be their own ancestor" }
  }

  var generations = List.filled(origins.size, 1)
  for person in order {
    if origins[person] is :child(birth) {
      generations[person] = max(generations[birth.father], generations[birth.mother]) + 1
    }
  }

  generations
}

// Returns the realm with its people in the order of the file.
fn Draft.link(self) -> Realm {
  claim if succeeds { @is_linked_as(result) }
  claim if succeeds { has_sound_births(result.people) }
  claim if succeeds { family.are_in_order(result.marriages) }

  couples = @link_marriages()
  origins = @link_origins(couples)
  generations = @count_generations(origins)
  dates = @link_dates(couples, generations)
  @check_marriage_order(couples)
  people = List.filled_by(@people.size, at => Person {
    name: @people[at].name,
    sex: @people[at].sex,
    origin: origins[at],
    stated_heiress: @people[at].is_heiress,
    listed: at,
    generation: generations[at],
    life: Life { born: dates.births[at], died: @people[at].died },
  })

  marriages = List.filled_by(couples.size, at => Marriage {
    dexter: couples[at].dexter,
    sinister: couples[at].sinister,
    married: dates.weddings[at],
  })

  Realm {
    title: @title else "A Roll of Arms",
    precedence: @precedence,
    houses: @houses,
    people,
    marriages,
  }
}

spec fn Draft.is_linked_as(self, realm: Realm) -> Bool {
  couples = realm.marriages.map(marriage => Spouses {
    dexter: marriage.dexter,
    sinister: marriage.sinister,
  })

  realm.houses == @houses
    and realm.precedence == @precedence
    and realm.people.size == @people.size
    and realm.marriages.size == @marriages.size
    and (every at, couple in couples { @is_marriage_of(couple, @marriages[at]) })
    and (every at, marriage in realm.marriages {
      is_as_written(marriage.married, @marriages[at].married)
    })
    and every at, person in realm.people {
      person.name == @people[at].name
        and person.sex == @people[at].sex
        and @is_origin_of(person.origin, at, couples)
        and person.stated_heiress == @people[at].is_heiress
        and person.listed == at
        and is_as_written(person.life.born, @people[at].born)
        and person.life.died == @people[at].died
    }
}

fn by_generation(generations: [Int]) -> List<Size> {
  claim family.is_reordering(result, generations.size)

  positions: List<Size> = List.filled_by(generations.size, at => at)
  positions.sorted_by(at => generations[at])
}
