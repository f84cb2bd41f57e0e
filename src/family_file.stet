// Reads the lines of the novelist's family file into a Draft, which linking.stet makes into a
// Realm. README.md describes the lines.
part dating, indenting, linking

import graph
import unicode
import ./blazon { Blazon }
import ./family {
  Birth, House, Marriage, Origin, Person, Precedence, Realm, Sex, has_sound_births, name_key,
}
import ./years { Date, Life, Year }

pub data Mistake { line: Int, message: Text }

// A name may be used before the line that introduces it, so the lines are all read first, and then
// linked to each other.
type Descent = of_house(Text) | of_marriage(Size) | unarmed

data PersonLine {
  line: Int,
  name: Text,
  sex: Sex,
  descent: Descent,
  is_heiress: Bool?,
  born: Year? = none,
  died: Year? = none,
}

data MarriageLine { line: Int, first: Text, second: Text, married: Year? }

type Draft {
  title: Text? = none,
  precedence: Precedence = :as_listed,
  houses: List<House> = [],
  people: List<PersonLine> = [],
  marriage_lines: List<MarriageLine> = [],
  household: Household? = none,  // This is the latest marriage's.
  house_by_name: Map<Text, Size> = Map(),
  person_by_name: Map<Text, Size> = Map(),
}
  claim every key, at in @house_by_name { at < @houses.size and name_key(@houses[at].name) == key }
  claim every key, at in @person_by_name { at < @people.size and name_key(@people[at].name) == key }

pub fn parse(text: Str) -> Realm {
  claim if succeeds { has_sound_births(result.people) }
  claim if succeeds { family.are_in_order(result.marriages) }

  var draft = Draft {}
  for index, line in lines_of(text.trim_prefix("\u{feff}")) {
    (content, _) = line.cut('#')
    draft.read_line(Start(index + 1, content), unicode.words(content).join(" "))
  }

  realm = draft.link()
  realm.reordered(by_generation(realm.people.map(person => person.generation)))
}

// Word processors and old editors end lines with these.
const other_line_ends: List<Text> = [
  "\r\n",
  "\r",
  "\u{b}",
  "\u{c}",
  "\u{85}",
  "\u{2028}",
  "\u{2029}",
]

fn lines_of(text: Str) -> List<Text> {
  var plain: Text = text
  for ending in other_line_ends { plain = plain.replace(ending, "\n") }
  plain.split('\n').map(line => "{line}")
}

fn Draft.read_line(edit self, start: Start, text: Str) {
  line = start.line
  if text.is_empty() { return }
  if text.chars.any(c => unicode.category(c).label == "Cc") {
    fail Mistake { line, message: "the line has a control character in it" }
  }

  (keyword, after) = text.cut(' ')
  rest = after else ""
  match keyword.lower_ascii() {
    "title" => @read_title(line, rest)
    "succession" => @read_succession(line, rest)
    "house" => @read_house(line, rest)
    "marriage" => @read_marriage(start, rest)
    "man" => @read_outsider(start, rest, :man)
    "woman" => @read_outsider(start, rest, :woman)
    "son" => @read_child(start, rest, :man)
    "daughter" => @read_child(start, rest, :woman)
    else => fail Mistake {
      line,
      message: "expected title, succession, house, man, woman, marriage, son or daughter, but found '{keyword}'",
    }
  }
}

fn read_name(line: Int, text: Str) -> Text {
  name = text.trim()
  if name.is_empty() { fail Mistake { line, message: "a name is missing" } }
  name
}

fn Draft.read_title(edit self, line: Int, text: Str) {
  if @title is not none {
    fail Mistake { line, message: "the roll already has a title" }
  }

  @title = read_name(line, text)
}

fn Draft.read_succession(edit self, line: Int, text: Str) {
  if text.lower_ascii() != "sons first" {
    fail Mistake { line, message: "expected 'succession sons first'" }
  }

  @precedence = :sons_first
}

fn Draft.read_house(edit self, line: Int, text: Str) {
  (before, some(description)) = text.cut(':')
    else fail Mistake { line, message: "expected a line such as 'house Varr: Azure, a lion or'" }
  name = read_name(line, before)
  if name.has(',') {
    fail Mistake { line, message: "a house's name can't have a comma in it" }
  }

  if @house_by_name.has(name_key(name)) {
    fail Mistake { line, message: "there is already a house called {name}" }
  }

  arms = blazon.parse(description) catch e { fail Mistake { line, message: e.message } }

  // Otherwise the same arms could appear twice on one shield, under two names.
  if @houses.first_where(house => house.blazon == arms) is some(other) {
    fail Mistake { line, message: "house {other.name} already has these arms" }
  }

  @house_by_name[name_key(name)] = @houses.size
  @houses.push(House { name, description: description.trim().trim_suffix("."), blazon: arms })
}

fn Draft.read_marriage(edit self, start: Start, text: Str) {
  line = start.line
  (names, detail) = text.cut(':')
  [first, second] = names.split('+').list()
    else fail Mistake { line, message: "expected a line such as 'marriage Aldric + Maud'" }
  @marriage_lines.push(MarriageLine {
    line,
    first: read_name(line, first),
    second: read_name(line, second),
    married: if detail is some(words) { read_wedding(line, words.trim()) } else { none },
  })

  @household = Household { marriage: start }
}

fn read_wedding(line: Int, detail: Str) -> Year {
  if detail.cut(' ').0.lower_ascii() != "married" {
    fail Mistake { line, message: "expected 'married YEAR', but found '{detail}'" }
  }

  read_year(line, detail)
}

// Reads the year from words such as "born 250".
fn read_year(line: Int, detail: Str) -> Year {
  (_, digits) = detail.cut(' ')
  if digits?.parse_digits(10) is some(number) and Year.of(number) is some(year) { return year }
  fail Mistake { line, message: "expected a year from 1 to 9999 in '{detail}'" }
}

fn Draft.read_outsider(edit self, start: Start, text: Str, sex: Sex) {
  if edit @household is some(household) { household.add_outsider(start) }
  @read_person(start.line, text, sex, :unarmed)
}

fn Draft.read_child(edit self, start: Start, text: Str, sex: Sex) {
  edit household = @household
    else fail Mistake { line: start.line, message: "a child has to come below a marriage" }
  household.add_child(start)
  @read_person(start.line, text, sex, :of_marriage(@marriage_lines.size - 1))
}

// An accent may be typed as a character of its own.
fn is_part_of_word(c: Char) -> Bool {
  unicode.is_letter(c) or unicode.is_digit(c) or unicode.category(c).label.starts_with("M")
}

// Looks for words such as "born 277", which belong after the colon.
fn has_year_in(name: Str) -> Bool {
  var previous = ""
  for word in unicode.words(name) {
    if previous is "born" | "died" and unicode.is_digit(word.char_list()[0]) { return true }
    previous = unicode.split_suffix_where(word, c => is_part_of_word(c)).1.lower_ascii()
  }

  false
}

fn Draft.read_person(edit self, line: Int, text: Str, sex: Sex, descent: Descent) {
  (before, details) = text.cut(':')
  name = read_name(line, before)
  if name.has('+') {
    fail Mistake { line, message: "a person's name can't have a + in it" }
  }

  if has_year_in(name) {
    fail Mistake { line, message: "a colon is missing between the name and the years in '{name}'" }
  }

  if @person_by_name.get(name_key(name)) is some(other) {
    fail Mistake { line, message: "the name {name} is already used on line {@people[other].line}" }
  }

  var person = PersonLine { line, name, sex, descent, is_heiress: none }
  if details is some(list) {
    for detail in list.split(',') { person.read_detail(detail.trim()) }
  }

  @person_by_name[name_key(name)] = @people.size
  @people.push(person)
}

fn PersonLine.read_detail(edit self, detail: Str) {
  line = @line
  words = detail.lower_ascii()
  if words == "heiress" or words == "not heiress" {
    if @sex is :man {
      fail Mistake { line, message: "only a woman can be an heiress" }
    }

    if @is_heiress is not none { fail Mistake { line, message: "'heiress' is there twice" } }
    @is_heiress = words == "heiress"
  } else if words.starts_with("house ") {
    if @descent is not :unarmed {
      fail Mistake { line, message: "{@name} already has a house, or parents to inherit from" }
    }

    @descent = :of_house(detail["house ".size..])
  } else if words.cut(' ').0 == "born" {
    if @born is not none { fail Mistake { line, message: "'born' is there twice" } }
    @born = read_year(line, detail)
  } else if words.cut(' ').0 == "died" {
    if @died is not none { fail Mistake { line, message: "'died' is there twice" } }
    @died = read_year(line, detail)
  } else {
    fail Mistake {
      line,
      message: "expected 'house NAME', 'heiress', 'not heiress', 'born YEAR' or 'died YEAR', but found '{detail}'",
    }
  }
}
