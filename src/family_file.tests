import ./sample_families { person_called }
import ./sample_trees { Step, dated, dated_dynasty, dated_in_any_order, shuffled, tree_of }
import ./tree_writing { outline_text, scattered_text, text_of }

const couple = "house Varr: Azure\nman Aldric: house Varr\nwoman Maud\nmarriage Aldric + Maud\n"

const undated = Date { year: 1, is_written: false }

fn refusal(text: Str) -> Text {
  _ = parse(text) catch e { return "{e.line}: {e.message}" }
  "accepted"
}

test "lines may come in any order, and parents end up before their children" {
  realm = parse("""
    marriage Nan + Edric  # The wife is named first here.
      son Hugh
    marriage  ALDRIC + maud
      daughter Isolde
      son Edric
    woman Nan
    woman Maud
    man Aldric: house varr
    house Varr: Azure, a lion or.
    title The Kings
    """)
  expect realm.title == "The Kings" and realm.houses[0].description == "Azure, a lion or"
  expect realm.people.map(person => "{person.name} {person.generation}").join(", ")
    == "Nan 1, Maud 1, Aldric 1, Isolde 2, Edric 2, Hugh 3"
  expect realm.people[2].origin == :founder(0)
  expect realm.people[4].origin == :child(Birth { father: 2, mother: 1 })
  expect realm.marriages == [
    Marriage { dexter: 4, sinister: 0, married: undated },
    Marriage { dexter: 2, sinister: 1, married: undated },
  ]
  expect realm.find_person(" hugh ") == 5 and realm.find_person("Hug") is none
}

test "a byte-order mark and Windows line ends are ignored" {
  expect parse("\u{feff}{couple.replace("\n", "\r\n")}") == parse(couple)
}

test "a word processor's line break doesn't make two children into one" {
  realm = parse("{couple}daughter Ada\u{2028}son Edric")
  expect realm.people.map(person => person.name) == ["Aldric", "Maud", "Ada", "Edric"]
}

// These are all of Unicode's mandatory line breaks.
test "a file means the same, and has its mistakes on the same lines, however its lines end" (
  steps: List<Step>,
) {
  ending = each("\r\n", "\r", "\u{b}", "\u{c}", "\u{85}", "\u{2028}", "\u{2029}")
  text = "# A comment\n\ntitle The Kings\n{text_of(tree_of(steps))}\n"
  expect parse(text.replace("\n", ending)) == parse(text)
  expect refusal("{text}king Hugh".replace("\n", ending)) == refusal("{text}king Hugh")
}

test "a tree is read as it was written, in whatever order" (steps: List<Step>, seed: u64) {
  tree = shuffled(tree_of(steps), seed)
  realm = parse(scattered_text(tree, seed))
  positions = tree.people.map(relative => {
    realm.people.find_where(person => person.name == relative.name) else panic("nobody is lost")
  })

  expect realm.people.size == tree.people.size
  expect realm.people.map(person => person.generation).is_sorted()
  generations = tree.generations()
  for at, relative in tree.people {
    person = realm.people[positions[at]]
    expect (person.sex is :woman) == relative.is_woman
    expect person.stated_heiress == if relative.is_woman { relative.stated_heiress } else { none }
    expect person.generation == generations[at]
    if relative.parents is some(parents) {
      expect person.origin
        == :child(Birth { father: positions[parents.father], mother: positions[parents.mother] })
    } else if relative.house is some(own) {
      expect person.origin is :founder(house)
        and realm.houses[house].name == "H{own}"
        and realm.houses[house].blazon == blazon.parse(tree.blazons[own])
    } else {
      expect person.origin is :unarmed
    }
  }

  expect realm.marriages == tree.couples.map(pair => {
    (left, right) = tree.sides_of(pair)
    Marriage { dexter: positions[left], sinister: positions[right], married: undated }
  })
}

fn parents_of(realm: Realm, name: Str) -> List<Text> {
  at = person_called(realm, name)
  :child(birth) = realm.people[at].origin else return []
  [realm.people[birth.father].name, realm.people[birth.mother].name]
}

test "an outline is either refused, or gives everyone the parents that were meant" (
  steps: List<Step>,
) {
  tree = tree_of(steps)
  realm = parse(outline_text(tree)) catch e {
    expect e.message.contains("indented")
    return
  }

  for relative in tree.people {
    if relative.parents is some(parents) {
      expect parents_of(realm, relative.name) == tree.names([parents.father, parents.mother])
    }
  }
}

table Indent     | text: Str      | width: Int {
  flush          | ""             | 0
  two            | "  "           | 2
  no_break       | "\u{a0}\u{a0}" | 2
  four           | "    "         | 4
  tab            | "\t"           | 4
  space_then_tab | " \t"          | 5
}

type Kind = marriage | son | daughter | man | woman | house | comment | blank
data Row { kind: Kind, indent: Indent }

// Looks upward from a row, and returns the position of its marriage if it's in line with it.
fn marriage_above(rows: [Row], at: Size) -> Size? {
  marriage = try rows[..at].find_last_where(row => row.kind is :marriage)
  between = rows[marriage + 1..at]
  first = between.first_where(row => row.kind is :son | :daughter) else rows[at]
  width = rows[at].indent.width
  if width < rows[marriage].indent.width or width != first.indent.width { return none }
  if between.any(row => row.kind is :man | :woman and width > row.indent.width) { return none }
  marriage
}

fn expect_read_by_indentation(rows: [Row]) {
  var text = "", spouses = "man Aldric"
  for at, row in rows {
    spouses.add("\nwoman Wife {at}")
    words = match row.kind {
      :marriage => "marriage Aldric + Wife {at}"
      :house => "house H{at}: Or, {at + 1} keys vert"
      :comment => "# woman P{at}"
      :blank => ""
      else => "{row.kind} P{at}"
    }

    text.add("{row.indent.text}{words}\n")
  }

  children = List.filled_by(rows.size, at => at).filter(at => rows[at].kind is :son | :daughter)
  if children.first_where(at => marriage_above(rows, at) is none) is some(stray) {
    expect refusal(text + spouses).starts_with("{stray + 1}: a child ")
    return
  }

  realm = parse(text + spouses)
  for child in children {
    expect marriage_above(rows, child) is some(marriage)
      and parents_of(realm, "P{child}") == ["Aldric", "Wife {marriage}"]
  }
}

type FewRows = List<Row> where it.size <= 10

test "a child is refused just when it's out of line, and is otherwise the last marriage's" (
  start: Indent,
  rows: FewRows,
) {
  expect_read_by_indentation([Row { kind: :marriage, indent: start }] + rows)
}

test "a child is refused just when it's out of line, at every indentation and with any line between" {
  kinds = [Kind.marriage, each(Kind.all), Kind.son]
  expect_read_by_indentation(kinds.map(kind => Row { kind, indent: each(Indent.all) }))
}

test "a child can't be indented under either of two people who are indented differently" {
  kinds = [Kind.marriage, Kind.man, Kind.woman, Kind.daughter]
  expect_read_by_indentation(kinds.map(kind => Row {
    kind,
    indent: each(Indent.flush, Indent.tab),
  }))
}

table Slip       | lines: Str                                 | message: Str {
  keyword        | "king Hugh"                                | "5: expected title, succession, house, man, woman, marriage, son or daughter, but found 'king'"
  control        | "man \u{1b}Hugh"                           | "5: the line has a control character in it"
  two_titles     | "title A\ntitle B"                         | "6: the roll already has a title"
  no_name        | "son"                                      | "5: a name is missing"
  no_blazon      | "house Mor"                                | "5: expected a line such as 'house Varr: Azure, a lion or'"
  bad_blazon     | "house Mor: Or, a fess or"                 | "5: the fess has the same tincture as the field"
  same_house     | "house VARR: Or"                           | "5: there is already a house called VARR"
  same_arms      | "house Mor: blue"                          | "5: house Varr already has these arms"
  same_name      | "daughter maud"                            | "5: the name maud is already used on line 3"
  plus           | "son A + B"                                | "5: a person's name can't have a + in it"
  male_heiress   | "son Hugh: heiress"                        | "5: only a woman can be an heiress"
  both_ways      | "daughter Ada: heiress, not heiress"       | "5: 'heiress' is there twice"
  house_of_child | "son Hugh: house Varr"                     | "5: Hugh already has a house, or parents to inherit from"
  detail         | "son Hugh: tall"                           | "5: expected 'house NAME', 'heiress', 'not heiress', 'born YEAR' or 'died YEAR', but found 'tall'"
  unknown_house  | "man Hugh: house Mor"                      | "5: no house is called Mor"
  one_spouse     | "marriage Maud"                            | "5: expected a line such as 'marriage Aldric + Maud'"
  unknown_spouse | "marriage Hugh + Maud"                     | "5: no man, woman, son or daughter is called Hugh"
  same_spouse    | "marriage Maud + Maud"                     | "5: a marriage needs two people"
  married_twice  | "marriage Maud + Aldric"                   | "5: Maud and Aldric are already married"
  two_mothers    | "woman Nan\nmarriage Nan + Maud\nson Hugh" | "7: a child needs a father and a mother to inherit from"
  own_father     | "marriage Hugh + Maud\nson Hugh"           | "6: Hugh would be their own ancestor"
  succession     | "succession daughters first"               | "5: expected 'succession sons first'"
  born_twice     | "son Hugh: born 5, born 5"                 | "5: 'born' is there twice"
  died_twice     | "son Hugh: died 5, born 4, died 6"         | "5: 'died' is there twice"
  wed_twice      | "marriage A + B: married 5, married 5"     | "5: expected a year from 1 to 9999 in 'married 5, married 5'"
  wedding        | "marriage A + B: born 5"                   | "5: expected 'married YEAR', but found 'born 5'"
}

test "a mistake is explained, with its line" {
  slip = each(Slip.all)
  expect refusal("{couple}{slip.lines}") == slip.message
}

expect refusal("son Hugh") == "1: a child has to come below a marriage"
expect refusal("{couple}woman Nan\nmarriage Nan + Maud") == "accepted"

test "a comma in a house's name is refused where the house is introduced" {
  expect refusal("house Varr, the Elder: Or\nman Wat: house Varr, the Elder")
    == "1: a house's name can't have a comma in it"
}

test "a name that's accepted can be used, whatever sign is in it" {
  name = "Varr{Char(u8(each(32..127)))} the Elder"
  if refusal("house {name}: Or") == "accepted" {
    expect parse("house {name}: Or\nman Wat: house {name}").people[0].origin == :founder(0)
  }

  if refusal("man {name}") == "accepted" {
    expect parse("man {name}\nwoman Maud\nmarriage Maud + {name}").marriages
      == [Marriage { dexter: 0, sinister: 1, married: undated }]
  }
}

test "a year is never taken as part of a name, whatever is typed in place of the colon" (
  seed: u64,
) {
  lines = text_of(dated_dynasty(seed, 5)).lines().map(line => "{line}")
  slip = each(" ", ",", ", ", "; ", ". ", "\t", " (", " - ", "\u{2014}", "\u{ff1a}")
  for at, line in lines {
    if not ["born", "died", "married"].any(word => line.contains(word)) { continue }
    var damaged = copy lines
    damaged[at] = line.replace(": ", slip)
    message = refusal(damaged.join("\n"))
    expect message.starts_with("{at + 1}: ")
    expect message.contains("colon") or line.starts_with("marriage")
  }
}

test "a name is refused just when it has the whole word born or died, a space and a digit" {
  (before, starts_word) = each(
    ("", true),
    ("Wat ", true),
    ("Wat,", true),
    ("Osborn 2 the Twice Born (", true),
    ("Os", false),
    ("Wat 2", false),
    ("\u{c9}", false),
    ("E\u{301}", false),
  )
  (word, is_detail) = each(("born", true), ("DIED", true), ("Born", true), ("married", false))
  (after, has_year) = each(
    (" 2", true),
    (" \t277, heiress: died 300", true),
    ("\u{a0}0", true),
    (" \u{ff12}", true),
    ("", false),
    ("2", false),
    ("e 2", false),
    (" II", false),
    (": born 2", false),
  )
  message = refusal("{couple}{each("woman", "daughter")} {before}{word}{after}")
  if starts_word and is_detail and has_year {
    expect message.starts_with("5: a colon is missing")
  } else {
    expect message == "accepted"
  }
}

expect refusal("title Born 2 Rule\nhouse Died 1: Or\nman Wat: house Died 1 # born 2") == "accepted"

test "a year is a whole number from 1 to 9999" {
  (start, word) =
    each(("son Hugh", "born"), ("son Hugh", "Died"), ("man Wat\nmarriage Wat + Maud", "MARRIED"))
  expect refusal("{couple}{start}: {word}  {each(1, 9999)}") == "accepted"
  detail =
    word + each("", " 0", " 10000", " -5", " +5", " 2.5", " 25 0", " soon", " {"9".repeat(30)}")
  expect refusal("{couple}{start}: {detail}")
    .ends_with(": expected a year from 1 to 9999 in '{detail}'")
}

test "a missing year is the earliest that the order allows" {
  realm = parse("""
    marriage Edric + Nan
      son Hugh
    marriage Aldric + Maud
      daughter Ada
      daughter Bea: born 280
      son Edric: died 300
    man Aldric: born 250
    woman Maud
    woman Nan: born 270
    """)
  expect realm.people.map(person => "{person.name} {person.life.born.year}").join(", ")
    == "Aldric 250, Maud 1, Nan 270, Ada 250, Bea 280, Edric 280, Hugh 280"
  expect realm.marriages.map(marriage => marriage.married.year) == [280, 250]
}

test "a tree's years are as written, or else the earliest" (steps: List<Step>, seed: u64) {
  tree = dated(shuffled(tree_of(steps), seed), seed)
  realm = parse(scattered_text(tree, seed))
  earliest = tree.years()
  for at, relative in tree.people {
    life = realm.people[person_called(realm, relative.name)].life
    expect life.born == Date { year: earliest.born[at], is_written: relative.born is not none }
    expect life.died == relative.died
  }

  for at, pair in tree.couples {
    expect realm.marriages[at].married
      == Date { year: earliest.married[at], is_written: pair.married is not none }
  }
}

table Clash      | lines: Str                                        | message: Str {
  short_life     | "man Wat: born 9, died 8"                         | "3: Wat would be born in 9, but dies in 8"
  unborn_groom   | "marriage Aldric + Maud: married 249"             | "3: Aldric would marry in 249, but is born in 250"
  dead_bride     | "marriage Maud + Wat: married 311\nman Wat"       | "3: Maud would marry in 311, but dies in 310"
  never_met      | "man Wat: born 311\nmarriage Wat + Maud"          | "4: Maud would marry in 311 at the earliest, but dies in 310"
  before_wedding | "marriage Aldric + Maud\nson Tam: born 249"       | "4: Tam would be born in 249, but the parents marry in 250 at the earliest"
  before_elder   | "marriage Aldric + Maud\nson Tam: born 280\nson Odo\nson Hugh: born 279" | "6: Hugh would be born in 279, but is listed after Odo, who is born in 280 at the earliest"
  fatherless     | "marriage Aldric + Maud\nson Tam: born 302"       | "4: Tam would be born in 302, more than a year after Aldric dies in 300"
  motherless     | "man Wat\nmarriage Wat + Maud\nson Tam: born 311" | "5: Tam would be born in 311, after Maud dies in 310"
}

const mortals = "man Aldric: born 250, died 300\nwoman Maud: died 310\n"

test "an impossible year is explained, with its line" {
  clash = each(Clash.all)
  expect refusal("{mortals}{clash.lines}") == clash.message
}

test "years may tie, and a child may be born in the year after the father's death" {
  expect refusal("{mortals}marriage Aldric + Maud: married 300\nson Tam: born 301, died 301")
    == "accepted"
  expect refusal(
    "{mortals}man Wat: born 310\nmarriage Wat + Maud\nson Tam: born 310\nson Odo: born 310"
  ) == "accepted"
}

type FewSteps = List<Step> where it.size <= 12
type Shift = Int where -2 <= it <= 2

test "moving one year is refused just when no order allows it" (
  steps: FewSteps,
  seed: u64,
  who: u8,
  shift: Shift,
) {
  var tree = dated(shuffled(tree_of(steps), seed), seed)
  expect tree.has_possible_years()
  at = Int(who) % tree.people.size
  year = max(tree.years().born[at] + shift + Int(who) % 4, 1)
  match each("born", "died", "married") {
    "born" => tree.people[at].born = year
    "died" => tree.people[at].died = year
    else => if at < tree.couples.size { tree.couples[at].married = year }
  }

  expect (refusal(scattered_text(tree, seed)) == "accepted")
    == (tree.has_possible_years() and tree.first_out_of_order() is none)
}

test "the first marriage that's out of order is refused on its line, and no other is" (
  steps: List<Step>,
  seed: u64,
) {
  tree = shuffled(dated_in_any_order(tree_of(steps), seed), seed)
  text = text_of(tree)
  at = tree.first_out_of_order() else {
    expect refusal(text) == "accepted"
    return
  }

  lines = text.lines()
  numbers = List
    .filled_by(lines.size, index => index + 1)
    .filter(number => lines[number - 1].starts_with("marriage"))
  expect refusal(text).starts_with("{numbers[at]}: ")
}

test "the message names the shared spouse and the other line, past marriages with no year" {
  (names, spouse) = each(("Nan + Aldric", "Aldric"), ("Maud + Wat", "Maud"))
  text = """
    marriage Maud + Aldric: married 300
    marriage Aldric + Wat
    marriage Maud + Nan
    marriage {names}: married 299
    {mortals}man Wat
    woman Nan
    """
  expect refusal(text)
    == "4: {spouse}'s marriage of 299 has to come above the marriage of 300, on line 1"
}
