import ./family_file
import ./sample_trees { Step, cousins, family_text, heiress_line, titles_in }

// What a reader sees on a card: the house in each compartment, and the words beside the shield.
data Seen { houses: List<Text>, words: Text }

fn words_in(svg: Str) -> Text {
  lines = svg.split_text("<text ").list()[1..].map(rest => {
    line = "<{rest.cut_text("</text>").0}"
    line.split('<').map(piece => "{piece.cut('>').1 else ""}").join("")
  })

  lines.join(" ")
}

fn cards_in(svg: Str) -> List<Seen> {
  svg.split_text(" rx=\"6\" ").list()[1..].map(card => {
    (shield, some(caption)) = card.cut_text("<g font-size=") else panic("a card has a caption")
    Seen { houses: titles_in(shield), words: words_in(caption) }
  })
}

test "the roll has the houses, and then each generation's children and marriages" {
  svg = draw_roll(family_file.parse("{cousins}\nman Wat"), 180)
  expect cards_in(svg).map(card => card.houses.join(" ")) == [
    "Varr",
    "Thorne",
    "Mor",
    "Sele",
    "Varr Thorne",                              // Aldric and Maud
    "Varr Thorne Thorne Varr",                  // Edric
    "Varr Thorne Thorne Varr",                  // Tam
    "Varr Thorne Thorne Varr Sele",             // Edric and Joan
    "Varr Thorne Thorne Varr Mor",              // Tam and Nan
    "Varr Thorne Thorne Varr",                  // Piers
    "Varr Thorne Mor",                          // Isolde
    "Varr Thorne Thorne Varr Varr Thorne Mor",  // Piers and Isolde
    "Varr Thorne Mor",                          // Hugh
  ]
  expect words_in(svg).contains("Of no house: Wat.")
  expect words_in(svg).contains("The Fourth Generation Hugh Son of Piers and Isolde")
}

test "an empty family file makes an empty roll" {
  expect cards_in(draw_roll(family_file.parse(""), 180)).is_empty()
}

// Expects the words to list all that there's no room for, and returns the houses that are drawn.
fn expect_listed(houses: [Size], room: Int, words: Str) -> List<Text> {
  names = houses.map(house => "H{house}")
  if names.size > room {
    expect words.contains("Dropped for lack of room: {explaining.listed(names[room..])}.")
  }

  if names.size == 2 and room == 4 { names + names.reversed() } else { names.first_items(room) }
}

// The smallest shield has room for four quarters, and its half for two.
fn expect_all_drawn_or_listed(text: Str) {
  herald = Herald(family_file.parse(text), 90)
  people = herald.realm.people
  quarters = herald.inheritance.quarters
  cards = cards_in(draw_roll(herald.realm, 90))
  for at, person in people {
    if person.origin is not :child(_) { continue }
    start = "{person.name} {if person.sex is :man { "Son" } else { "Daughter" }} of "
    [card] = cards.filter(card => card.words.starts_with(start)) else panic("a child has one card")
    expect card.houses == expect_listed(quarters[at], 4, card.words)
    expect card.words.contains("Dropped") == (quarters[at].size > 4)
  }

  for marriage in herald.realm.marriages {
    start = "{people[marriage.dexter].name} and {people[marriage.sinister].name} Married"
    [card] =
      cards.filter(card => card.words.starts_with(start)) else panic("a marriage has one card")
    (left, some(right)) = card.words.cut_text("Right, ") else panic("a marriage has two halves")
    expect card.houses
      == expect_listed(quarters[marriage.dexter], 2, left)
        + expect_listed(quarters[marriage.sinister], 2, right)
  }
}

type FewSteps = List<Step> where it.size <= 30

test "every quarter of every shield is drawn or listed as dropped" (steps: FewSteps) {
  expect_all_drawn_or_listed(family_text(steps))
}

test "the same holds down a long line of heiresses" { expect_all_drawn_or_listed(heiress_line(12)) }

test "a damaged family file is refused or drawn, and never crashes" (
  position: u16,
  new_char: Char?,
) {
  var chars = "title Kings\n{cousins}\ndaughter Ada: not heiress # Her line ends.".char_list()
  at = Int(position) % chars.size
  if new_char is some(c) { chars[at] = c } else { chars.truncate(at) }
  realm = family_file.parse(chars.map(c => "{c}").join("")) catch _ { return }
  expect draw_roll(realm, 90).ends_with("</svg>\n")
}

test "a shield that counts its older marks is accounted for too" {
  son: Step = :child(0, 0, false, none)
  daughter: Step = :child(0, 0, true, none)
  steps = [son, :outsider(false), son, daughter, son, son, :child(1, 0, false, none), daughter, son]
  expect_all_drawn_or_listed(family_text(steps))
}
