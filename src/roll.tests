import vectors { vec2 }
import ./blazon { Blazon, Tincture }
import ./family_file
import ./measuring { is_within }
import ./sample_trees { Step, Tree, cousins, family_text, heiress_line }
import ./shape { Shape, across, down }
import ./svg_reading { Element, read_svg }

// What a reader sees on a card: the shield, the house in each compartment, and the words beside it.
data Seen { shield: Element, houses: List<Text>, paragraphs: List<Text>, words: Text }

fn words_in(element: Element) -> Text { element.find_all("text").map(line => line.text).join(" ") }

fn paragraphs_in(element: Element) -> List<Text> {
  if element.attributes.has("font-size") { return [words_in(element)] }
  element.children.flat_map(child => paragraphs_in(child))
}

fn cards_below(element: Element) -> List<Seen> {
  if element.children is [ground, shield, caption] and ground.name == "rect" {
    houses = shield.find_all("title").map(title => title.text)
    return [Seen { shield, houses, paragraphs: paragraphs_in(caption), words: words_in(caption) }]
  }

  element.children.flat_map(child => cards_below(child))
}

fn cards_in(svg: Str) -> List<Seen> { cards_below(read_svg(svg)) }

test "the roll has the houses, and then each generation's children and marriages" {
  svg = draw_roll(family_file.parse("{cousins}\nman Wat"), 180)
  expect cards_in(svg).map(card => card.houses.join(" ")) == [
    "Varr",
    "Thorne",
    "Mor",
    "Sele",
    "Varr Thorne",                              // Aldric and Maud
    "Varr Thorne Thorne Varr",                  // Edric
    "Varr Thorne Thorne Varr",                  // Tam
    "Varr Thorne Thorne Varr Sele",             // Edric and Joan
    "Varr Thorne Thorne Varr Mor",              // Tam and Nan
    "Varr Thorne Thorne Varr",                  // Piers
    "Varr Thorne Mor",                          // Isolde
    "Varr Thorne Thorne Varr Varr Thorne Mor",  // Piers and Isolde
    "Varr Thorne Mor",                          // Hugh
  ]
  expect words_in(read_svg(svg)).contains("Of no house: Wat.")
  expect words_in(read_svg(svg)).contains("The Fourth Generation Hugh Son of Piers and Isolde")
}

test "an empty family file makes an empty roll" {
  expect cards_in(draw_roll(family_file.parse(""), 180)).is_empty()
}

// Expects the words to list all that there's no room for, and returns the houses that are drawn.
fn expect_listed(houses: [Size], room: Int, words: Str) -> List<Text> {
  names = houses.map(house => "H{house}")
  if names.size > room {
    expect words.contains("Dropped for lack of room: {explaining.listed(names[room..])}.")
  }

  if names.size == 2 and room == 4 { names + names.reversed() } else { names.first_items(room) }
}

// The smallest shield has room for four quarters, and its half for two.
fn expect_all_drawn_or_listed(text: Str) {
  herald = Herald(family_file.parse(text), 90)
  people = herald.realm.people
  quarters = herald.inheritance.quarters
  cards = cards_in(draw_roll(herald.realm, 90))
  for at, person in people {
    if person.origin is not :child(_) { continue }
    start = "{person.name} {if person.sex is :man { "Son" } else { "Daughter" }} of "
    [card] = cards.filter(card => card.words.starts_with(start)) else panic("a child has one card")
    expect card.houses == expect_listed(quarters[at], 4, card.words)
    expect card.words.contains("Dropped") == (quarters[at].size > 4)
  }

  for marriage in herald.realm.marriages {
    start = "{people[marriage.dexter].name} and {people[marriage.sinister].name} Married"
    [card] =
      cards.filter(card => card.words.starts_with(start)) else panic("a marriage has one card")
    (left, some(right)) = card.words.cut_text("Right, ") else panic("a marriage has two halves")
    expect card.houses
      == expect_listed(quarters[marriage.dexter], 2, left)
        + expect_listed(quarters[marriage.sinister], 2, right)
  }
}

type FewSteps = List<Step> where it.size <= 30

test "every quarter of every shield is drawn or listed as dropped" (steps: FewSteps) {
  expect_all_drawn_or_listed(family_text(steps))
}

test "the same holds down a long line of heiresses" { expect_all_drawn_or_listed(heiress_line(12)) }

test "a damaged family file is refused or drawn, and never crashes" (
  position: u16,
  new_char: Char?,
) {
  var chars = "title Kings\n{cousins}\ndaughter Ada: not heiress # Her line ends.".char_list()
  at = Int(position) % chars.size
  if new_char is some(c) { chars[at] = c } else { chars.truncate(at) }
  realm = family_file.parse(chars.map(c => "{c}").join("")) catch _ { return }
  expect draw_roll(realm, 90).ends_with("</svg>\n")
}

test "a shield that counts its older marks is accounted for too" {
  son: Step = :child(0, 0, false, none)
  daughter: Step = :child(0, 0, true, none)
  steps = [son, :outsider(false), son, daughter, son, son, :child(1, 0, false, none), daughter, son]
  expect_all_drawn_or_listed(family_text(steps))
}

// The rest of these tests take what's expected from a Tree, and read all else from the SVG.

// A size, and the quarters that it has room for on a whole shield and on a half.
table Scale | width: Width | room: Int | half_room: Int {
  smallest  | 90           | 4         | 2
  awkward   | 113          | 6         | 3
  usual     | 180          | 14        | 7
  large     | 360          | 39        | 20
}

// One house's shield, a child's, or a spouse's half. It runs from `left` to `right` in pixels.
data Share { houses: List<Size>, marks: List<Int>, room: Int, left: F64, right: F64 }

fn share_of(tree: Tree, person: Size, room: Int, left: F64, right: F64) -> Share {
  marks = tree.marks_of(person).map(mark => mark.place)
  Share { houses: tree.houses_of(person), marks, room, left, right }
}

fn Share.placed(self) -> List<Size> {
  if @houses.size == 2 and @room >= 4 {
    @houses + @houses.reversed()
  } else {
    @houses.first_items(@room)
  }
}

fn Share.has_x(self, x: F64) -> Bool { @left < x < @right }

fn cell_of(panel: Element) -> Shape { panel.find_all("path")[0].shapes()[0] }

fn Share.panels_on(self, shield: Element) -> List<Element> {
  shield.find_all("g").filter(panel => @has_x(cell_of(panel).center().x))
}

// Returns points around the ellipse that a picture stays inside.
fn rim_of(picture: Element) -> List<shape.Point> {
  List.filled_by(24, step => {
    angle = F64(step * 15).to_radians()
    picture.transformed(vec2(angle.cos(), angle.sin()).scale(50.0))
  })
}

// A compartment is the part of the shield's outline that's inside a rectangle. Its own edges won't
// do for this, since the SVG's rounding can turn a very short one.
fn is_in_cell(piece: Shape, cell: Shape, outline: Shape) -> Bool {
  is_within(piece, outline) and [across, down].all(direction => {
    (inner, outer) = (piece.span(direction), cell.span(direction))
    inner.low > outer.low - 0.02 and inner.high < outer.high + 0.02
  })
}

fn expect_painted(panel: Element, arms: Blazon, outline: Shape, disks: [Element]) {
  var tinctures: List<Tincture> = match arms.field {
    :plain(tincture) => [tincture]
    :striped(stripes) => [stripes.first, stripes.second]
  }

  if arms.band is some(band) { tinctures.push(band.tincture) }
  paths = panel.find_all("path")
  expect paths.map(path => path.get("fill")) == tinctures.map(tincture => "{tincture.paint}")

  cell = cell_of(panel)
  expect paths.flat_map(path => path.shapes()).all(piece => is_in_cell(piece, cell, outline))

  pictures = panel.find_all("use")
  expect pictures.size <= (arms.emblems?.count else 0)
  for picture in pictures {
    expect arms.emblems is some(emblems)
      and picture.get("href") == "#{emblems.emblem}"
      and picture.get("fill") == emblems.tincture.paint
    rim = rim_of(picture)
    expect is_in_cell(Shape { corners: rim }, cell, outline)
    for point in rim {
      expect disks.all(
        disk => (point - vec2(disk.number("cx"), disk.number("cy"))).length() > disk.number("r")
      )
    }
  }
}

fn Share.expect_compartments(self, cells: [Shape], width: F64) {
  if cells.is_empty() { return }
  area = Shape.shield(width).area() * (@right - @left) / width
  expect (cells.sum(cell => cell.area()) / area - 1.0).abs() < 0.001
  for at, cell in cells {
    expect cell.span(across).low > @left - 0.01 and cell.span(across).high < @right + 0.01
    for earlier in cells[..at] {
      is_above = earlier.span(down).high <= cell.span(down).low + 0.02
      is_left = earlier.span(across).high <= cell.span(across).low + 0.02
      expect is_above or (is_left and earlier.span(down).low == cell.span(down).low)
    }
  }
}

const mark_pictures: List<Text> = [
  "#crescent", "#mullet", "#martlet", "#annulet", "#fleur", "#rose", "#moline", "#octofoil",
]

fn Share.expect_marks(self, shield: Element) {
  var wanted = @marks.map(place => mark_pictures.get(place - 2) else "{place}")
  if wanted.size > 3 { wanted = ["+{wanted.size - 2}"] + wanted.last_items(2) }

  var drawn = List<Text>(), free_from = @left
  for at, disk in shield.children {
    if disk.name != "circle" or not @has_x(disk.number("cx")) { continue }
    expect disk.number("cx") - disk.number("r") > free_from
    free_from = disk.number("cx") + disk.number("r")
    mark = shield.children[at + 1]
    drawn.push(if mark.name == "use" { mark.get("href") } else { mark.text })
  }

  expect drawn == wanted and free_from < @right
}

fn Share.expect_drawn(self, card: Seen, tree: Tree, width: F64) {
  panels = @panels_on(card.shield)
  houses = @placed()
  expect panels.map(panel => panel.find_all("title")[0].text) == houses.map(house => "H{house}")
  @expect_compartments(panels.map(panel => cell_of(panel)), width)
  @expect_marks(card.shield)
  disks = card.shield.find_all("circle")
  for at, panel in panels {
    expect_painted(panel, blazon.parse(tree.blazons[houses[at]]), Shape.shield(width), disks)
  }
}

fn card_called(cards: [Seen], title: Str) -> Seen {
  [card] = cards.filter(card => card.paragraphs[0] == title) else panic("there is one such card")
  card
}

fn expect_roll_of(tree: Tree, scale: Scale) {
  cards = cards_in(draw_roll(family_file.parse(tree.text()), scale.width))
  children = tree.everyone().filter(at => tree.people[at].parents is not none)
  expect cards.size == tree.blazons.size + children.size + tree.couples.size

  width = F64(scale.width)
  for house in 0..tree.blazons.size {
    card = card_called(cards, "H{house}")
    share = Share { houses: [house], marks: [], room: 1, left: 0.0, right: width }
    share.expect_drawn(card, tree, width)
  }

  for child in children {
    card = card_called(cards, tree.people[child].name)
    share = share_of(tree, child, scale.room, 0.0, width)
    share.expect_drawn(card, tree, width)
  }

  for couple in tree.couples {
    (left, right) = tree.sides_of(couple)
    card = card_called(cards, tree.names([left, right]).join(" and "))
    dexter = share_of(tree, left, scale.half_room, 0.0, width / 2.0)
    sinister = share_of(tree, right, scale.half_room, width / 2.0, width)
    dexter.expect_drawn(card, tree, width)
    sinister.expect_drawn(card, tree, width)
  }
}

test "every card of a dynasty shows what the rules give it" (seed: u64, scale: Scale) {
  set_time_limit(120s)
  expect_roll_of(Tree.dynasty(seed, 30), scale)
}

test "the same holds at each size, for a dynasty with many quarters and marks" {
  set_time_limit(120s)
  tree = Tree.dynasty(10, 40)
  expect tree.everyone().any(at => tree.houses_of(at).size > 6 and tree.marks_of(at).size > 3)
  expect_roll_of(tree, each(Scale.all))
}
