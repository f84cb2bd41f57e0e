import vectors { vec2 }
import ./family_file
import ./measuring { is_mark_width }
import ./roll { draw_roll }
import ./roll_reading { card_called, cards_in }
import ./sample_families { cadet_line, person_called }
import ./sample_trees { dated, dated_dynasty, dynasty, in_some_year }
import ./shape { Point, Shape, across, down }
import ./svg_reading { Element, read_svg, titles_in }
import ./tree_model { Tree }
import ./tree_writing { text_of }
import ./years

fn picture_of(realm: Realm, name: Str, width: Width, year: Int = years.afterward) -> Element {
  person = person_called(realm, name)
  read_svg(draw_alone(realm, person, width, year).svg).children[0]
}

fn shield_in(picture: Element) -> Element {
  expect picture.children.map(child => child.name) == ["defs", "g"]
  picture.children[1]
}

// Wat has no arms, and nor has his son, whose card has the roll's blank shield.
const unarmed = "\nman Wat\nwoman Nan\nmarriage Wat + Nan\nson Blank"

fn expect_as_in_roll(tree: Tree, width: Width) {
  realm = family_file.parse(text_of(tree) + unarmed)
  svg = draw_roll(realm, width, tree.year)
  (page, cards) = (read_svg(svg).children[0], cards_in(svg))
  for at, born in tree.years().born {
    if born > tree.year { continue }
    person = tree.people[at]
    title = if person.parents is none {
      person.house.map(house => "H{house}") else "Blank"
    } else {
      person.name
    }

    picture = picture_of(realm, person.name, width, tree.year)
    expect shield_in(picture).children == card_called(cards, title).shield.children

    // The shield's look also depends on the emblems' pictures, and on what it inherits.
    expect picture.find_all("defs") == page.find_all("defs")
    expect picture.attributes.keys() == page.attributes.keys()
    for name, value in page.attributes {
      expect name is "width" | "height" | "viewBox" or picture.get(name) == value
    }
  }
}

test "a shield is drawn just as on its bearer's card, or their house's" (seed: u64, width: Width) {
  set_time_limit(120s)
  expect_as_in_roll(dynasty(seed, 20), width)
}

test "a shield is drawn as on its card in any year, for the living and the dead" (
  seed: u64,
  is_past: Bool,
) {
  set_time_limit(120s)
  tree = dated_dynasty(seed, 20)
  expect_as_in_roll(if is_past { tree.in_year(10_000) } else { in_some_year(tree, seed) }, 90)
}

// The smallest shield has room for four quarters, and the latest people have the most.
test "every quarter is drawn or named as dropped, and the most junior go first" (seed: u64) {
  set_time_limit(120s)
  undated = dynasty(seed, 40)
  tree = each(undated, in_some_year(dated(undated, seed), seed))
  realm = family_file.parse(text_of(tree))
  born = tree.years().born
  for at in tree.everyone().filter(at => born[at] <= tree.year).last_items(8) {
    person = person_called(realm, tree.people[at].name)
    shield = draw_alone(realm, person, 90, tree.year)
    houses = tree.while_living([at]).houses_of(at).map(house => "H{house}")
    expect shield.dropped == houses[min(houses.size, 4)..]
    expect titles_in(shield.svg)
      == if houses.size == 2 { houses + houses.reversed() } else { houses.first_items(4) }
  }
}

// Returns the corners of a box around all that an element paints, with its lines. No letter is
// wider or taller than its font's size.
fn box_around(element: Element, pictures: Element) -> List<Point> {
  if element.name == "g" {
    return element.children.flat_map(child => box_around(child, pictures))
  }

  if element.name == "title" { return [] }
  if element.name == "text" {
    middle = vec2(element.number("x"), element.number("y"))
    reach = vec2(F64(element.text.size) / 2.0, 1.0).scale(element.number("font-size"))
    return [middle - reach, middle + reach]
  }

  points = Shape { corners: element.outline(pictures) }
  if points.is_empty() { return [] }
  (xs, ys) = (points.span(across), points.span(down))
  thickness = if element.attributes.has("stroke-width") {
    element.number("stroke-width")
  } else {
    1.0
  }

  reach =
    element.transformed(vec2(thickness, thickness).scale(0.5)) - element.transformed(vec2(0.0, 0.0))
  [vec2(xs.low, ys.low) - reach, vec2(xs.high, ys.high) + reach]
}

// Expects nothing to be cut off, and the picture to end within 20 pixels of the shield's own edges.
// Returns the picture's dimensions and where the shield is in it.
fn expect_framed(picture: Element, width: Width) -> (Point, Point) {
  size = vec2(picture.number("width"), picture.number("height"))
  expect picture.get("viewBox") == "0 0 {size.x} {size.y}"

  shield = shield_in(picture)
  for point in box_around(shield, picture).map(point => shield.transformed(point)) {
    expect 0.0 < point.x < size.x and 0.0 < point.y < size.y
  }

  start = shield.transformed(vec2(0.0, 0.0))
  rest = size - shield.transformed(vec2(F64(width), 1.2 * F64(width)))
  expect [start.x, start.y, rest.x, rest.y].all(space => space <= 20.0)
  (size, start)
}

// Lord 1 has one mark, Lord 3 has three, Lord 4 has a count and two, and D10 has a number.
fn cadets() -> Text {
  var text = cadet_line(4)
  for place in 3..=10 { text.add("\ndaughter D{place}") }
  text
}

test "at every size, no marks are cut off, and everyone's shield is in the same frame" {
  set_time_limit(480s)
  realm = family_file.parse(cadets())
  for width in 90..=1000 {
    frames = ["Nan", "Lord 0", "Lord 1", "Lord 2", "Lord 3", "Lord 4", "D10"].map(
      name => expect_framed(picture_of(realm, name, width), width)
    )
    expect frames.all(frame => frame == frames[0])
  }
}

test "nothing is cut off and the frame is the same, whatever is on the shield" (
  seed: u64,
  width: Width,
) {
  set_time_limit(120s)
  realm = family_file.parse(text_of(dynasty(seed, 30)))
  [first, .., last] = realm.people else panic("a tree starts with two people")
  expect expect_framed(picture_of(realm, last.name, width), width)
    == expect_framed(picture_of(realm, first.name, width), width)
}

test "at every size, a mark is large enough for its shield" {
  set_time_limit(120s)
  realm = family_file.parse(cadets())
  for width in 90..=1000 {
    [disk] =
      shield_in(picture_of(realm, "Lord 1", width)).find_all("circle") else panic("Lord 1 has one")
    expect is_mark_width(2.0 * disk.number("r"), F64(width), is_half: false, shown: 1)
  }
}
