import vectors { vec2 }
import ./blazon { Blazon, Stripes, Tincture }
import ./cadency
import ./family_file
import ./measuring { is_mark_width, is_within, rim }
import ./roll_reading { Seen, card_called, cards_in, words_in }
import ./sample_families { cousins, dated_brothers, heiress_tree }
import ./sample_trees { Step, dated_dynasty, dynasty, in_some_year, tree_of }
import ./shape { Shape, across, down }
import ./svg_reading { Element, paint_at, read_svg }
import ./tree_model { Couple, Quarter, Tree }
import ./tree_writing { text_of, text_so_far }

test "the roll has the houses, and then each generation's children and marriages" {
  svg = draw_roll(family_file.parse("{cousins}\nman Wat"), 180)
  expect cards_in(svg).map(card => card.houses.join(" ")) == [
    "Varr",
    "Thorne",
    "Mor",
    "Sele",
    "Varr Thorne",                              // Aldric and Maud
    "Varr Thorne Thorne Varr",                  // Edric
    "Varr Thorne Thorne Varr",                  // Tam
    "Varr Thorne Thorne Varr Sele",             // Edric and Joan
    "Varr Thorne Thorne Varr Mor",              // Tam and Nan
    "Varr Thorne Thorne Varr",                  // Piers
    "Varr Thorne Mor",                          // Isolde
    "Varr Thorne Thorne Varr Varr Thorne Mor",  // Piers and Isolde
    "Varr Thorne Mor",                          // Hugh
  ]
  expect words_in(read_svg(svg)).contains("Of no house: Wat.")
  expect words_in(read_svg(svg)).contains("The Fourth Generation Hugh Son of Piers and Isolde")
}

test "an empty family file makes an empty roll" {
  expect cards_in(draw_roll(family_file.parse(""), 180)).is_empty()
}

test "a damaged family file is refused or drawn, and never crashes" (
  position: u16,
  new_char: Char?,
) {
  var chars = "title Kings\n{cousins}\n  daughter Ada: not heiress # Her line ends.".char_list()
  at = Int(position) % chars.size
  if new_char is some(c) { chars[at] = c } else { chars.truncate(at) }
  realm = family_file.parse(chars.map(c => "{c}").join("")) catch _ { return }
  expect draw_roll(realm, 90).ends_with("</svg>\n")
}

test "nothing later changes a year's roll" (seed: u64) {
  set_time_limit(120s)
  tree = in_some_year(dated_dynasty(seed, 20), seed)
  expect draw_roll(family_file.parse(text_of(tree)), 90, tree.year)
    == draw_roll(family_file.parse(text_so_far(tree)), 90, tree.year)
}

test "the year is under the title, and what's still to come is nowhere" {
  words = words_in(read_svg(draw_roll(family_file.parse(dated_brothers), 180, 298)))
  expect words.starts_with("A Roll of Arms In the year 298 Quarters run")
  expect words.contains("Edric and Anne")
  expect not ["Tam and Joan", "Ada", "Giles", "Third", "300", "308"].any(
    later => words.contains(later)
  )
}

test "cards give the years that are written, and a death once it's past" {
  text = dated_brothers.replace("woman Anne", "woman Anne: born 279")
  svg = draw_roll(family_file.parse(text), 180, 308)
  cards = cards_in(svg)
  expect card_called(cards, "Tam").paragraphs[2] == "Born 278, died 305, and shown as in that year."
  expect card_called(cards, "Ada").paragraphs[2] == "Born 301."
  expect card_called(cards, "Varr").paragraphs[2] == "Borne by Aldric (born 250)."
  expect card_called(cards, "Tam and Joan").paragraphs[1..3] == [
    "Married in 299, with their arms side by side",
    "Shown as in 305, when a death ended the marriage.",
  ]
  expect words_in(read_svg(svg)).contains("Of no house: Anne (born 279) and Joan.")
}

test "a caption says when a dead parent's card shows other arms than those passed on" {
  year = each(310, 311)
  cards = cards_in(draw_roll(family_file.parse(dated_brothers), 180, year))
  expect card_called(cards, "Tam").words.ends_with("a crescent as Aldric's second child.")
  expect card_called(cards, "Giles").words
      .contains("Tam's arms are taken as they would be in {year}, and not as at his death.")
    == (year == 311)
}

test "a long name whose accents follow spaces can be drawn" {
  name = "Aldric{" \u{301}".repeat(200)}"
  text = "house Þorn: Or\nman {name}: house Þorn\nwoman Maud\nmarriage {name} + Maud"
  expect cards_in(draw_roll(family_file.parse(text), 180))[1].words.contains(": Þorn.")
}

// The rest of these tests take what's expected from a Tree, and read all else from the SVG.

// A size, and the quarters that it has room for on a whole shield and on a half.
table Scale | width: Width | room: Int | half_room: Int {
  smallest  | 90           | 4         | 2
  awkward   | 113          | 6         | 3
  usual     | 180          | 14        | 7
  large     | 360          | 39        | 20
}

// One house's shield, a child's, or a spouse's half. It runs from `left` to `right` in pixels.
data Share { houses: List<Size>, marks: List<Int>, room: Int, left: F64, right: F64 }

fn share_of(tree: Tree, person: Size, room: Int, left: F64, right: F64) -> Share {
  marks = tree.marks_of(person).map(mark => mark.place)
  Share { houses: tree.houses_of(person), marks, room, left, right }
}

fn Share.placed(self) -> List<Size> {
  if @houses.size == 2 and @room >= 4 {
    @houses + @houses.reversed()
  } else {
    @houses.first_items(@room)
  }
}

fn Share.has_x(self, x: F64) -> Bool { @left < x < @right }

fn cell_of(panel: Element) -> Shape { panel.find_all("path")[0].shapes()[0] }

fn Share.panels_on(self, shield: Element) -> List<Element> {
  shield.find_all("g").filter(panel => @has_x(cell_of(panel).center().x))
}

// A compartment is the part of the shield's outline that's inside a rectangle. Its own edges won't
// do for this, since the SVG's rounding can turn a very short one.
fn is_in_cell(piece: Shape, cell: Shape, outline: Shape) -> Bool {
  is_within(piece, outline) and [across, down].all(direction => {
    (inner, outer) = (piece.span(direction), cell.span(direction))
    inner.low > outer.low - 0.02 and inner.high < outer.high + 0.02
  })
}

fn expect_painted(panel: Element, arms: Blazon, outline: Shape, disks: [Element]) {
  var tinctures: List<Tincture> = match arms.field {
    :plain(tincture) => [tincture]
    :striped(stripes) => [stripes.first, stripes.second]
  }

  if arms.band is some(band) { tinctures.push(band.tincture) }
  paths = panel.find_all("path")
  expect paths.map(path => path.get("fill")) == tinctures.map(tincture => "{tincture.paint}")

  cell = cell_of(panel)
  expect paths.flat_map(path => path.shapes()).all(piece => is_in_cell(piece, cell, outline))

  pictures = panel.find_all("use")
  expect pictures.size <= (arms.emblems?.count else 0)
  for picture in pictures {
    expect arms.emblems is some(emblems)
      and picture.get("href") == "#{emblems.emblem}"
      and picture.get("fill") == emblems.tincture.paint

    // A picture stays inside a circle of 50 units.
    points = rim(vec2(0.0, 0.0), 50.0).map(point => picture.transformed(point))
    expect is_in_cell(Shape { corners: points }, cell, outline)
    for point in points {
      expect disks.all(
        disk => (point - vec2(disk.number("cx"), disk.number("cy"))).length() > disk.number("r")
      )
    }
  }
}

fn Share.expect_compartments(self, cells: [Shape], width: F64) {
  if cells.is_empty() { return }
  area = Shape.shield(width).area() * (@right - @left) / width
  expect (cells.sum(cell => cell.area()) / area - 1.0).abs() < 0.001
  for at, cell in cells {
    expect cell.span(across).low > @left - 0.01 and cell.span(across).high < @right + 0.01
    for earlier in cells[..at] {
      is_above = earlier.span(down).high <= cell.span(down).low + 0.02
      is_left = earlier.span(across).high <= cell.span(across).low + 0.02
      expect is_above or (is_left and earlier.span(down).low == cell.span(down).low)
    }
  }
}

const mark_pictures: List<Text> = [
  "#crescent", "#mullet", "#martlet", "#annulet", "#fleur", "#rose", "#moline", "#octofoil",
]

fn Share.expect_marks(self, shield: Element, width: F64) {
  var wanted = @marks.map(place => mark_pictures.get(place - 2) else "{place}")
  if wanted.size > 3 { wanted = ["+{wanted.size - 2}"] + wanted.last_items(2) }

  var drawn = List<Text>(), free_from = @left
  for at, disk in shield.children {
    if disk.name != "circle" or not @has_x(disk.number("cx")) { continue }
    expect is_mark_width(
      2.0 * disk.number("r"),
      width,
      is_half: @right - @left < width,
      shown: min(@houses.size, @room),
    )
    expect disk.number("cx") - disk.number("r") > free_from
    free_from = disk.number("cx") + disk.number("r")
    mark = shield.children[at + 1]
    drawn.push(if mark.name == "use" { mark.get("href") } else { mark.text })
  }

  expect drawn == wanted and free_from < @right
}

fn Share.expect_drawn(self, card: Seen, tree: Tree, width: F64) {
  panels = @panels_on(card.shield)
  houses = @placed()
  expect panels.map(panel => panel.find_all("title")[0].text) == houses.map(house => "H{house}")
  @expect_compartments(panels.map(panel => cell_of(panel)), width)
  @expect_marks(card.shield, width)
  disks = card.shield.find_all("circle")
  for at, panel in panels {
    expect_painted(panel, blazon.parse(tree.blazons[houses[at]]), Shape.shield(width), disks)
  }
}

fn in_words(items: [Text]) -> Text {
  last = items.last() else return ""
  if items.size == 1 { last } else { "{items[..items.size - 1].join(", ")} and {last}" }
}

fn house_list(houses: [Size]) -> Text { in_words(houses.map(house => "H{house}")) }

// Counts the stripes in the picture. Only every other one is drawn, over the first tincture.
fn stripes_on(panel: Element, stripes: Stripes, has_bordure: Bool) -> Int {
  paths = panel.find_all("path")
  pieces = paths[1].shapes()
  if stripes.pattern is not :chequy { return 2 * pieces.size + stripes.count % 2 }

  // Checks are counted along their top row, which may end with one of the first tincture.
  top = pieces[0].span(down).low
  row = pieces.filter(check => check.span(down).low < top + 0.02)
  beyond = vec2(row[row.size - 1].span(across).high + 2.0, top + 0.3)
  ending = paint_at(if has_bordure { paths } else { paths[..2] }, beyond)
  2 * row.size + if ending == paths[0].get("fill") { 1 } else { 0 }
}

fn missing_from(panel: Element, arms: Blazon) -> List<Text> {
  var missing = List<Text>()
  if arms.field is :striped(stripes) {
    shown = stripes_on(panel, stripes, arms.band?.ordinary == :bordure)
    noun = if stripes.pattern is :chequy { "checks across" } else { "stripes" }
    if shown != stripes.count { missing.push("{shown} of its {stripes.count} {noun}") }
  }

  drawn = panel.find_all("use").size
  if arms.emblems is some(emblems) and drawn != emblems.count {
    noun = if emblems.count == 1 { emblems.emblem.singular } else { emblems.emblem.plural }
    missing.push(if drawn == 0 { "no {noun}" } else { "{drawn} of its {emblems.count} {noun}" })
  }

  missing
}

// Returns the notes that account for all that the picture leaves out.
fn Share.losses(self, card: Seen, tree: Tree) -> List<Text> {
  houses = @placed()
  var simplified = List<Text>(), notes = List<Text>()
  for at, panel in @panels_on(card.shield) {
    missing = missing_from(panel, blazon.parse(tree.blazons[houses[at]]))
    row = if houses.size > @houses.size { ["upper ", "lower "][at / 2] } else { "" }
    if not missing.is_empty() {
      simplified.push("{row}H{houses[at]} shows {in_words(missing)}")
    }
  }

  if not simplified.is_empty() { notes.push("Simplified: {simplified.join("; ")}.") }
  if @houses.size > @room {
    notes.push("Dropped for lack of room: {house_list(@houses[@room..])}.")
  }

  notes
}

fn mark_notes(tree: Tree, bearer: Size) -> List<Text> {
  var texts = tree.marks_of(bearer).map(mark => {
    picture = cadency.Mark { added_by: 0, place: mark.place }.describe()
    place = explaining.ordinal(mark.place).lower_ascii()
    if mark.child == bearer {
      born = tree.years().born
      by_birth = tree.children_of(mark.parent).sorted_by(child => born[child])
      noun = if by_birth[mark.place - 1] == bearer { "child" } else { "in line" }
      "{picture} as {tree.people[mark.parent].name}'s {place} {noun}"
    } else {
      "{picture} from {tree.people[mark.child].name}"
    }
  })

  if texts.is_empty() { return [] }
  if texts.size > 3 {
    texts = ["{texts.size - 2} older ones (only counted)"] + texts.last_items(2)
  }

  ["{if texts.size == 1 { "Mark" } else { "Marks" }}: {in_words(texts)}."]
}

fn source_of(tree: Tree, quarter: Quarter) -> Text {
  var ancestors = quarter.line[1..].reversed()
  founder = tree.people[ancestors.remove(0)]
  heiresses = tree.names(ancestors.filter(at => tree.is_heiress(at)))
  through = match heiresses.size {
    0 => ""
    1 => ", through the heiress {heiresses[0]}"
    else => ", through the heiresses {in_words(heiresses)}"
  }

  "from {if founder.is_woman { "the heiress " } else { "" }}{founder.name}{through}."
}

table rule_for(
  father_has_arms: Bool,
  mother_has_arms: Bool,
  is_heiress: Bool,
  adds_any: Bool,
) -> Str {
  false | false | _     | _     => "Has no arms, as neither parent has any."
  false | true  | false | _     => "Has no arms, as his father has none and his mother is no heiress."
  false | true  | true  | _     => "Bears his mother's arms, as she is an heiress and his father has none."
  true  | false | _     | _     => "Bears his father's arms."
  true  | true  | false | _     => "Bears his father's arms alone, as his mother is no heiress."
  true  | true  | true  | false => "Bears his father's arms, which include all of his mother's."
  true  | true  | true  | true  => "Quarters his father's arms with those of his mother, an heiress."
}

fn changed_parents(tree: Tree, child: Size, parents: [Size]) -> List<Text> {
  giver = tree.quarters_of(child).first().map(quarter => quarter.line[1])
  changed = parents.filter(parent => {
    then = tree.while_living([parent])
    are_marks_same =
      then.marks_of(parent).map(mark => mark.place) == tree.marks_of(parent).map(mark => mark.place)
    then.houses_of(parent) != tree.houses_of(parent) or (giver == parent and not are_marks_same)
  })

  when = if tree.year > 9999 { "at the story's end" } else { "in {tree.year}" }
  changed.map(parent => {
    their = if tree.people[parent].is_woman { "her" } else { "his" }
    "{tree.people[parent].name}'s arms are taken as they would be {when}, and not as at {their} death."
  })
}

// Returns a child's caption, as far as the marks.
fn descent_of(tree: Tree, child: Size, room: Int) -> List<Text> {
  person = tree.people[child]
  parents = person.parents else panic("only a child has a card")
  quarters = tree.quarters_of(child)
  (fathers, mothers) = (tree.houses_of(parents.father), tree.houses_of(parents.mother))
  rule = rule_for(
    not fathers.is_empty(),
    not mothers.is_empty(),
    tree.is_heiress(parents.mother),
    mothers.any(house => not fathers.has(house)),
  )
  relation = if person.is_woman { "Daughter" } else { "Son" }
  standing = if tree.is_heiress(child) and not quarters.is_empty() {
    ", and an heiress"
  } else {
    ""
  }

  var lines: List<Text> = [
    "{relation} of {in_words(tree.names([parents.father, parents.mother]))}{standing}",
    rule.replace(" his ", if person.is_woman { " her " } else { " his " }),
  ]
  lines.append(changed_parents(tree, child, [parents.father, parents.mother]))
  for at, quarter in quarters.first_items(room) {
    lines.push("{at + 1}. H{quarter.house}, {source_of(tree, quarter)}")
  }

  twice = tree.inherited_twice(child)
  if not twice.is_empty() {
    lines.push("Inherited twice, counted once: {house_list(twice)}.")
  }

  lines
}

fn Share.half_caption(self, card: Seen, tree: Tree, side: Str, spouse: Size) -> List<Text> {
  shown = if @houses.is_empty() { "no arms" } else { house_list(@houses.first_items(@room)) }
  ["{side}, {tree.people[spouse].name}: {shown}."] + mark_notes(tree, spouse) + @losses(card, tree)
}

fn written_years(tree: Tree, at: Size) -> List<Text> {
  person = tree.people[at]
  [person.born].filter_map(born => born.map(year => "born {year}"))
    + [person.died]
      .filter_map(died => died)
      .filter(year => year < tree.year)
      .map(year => "died {year}")
}

fn life_lines(tree: Tree, at: Size) -> List<Text> {
  facts = written_years(tree, at).join(", ")
  if facts.is_empty() { return [] }
  ending = if facts.contains("died") { ", and shown as in that year." } else { "." }
  ["{facts.first_bytes(1).upper_ascii()}{facts[1..]}{ending}"]
}

fn marriage_lines(couple: Couple, shown: Int, asked: Int) -> List<Text> {
  start = couple.married.map(year => "Married in {year}") else "Married"
  var lines: List<Text> = ["{start}, with their arms side by side"]
  if shown != asked {
    lines.push("Shown as in {shown}, when a death ended the marriage.")
  }

  lines
}

fn founders_of(tree: Tree, house: Size) -> Text {
  born = tree.years().born
  names = tree.everyone()
    .filter(at => tree.people[at].house == house and born[at] <= tree.year)
    .map(at => {
      facts = written_years(tree, at)
      dates = if facts.is_empty() { "" } else { " ({facts.join(", ")})" }
      "{if tree.is_heiress(at) { "the heiress " } else { "" }}{tree.people[at].name}{dates}"
    })

  "Borne by {if names.is_empty() { "nobody in this tree" } else { in_words(names) }}."
}

fn expect_roll_of(tree: Tree, scale: Scale) {
  cards = cards_in(draw_roll(family_file.parse(text_of(tree)), scale.width, tree.year))
  dates = tree.years()
  children = tree.everyone()
    .filter(at => tree.people[at].parents is not none and dates.born[at] <= tree.year)
  expect cards.size
    == tree.blazons.size + children.size + dates.married.count(year => year <= tree.year)

  width = F64(scale.width)
  for house in 0..tree.blazons.size {
    card = card_called(cards, "H{house}")
    share = Share { houses: [house], marks: [], room: 1, left: 0.0, right: width }
    share.expect_drawn(card, tree, width)
    expect card.paragraphs[1..]
      == [tree.blazons[house], founders_of(tree, house)] + share.losses(card, tree)
  }

  for child in children {
    card = card_called(cards, tree.people[child].name)
    then = tree.while_living([child])
    share = share_of(then, child, scale.room, 0.0, width)
    share.expect_drawn(card, tree, width)
    expect card.houses == share.placed().map(house => "H{house}")
    descent = descent_of(then, child, scale.room)
    expect card.paragraphs[1..]
      == descent[..1]
        + life_lines(tree, child)
        + descent[1..]
        + mark_notes(then, child)
        + share.losses(card, tree)
  }

  for at, couple in tree.couples {
    if dates.married[at] > tree.year { continue }
    (left, right) = tree.sides_of(couple)
    then = tree.while_living([left, right])
    card = card_called(cards, tree.names([left, right]).join(" and "))
    dexter = share_of(then, left, scale.half_room, 0.0, width / 2.0)
    sinister = share_of(then, right, scale.half_room, width / 2.0, width)
    dexter.expect_drawn(card, tree, width)
    sinister.expect_drawn(card, tree, width)
    expect card.houses == (dexter.placed() + sinister.placed()).map(house => "H{house}")
    expect card.paragraphs[1..]
      == marriage_lines(couple, then.year, tree.year)
        + dexter.half_caption(card, then, "Left", left)
        + sinister.half_caption(card, then, "Right", right)
  }
}

test "every card of a dynasty shows what the rules give it" (seed: u64, scale: Scale) {
  set_time_limit(120s)
  expect_roll_of(dynasty(seed, 30), scale)
}

test "every card shows what the rules give it in any year, and after them all" (
  seed: u64,
  is_past: Bool,
) {
  set_time_limit(120s)
  tree = dated_dynasty(seed, 20)
  expect_roll_of(if is_past { tree.in_year(10_000) } else { in_some_year(tree, seed) }, :smallest)
}

test "cards with many quarters and marks show what the rules give them at each size" {
  set_time_limit(120s)
  tree = dynasty(10, 40)
  expect tree.everyone().any(at => tree.houses_of(at).size > 6 and tree.marks_of(at).size > 3)
  expect_roll_of(tree, each(Scale.all))
}

// Each only daughter marries into another house, so the first quarters pass through many heiresses.
test "cards show what the rules give them where the arms keep passing through daughters" {
  var steps: List<Step> = [:child(0, 0, true, none)]
  for house in 2..=7 {
    steps.append([:founder(house, false, false), :child(0, 0, true, none)])
  }

  var tree = tree_of(steps)
  tree.blazons[6] = "Argent, a cross gules between a dragon vert"
  expect_roll_of(tree, each(Scale.smallest, Scale.usual))
}

type FewSteps = List<Step> where it.size <= 30

test "every quarter of every shield is drawn or listed as dropped" (steps: FewSteps) {
  set_time_limit(120s)
  expect_roll_of(tree_of(steps), :smallest)
}

test "every quarter is drawn or listed as dropped, down a long line of heiresses" {
  expect_roll_of(heiress_tree(12), :smallest)
}

test "a shield that counts its older marks shows what the rules give it" {
  son: Step = :child(0, 0, false, none)
  daughter: Step = :child(0, 0, true, none)
  steps = [son, :outsider(false), son, daughter, son, son, :child(1, 0, false, none), daughter, son]
  expect_roll_of(tree_of(steps), :smallest)
}
