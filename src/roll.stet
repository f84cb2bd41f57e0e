// Lays out the roll: the founding houses, and then each generation's children and marriages.
import markup
import ./chronicle { Chronicle, Scene }
import ./drawing { draw_shield, number }
import ./explaining { Caption }
import ./family { Birth, Marriage, Realm }
import ./lettering { Block, Style, paragraph }
import ./marshalling { Bearing, Herald, Width }
import ./shape
import ./years

const margin = 48.0
const gap = 20.0
const text_width = 410.0
const min_house_width = 190.0

const parchment = "#f3ead3"
const child_ground = "#fbf6e7"
const marriage_ground = "#ecdfbf"
const rule_color = "#c4ad79"
const faded = "#6d5b43"
const rubric = "#93231f"

// Cards are set in rows, and those in a row are all made as tall as the tallest.
data Card { content: Block, ground: Text }

fn card_width(herald: Herald) -> F64 { F64(herald.width) + text_width + 3.0 * gap }
fn content_width(herald: Herald) -> F64 { 2.0 * card_width(herald) + gap }

fn shield_block(herald: Herald, bearings: [Bearing]) -> Block {
  Block {
    svg: draw_shield(herald, bearings),
    height: F64(herald.width) * shape.shield_height_ratio,
  }
}

fn caption_block(caption: Caption, width: F64, is_centered: Bool) -> Block {
  var block = paragraph(caption.title, Style { size: 21.0, is_bold: true, is_centered }, width)
  subtitle_style = Style { size: 14.5, color: faded, is_italic: true, is_centered }
  block.append(paragraph(caption.subtitle, subtitle_style, width), 0.0)
  block.height += 5.0
  for note in caption.notes {
    style = Style {
      size: 14.0,
      color: if note.is_loss { rubric } else { drawing.ink },
      is_centered,
    }

    block.append(paragraph(note.text, style, width, lead: note.lead), 2.0)
  }

  block
}

fn side_by_side(herald: Herald, bearings: [Bearing], caption: Caption, ground: Str) -> Card {
  var content = Block.empty()
  content.place(shield_block(herald, bearings), gap, gap)
  content.place(
    caption_block(caption, text_width, is_centered: false),
    F64(herald.width) + 2.0 * gap,
    gap,
  )
  Card { content, ground }
}

fn child_card(edit herald: Herald, scene: Scene, person: Size, birth: Birth) -> Card {
  proved require scene.realm == herald.realm

  bearing = herald.bearing(scene.inheritance, person, :whole)
  caption = explaining.explain_child(scene, person, birth, bearing)
  side_by_side(herald, [bearing], caption, child_ground)
}

fn marriage_card(edit herald: Herald, scene: Scene, marriage: Marriage) -> Card {
  proved require scene.realm == herald.realm

  dexter = herald.bearing(scene.inheritance, marriage.dexter, :dexter)
  sinister = herald.bearing(scene.inheritance, marriage.sinister, :sinister)
  caption = explaining.explain_marriage(scene, marriage, dexter, sinister)
  side_by_side(herald, [dexter, sinister], caption, marriage_ground)
}

fn house_card(edit herald: Herald, house: Size, width: F64, asked_year: Int) -> Card {
  bearing = herald.house_bearing(house)
  caption = explaining.explain_house(herald.realm, house, bearing, asked_year)
  var content = Block.empty()
  content.place(shield_block(herald, [bearing]), (width - F64(herald.width)) / 2.0, gap)
  content.place(
    caption_block(caption, width - gap, is_centered: true),
    gap / 2.0,
    content.height + 10.0,
  )
  Card { content, ground: child_ground }
}

// A row that isn't full is centered.
fn add_cards(edit page: Block, cards: [Card], columns: Int, width: F64) {
  for row in cards.chunks(columns) {
    top = page.height + gap
    height = (row.map(card => card.content.height).max_by(height => height) else 0.0) + gap
    indent = F64(columns - row.size) / 2.0
    for column, card in row {
      svg: Html = """
        <rect width="{number(width)}" height="{number(height)}" rx="6" fill="{card.ground}" stroke="{rule_color}"/>{card.content.svg}
        """
      page.place(Block { svg, height }, (indent + F64(column)) * (width + gap), top)
    }
  }
}

fn add_heading(edit page: Block, text: Str, width: F64) {
  page.append(
    Block { svg: "<path d=\"M0 0H{number(width)}\" stroke=\"{rule_color}\"/>", height: 0.0 },
    36.0,
  )
  page.append(paragraph(text, Style { size: 27.0, color: rubric, is_centered: true }, width), 16.0)
}

fn add_remark(edit page: Block, text: Str, width: F64) {
  style = Style { size: 16.0, color: faded, is_italic: true, is_centered: true }
  page.append(paragraph(text, style, width), 10.0)
}

fn add_houses(edit page: Block, edit herald: Herald, asked_year: Int) {
  width = content_width(herald)
  add_heading(edit page, "The Founding Houses", width)
  unarmed = herald.realm.people
    .filter(person => person.origin is :unarmed and person.life.born.has_come(asked_year))
    .map(person => explaining.name_with_years(person, asked_year))
  if not unarmed.is_empty() {
    add_remark(edit page, "Of no house: {explaining.listed(unarmed)}.", width)
  }

  narrowest = max(F64(herald.width) + 2.0 * gap, min_house_width)
  columns = ((width + gap) / (narrowest + gap)).floor().to_int() else panic("the widths are finite")
  house_width = (width + gap) / F64(columns) - gap
  cards = List.filled_by(
    herald.realm.houses.size,
    house => house_card(edit herald, house, house_width, asked_year),
  )
  add_cards(edit page, cards, columns, house_width)
}

type Subject = child(Size, Birth) | marriage(Marriage)

data Entry { subject: Subject, generation: Int, shield_year: Int }

// Someone whose parents aren't in the tree has no card, and is named with the houses instead. A
// marriage comes after the children of the later spouse's generation.
fn entries_in(realm: Realm, asked_year: Int) -> List<Entry> {
  people = realm.people
  var entries = List<Entry>()
  for at, person in people {
    if person.origin is :child(birth) and person.life.born.has_come(asked_year) {
      shield_year = person.life.year_of_arms(asked_year)
      entries.push(Entry { subject: :child(at, birth), generation: person.generation, shield_year })
    }
  }

  for marriage in realm.marriages {
    if not marriage.married.has_come(asked_year) { continue }
    generation = max(people[marriage.dexter].generation, people[marriage.sinister].generation)
    shield_year = realm.year_of_marriage_arms(marriage, asked_year)
    entries.push(Entry { subject: :marriage(marriage), generation, shield_year })
  }

  entries
}

// The cards are returned in the entries' order, but are drawn in order of year, which is quicker.
fn draw_cards(edit herald: Herald, entries: [Entry], asked_year: Int) -> List<Card> {
  var cards = List.filled(entries.size, Card { content: Block.empty(), ground: "" })
  var chronicle = Chronicle(herald.realm, asked_year)
  for at in List.filled_by(entries.size, at => at).sorted_by(at => entries[at].shield_year) {
    scene = chronicle.scene_in(entries[at].shield_year)
    cards[at] = match entries[at].subject {
      :child(person, birth) => child_card(edit herald, scene, person, birth)
      :marriage(marriage) => marriage_card(edit herald, scene, marriage)
    }
  }

  cards
}

fn add_generations(edit page: Block, edit herald: Herald, asked_year: Int) {
  entries = entries_in(herald.realm, asked_year)
  var generations = List.filled(herald.realm.people.last()?.generation else 0, List<Card>())
  for at, card in take draw_cards(edit herald, entries, asked_year) {
    generations[entries[at].generation - 1].push(card)
  }

  for at, cards in generations {
    if cards.is_empty() { continue }
    add_heading(edit page, "The {explaining.ordinal(at + 1)} Generation", content_width(herald))
    add_cards(edit page, cards, 2, card_width(herald))
  }
}

pub fn draw_roll(realm: Realm, shield_width: Width, asked_year: Int = years.afterward) -> Text {
  var herald = Herald(realm, shield_width)
  title = herald.realm.title
  var page = paragraph(title, Style { size: 44.0, is_centered: true }, content_width(herald))
  if asked_year != years.afterward {
    style = Style { size: 27.0, color: rubric, is_centered: true }
    page.append(paragraph("In the year {asked_year}", style, content_width(herald)), 0.0)
  }

  add_remark(
    edit page,
    "Quarters run from left to right and from top to bottom, with the most senior first. Two houses fill four quarters crosswise.",
    content_width(herald),
  )
  add_houses(edit page, edit herald, asked_year)
  add_generations(edit page, edit herald, asked_year)

  width = content_width(herald) + 2.0 * margin
  height = (page.height + 2.0 * margin).ceil()
  content: Html = """
    <title>{title}</title>
    {drawing.emblem_pictures}<rect width="{number(width)}" height="{number(height)}" fill="{parchment}"/>
    <g transform="translate({number(margin)} {number(margin)})">
    {page.svg}</g>
    """
  lettering.document(width, height, content)
}
