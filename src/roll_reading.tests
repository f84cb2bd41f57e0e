// Finds the cards in a roll's SVG, for the tests of several modules.
import ./svg_reading { Element, read_svg }

// What a reader sees on a card: the shield, the house in each compartment, and the words beside it.
pub data Seen { shield: Element, houses: List<Text>, paragraphs: List<Text>, words: Text }

pub fn words_in(element: Element) -> Text {
  element.find_all("text").map(line => line.text).join(" ")
}

fn paragraphs_in(element: Element) -> List<Text> {
  if element.attributes.has("font-size") { return [words_in(element)] }
  element.children.flat_map(child => paragraphs_in(child))
}

fn cards_below(element: Element) -> List<Seen> {
  if element.children is [ground, shield, caption] and ground.name == "rect" {
    houses = shield.find_all("title").map(title => title.text)
    return [Seen { shield, houses, paragraphs: paragraphs_in(caption), words: words_in(caption) }]
  }

  element.children.flat_map(child => cards_below(child))
}

pub fn cards_in(svg: Str) -> List<Seen> { cards_below(read_svg(svg)) }

pub fn card_called(cards: [Seen], title: Str) -> Seen {
  [card] = cards.filter(card => card.paragraphs[0] == title) else panic("there is one such card")
  card
}
