// Builds family files from generated values, for the tests of several modules.
import ./blazon { Emblem }

pub type Pick = Int where 0 <= it <= 7

// A step either brings in an outsider, or gives a child to two of the latest men and women. So
// cousins marry, people remarry and generations cross.
pub type Step =
  | founder(house: Pick, is_heiress: Bool, is_woman: Bool)
  | outsider(is_woman: Bool)
  | child(father: Pick, mother: Pick, is_woman: Bool, is_heiress: Bool?)

const blazons: List<Text> = [
  "Azure, a lion or",
  "Argent, a chevron sable between three roses gules",
  "Barry of ten or and vert",
  "Gules, on a bend argent three mullets sable",
  "Chequy of eight or and azure, a bordure gules",
  "Sable, nine roundels or",
  "Vert, a cross or between four keys argent",
  "Or, on a chief purpure three crowns or",
]

fn heiress_detail(is_woman: Bool, is_heiress: Bool?) -> List<Text> {
  if not is_woman { return [] }
  match is_heiress {
    some(true) => ["heiress"]
    some(false) => ["not heiress"]
    none => []
  }
}

fn person_line(keyword: Str, name: Str, details: [Text]) -> Text {
  if details.is_empty() { "{keyword} {name}" } else { "{keyword} {name}: {details.join(", ")}" }
}

pub fn family_text(steps: [Step]) -> Text {
  var lines = List.filled_by(blazons.size, house => "house H{house}: {blazons[house]}")
  lines.append(["man Adam: house H0", "woman Eve: house H1, heiress"])
  var men: List<Text> = ["Adam"], women: List<Text> = ["Eve"], children = Map<Text, List<Text>>()
  for at, step in steps {
    name = "P{at}"
    match step {
      :founder(house, is_heiress, is_woman) => {
        details = ["house H{house}"] + heiress_detail(is_woman, is_heiress)
        lines.push(person_line(if is_woman { "woman" } else { "man" }, name, details))
      }
      :outsider(is_woman) =>
        lines.push(person_line(if is_woman { "woman" } else { "man" }, name, []))
      :child(father, mother, is_woman, is_heiress) => {
        couple = "{men[father % men.size]} + {women[mother % women.size]}"
        keyword = if is_woman { "daughter" } else { "son" }
        children.get_or_insert(couple, [])
          .push(person_line(keyword, name, heiress_detail(is_woman, is_heiress)))
      }
    }

    is_woman = step is :founder(_, _, true) | :outsider(true) | :child(_, _, true, _)
    if is_woman { women.insert(0, name) } else { men.insert(0, name) }
  }

  for couple, child_lines in children { lines.append(["marriage {couple}"] + child_lines) }
  lines.join("\n")
}

// Hugh's parents are first cousins, and his mother is an heiress, so Varr and Thorne reach him
// twice.
pub const cousins = """
  house Varr: Azure, a lion or
  house Thorne: Argent, three roses gules
  house Mor: Barry or and vert
  house Sele: Sable, a key or
  man Aldric: house Varr
  woman Maud: house Thorne, heiress
  woman Nan: house Mor, heiress
  woman Joan: house Sele
  marriage Aldric + Maud
    son Edric
    son Tam
  marriage Edric + Joan
    son Piers
  marriage Tam + Nan
    daughter Isolde
  marriage Piers + Isolde
    son Hugh
  """

// Each lord marries the heiress of another house, so Lord N has houses 0 to N, in that order.
pub fn heiress_line(houses: Int) -> Text {
  var text = "man Lord 0: house H0\n"
  for house in 0..houses {
    text.add("house H{house}: Azure, {Emblem.all[house % 20].counted(house / 20 + 1)} or\n")
    if house > 0 {
      text.add("woman Lady {house}: house H{house}, heiress\n")
      text.add("marriage Lord {house - 1} + Lady {house}\nson Lord {house}\n")
    }
  }

  text
}

// Returns the names of the houses that some SVG draws, in order.
pub fn titles_in(svg: Str) -> List<Text> {
  svg.split_text("<g><title>").list()[1..].map(rest => "{rest.cut('<').0}")
}
