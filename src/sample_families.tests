// Families with known answers, for the tests of several modules.
import ./blazon { Emblem }
import ./family { Realm }
import ./sample_arms { counted }
import ./tree_model { Couple, Parents, Relative, Tree }
import ./tree_writing { text_of }

pub fn person_called(realm: Realm, name: Str) -> Size {
  realm.find_person(name) else panic("the name is in the tree")
}

// Hugh's parents are first cousins, and his mother is an heiress, so Varr and Thorne reach him
// twice.
pub const cousins = """
  house Varr: Azure, a lion or
  house Thorne: Argent, three roses gules
  house Mor: Barry or and vert
  house Sele: Sable, a key or
  man Aldric: house Varr
  woman Maud: house Thorne, heiress
  woman Nan: house Mor, heiress
  woman Joan: house Sele
  marriage Aldric + Maud
    son Edric
    son Tam
  marriage Edric + Joan
    son Piers
  marriage Tam + Nan
    daughter Isolde
  marriage Piers + Isolde
    son Hugh
  """

// Each lord marries the heiress of another house, so Lord N has houses 0 to N, in that order.
pub fn heiress_tree(houses: Int) -> Tree {
  var tree = Tree {
    blazons: List.filled_by(houses, house => {
      "Azure, {counted(Emblem.all[house % 20], house / 20 + 1)} or"
    }),
    people: [Relative { name: "Lord 0", is_woman: false, house: 0 }],
  }

  for house in 1..houses {
    (father, mother, son) = (2 * house - 2, 2 * house - 1, 2 * house)
    tree.people.append([
      Relative { name: "Lady {house}", is_woman: true, house, stated_heiress: true },
      Relative { name: "Lord {house}", is_woman: false, parents: Parents { father, mother } },
    ])
    tree.couples.push(Couple { first: father, second: mother, children: [son] })
  }

  tree
}

pub fn heiress_line(houses: Int) -> Text { "{text_of(heiress_tree(houses))}\n" }

// Continues a family from Lord `last` through second sons, so each new lord adds one more crescent.
pub fn younger_sons(last: Int, count: Int) -> Text {
  var text = "woman Nan"
  for lord in last + 1..=last + count {
    text.add("\nmarriage Lord {lord - 1} + Nan\nson Elder {lord}\nson Lord {lord}")
  }

  text
}

// Lord N has a plain shield and N crescents.
pub fn cadet_line(count: Int) -> Text {
  "house Varr: Or\nman Lord 0: house Varr\n{younger_sons(0, count)}"
}

// Tam moves up after his death, when Edric's line dies out with Ada.
pub const dated_brothers = """
  house Varr: Azure, a lion or
  house Thorne: Argent, three roses gules
  man Aldric: house Varr, born 250, died 308
  woman Maud: house Thorne, heiress
  marriage Aldric + Maud: married 275
    son Edric: born 276, died 300
    son Tam: born 278, died 305
    son Hugh: born 280
  woman Anne
  marriage Edric + Anne: married 298
    daughter Ada: born 301, died 310
  woman Joan
  marriage Tam + Joan: married 299
    son Giles: born 300, died 320
    son Odo: born 302
  """
