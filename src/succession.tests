import ./family_file
import ./inheritance { Inheritance }
import ./sample_families { person_called }
import ./sample_trees { Step, dated, dated_in_any_order, in_some_year, shuffled, tree_of }
import ./tree_model { Tree }
import ./tree_writing { scattered_text, text_of }
import ./years

const couple = "house Varr: Azure\nman Aldric: house Varr\nwoman Maud\nmarriage Aldric + Maud\n"

fn heiresses(text: Str, year: Int = years.afterward) -> List<Text> {
  realm = family_file.parse(text)
  found = Inheritance(realm, year).heiresses
  List.filled_by(found.size, at => at).filter(at => found[at]).map(at => realm.people[at].name)
}

fn places(text: Str, name: Str, year: Int = years.afterward) -> Places {
  realm = family_file.parse(text)
  Inheritance(realm, year).places[person_called(realm, name)]
}

test "an heiress has no brother by her father, unless the file says otherwise" {
  expect heiresses("{couple}daughter Ada\ndaughter Bea") == ["Ada", "Bea"]
  expect heiresses("{couple}daughter Ada\nson Edric").is_empty()
  expect heiresses("{couple}daughter Ada\nwoman Nan\nmarriage Aldric + Nan\nson Hugh").is_empty()
  expect heiresses("{couple}daughter Ada\nman Wat\nmarriage Wat + Maud\nson Hugh") == ["Ada"]
  expect heiresses("{couple}daughter Ada: heiress\nson Edric") == ["Ada"]
  expect heiresses("{couple}daughter Ada: not heiress\ndaughter Bea") == ["Bea"]
  expect heiresses("{couple}woman Ada: house Varr, heiress\nwoman Bea: house Varr") == ["Ada"]
}

test "a daughter is an heiress before her brother is born, and after his line dies out" {
  text = """
    {couple}daughter Ada: born 270, died 280
    son Edric: born 275, died 300
    woman Nan
    marriage Edric + Nan
    daughter Bea: born 301, died 310, not heiress
    """
  expect [274, 275, 300, 301, 310, 311].filter(year => heiresses(text, year) == ["Ada"])
    == [274, 311]
}

test "children are counted over all of a parent's marriages" {
  expect places("{couple}son Edric\nwoman Nan\nmarriage Aldric + Nan\nson Hugh", "Hugh")
    == Places { by_father: 2, by_mother: 1 }
}

test "sons by any marriage may be put ahead of the daughters" {
  text = "{couple}daughter Ada\nson Edric\ndaughter Bea\nwoman Nan\nmarriage Aldric + Nan\nson Hugh"
  names = ["Ada", "Edric", "Bea", "Hugh"]
  expect names.map(name => places(text, name).by_father) == [1, 2, 3, 4]
  expect names.map(name => places("{text}\nSuccession Sons First", name).by_father) == [3, 1, 4, 2]
}

test "even the dead move up when a line ahead of them dies out" {
  text = """
    {couple}son Edric: died 300
    son Tam: died 305
    woman Nan
    marriage Edric + Nan
    daughter Ada: died 310
    """
  expect [300, 310, 311].map(year => places(text, "Tam", year).by_father) == [2, 2, 1]
}

test "heiresses and places match a search for the living" (steps: List<Step>, seed: u64) {
  undated = shuffled(tree_of(steps), seed)
  tree = each(undated, in_some_year(dated(undated, seed), seed))
  realm = family_file.parse(scattered_text(tree, seed))
  found = Inheritance(realm, tree.year)
  for relative, person in tree.people {
    at = person_called(realm, person.name)
    expect found.heiresses[at] == tree.is_heiress(relative)
    if person.parents is some(parents) {
      expect found.places[at] == Places {
        by_father: tree.place_of(relative, parents.father),
        by_mother: tree.place_of(relative, parents.mother),
      }
    }
  }
}

type FewSteps = List<Step> where it.size <= 20

test "in no file is a later marriage's child ahead of an earlier one's" (
  steps: FewSteps,
  seed: u64,
) {
  var tree = Tree {
    ..shuffled(dated_in_any_order(tree_of(steps), seed), seed),
    is_sons_first: false,
  }

  for edit person in tree.people { person.died = none }
  text = text_of(tree)
  _ = family_file.parse(text) catch e {
    expect e.message.contains("has to come above")
    return
  }

  for parent, person in tree.people {
    var heirs = List<(Int, Int)>()
    for pair in tree.couples.filter(pair => pair.has(parent)) {
      married = pair.married else continue
      for name in tree.names(pair.children) {
        found = places(text, name)
        heirs.push((married, if person.is_woman { found.by_mother } else { found.by_father }))
      }
    }

    expect heirs.sorted().map(heir => heir.1).is_sorted()
  }
}
