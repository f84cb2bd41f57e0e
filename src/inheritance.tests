import ./family_file
import ./sample_families { cousins, person_called }
import ./sample_trees { Step, dated_dynasty, dynasty, in_some_year, tree_of }
import ./tree_model { Tree }
import ./tree_writing { text_of }
import ./years

fn houses_of(text: Str, name: Str) -> Text {
  realm = family_file.parse(text)
  at = person_called(realm, name)
  Inheritance(realm, years.afterward).quarters[at].map(house => realm.houses[house].name).join(" ")
}

test "an heiress's arms are quartered, and another mother's aren't" {
  expect houses_of(cousins, "Edric") == "Varr Thorne"
  expect houses_of(cousins, "Piers") == "Varr Thorne"
  expect houses_of(cousins, "Isolde") == "Varr Thorne Mor"
}

test "arms that are inherited twice appear once" {
  expect houses_of(cousins, "Hugh") == "Varr Thorne Mor"
  realm = family_file.parse(cousins)
  expect Inheritance(realm, years.afterward).inherited_twice(realm.people.size - 1) == [0, 1]
}

test "the children of a man with no arms have only what an heiress gives them" {
  text = "{cousins}\nman Wat\nmarriage Wat + Isolde\nson Dick\nmarriage Wat + Joan\nson Tom"
  expect houses_of(text, "Dick") == "Varr Thorne Mor"
  expect houses_of(text, "Tom") == ""
}

fn expect_quarters_as_in(tree: Tree) {
  realm = family_file.parse(text_of(tree))
  inheritance = Inheritance(realm, tree.year)
  for relative in tree.everyone() {
    at = person_called(realm, tree.people[relative].name)
    expect inheritance.quarters[at] == tree.houses_of(relative)
    expect inheritance.inherited_twice(at) == tree.inherited_twice(relative)
    for quarter in tree.quarters_of(relative) {
      line = inheritance.line_of_descent(at, quarter.house)
      expect line.map(person => realm.people[person].name) == tree.names(quarter.line)
    }
  }
}

test "quarters and their lines match a search of all the ancestors" (steps: List<Step>) {
  expect_quarters_as_in(tree_of(steps))
}

test "quarters and their lines match a search in a dynasty that marries its cousins" (seed: u64) {
  expect_quarters_as_in(dynasty(seed, 40))
}

test "quarters and their lines match a search in any year of a dated dynasty" (seed: u64) {
  expect_quarters_as_in(in_some_year(dated_dynasty(seed, 40), seed))
}
