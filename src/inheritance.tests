import ./family_file
import ./sample_trees { Step, cousins, family_text }

fn houses_of(text: Str, name: Str) -> Text {
  realm = family_file.parse(text)
  at = realm.find_person(name) else panic("the test names someone in its tree")
  Inheritance(realm.people).quarters[at].map(house => realm.houses[house].name).join(" ")
}

test "an heiress's arms are quartered, and another mother's aren't" {
  expect houses_of(cousins, "Edric") == "Varr Thorne"
  expect houses_of(cousins, "Piers") == "Varr Thorne"
  expect houses_of(cousins, "Isolde") == "Varr Thorne Mor"
}

test "arms that are inherited twice appear once" {
  expect houses_of(cousins, "Hugh") == "Varr Thorne Mor"
  people = family_file.parse(cousins).people
  expect Inheritance(people).inherited_twice(people.size - 1) == [0, 1]
}

test "the children of a man with no arms have only what an heiress gives them" {
  text = "{cousins}\nman Wat\nmarriage Wat + Isolde\nson Dick\nmarriage Wat + Joan\nson Tom"
  expect houses_of(text, "Dick") == "Varr Thorne Mor"
  expect houses_of(text, "Tom") == ""
}

// Searches upward through all who can pass on arms, with fathers before mothers, and returns the
// first line that it finds to each ancestor who has no parents.
fn first_lines(people: [Person], at: Size, edit visited: Set<Size>) -> List<List<Size>> {
  if not visited.add(at) { return [] }
  :child(birth) = people[at].origin else return [[at]]
  var lines = first_lines(people, birth.father, edit visited)
  if people[birth.mother].is_heiress {
    lines.append(first_lines(people, birth.mother, edit visited))
  }

  lines.map(line => [at] + line)
}

test "quarters and their lines match a search of all the ancestors" (steps: List<Step>) {
  people = family_file.parse(family_text(steps)).people
  inheritance = Inheritance(people)
  for at in 0..people.size {
    var houses = List<Size>(), visited = Set<Size>()
    for line in first_lines(people, at, edit visited) {
      if people[line[line.size - 1]].origin is :founder(house) and not houses.has(house) {
        houses.push(house)
        expect inheritance.line_of_descent(at, house) == line
      }
    }

    expect inheritance.quarters[at] == houses
  }
}
