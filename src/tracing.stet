// Sets out one person's arms in full, as plain text.
import ./cadency
import ./family { Person, Realm }
import ./inheritance { Inheritance }

// Returns words such as "Hugh, son of the heiress Isolde, daughter of Tam".
fn describe_line(people: [Person], line: [Size]) -> Text {
  var text = people[line[0]].name
  for step in 1..line.size {
    relation = if people[line[step - 1]].sex is :man { "son" } else { "daughter" }
    parent = people[line[step]]
    text.add(
      ", {relation} of {if parent.sex is :woman { "the heiress " } else { "" }}{parent.name}"
    )
  }

  text
}

fn summary(person: Person, houses: Size, year: Int) -> Text {
  arms = if houses == 0 { "no arms" } else { "the arms of {houses.with_noun("house", "houses")}" }
  died = person.life.death_before(year) else return "{person.name} has {arms}.\n"
  "{person.name} had {arms} at {person.sex.possessive} death in {died}.\n"
}

pub fn trace_person(realm: Realm, at: Size, year: Int) -> Text {
  require realm.people[at].life.born.has_come(year)

  person = realm.people[at]
  inheritance = Inheritance(realm, person.life.year_of_arms(year))
  quarters = inheritance.quarters[at]
  twice = Set.of(inheritance.inherited_twice(at))
  var text = summary(person, quarters.size, year)
  for index, house in quarters {
    line = describe_line(realm.people, inheritance.line_of_descent(at, house))
    text.add("\n{index + 1}. {realm.houses[house].name}: {realm.houses[house].description}\n")
    text.add("   {line}, of house {realm.houses[house].name}.\n")
    if twice.has(house) {
      text.add("   Inherited from both parents, and counted once.\n")
    }
  }

  marks = cadency.marks_of(inheritance, at)
  if not marks.is_empty() { text.add("\nMarks of younger children:\n") }
  for mark in marks {
    text.add("   {mark.describe()}, added by {realm.people[mark.added_by].name}\n")
  }

  text
}
