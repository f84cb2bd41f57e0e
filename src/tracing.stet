// Sets out one person's arms in full, as plain text.
import ./cadency
import ./family { Person, Realm }
import ./inheritance { Inheritance }

// Returns words such as "Hugh, son of the heiress Isolde, daughter of Tam".
fn describe_line(people: [Person], line: [Size]) -> Text {
  var text = people[line[0]].name
  for step in 1..line.size {
    relation = if people[line[step - 1]].sex is :man { "son" } else { "daughter" }
    parent = people[line[step]]
    text.add(
      ", {relation} of {if parent.sex is :woman { "the heiress " } else { "" }}{parent.name}"
    )
  }

  text
}

// Returns words such as "Varr, Thorne; a crescent, a mullet".
fn describe_arms(realm: Realm, at: Size, year: Int) -> Text {
  inheritance = Inheritance(realm, year)
  houses = inheritance.quarters[at].map(house => realm.houses[house].name)
  if houses.is_empty() { return "no arms" }
  marks = cadency.marks_of(inheritance, at).map(mark => mark.describe())
  if marks.is_empty() { houses.join(", ") } else { "{houses.join(", ")}; {marks.join(", ")}" }
}

// Arms can only change at the end of a year in which someone dies, or which comes before a birth.
fn turning_years(people: [Person]) -> List<Int> {
  var turns = List<Int>()
  for person in people {
    turns.push(person.life.born.year - 1)
    if person.life.died is some(died) { turns.push(died) }
  }

  turns.sort()
  turns.dedup()
  turns
}

data Spell { until: Int, arms: Text }

// Returns the spells of someone's life before the one that `last` is in, oldest first.
fn earlier_spells(realm: Realm, at: Size, last: Int) -> List<Spell> {
  born = realm.people[at].life.born.year
  var spells = List<Spell>(), later = describe_arms(realm, at, last)
  for year in reverse turning_years(realm.people).filter(year => born <= year < last) {
    arms = describe_arms(realm, at, year)
    if arms != later { spells.push(Spell { until: year, arms }) }
    later = arms
  }

  spells.reversed()
}

fn summary(person: Person, houses: Size, asked_year: Int) -> Text {
  arms = if houses == 0 { "no arms" } else { "the arms of {houses.with_noun("house", "houses")}" }
  died = person.life.death_before(asked_year) else return "{person.name} has {arms}.\n"
  "{person.name} had {arms} at {person.sex.possessive} death in {died}.\n"
}

pub fn trace_person(realm: Realm, at: Size, asked_year: Int) -> Text {
  require realm.people[at].life.born.has_come(asked_year)

  person = realm.people[at]
  inheritance = Inheritance(realm, person.life.year_of_arms(asked_year))
  quarters = inheritance.quarters[at]
  twice = Set.of(inheritance.inherited_twice(at))
  var text = summary(person, quarters.size, asked_year)
  for index, house in quarters {
    line = describe_line(realm.people, inheritance.line_of_descent(at, house))
    text.add("\n{index + 1}. {realm.houses[house].name}: {realm.houses[house].description}\n")
    text.add("   {line}, of house {realm.houses[house].name}.\n")
    if twice.has(house) {
      text.add("   Inherited from both parents, and counted once.\n")
    }
  }

  marks = cadency.marks_of(inheritance, at)
  if not marks.is_empty() { text.add("\nMarks of younger children:\n") }
  for mark in marks {
    text.add("   {mark.describe()}, added by {realm.people[mark.added_by].name}\n")
  }

  spells = earlier_spells(realm, at, inheritance.year)
  if not spells.is_empty() { text.add("\nEarlier arms:\n") }
  for spell in spells { text.add("   until {spell.until}: {spell.arms}\n") }

  text
}
