// The words that go beside each shield on the roll.
import ./cadency { MarkRow, PlaceInLine }
import ./chronicle { Arms, Scene }
import ./family { Birth, Marriage, Person, Realm }
import ./marshalling { Bearing }
import ./refitting { Simplification }
import ./years { Life }

// `lead` is the start of the sentence, which is set in bold. A loss is something that the shield
// leaves out.
pub data Note { lead: Text = "", text: Text, is_loss: Bool = false }
pub data Caption { title: Text, subtitle: Text, notes: List<Note> }

// Returns words such as "Varr, Thorne and Mor".
pub fn listed(items: [Text]) -> Text {
  if items.size < 2 { return items.join("") }
  "{items[..items.size - 1].join(", ")} and {items[items.size - 1]}"
}

const ordinals: List<Text> = [
  "First", "Second", "Third", "Fourth", "Fifth", "Sixth", "Seventh", "Eighth", "Ninth", "Tenth",
]

pub fn ordinal(number: Int) -> Text {
  if ordinals.get(number - 1) is some(word) { return word }
  ending = match if number % 100 is 11..=13 { 0 } else { number % 10 } {
    1 => "st"
    2 => "nd"
    3 => "rd"
    else => "th"
  }

  "{number}{ending}"
}

fn name_of(scene: Scene, person: Size) -> Text { scene.realm.people[person].name }

// Returns words such as "born 278, died 305", with only what's written and is past.
fn years_of(life: Life, asked: Int) -> Text {
  var facts = List<Text>()
  if life.born.is_written { facts.push("born {life.born.year}") }
  if life.death_before(asked) is some(died) { facts.push("died {died}") }
  facts.join(", ")
}

// This is for those who have no card of their own.
pub fn name_with_years(person: Person, asked: Int) -> Text {
  facts = years_of(person.life, asked)
  if facts.is_empty() { person.name } else { "{person.name} ({facts})" }
}

fn life_notes(life: Life, asked: Int) -> List<Note> {
  facts = years_of(life, asked)
  if facts.is_empty() { return [] }
  shown = if life.is_living(asked) { "" } else { ", and shown as in that year" }
  [Note { text: "{facts[..1].upper_ascii()}{facts[1..]}{shown}." }]
}

fn house_names(realm: Realm, houses: [Size]) -> Text {
  listed(houses.map(house => realm.houses[house].name))
}

fn describe(simplification: Simplification) -> Text {
  match simplification {
    :fewer_stripes(pattern, from, to) => "{to} of its {from} {pattern.noun}"
    :fewer_emblems(emblem, 1, _) => "no {emblem.singular}"
    :fewer_emblems(emblem, _, 0) => "no {emblem.plural}"
    :fewer_emblems(emblem, from, to) => "{to} of its {from} {emblem.plural}"
  }
}

fn simplified_panels(realm: Realm, bearing: Bearing) -> List<Text> {
  is_crosswise = bearing.panels.size > bearing.quartering.shown.size
  var texts = List<Text>()
  for at, panel in bearing.panels {
    if panel.design.simplifications.is_empty() { continue }
    row = if not is_crosswise { "" } else if at < 2 { "upper " } else { "lower " }
    changes = listed(panel.design.simplifications.map(change => describe(change)))
    texts.push("{row}{realm.houses[panel.house].name} shows {changes}")
  }

  texts
}

fn losses(realm: Realm, bearing: Bearing) -> List<Note> {
  var notes = List<Note>()
  simplified = simplified_panels(realm, bearing)
  if not simplified.is_empty() {
    notes.push(Note { lead: "Simplified:", text: "{simplified.join("; ")}.", is_loss: true })
  }

  if not bearing.quartering.dropped.is_empty() {
    text = "{house_names(realm, bearing.quartering.dropped)}."
    notes.push(Note { lead: "Dropped for lack of room:", text, is_loss: true })
  }

  notes
}

// Names the ancestor that a quarter comes from, and each heiress who took it to another family.
fn source_of(scene: Scene, bearer: Size, house: Size) -> Text {
  people = scene.realm.people
  line = scene.inheritance.line_of_descent(bearer, house)
  founder = people[line[line.size - 1]]
  heiresses = line[1..line.size - 1].reversed()
    .filter(at => people[at].sex is :woman)
    .map(at => people[at].name)
  source = "from {if founder.sex is :woman { "the heiress " } else { "" }}{founder.name}"
  if heiresses.is_empty() { return "{source}." }
  "{source}, through the {if heiresses.size == 1 { "heiress" } else { "heiresses" }} {listed(heiresses)}."
}

// Says which of the realm's rules gave a child their arms.
fn rule_for(scene: Scene, child: Size, birth: Birth) -> Text {
  quarters = scene.inheritance.quarters
  their = scene.realm.people[child].sex.possessive
  has_mother_arms = not quarters[birth.mother].is_empty()
  is_mother_heiress = has_mother_arms and scene.inheritance.heiresses[birth.mother]
  if quarters[birth.father].is_empty() {
    if is_mother_heiress {
      return "Bears {their} mother's arms, as she is an heiress and {their} father has none."
    }

    if has_mother_arms {
      return "Has no arms, as {their} father has none and {their} mother is no heiress."
    }

    return "Has no arms, as neither parent has any."
  }

  if quarters[child].size > quarters[birth.father].size {
    return "Quarters {their} father's arms with those of {their} mother, an heiress."
  }

  if is_mother_heiress {
    return "Bears {their} father's arms, which include all of {their} mother's."
  }

  if has_mother_arms {
    return "Bears {their} father's arms alone, as {their} mother is no heiress."
  }

  "Bears {their} father's arms."
}

// Returns words such as "Aldric's second child", or "Aldric's second in line" for someone who
// wasn't born second.
fn describe_place(scene: Scene, child: Size, in_line: PlaceInLine) -> Text {
  places = scene.places_by_birth[child]
  by_birth = if scene.realm.people[in_line.parent].sex is :man {
    places.by_father
  } else {
    places.by_mother
  }

  noun = if in_line.place == by_birth { "child" } else { "in line" }
  "{name_of(scene, in_line.parent)}'s {ordinal(in_line.place).lower_ascii()} {noun}"
}

fn mark_notes(scene: Scene, bearer: Size, marks: MarkRow) -> List<Note> {
  if marks.newest.is_empty() { return [] }
  var texts = marks.newest.map(mark => {
    if mark.added_by != bearer {
      return "{mark.describe()} from {name_of(scene, mark.added_by)}"
    }

    in_line =
      cadency.place_in_line(scene.inheritance, bearer) else panic("only a child adds a mark")
    "{mark.describe()} as {describe_place(scene, bearer, in_line)}"
  })

  if marks.older_count > 0 {
    texts.insert(0, "{marks.older_count} older ones (only counted)")
  }

  [Note { lead: if texts.size == 1 { "Mark:" } else { "Marks:" }, text: "{listed(texts)}." }]
}

// What the dead pass on can change, so "his father's arms" may not be those on his father's card.
fn changed_parent_notes(scene: Scene, child: Size, birth: Birth) -> List<Note> {
  inheritance = scene.inheritance
  when = if scene.shield_year() == years.afterward {
    "at the story's end"
  } else {
    "in {scene.shield_year()}"
  }

  [birth.father, birth.mother].filter_map(parent => {
    before = try scene.died_with(parent)
    now = Arms(inheritance, parent)
    gives_marks = cadency.place_in_line(inheritance, child)?.parent == parent
    if now.houses == before.houses and (now.marks == before.marks or not gives_marks) {
      return none
    }

    person = scene.realm.people[parent]
    Note {
      text: "{person.name}'s arms are taken as they would be {when}, and not as at {person.sex.possessive} death.",
    }
  })
}

pub fn explain_child(scene: Scene, child: Size, birth: Birth, bearing: Bearing) -> Caption {
  person = scene.realm.people[child]
  var notes = life_notes(person.life, scene.asked_year)
  notes.push(Note { text: rule_for(scene, child, birth) })
  notes.append(changed_parent_notes(scene, child, birth))
  for at, house in bearing.quartering.shown {
    lead = "{at + 1}. {scene.realm.houses[house].name},"
    notes.push(Note { lead, text: source_of(scene, child, house) })
  }

  twice = scene.inheritance.inherited_twice(child)
  if not twice.is_empty() {
    notes.push(Note {
      lead: "Inherited twice, counted once:",
      text: "{house_names(scene.realm, twice)}.",
    })
  }

  relation = if person.sex is :man { "Son" } else { "Daughter" }
  parents = "{name_of(scene, birth.father)} and {name_of(scene, birth.mother)}"
  standing = if scene.inheritance.heiresses[child] and not bearing.panels.is_empty() {
    ", and an heiress"
  } else {
    ""
  }

  Caption {
    title: person.name,
    subtitle: "{relation} of {parents}{standing}",
    notes: notes + mark_notes(scene, child, bearing.marks) + losses(scene.realm, bearing),
  }
}

fn explain_half(scene: Scene, side: Str, spouse: Size, bearing: Bearing) -> List<Note> {
  houses = if bearing.panels.is_empty() {
    "no arms"
  } else {
    house_names(scene.realm, bearing.quartering.shown)
  }

  [Note { lead: "{side}, {name_of(scene, spouse)}:", text: "{houses}." }]
    + mark_notes(scene, spouse, bearing.marks)
    + losses(scene.realm, bearing)
}

pub fn explain_marriage(
  scene: Scene,
  marriage: Marriage,
  dexter: Bearing,
  sinister: Bearing,
) -> Caption {
  when = if marriage.married.is_written { " in {marriage.married.year}" } else { "" }
  var notes = List<Note>()
  if scene.shield_year() < scene.asked_year {
    notes.push(Note { text: "Shown as in {scene.shield_year()}, when a death ended the marriage." })
  }

  Caption {
    title: "{name_of(scene, marriage.dexter)} and {name_of(scene, marriage.sinister)}",
    subtitle: "Married{when}, with their arms side by side",
    notes: notes
      + explain_half(scene, "Left", marriage.dexter, dexter)
      + explain_half(scene, "Right", marriage.sinister, sinister),
  }
}

fn founder_name(person: Person, asked: Int) -> Text {
  name = name_with_years(person, asked)
  if person.stated_heiress == true { "the heiress {name}" } else { name }
}

pub fn explain_house(realm: Realm, house: Size, bearing: Bearing, asked_year: Int) -> Caption {
  founders = realm.people.filter(
    person => person.origin == :founder(house) and person.life.born.has_come(asked_year)
  )
  text = if founders.is_empty() {
    "Borne by nobody in this tree."
  } else {
    "Borne by {listed(founders.map(person => founder_name(person, asked_year)))}."
  }

  Caption {
    title: realm.houses[house].name,
    subtitle: realm.houses[house].description,
    notes: [Note { text }] + losses(realm, bearing),
  }
}
