import ./chronicle { Chronicle }
import ./family_file
import ./marshalling { Herald, Width }
import ./sample_families { cousins, heiress_line, person_called }

fn lines_of(caption: Caption) -> List<Text> {
  [caption.title, caption.subtitle]
    + caption.notes.map(note => "{"{note.lead} {note.text}".trim()}")
}

fn last_scene(realm: Realm) -> Scene {
  var chronicle = Chronicle(realm, years.afterward)
  chronicle.scene_in(years.afterward)
}

fn child_lines(text: Str, name: Str, width: Width = 180) -> List<Text> {
  var herald = Herald(family_file.parse(text), width)
  child = person_called(herald.realm, name)
  :child(birth) = herald.realm.people[child].origin else panic("the test names a child")
  scene = last_scene(herald.realm)
  bearing = herald.bearing(scene.inheritance, child, :whole)
  lines_of(explain_child(scene, child, birth, bearing))
}

test "each quarter is traced, and those inherited twice are named" {
  expect child_lines(cousins, "Hugh") == [
    "Hugh",
    "Son of Piers and Isolde",
    "Quarters his father's arms with those of his mother, an heiress.",
    "1. Varr, from Aldric.",
    "2. Thorne, from the heiress Maud.",
    "3. Mor, from the heiress Nan, through the heiress Isolde.",
    "Inherited twice, counted once: Varr and Thorne.",
  ]
}

test "marks are credited to whoever added them" {
  expect child_lines(cousins, "Tam").last() == "Mark: a crescent as Aldric's second child."
  expect child_lines(cousins, "Isolde").last() == "Mark: a crescent from Tam."
  expect child_lines(cousins, "Isolde")[1] == "Daughter of Tam and Nan, and an heiress"
}

test "a place that isn't the order of birth is a place in line" {
  start = "house Varr: Or\nman Aldric: house Varr\nwoman Maud\nwoman Nan\nmarriage Aldric + Maud"
  (children, words) = each(
    ("son Edric\nson Robin\nson Tam: died 300", "second child"),
    ("son Edric: died 300\nson Tam\nson Robin", "second in line"),
    ("daughter Robin\nson Tam\nsuccession sons first", "second in line"),
    ("son Tam: born 290\nmarriage Aldric + Nan\nson Robin: born 280", "second in line"),
  )
  expect child_lines("{start}\n{children}", "Robin").last()
    == "Mark: a crescent as Aldric's {words}."
}

test "the rule that applied is given" {
  (parents, rule) = each(
    ("Aldric + Joan", "Bears her father's arms alone, as her mother is no heiress."),
    ("Aldric + Meg", "Bears her father's arms."),
    ("Hugh + Nan", "Bears her father's arms, which include all of her mother's."),
    ("Wat + Nan", "Bears her mother's arms, as she is an heiress and her father has none."),
    ("Wat + Joan", "Has no arms, as her father has none and her mother is no heiress."),
    ("Wat + Meg", "Has no arms, as neither parent has any."),
  )
  expect child_lines("{cousins}\nman Wat\nwoman Meg\nmarriage {parents}\ndaughter Ada", "Ada")[2]
    == rule
}

test "what is simplified or dropped is listed" {
  expect child_lines(heiress_line(7), "Lord 6", 90).last()
    == "Dropped for lack of room: H4, H5 and H6."
  expect child_lines(cousins.replace("Barry", "Barry of twelve"), "Hugh", 90).last()
    == "Simplified: Mor shows 6 of its 12 stripes."
  expect child_lines(cousins.replace("three roses", "nine lions"), "Edric", 90).last()
    == "Simplified: upper Thorne shows 4 of its 9 lions; lower Thorne shows 3 of its 9 lions."
}

test "each half of a marriage lists its own losses" {
  var herald = Herald(family_file.parse("{heiress_line(4)}woman Meg\nmarriage Meg + Lord 3"), 90)
  marriage = herald.realm.marriages[3]
  scene = last_scene(herald.realm)
  dexter = herald.bearing(scene.inheritance, marriage.dexter, :dexter)
  sinister = herald.bearing(scene.inheritance, marriage.sinister, :sinister)
  expect lines_of(explain_marriage(scene, marriage, dexter, sinister))[2..]
    == ["Left, Lord 3: H0 and H1.", "Dropped for lack of room: H2 and H3.", "Right, Meg: no arms."]
}

test "a house names those who first bear it" {
  var herald = Herald(family_file.parse("{cousins}\nman Odo: house Thorne"), 180)
  bearing = herald.house_bearing(1)
  expect lines_of(explain_house(herald.realm, 1, bearing, years.afterward))
    == ["Thorne", "Argent, three roses gules", "Borne by the heiress Maud and Odo."]
}

expect [2, 11, 13, 21, 22, 103, 112].map(number => ordinal(number))
  == ["Second", "11th", "13th", "21st", "22nd", "103rd", "112th"]
