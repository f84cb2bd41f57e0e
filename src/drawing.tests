import ./family_file
import ./sample_trees { cousins, titles_in }

fn drawn(text: Str, name: Str) -> Text {
  var herald = Herald(family_file.parse(text), 180)
  person = herald.realm.find_person(name) else panic("the name is in the tree")
  bearing = herald.bearing(person, :whole)
  draw_shield(herald, [bearing]).xml()
}

test "every emblem has a picture" {
  expect emblem_pictures.text().count(" id=\"{each(Emblem.all).name}\"") == 1
}

test "each quarter is drawn in its own tinctures, with its own emblems" {
  svg = drawn(cousins, "Hugh")
  expect titles_in(svg) == ["Varr", "Thorne", "Mor"]
  panels = svg.split_text("<title>").list()
  expect panels[1].count("#lion") == 1 and panels[1].contains(Tincture.azure.paint)
  expect panels[2].count("#rose") == 3 and panels[2].count(Tincture.gules.paint) == 3
  expect panels[3].count("<use") == 0 and panels[3].contains(Tincture.vert.paint)
}

test "marks are drawn as pictures, as a number after the ninth, and as a count when crowded" {
  expect not drawn(cousins, "Edric").contains("<circle")
  expect drawn(cousins, "Tam").count("#crescent") == 1

  large_family = cousins + List.filled_by(9, child => "\nson S{child + 2}").join("")
  expect drawn(large_family, "S8").contains("#moline")
  expect drawn(large_family, "S10").contains(">10</text>")

  var cadets = "house Varr: Or\nman S0: house Varr\nwoman Nan"
  for step in 1..=5 {
    cadets.add("\nmarriage S{step - 1} + Nan\nson E{step}\nson S{step}")
  }

  expect drawn(cadets, "S3").count("#crescent") == 3 and not drawn(cadets, "S3").contains("<text")
  expect drawn(cadets, "S5").count("#crescent") == 2 and drawn(cadets, "S5").contains(">+3</text>")
}

expect [number(1.0), number(2.346), number(-0.001)] == ["1", "2.35", "0"]
