import ./family_file
import ./measuring { is_near, is_within }
import ./sample_families { cousins, heiress_line, person_called }
import ./sample_trees { Step, tree_of }
import ./tree_writing { text_of }
import ./years

// The drawing's tests use this too.
pub fn bearing_afterward(edit herald: Herald, person: Size, part: Part) -> Bearing {
  inheritance = Inheritance(herald.realm, years.afterward)
  herald.bearing(inheritance, person, part)
}

fn bearing_in(text: Str, name: Str, part: Part, width: Width) -> Bearing {
  realm = family_file.parse(text)
  var herald = Herald(realm, width)
  bearing_afterward(edit herald, person_called(realm, name), part)
}

test "a spouse's quarters and marks keep to their own half" {
  (part, low) = each((Part.dexter, 0.0), (Part.sinister, 90.0))
  bearing = bearing_in(cousins, "Isolde", part, 180)
  expect is_near(bearing.area.span(across).low, low)
    and is_near(bearing.area.span(across).length(), 90.0)
  expect bearing.panels.map(panel => panel.house) == [0, 1, 2]
  expect bearing.panels.all(panel => is_within(panel.cell, bearing.area))
  expect bearing.disks is some(disks) and is_near(disks.span.at(0.5), low + 45.0)
}

test "a smaller space keeps fewer quarters, and always the most senior" {
  (part, width, kept) = each(
    (Part.whole, 300, 20),
    (Part.whole, 180, 14),
    (Part.sinister, 180, 7),
    (Part.dexter, 90, 2),
  )
  bearing = bearing_in(heiress_line(20), "Lord 19", part, width)
  expect bearing.panels.map(panel => panel.house) == List.filled_by(kept, house => house)
  expect bearing.quartering.dropped == List.filled_by(20 - kept, house => kept + house)
}

test "a full row of marks fits on half of the smallest shield" {
  marks = MarkRow(List.filled(9, cadency.Mark { added_by: 0, place: 2 }))
  plan = Plan { part: :dexter, compartments: 1, disk_count: marks.disk_count() }
  expect plan.disks(area_of(:dexter, 90.0), 90) is some(disks)
    and 0.0 < disks.span.low
    and disks.span.high < 45.0
}

test "someone with no arms has no panels" {
  expect bearing_in("man Wat", "Wat", :whole, 180).panels.is_empty()
}

type FewSteps = List<Step> where it.size <= 12

test "a design that's used again is the one that would have been made afresh" (steps: FewSteps) {
  var herald = Herald(family_file.parse(text_of(tree_of(steps))), 180)
  for person in 0..herald.realm.people.size {
    for part in Part.all {
      bearing = bearing_afterward(edit herald, person, part)
      for panel in bearing.panels {
        blazon = herald.realm.houses[panel.house].blazon
        expect panel.design == refitting.refit(blazon, panel.cell, bearing.disks)
      }
    }
  }
}
