import ./family_file
import ./sample_families { cousins, person_called }
import ./sample_trees { Step, dated, dynasty, in_some_year, tree_of }
import ./tree_writing { text_of }
import ./years

fn marks_in(text: Str, name: Str) -> Text {
  realm = family_file.parse(text)
  at = person_called(realm, name)
  marks_of(Inheritance(realm, years.afterward), at).map(mark => mark.describe()).join(", ")
}

test "each younger child has a mark of their own, however many there are" {
  text = cousins + List.filled_by(10, child => "\n  daughter D{child + 2}").join("")
  expect marks_in(text, "Hugh") == ""
  expect List.filled_by(10, child => marks_in(text, "D{child + 2}")).join(", ")
    == "a crescent, a mullet, a martlet, an annulet, a fleur-de-lis, a rose, a cross-moline, "
      + "an octofoil, the number 10, the number 11"
}

test "marks pass down with the principal arms, and not with a mother's quarters" {
  text = "{cousins}\nmarriage Tam + Joan\nson Ralf\nson Odo"
  expect marks_in(text, "Isolde") == "a crescent"
  expect marks_in(text, "Odo") == "a crescent, a mullet"
  expect marks_in(text, "Hugh") == ""
}

test "where the arms come from the mother alone, so do the marks and the order of birth" {
  text =
    "{cousins}\nman Wat\nmarriage Wat + Joan\nson Tom\nson Ned\nmarriage Wat + Isolde\nson Dick"
  expect marks_in(text, "Dick") == "a crescent, a crescent"
  expect marks_in(text, "Ned") == ""
}

test "the marks are those of the younger children on the principal line" (seed: u64) {
  undated = dynasty(seed, 40)
  tree = each(undated, in_some_year(dated(undated, seed), seed))
  realm = family_file.parse(text_of(tree))
  inheritance = Inheritance(realm, tree.year)
  for relative in tree.everyone() {
    at = person_called(realm, tree.people[relative].name)
    expect marks_of(inheritance, at)
        .map(mark => (realm.people[mark.added_by].name, Int(mark.place)))
      == tree.marks_of(relative).map(mark => (tree.people[mark.child].name, mark.place))
  }
}

// What someone looking at the shield can see of its marks.
fn seen(marks: [Mark]) -> (Int, List<Text>) {
  row = MarkRow(marks)
  (row.older_count, row.newest.map(mark => mark.describe()))
}

test "a second child differs from the eldest after any number of second children" {
  count = each(0..8)
  crescent = Mark { added_by: 0, place: 2 }
  expect seen(List.filled(count, crescent)) != seen(List.filled(count + 1, crescent))
}

test "no two living children of a marriage show the same marks" (steps: List<Step>, seed: u64) {
  tree = each(tree_of(steps), in_some_year(dated(tree_of(steps), seed), seed))
  inheritance = Inheritance(family_file.parse(text_of(tree)), tree.year)
  var shields = Set<(Int, Int, (Int, List<Text>))>()
  for at, person in inheritance.people {
    if not person.life.is_living(tree.year) { continue }
    if person.origin is :child(birth) and not inheritance.quarters[at].is_empty() {
      expect shields.add((birth.father, birth.mother, seen(marks_of(inheritance, at))))
    }
  }
}
