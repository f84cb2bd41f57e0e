import ./family_file
import ./sample_trees { Tree }
import ./years

fn line_in_words(tree: Tree, line: [Size]) -> Text {
  links = line.map(at => {
    person = tree.people[at]
    title = if at != line[0] and tree.is_heiress(at) { "the heiress " } else { "" }
    relation = if person.is_woman { "daughter" } else { "son" }
    "{title}{person.name}, {if person.parents is none { "of house" } else { "{relation} of" }}"
  })

  links.join(" ")
}

fn expected_lines(tree: Tree, at: Size) -> List<Text> {
  name = tree.people[at].name
  quarters = tree.quarters_of(at)
  var lines: List<Text> = match quarters.size {
    0 => ["{name} has no arms."]
    1 => ["{name} has the arms of 1 house."]
    else => ["{name} has the arms of {quarters.size} houses."]
  }

  for index, quarter in quarters {
    lines.append(["", "{index + 1}. H{quarter.house}: {tree.blazons[quarter.house]}"])
    lines.push("   {line_in_words(tree, quarter.line)} H{quarter.house}.")
    if tree.inherited_twice(at).has(quarter.house) {
      lines.push("   Inherited from both parents, and counted once.")
    }
  }

  for index, mark in tree.marks_of(at) {
    if index == 0 { lines.append(["", "Marks of younger children:"]) }
    picture = cadency.Mark { added_by: 0, place: mark.place }.describe()
    lines.push("   {picture}, added by {tree.people[mark.child].name}")
  }

  lines
}

test "a trace gives every quarter's whole line, and every mark" (seed: u64) {
  tree = Tree.dynasty(seed, 40)
  realm = family_file.parse(tree.text())
  inheritance = Inheritance(realm, years.afterward)
  for relative in tree.everyone() {
    at = realm.find_person(tree.people[relative].name) else panic("nobody is lost")
    expect trace_person(realm, inheritance, at) == "{expected_lines(tree, relative).join("\n")}\n"
  }
}
