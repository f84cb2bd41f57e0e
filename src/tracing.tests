import ./family_file
import ./sample_trees { Tree }

fn line_in_words(tree: Tree, line: [Size]) -> Text {
  links = line.map(at => {
    person = tree.people[at]
    title = if at != line[0] and tree.is_heiress(at) { "the heiress " } else { "" }
    relation = if person.is_woman { "daughter" } else { "son" }
    "{title}{person.name}, {if person.parents is none { "of house" } else { "{relation} of" }}"
  })

  links.join(" ")
}

fn expected_lines(asked: Tree, at: Size) -> List<Text> {
  person = asked.people[at]
  tree = asked.in_year(min(asked.year, person.died else asked.year))
  quarters = tree.quarters_of(at)
  arms = match quarters.size {
    0 => "no arms"
    1 => "the arms of 1 house"
    else => "the arms of {quarters.size} houses"
  }

  their = if person.is_woman { "her" } else { "his" }
  var lines: List<Text> = if tree.year == asked.year {
    ["{person.name} has {arms}."]
  } else {
    ["{person.name} had {arms} at {their} death in {tree.year}."]
  }

  for index, quarter in quarters {
    lines.append(["", "{index + 1}. H{quarter.house}: {tree.blazons[quarter.house]}"])
    lines.push("   {line_in_words(tree, quarter.line)} H{quarter.house}.")
    if tree.inherited_twice(at).has(quarter.house) {
      lines.push("   Inherited from both parents, and counted once.")
    }
  }

  for index, mark in tree.marks_of(at) {
    if index == 0 { lines.append(["", "Marks of younger children:"]) }
    picture = cadency.Mark { added_by: 0, place: mark.place }.describe()
    lines.push("   {picture}, added by {tree.people[mark.child].name}")
  }

  lines
}

fn expect_traces_of(tree: Tree) {
  realm = family_file.parse(tree.text())
  for relative, born in tree.years().born {
    if born > tree.year { continue }
    at = realm.find_person(tree.people[relative].name) else panic("nobody is lost")
    expect trace_person(realm, at, tree.year) == "{expected_lines(tree, relative).join("\n")}\n"
  }
}

test "a trace gives every quarter's whole line, and every mark" (seed: u64) {
  expect_traces_of(Tree.dynasty(seed, 40))
}

test "the same holds in any year, for the living and the dead" (seed: u64) {
  tree = Tree.dynasty(seed, 25).dated(seed)
  expect_traces_of(each(tree.in_some_year(seed), tree.in_year(10_000)))
}
