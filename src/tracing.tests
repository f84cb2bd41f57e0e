import ./family_file
import ./sample_families { person_called }
import ./sample_trees { dated_dynasty, dynasty, in_some_year }
import ./tree_model { Tree }
import ./tree_writing { text_of, text_so_far }
import ./years

fn line_in_words(tree: Tree, line: [Size]) -> Text {
  links = line.map(at => {
    person = tree.people[at]
    title = if at != line[0] and tree.is_heiress(at) { "the heiress " } else { "" }
    relation = if person.is_woman { "daughter" } else { "son" }
    "{title}{person.name}, {if person.parents is none { "of house" } else { "{relation} of" }}"
  })

  links.join(" ")
}

fn arms_in_words(tree: Tree, at: Size) -> Text {
  houses = tree.houses_of(at).map(house => "H{house}").join(", ")
  marks = tree.marks_of(at).map(mark => cadency.Mark { added_by: 0, place: mark.place }.describe())
  if houses.is_empty() { return "no arms" }
  [houses, marks.join(", ")].filter(words => not words.is_empty()).join("; ")
}

// Compares each year of a life with the next.
fn earlier_lines(tree: Tree, at: Size) -> List<Text> {
  dates = tree.years().born + tree.people.filter_map(person => person.died)
  var lines = List<Text>()
  for year in tree.years().born[at]..min(tree.year, (dates.max() else 0) + 2) {
    arms = arms_in_words(tree.in_year(year), at)
    if arms != arms_in_words(tree.in_year(year + 1), at) { lines.push("   until {year}: {arms}") }
  }

  if lines.is_empty() { [] } else { ["", "Earlier arms:"] + lines }
}

fn expected_lines(asked: Tree, at: Size) -> List<Text> {
  person = asked.people[at]
  tree = asked.while_living([at])
  quarters = tree.quarters_of(at)
  arms = match quarters.size {
    0 => "no arms"
    1 => "the arms of 1 house"
    else => "the arms of {quarters.size} houses"
  }

  their = if person.is_woman { "her" } else { "his" }
  var lines: List<Text> = if tree.year == asked.year {
    ["{person.name} has {arms}."]
  } else {
    ["{person.name} had {arms} at {their} death in {tree.year}."]
  }

  for index, quarter in quarters {
    lines.append(["", "{index + 1}. H{quarter.house}: {tree.blazons[quarter.house]}"])
    lines.push("   {line_in_words(tree, quarter.line)} H{quarter.house}.")
    if tree.inherited_twice(at).has(quarter.house) {
      lines.push("   Inherited from both parents, and counted once.")
    }
  }

  for index, mark in tree.marks_of(at) {
    if index == 0 { lines.append(["", "Marks of younger children:"]) }
    picture = cadency.Mark { added_by: 0, place: mark.place }.describe()
    lines.push("   {picture}, added by {tree.people[mark.child].name}")
  }

  lines + earlier_lines(tree, at)
}

fn expect_traces_of(tree: Tree) {
  realm = family_file.parse(text_of(tree))
  for relative, born in tree.years().born {
    if born > tree.year { continue }
    at = person_called(realm, tree.people[relative].name)
    expect trace_person(realm, at, tree.year) == "{expected_lines(tree, relative).join("\n")}\n"
  }
}

test "a trace gives every quarter's whole line, and every mark" (seed: u64) {
  expect_traces_of(dynasty(seed, 40))
}

test "a trace gives any year's arms, and the earlier arms of the living and the dead" (seed: u64) {
  set_time_limit(120s)
  tree = dated_dynasty(seed, 25)
  expect_traces_of(each(in_some_year(tree, seed), tree.in_year(10_000)))
}

test "nothing later changes a trace, and the trace of the dead never changes" (seed: u64) {
  tree = in_some_year(dated_dynasty(seed, 25), seed)
  whole = family_file.parse(text_of(tree))
  so_far = family_file.parse(text_so_far(tree))
  for at, person in so_far.people {
    same = person_called(whole, person.name)
    text = trace_person(whole, same, tree.year)
    expect text == trace_person(so_far, at, tree.year)
    if person.life.died is not none { expect text == trace_person(whole, same, years.afterward) }
  }
}
