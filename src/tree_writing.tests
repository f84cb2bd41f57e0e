// Writes a Tree as a family file, for the tests of several modules.
import random
import ./tree_model { Couple, Relative, Tree }

fn person_line(person: Relative) -> Text {
  keywords = if person.parents is none { ["man", "woman"] } else { ["son", "daughter"] }
  var details = List<Text>()
  if person.house is some(house) { details.push("house H{house}") }
  if person.is_woman and person.stated_heiress is some(is_heiress) {
    details.push(if is_heiress { "heiress" } else { "not heiress" })
  }

  if person.born is some(year) { details.push("born {year}") }
  if person.died is some(year) { details.push("died {year}") }

  start = "{keywords[if person.is_woman { 1 } else { 0 }]} {person.name}"
  if details.is_empty() { start } else { "{start}: {details.join(", ")}" }
}

fn house_lines(tree: Tree) -> List<Text> {
  List.filled_by(tree.blazons.size, house => "house H{house}: {tree.blazons[house]}")
}

fn succession_lines(tree: Tree) -> List<Text> {
  if tree.is_sons_first { ["succession sons first"] } else { [] }
}

fn outsider_lines(tree: Tree) -> List<Text> {
  tree.people.filter(person => person.parents is none).map(person => person_line(person))
}

fn marriage_line(tree: Tree, couple: Couple) -> Text {
  detail = if couple.married is some(year) { ": married {year}" } else { "" }
  "marriage {tree.people[couple.first].name} + {tree.people[couple.second].name}{detail}"
}

fn marriage_lines(tree: Tree) -> List<Text> {
  tree.couples.flat_map(
    couple => [marriage_line(tree, couple)]
      + couple.children.map(child => person_line(tree.people[child]))
  )
}

pub fn text_of(tree: Tree) -> Text {
  lines = house_lines(tree) + succession_lines(tree) + outsider_lines(tree) + marriage_lines(tree)
  lines.join("\n")
}

// The same tree, with its houses and outsiders anywhere among the marriages and children.
pub fn scattered_text(tree: Tree, seed: u64) -> Text {
  var rng = random.new(seed), lines = marriage_lines(tree)
  for line in house_lines(tree) + succession_lines(tree) + outsider_lines(tree) {
    lines.insert(rng.below(lines.size + 1), line)
  }

  lines.join("\n")
}

fn outline_of(tree: Tree, at: Size, indent: Str, edit written: Set<Size>) -> List<Text> {
  if not written.add(at) { return [] }
  var lines: List<Text> = [indent + marriage_line(tree, tree.couples[at])]
  for child in tree.couples[at].children {
    lines.push("{indent}  {person_line(tree.people[child])}")
    for index, couple in tree.couples {
      if couple.has(child) {
        lines.append(outline_of(tree, index, "{indent}    ", edit written))
      }
    }
  }

  lines
}

// The same tree, with children indented under their parents' marriage, and their own marriages
// indented under them.
pub fn outline_text(tree: Tree) -> Text {
  var lines = house_lines(tree) + outsider_lines(tree), written = Set<Size>()
  for at in 0..tree.couples.size { lines.append(outline_of(tree, at, "", edit written)) }
  lines.join("\n")
}

// Returns the file as it would have been written in the tree's year, with nothing that comes later.
pub fn text_so_far(tree: Tree) -> Text {
  years = tree.years()
  var so_far = copy tree
  for edit person in so_far.people {
    if person.died is some(died) and died >= tree.year { person.died = none }
  }

  for edit couple in so_far.couples {
    couple.children.retain(child => years.born[child] <= tree.year)
  }

  so_far.couples = List
    .filled_by(tree.couples.size, at => at)
    .filter(at => years.married[at] <= tree.year)
    .map(at => so_far.couples[at])
  outsiders =
    tree.everyone().filter(at => tree.people[at].parents is none and years.born[at] <= tree.year)
  (
    house_lines(so_far)
      + succession_lines(so_far)
      + outsiders.map(at => person_line(so_far.people[at]))
      + marriage_lines(so_far)
  ).join("\n")
}
