// A child belongs to the last marriage above it. This refuses one whose indentation says otherwise.
part of family_file

// Where a line's words begin.
data Start { line: Int, indent: Int }

fn Start.new(line: Int, text: Str) -> Start {
  (spaces, _) = unicode.split_prefix_where(text, c => c.is_space())
  Start { line, indent: spaces.replace("\t", "    ").char_count() }
}

// A marriage's line, and those below it that its next child has to be in line with. `outsider` is
// the least indented `man` or `woman`.
data Household { marriage: Start, first_child: Start? = none, outsider: Start? = none }

fn Household.add_outsider(edit self, start: Start) {
  if @outsider is some(other) and other.indent < start.indent { return }
  @outsider = start
}

fn Household.misplaced(self, child: Start, reason: Str) -> Mistake {
  Mistake { line: child.line, message: "a child of the marriage on line {@marriage.line} {reason}" }
}

fn Household.add_child(edit self, child: Start) {
  if child.indent < @marriage.indent {
    fail @misplaced(child, "can't be indented less than that marriage")
  }

  first = @first_child else child
  if child.indent != first.indent {
    fail @misplaced(child, "has to be indented like its first child, on line {first.line}")
  }

  if @outsider is some(outsider) and child.indent > outsider.indent {
    fail @misplaced(child, "can't be indented under the man or woman on line {outsider.line}")
  }

  @first_child = first
}
