// Works out the years of birth and marriage that the family file leaves out, and refuses years
// that are impossible or out of order.
part of family_file

// These are in the order of the file. A wedding is the date on which a marriage begins.
data Dates { births: List<Date>, weddings: List<Date> }

fn date_of(written: Year?, earliest: Year) -> Date {
  Date { year: written else earliest, is_written: written is not none }
}

spec fn is_as_written(date: Date, written: Year?) -> Bool {
  if written is some(year) { date.is_written and date.year == year } else { not date.is_written }
}

fn wedding_date(written: Year?, couple: Couple, births: [Date]) -> Date {
  date_of(written, max(births[couple.dexter].year, births[couple.sinister].year))
}

// Deaths only set latest years, so they play no part in this.
fn Draft.earliest_dates(self, couples: [Couple], generations: [Int]) -> Dates {
  claim result.births.size == @people.size and result.weddings.size == couples.size
  claim every at, born in result.births { is_as_written(born, @people[at].born) }
  claim every at, wedding in result.weddings { is_as_written(wedding, @marriage_lines[at].married) }

  var births = @people.map(person => date_of(person.born, 1))
  var latest_births: List<Year> = List.filled(couples.size, 1)

  // This reaches parents before their children, and a marriage's children as they're listed.
  for at in by_generation(generations) {
    :of_marriage(marriage) = @people[at].descent else continue
    wedding = wedding_date(@marriage_lines[marriage].married, couples[marriage], births)
    births[at] = date_of(@people[at].born, max(wedding.year, latest_births[marriage]))
    latest_births[marriage] = births[at].year
  }

  weddings = List.filled_by(couples.size, at => {
    wedding_date(@marriage_lines[at].married, couples[at], births)
  })

  Dates { births, weddings }
}

// Both spouses are alive at the wedding.
spec fn Draft.is_wedding_possible(self, couple: Couple, year: Int, births: [Date]) -> Bool {
  every spouse in [couple.dexter, couple.sinister] {
    spouse < births.size == @people.size
      and births[spouse].year <= year
      and if @people[spouse].died is some(died) { year <= died }
  }
}

// Nobody dies before their birth. A child comes after the wedding and any elder sibling, in the
// mother's lifetime, and at most a year after the father's.
spec fn Draft.is_life_possible(self, at: Int, couples: [Couple], dates: Dates) -> Bool {
  if not 0 <= at < @people.size == dates.births.size { return false }
  born = dates.births[at].year
  if @people[at].died is some(died) and died < born { return false }
  :of_marriage(marriage) = @people[at].descent else return true
  if not marriage < couples.size == dates.weddings.size { return false }
  (father, mother) = (couples[marriage].dexter, couples[marriage].sinister)
  dates.weddings[marriage].year <= born
    and father < @people.size
    and mother < @people.size
    and (if @people[father].died is some(died) { born <= died + 1 })
    and (if @people[mother].died is some(died) { born <= died })
    and every elder in 0..at {
      if @people[elder].descent == :of_marriage(marriage) { dates.births[elder].year <= born }
    }
}

fn in_words(date: Date) -> Text {
  "in {date.year}{if date.is_written { "" } else { " at the earliest" }}"
}

fn Draft.check_wedding(self, line: Int, spouse: Size, born: Date, wedding: Date) {
  start = "{@people[spouse].name} would marry {in_words(wedding)}"
  if wedding.year < born.year {
    fail Mistake { line, message: "{start}, but is born {in_words(born)}" }
  }

  if @people[spouse].died is some(died) and died < wedding.year {
    fail Mistake { line, message: "{start}, but dies in {died}" }
  }
}

fn Draft.check_weddings(self, couples: [Couple], dates: Dates) {
  require couples.size == dates.weddings.size and dates.births.size == @people.size
  claim succeeds == every at, couple in couples {
    @is_wedding_possible(couple, dates.weddings[at].year, dates.births)
  }

  for at, couple in couples {
    line = @marriage_lines[at].line
    @check_wedding(line, couple.dexter, dates.births[couple.dexter], dates.weddings[at])
    @check_wedding(line, couple.sinister, dates.births[couple.sinister], dates.weddings[at])
  }
}

fn PersonLine.impossible_birth(self, born: Date, reason: Str) -> Mistake {
  Mistake { line: @line, message: "{@name} would be born {in_words(born)}, {reason}" }
}

fn Draft.check_lives(self, couples: [Couple], dates: Dates) {
  require couples.size == dates.weddings.size and dates.births.size == @people.size
  claim succeeds == every at in 0..@people.size { @is_life_possible(at, couples, dates) }

  var youngest: List<Size?> = List.filled(couples.size, none)
  for at, person in @people {
    invariant every marriage, child in youngest {
      if child is some(last) {
        last < at and @people[last].descent == :of_marriage(marriage)
      }
    }

    invariant every elder in 0..at {
      if @people[elder].descent is :of_marriage(marriage) {
        marriage < youngest.size
          and youngest[marriage] is some(last)
          and dates.births[elder].year <= dates.births[last].year
      }
    }

    born = dates.births[at]
    if person.died is some(died) and died < born.year {
      fail person.impossible_birth(born, "but dies in {died}")
    }

    :of_marriage(marriage) = person.descent else continue
    wedding = dates.weddings[marriage]
    if born.year < wedding.year {
      fail person.impossible_birth(born, "but the parents marry {in_words(wedding)}")
    }

    if youngest[marriage] is some(elder) and born.year < dates.births[elder].year {
      reason =
        "but is listed after {@people[elder].name}, who is born {in_words(dates.births[elder])}"
      fail person.impossible_birth(born, reason)
    }

    father = @people[couples[marriage].dexter]
    if father.died is some(died) and born.year > died + 1 {
      fail person.impossible_birth(born, "more than a year after {father.name} dies in {died}")
    }

    mother = @people[couples[marriage].sinister]
    if mother.died is some(died) and born.year > died {
      fail person.impossible_birth(born, "after {mother.name} dies in {died}")
    }

    youngest[marriage] = at
  }
}

spec fn Couple.has(self, person: Int) -> Bool { @dexter == person or @sinister == person }

// Marriages with no written year aren't compared.
spec fn Draft.is_in_order(self, couples: [Couple], above: Int, below: Int) -> Bool {
  if not 0 <= above < below < couples.size == @marriage_lines.size { return false }
  first = @marriage_lines[above].married else return true
  second = @marriage_lines[below].married else return true
  couple = couples[below]
  first <= second or not (couples[above].has(couple.dexter) or couples[above].has(couple.sinister))
}

// A marriage that has a written year, by its position in the file.
data DatedMarriage { at: Size, year: Year }

fn Draft.check_remarriage(self, spouse: Size, previous: DatedMarriage?, marriage: DatedMarriage) {
  if previous is some(above) and marriage.year < above.year {
    start = "{@people[spouse].name}'s marriage of {marriage.year}"
    fail Mistake {
      line: @marriage_lines[marriage.at].line,
      message: "{start} has to come above the marriage of {above.year}, on line {@marriage_lines[above.at].line}",
    }
  }
}

fn Draft.check_marriage_order(self, couples: [Couple]) {
  require couples.size == @marriage_lines.size
  claim succeeds == every below in 0..couples.size {
    every above in 0..below { @is_in_order(couples, above, below) }
  }

  var latest: List<DatedMarriage?> = List.filled(@people.size, none)
  for at, couple in couples {
    invariant every spouse, marriage in latest {
      if marriage is some(last) {
        last.at < at
          and couples[last.at].has(spouse)
          and @marriage_lines[last.at].married == last.year
      }
    }

    invariant every above in 0..at {
      if @marriage_lines[above].married is some(year) {
        every spouse in [couples[above].dexter, couples[above].sinister] {
          spouse < latest.size and latest[spouse] is some(last) and year <= last.year
        }
      }
    }

    marriage = DatedMarriage { at, year: @marriage_lines[at].married else continue }
    @check_remarriage(couple.dexter, latest[couple.dexter], marriage)
    @check_remarriage(couple.sinister, latest[couple.sinister], marriage)
    latest[couple.dexter] = marriage
    latest[couple.sinister] = marriage
  }
}

// The years are those that the file gives, and those that were filled in are possible too.
spec fn Draft.is_dated_by(self, couples: [Couple], dates: Dates) -> Bool {
  dates.births.size == @people.size
    and dates.weddings.size == couples.size == @marriage_lines.size
    and (every at, born in dates.births {
      is_as_written(born, @people[at].born) and @is_life_possible(at, couples, dates)
    })
    and every at, wedding in dates.weddings {
      is_as_written(wedding, @marriage_lines[at].married)
        and @is_wedding_possible(couples[at], wedding.year, dates.births)
    }
}

// The order of the checks decides which of several mistakes is reported.
fn Draft.link_dates(self, couples: [Couple], generations: [Int]) -> Dates {
  require couples.size == @marriage_lines.size
  claim if succeeds { @is_dated_by(couples, result) }
  claim if succeeds {
    every below in 0..couples.size {
      every above in 0..below { @is_in_order(couples, above, below) }
    }
  }

  dates = @earliest_dates(couples, generations)
  @check_weddings(couples, dates)
  @check_lives(couples, dates)
  @check_marriage_order(couples)
  dates
}
