// Works out the years of birth and marriage that the family file leaves out, and refuses years
// that are impossible or out of order.
part of family_file

// These are in the order of the file.
data Dates { births: List<Date>, weddings: List<Date> }

fn date_of(written: Year?, earliest: Year) -> Date {
  Date { year: written else earliest, is_written: written is not none }
}

spec fn is_as_written(date: Date, written: Year?) -> Bool {
  if written is some(year) { date.is_written and date.year == year } else { not date.is_written }
}

fn wedding_date(written: Year?, marriage: Spouses, births: [Date]) -> Date {
  date_of(written, max(births[marriage.dexter].year, births[marriage.sinister].year))
}

// Deaths only set latest years, so they play no part in this.
fn Draft.earliest_dates(self, marriages: [Spouses], generations: [Int]) -> Dates {
  claim result.births.size == @people.size and result.weddings.size == marriages.size
  claim every at, born in result.births { is_as_written(born, @people[at].born) }
  claim every at, wedding in result.weddings { is_as_written(wedding, @marriages[at].married) }

  var births = @people.map(person => date_of(person.born, 1))
  var latest_births: List<Year> = List.filled(marriages.size, 1)

  // This reaches parents before their children, and a marriage's children as they're listed.
  for at in by_generation(generations) {
    :of_marriage(marriage) = @people[at].descent else continue
    wedding = wedding_date(@marriages[marriage].married, marriages[marriage], births)
    births[at] = date_of(@people[at].born, max(wedding.year, latest_births[marriage]))
    latest_births[marriage] = births[at].year
  }

  weddings = List.filled_by(marriages.size, at => {
    wedding_date(@marriages[at].married, marriages[at], births)
  })

  Dates { births, weddings }
}

// Both spouses are alive at the wedding.
spec fn Draft.is_wedding_possible(self, couple: Spouses, year: Int, births: [Date]) -> Bool {
  every spouse in [couple.dexter, couple.sinister] {
    spouse < births.size == @people.size
      and births[spouse].year <= year
      and if @people[spouse].died is some(died) { year <= died }
  }
}

// Nobody dies before their birth. A child comes after the wedding and any elder sibling, in the
// mother's lifetime, and at most a year after the father's.
spec fn Draft.is_life_possible(self, at: Int, marriages: [Spouses], dates: Dates) -> Bool {
  if not 0 <= at < @people.size == dates.births.size { return false }
  born = dates.births[at].year
  if @people[at].died is some(died) and died < born { return false }
  :of_marriage(marriage) = @people[at].descent else return true
  if not marriage < marriages.size == dates.weddings.size { return false }
  (father, mother) = (marriages[marriage].dexter, marriages[marriage].sinister)
  dates.weddings[marriage].year <= born
    and father < @people.size
    and mother < @people.size
    and (if @people[father].died is some(died) { born <= died + 1 })
    and (if @people[mother].died is some(died) { born <= died })
    and every elder in 0..at {
      if @people[elder].descent == :of_marriage(marriage) { dates.births[elder].year <= born }
    }
}

fn in_words(date: Date) -> Text {
  "in {date.year}{if date.is_written { "" } else { " at the earliest" }}"
}

fn Draft.check_wedding(self, line: Int, spouse: Size, born: Date, wedding: Date) {
  start = "{@people[spouse].name} would marry {in_words(wedding)}"
  if wedding.year < born.year {
    fail Mistake { line, message: "{start}, but is born {in_words(born)}" }
  }

  if @people[spouse].died is some(died) and died < wedding.year {
    fail Mistake { line, message: "{start}, but dies in {died}" }
  }
}

fn Draft.check_weddings(self, marriages: [Spouses], dates: Dates) {
  require marriages.size == dates.weddings.size and dates.births.size == @people.size
  claim succeeds == every at, couple in marriages {
    @is_wedding_possible(couple, dates.weddings[at].year, dates.births)
  }

  for at, couple in marriages {
    line = @marriages[at].line
    @check_wedding(line, couple.dexter, dates.births[couple.dexter], dates.weddings[at])
    @check_wedding(line, couple.sinister, dates.births[couple.sinister], dates.weddings[at])
  }
}

fn PersonLine.impossible_birth(self, born: Date, reason: Str) -> Mistake {
  Mistake { line: @line, message: "{@name} would be born {in_words(born)}, {reason}" }
}

fn Draft.check_lives(self, marriages: [Spouses], dates: Dates) {
  require marriages.size == dates.weddings.size and dates.births.size == @people.size
  claim succeeds == every at in 0..@people.size { @is_life_possible(at, marriages, dates) }

  var youngest: List<Size?> = List.filled(marriages.size, none)
  for at, person in @people {
    invariant every marriage, child in youngest {
      if child is some(last) {
        last < at and @people[last].descent == :of_marriage(marriage)
      }
    }

    invariant every elder in 0..at {
      if @people[elder].descent is :of_marriage(marriage) {
        marriage < youngest.size
          and youngest[marriage] is some(last)
          and dates.births[elder].year <= dates.births[last].year
      }
    }

    born = dates.births[at]
    if person.died is some(died) and died < born.year {
      fail person.impossible_birth(born, "but dies in {died}")
    }

    :of_marriage(marriage) = person.descent else continue
    wedding = dates.weddings[marriage]
    if born.year < wedding.year {
      fail person.impossible_birth(born, "but the parents marry {in_words(wedding)}")
    }

    if youngest[marriage] is some(elder) and born.year < dates.births[elder].year {
      reason =
        "but is listed after {@people[elder].name}, who is born {in_words(dates.births[elder])}"
      fail person.impossible_birth(born, reason)
    }

    father = @people[marriages[marriage].dexter]
    if father.died is some(died) and born.year > died + 1 {
      fail person.impossible_birth(born, "more than a year after {father.name} dies in {died}")
    }

    mother = @people[marriages[marriage].sinister]
    if mother.died is some(died) and born.year > died {
      fail person.impossible_birth(born, "after {mother.name} dies in {died}")
    }

    youngest[marriage] = at
  }
}

spec fn Spouses.has(self, person: Int) -> Bool { @dexter == person or @sinister == person }

// Marriages with no written year aren't compared.
spec fn Draft.is_in_order(self, marriages: [Spouses], above: Int, below: Int) -> Bool {
  if not 0 <= above < below < marriages.size == @marriages.size { return false }
  first = @marriages[above].married else return true
  second = @marriages[below].married else return true
  couple = marriages[below]
  first <= second
    or not (marriages[above].has(couple.dexter) or marriages[above].has(couple.sinister))
}

// A marriage that has a written year, by its position in the file.
data Wedding { at: Size, year: Year }

fn Draft.check_remarriage(self, spouse: Size, previous: Wedding?, wedding: Wedding) {
  if previous is some(above) and wedding.year < above.year {
    start = "{@people[spouse].name}'s marriage of {wedding.year}"
    fail Mistake {
      line: @marriages[wedding.at].line,
      message: "{start} has to come above the marriage of {above.year}, on line {@marriages[above.at].line}",
    }
  }
}

fn Draft.check_marriage_order(self, marriages: [Spouses]) {
  require marriages.size == @marriages.size
  claim succeeds == every below in 0..marriages.size {
    every above in 0..below { @is_in_order(marriages, above, below) }
  }

  var latest: List<Wedding?> = List.filled(@people.size, none)
  for at, couple in marriages {
    invariant every spouse, wedding in latest {
      if wedding is some(last) {
        last.at < at and marriages[last.at].has(spouse) and @marriages[last.at].married == last.year
      }
    }

    invariant every above in 0..at {
      if @marriages[above].married is some(year) {
        every spouse in [marriages[above].dexter, marriages[above].sinister] {
          spouse < latest.size and latest[spouse] is some(last) and year <= last.year
        }
      }
    }

    wedding = Wedding { at, year: @marriages[at].married else continue }
    @check_remarriage(couple.dexter, latest[couple.dexter], wedding)
    @check_remarriage(couple.sinister, latest[couple.sinister], wedding)
    latest[couple.dexter] = wedding
    latest[couple.sinister] = wedding
  }
}

// The years are those that the file gives, and those that were filled in are possible too.
spec fn Draft.is_dated_by(self, marriages: [Spouses], dates: Dates) -> Bool {
  dates.births.size == @people.size
    and dates.weddings.size == marriages.size == @marriages.size
    and (every at, born in dates.births {
      is_as_written(born, @people[at].born) and @is_life_possible(at, marriages, dates)
    })
    and every at, wedding in dates.weddings {
      is_as_written(wedding, @marriages[at].married)
        and @is_wedding_possible(marriages[at], wedding.year, dates.births)
    }
}

fn Draft.link_dates(self, marriages: [Spouses], generations: [Int]) -> Dates {
  require marriages.size == @marriages.size
  claim if succeeds { @is_dated_by(marriages, result) }

  dates = @earliest_dates(marriages, generations)
  @check_weddings(marriages, dates)
  @check_lives(marriages, dates)
  dates
}
