// Works out the years of birth and marriage that the family file leaves out.
part of family_file

// These are in the order of the file.
data Dates { births: List<Date>, weddings: List<Date> }

fn date_of(written: Year?, earliest: Year) -> Date {
  Date { year: written else earliest, is_written: written is not none }
}

fn wedding_date(written: Year?, marriage: Spouses, births: [Date]) -> Date {
  date_of(written, max(births[marriage.dexter].year, births[marriage.sinister].year))
}

// Deaths only set latest years, so they play no part in this.
fn Draft.earliest_dates(self, marriages: [Spouses], generations: [Int]) -> Dates {
  var births = @people.map(person => date_of(person.born, 1))
  var latest_births: List<Year> = List.filled(marriages.size, 1)

  // This reaches parents before their children, and a marriage's children as they're listed.
  for at in by_generation(generations) {
    :of_marriage(marriage) = @people[at].descent else continue
    wedding = wedding_date(@marriages[marriage].married, marriages[marriage], births)
    births[at] = date_of(@people[at].born, max(wedding.year, latest_births[marriage]))
    latest_births[marriage] = births[at].year
  }

  weddings = List.filled_by(marriages.size, at => {
    wedding_date(@marriages[at].married, marriages[at], births)
  })

  Dates { births, weddings }
}
