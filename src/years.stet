// The years of the story, and when people are born, marry and die.
pub type Year = Int where 1 <= it <= 9999

// A year that the file doesn't give is the earliest that it could be.
pub data Date { year: Year, is_written: Bool }

pub data Life { born: Date, died: Year? }

// This stands in when no year is asked for. Everything in the file is past by then.
pub const afterward = 10_000

pub fn Date.has_come(self, year: Int) -> Bool { @year <= year }

pub fn Life.is_living(self, year: Int) -> Bool {
  @born.has_come(year) and @death_before(year) is none
}

// Someone is still living in the year of their death.
pub fn Life.death_before(self, year: Int) -> Year? {
  died = try @died
  if died < year { died } else { none }
}

// The living have the arms of the year that's asked for, and the dead those of the year they died.
pub fn Life.year_of_arms(self, asked: Int) -> Int {
  claim result == if @died is some(died) { min(died, asked) } else { asked }

  @death_before(asked) else asked
}
