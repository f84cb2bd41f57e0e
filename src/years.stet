// The years of the story, and when people are born, marry and die.
pub type Year = Int where 1 <= it <= 9999

// A year that the file doesn't give is the earliest that it could be.
pub data Date { year: Year, is_written: Bool }

pub data Life { born: Date, died: Year? }

// Everything in the file is past by then.
pub const afterward = 10_000

pub fn Life.is_living(self, year: Int) -> Bool {
  @born.year <= year and @death_before(year) is none
}

// Someone is still living in the year of their death.
pub fn Life.death_before(self, year: Int) -> Year? {
  died = try @died
  if died < year { died } else { none }
}
