// The years of the story, and when people are born, marry and die.
pub type Year = Int where 1 <= it <= 9999

// A year that the file doesn't give is the earliest that it could be.
pub data Date { year: Year, is_written: Bool }

pub data Life { born: Date, died: Year? }
