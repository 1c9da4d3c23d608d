// A year that's typed as 27 is a slip, and nothing here is as old as the last century.
import time

// Says what's wrong with a date that's being entered. One that's already saved may stay.
pub fn year_problem(date: time.Date) -> Str? {
  if date.year < 2000 { "Enter the year in four digits. It can't be before 2000." } else { none }
}
