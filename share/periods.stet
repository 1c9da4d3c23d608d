// A statement covers a first and a last day, both included.
import time

pub fn period_problem(first: time.Date, last: time.Date) -> Str? {
  if last < first { "The last day can't be before the first." } else { none }
}
