// Lots, blends and deliveries are dated by the factory's calendar.
import calls
import time
import tzdata
import ../share/years { year_problem }

pub fn today(now: Moment) -> time.Date {
  tzdata.load("Europe/Zurich")?.to_local(now).date else panic("the zone is built in")
}

// Returns the first and the last day of the calendar year.
pub fn this_year(now: Moment) -> (time.Date, time.Date) {
  year = today(now).year
  (time.Date { year, month: 1, day: 1 }, time.Date { year, month: 12, day: 31 })
}

// This is for a date that's being entered. One that's already saved may be earlier, and stays.
pub fn check_new(date: time.Date, now: Moment) {
  if year_problem(date) is some(problem) { fail calls.invalid(problem) }
  if date > today(now) {
    fail calls.invalid("That date is still in the future in Zurich.")
  }
}

// Zurich's day begins an hour before UTC's in winter.
expect "{today(time.parse("2027-01-08T23:30:00Z") else never)}" == "2027-01-09"
expect "{this_year(time.parse("2026-12-31T22:59:59Z") else never).1}" == "2026-12-31"
expect "{this_year(time.parse("2026-12-31T23:00:00Z") else never).0}" == "2027-01-01"
