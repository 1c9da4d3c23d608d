// Lots, blends and deliveries are dated by the factory's calendar.
import calls
import time
import tzdata
import ../share/years { year_problem }

pub fn today(now: Moment) -> time.Date {
  tzdata.load("Europe/Zurich")?.to_local(now).date else panic("the zone is built in")
}

// This is for a date that's being entered. One that's already saved may be earlier, and stays.
pub fn check_new(date: time.Date, now: Moment) {
  if year_problem(date) is some(problem) { fail calls.invalid(problem) }
  if date > today(now) {
    fail calls.invalid("That date is still in the future in Zurich.")
  }
}

// Zurich's day begins an hour before UTC's in winter.
expect "{today(time.parse("2027-01-08T23:30:00Z") else never)}" == "2027-01-09"
