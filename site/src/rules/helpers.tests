import time { Date }
import ./grant_dates { GrantDates, Term }
import ./period { Period }
import ./read_period { read_period }

pub fn months(text: Str) -> Period { read_period(text) else panic("that's a period") }

pub fn term(start: Str, end: Str) -> Term { Term { start: day(start), end: day(end) } }

pub fn day(text: Str) -> Date { Date.parse(text) else panic("that's a date") }

// Gives each of these grants all of 2026 and 2027.
pub fn running(grants: Str) -> GrantDates {
  var dates = GrantDates()
  for grant in grants.words() { dates.set(grant, term("2026-01-01", "2027-12-31")) }
  dates
}
