import time { Date }
import ./align { align }
import ./decisions { Decisions }
import ./grant_dates { GrantDates, Term }
import ./period { Period }
import ./read_period { read_period }
import ./review { Review }

pub fn months(text: Str) -> Period { read_period(text)?.period else panic("that's a period") }

pub fn term(start: Str, end: Str) -> Term { Term { start: day(start), end: day(end) } }

pub fn day(text: Str) -> Date { Date.parse(text) else panic("that's a date") }

// Gives each of these grants all of 2026 and 2027.
pub fn running(grants: Str) -> GrantDates {
  var dates = GrantDates()
  for grant in grants.words() { dates.set(grant, term("2026-01-01", "2027-12-31")) }
  dates
}

pub fn untouched(promised: Str, charged: Str, dates: GrantDates) -> Review {
  Review(align(promised, charged), dates, Decisions())
}

pub fn all_accepted(promised: Str, charged: Str, dates: GrantDates) -> Review {
  var decisions = Decisions()
  for _, statement in untouched(promised, charged, dates).statements {
    for correction in statement.proposed { decisions.accept(correction) }
  }

  Review(align(promised, charged), dates, decisions)
}
