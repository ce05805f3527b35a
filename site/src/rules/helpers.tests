import time { Date }
import ./align { align }
import ./decisions { Decisions }
import ./grant_dates { GrantDates, Term }
import ./pasted { Side, read_list }
import ./period { Period }
import ./read_period { read_period }
import ./review { Review }

pub fn months(text: Str) -> Period { read_period(text)?.period else panic("that's a period") }

pub fn term(start: Str, end: Str) -> Term { Term { start: day(start), end: day(end) } }

pub fn day(text: Str) -> Date { Date.parse(text) else panic("that's a date") }

// Gives each of these grants all of 2026 and 2027.
pub fn running(grants: Str) -> GrantDates {
  var dates = GrantDates()
  for grant in grants.words() { dates.set(grant, term("2026-01-01", "2027-12-31")) }
  dates
}

pub fn untouched(promised: Str, charged: Str, dates: GrantDates) -> Review {
  Review(align(promised, charged), dates, Decisions())
}

pub fn all_accepted(promised: Str, charged: Str, dates: GrantDates) -> Review {
  var decisions = Decisions()
  for _, statement in untouched(promised, charged, dates).statements {
    for correction in statement.proposed { decisions.accept(correction) }
  }

  Review(align(promised, charged), dates, decisions)
}

// What each line is read as, or why it can't be.
pub fn readings(text: Str, side: Side = :charged) -> List<Text> {
  read_list(side, text).map(line => match line.reading {
    :blank => "blank"
    :heading => "heading"
    :entry(entry) => "{entry.person}|{entry.grant}|{entry.period.label()}|{entry.share}"
    :unreadable(fault) => fault.why
  })
}

// The reasons under a heading whose percent column is the other list's, or is neither's.
pub fn misplaced(heading: Str) -> Text {
  "Its percent column is headed “{heading}”, so the rows under that heading may belong in the other list."
}

pub fn unread(title: Str) -> Text {
  "Its percent would come from a column headed “{title}”, which this list doesn’t read. A heading needs Person, Grant, Month and Percent."
}
