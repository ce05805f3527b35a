import json { Json }
import time { Date, YearMonth }
import ./names { grant_key }
import ./period { Period }

// A grant's first and last days.
pub data Term { start: Date, end: Date } where start <= end

pub fn Term.misses(self, month: YearMonth) -> Bool {
  month.last_day() < @start or @end < month.first_day()
}

pub type GrantDates { terms: Map<Text, Term> }
pub GrantDates is Json

pub fn GrantDates.new() -> GrantDates { GrantDates { terms: Map() } }

pub fn GrantDates.term(self, grant: Str) -> Term? { @terms.get(grant_key(grant)) }

pub fn GrantDates.set(edit self, grant: Str, term: Term) {
  // The dates hold under every spelling of the grant's name, and for no other grant.
  claim every other: Text {
    @term(other)
      == if grant_key(other) == grant_key(grant) { some(term) } else { (old self).term(other) }
  }

  @terms[grant_key(grant)] = term
}

pub fn GrantDates.forget(edit self, grant: Str) {
  claim every other: Text {
    @term(other) == if grant_key(other) == grant_key(grant) { none } else { (old self).term(other) }
  }

  _ = @terms.swap_remove(grant_key(grant))
}

// Whether salary for these months may be moved onto the grant. A share is for a whole month, so a
// grant that starts or ends partway through one can't take it.
pub fn GrantDates.allows(self, grant: Str, period: Period) -> Bool {
  claim if result { @term(grant) is not none }
  claim if result and @term(grant) is some(term) {
    every day: Date {
      if period.has(day.year_month()) { term.start <= day and day <= term.end }
    }
  }

  // Nor is a month refused if its first and last days are within the dates.
  claim if @term(grant) is some(term)
      and term.start <= period.first.first_day()
      and period.last.last_day() <= term.end {
    result
  }

  term = @term(grant) else return false
  term.start <= period.first.first_day() and period.last.last_day() <= term.end
}

pub proof fn a_period_is_allowed_if_its_months_are(dates: GrantDates, grant: Text, period: Period) {
  claim dates.allows(grant, period) == every month: YearMonth {
    if period.has(month) { dates.allows(grant, Period.only(month)) }
  }
}
