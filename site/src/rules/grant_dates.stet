import json { Json }
import time { Date, YearMonth }
import ./names { grant_key }
import ./period { Period }

// A grant's first and last days.
pub data Term { start: Date, end: Date } where start <= end

pub fn Term.misses(self, month: YearMonth) -> Bool {
  month.last_day() < @start or @end < month.first_day()
}

// What's entered under Grant dates: each name's dates, and which names are department funds.
pub type GrantDates { terms: Map<Text, Term>, funds: Set<Text> = Set() }
pub GrantDates is Json

pub fn GrantDates.new() -> GrantDates { GrantDates { terms: Map() } }

pub fn GrantDates.term(self, grant: Str) -> Term? { @terms.get(grant_key(grant)) }

pub fn GrantDates.set(edit self, grant: Str, term: Term) {
  // The dates hold under every spelling of the grant's name, and for no other grant.
  claim every other: Text {
    @term(other)
      == if grant_key(other) == grant_key(grant) { some(term) } else { (old self).term(other) }
  }

  claim every other: Text { @is_fund(other) == (old self).is_fund(other) }

  @terms[grant_key(grant)] = term
}

pub fn GrantDates.forget(edit self, grant: Str) {
  claim every other: Text {
    @term(other) == if grant_key(other) == grant_key(grant) { none } else { (old self).term(other) }
  }

  claim every other: Text { @is_fund(other) == (old self).is_fund(other) }

  _ = @terms.swap_remove(grant_key(grant))
}

pub fn GrantDates.is_fund(self, name: Str) -> Bool { @funds.has(grant_key(name)) }

pub fn GrantDates.set_fund(edit self, name: Str, is_fund: Bool) {
  // The mark holds under every spelling of the name, and for no other. Dates stay as they are.
  claim every other: Text {
    @is_fund(other)
      == if grant_key(other) == grant_key(name) { is_fund } else { (old self).is_fund(other) }
  }

  claim every other: Text { @term(other) == (old self).term(other) }

  if is_fund { _ = @funds.add(grant_key(name)) } else { _ = @funds.swap_remove(grant_key(name)) }
}

// Whether salary for these months may be moved onto the grant. A share is for a whole month, so a
// grant that starts or ends partway through one can't take it. Only a fund needs no dates.
pub fn GrantDates.allows(self, grant: Str, period: Period) -> Bool {
  claim if @term(grant) is none { result == @is_fund(grant) }
  claim if result and @term(grant) is some(term) {
    every day: Date {
      if period.has(day.year_month()) { term.start <= day and day <= term.end }
    }
  }

  // Nor is a month refused if its first and last days are within the dates.
  claim if @term(grant) is some(term)
      and term.start <= period.first.first_day()
      and period.last.last_day() <= term.end {
    result
  }

  term = @term(grant) else return @is_fund(grant)
  term.start <= period.first.first_day() and period.last.last_day() <= term.end
}

// Whether it has dates, and no day of the month is within them.
pub spec fn is_outside(dates: GrantDates, grant: Text, month: YearMonth) -> Bool {
  dates.term(grant) is some(term)
    and (month.last_day() < term.start or term.end < month.first_day())
}

pub proof fn a_period_is_allowed_if_its_months_are(dates: GrantDates, grant: Text, period: Period) {
  claim dates.allows(grant, period) == every month: YearMonth {
    if period.has(month) { dates.allows(grant, Period.only(month)) }
  }
}
