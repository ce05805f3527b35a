// Lists the grants that the pasted rows name, with what their dates allow.
import fields { Fields }
import time { Date, YearMonth }
import ./align { is_compared }
import ./grant_dates { GrantDates, Term }
import ./period { Period }
import ./review { Review }

// `stopped` counts the corrections that the grant's dates, or the lack of them, stop.
pub data Grant {
  name: Text,
  is_fund: Bool,
  start: Date?,
  end: Date?,
  open_months: Text,
  stopped: Int,
}

pub Grant is Fields

pub fn grants_in(review: Review, dates: GrantDates) -> List<Grant> {
  stopped = review.statements.values().flat_map(statement => statement.stopped)
  names = Set.of(review.rows.filter_map(row => row.line.entry()?.grant))
  names.keys().map(name => Grant {
    name,
    is_fund: dates.is_fund(name),
    start: dates.term(name)?.start,
    end: dates.term(name)?.end,
    open_months: open_months(name, review.period, dates)?.label() else "None",
    stopped: stopped.count(correction => correction.shift.to == name),
  })
}

fn open_months(grant: Str, compared: Period?, dates: GrantDates) -> Period? {
  claim every month: YearMonth {
    (result is some(open) and open.has(month))
      == (is_compared(compared, month) and dates.allows(grant, Period.only(month)))
  }

  Term { start, end } = dates.term(grant)
    else return if dates.is_fund(grant) { compared } else { none }
  var first = start.year_month(), last = end.year_month()
  if start > first.first_day() { first = try first.plus_months(1) }
  if end < last.last_day() { last = try last.plus_months(-1) }
  if first <= last { compared?.overlap(Period { first, last }) } else { none }
}
