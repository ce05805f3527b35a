import time { Date, YearMonth }

pub const month_names: List<Text> = [
  "January", "February", "March", "April", "May", "June", "July", "August", "September", "October",
  "November", "December",
]

// One month, or several in a row.
pub data Period { first: YearMonth, last: YearMonth } where first <= last

pub fn Period.only(month: YearMonth) -> Period { Period { first: month, last: month } }

pub fn Period.has(self, month: YearMonth) -> Bool { @first <= month and month <= @last }

pub fn Period.month_count(self) -> Int { @first.months_until(@last) + 1 }

pub fn Period.months(self) -> List<YearMonth> {
  claim every month: YearMonth { result.has(month) == @has(month) }
  claim every i, month in result { @first.months_until(month) == i }

  months = @first.through(@last)
  prove every month: YearMonth {
    if @has(month) { months.get(@first.months_until(month)) == month }
  }

  months
}

pub fn Period.overlap(self, other: Period) -> Period? {
  (first, last) = (max(@first, other.first), min(@last, other.last))
  if first <= last { Period { first, last } } else { none }
}

// As in "October 2026", "October to December 2026" or "December 2026 to January 2027".
pub fn Period.label(self) -> Text {
  if @first == @last { return month_label(@last) }
  start = if @first.year == @last.year { month_name(@first) } else { month_label(@first) }
  "{start} to {month_label(@last)}"
}

pub fn month_label(month: YearMonth) -> Text { "{month_name(month)} {month.year}" }

pub fn day_label(day: Date) -> Text { "{month_name(day.year_month())} {day.day}, {day.year}" }

fn month_name(month: YearMonth) -> Text { month_names[month.month - 1] }

// Whether there's a month between them.
pub spec fn are_apart(a: Period, b: Period) -> Bool {
  a.last.months_until(b.first) > 1 or b.last.months_until(a.first) > 1
}
