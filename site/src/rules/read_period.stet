// Reads months as people and spreadsheets write them.
import time { Date, YearMonth }
import unicode
import ./period { Period, month_names }

// The bare hyphen is last, since it also comes inside a month such as 2026-10.
const range_marks: List<Text> = [" to ", " through ", "–", "—", " - ", "-"]

// `has_part_month` says that it's a range that starts after a 1st, or ends before a month's last
// day.
pub data WrittenPeriod { period: Period, has_part_month: Bool = false }

data WrittenMonth { month: YearMonth, day: Date? }

// Reads one month, or a range such as "Oct–Dec 2026" or "2026-10 to 2027-03".
pub fn read_period(written: Str) -> WrittenPeriod? {
  text = unicode.words(written).join(" ").lower_ascii()
  if read_month(text) is some(only) { return WrittenPeriod { period: Period.only(only.month) } }

  for mark in range_marks {
    (start, some(end)) = text.cut_text(mark) else continue
    return read_range(start.trim(), end.trim())
  }

  none
}

fn read_range(start: Str, end: Str) -> WrittenPeriod? {
  last = try read_month(end)
  first =
    try read_month(if month_number(start) is none { start } else { "{start} {last.month.year}" })
  if first.month > last.month { return none }

  starts_late = first.day is some(day) and day != first.month.first_day()
  ends_early = last.day is some(day) and day != last.month.last_day()
  WrittenPeriod {
    period: Period { first: first.month, last: last.month },
    has_part_month: starts_late or ends_early,
  }
}

// A whole date stands for its month. With slashes, the month comes first.
fn read_month(text: Str) -> WrittenMonth? {
  if text.words().list() is [name, year] { return month_of(year, month_number(name)) }

  match text.split('/').list() {
    [month, year] => return month_of(year, month.to_int())
    [month, day, year] => return month_of(year, month.to_int(), day: day)
    else => {}
  }

  match text.split('-').list() {
    [year, month, day] => month_of(year, month.to_int(), day: day)
    [year, month] if month_number(year) is none => month_of(year, month.to_int())
    [name, year] => month_of(if year.size == 2 { "20{year}" } else { year }, month_number(name))
    else => none
  }
}

fn month_of(year: Str, month: Int?, day: Str? = none) -> WrittenMonth? {
  if year.size != 4 { return none }
  date = try Date.of(try year.to_int(), try month, try (day else "1").to_int())
  WrittenMonth { month: date.year_month(), day: if day is none { none } else { date } }
}

// Three letters are enough to tell any two months apart.
fn month_number(name: Str) -> Int? {
  letters = name.strip_suffix(".") else name
  if letters.size < 3 { return none }
  1 + (try month_names.find_where(month => month.lower_ascii().starts_with(letters)))
}
