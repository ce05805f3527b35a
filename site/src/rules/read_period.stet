// Reads months as people and spreadsheets write them.
import time { Date, YearMonth }
import unicode
import ./period { Period, month_names }

// The bare hyphen is last, since it also comes inside a month such as 2026-10.
const range_marks: List<Text> = [" to ", " through ", "–", "—", " - ", "-"]

// Reads one month, or a range such as "Oct–Dec 2026" or "2026-10 to 2027-03".
pub fn read_period(written: Str) -> Period? {
  text = unicode.words(written).join(" ").lower_ascii()
  if read_month(text) is some(month) { return Period.only(month) }

  for mark in range_marks {
    (start, some(end)) = text.cut_text(mark) else continue
    return read_range(start.trim(), end.trim())
  }

  none
}

fn read_range(start: Str, end: Str) -> Period? {
  last = try read_month(end)
  first = try read_month(if month_number(start) is none { start } else { "{start} {last.year}" })
  if first <= last { Period { first, last } } else { none }
}

// A whole date stands for its month. With slashes, the month comes first.
fn read_month(text: Str) -> YearMonth? {
  if text.words().list() is [name, year] { return month_of(year, month_number(name)) }

  match text.split('/').list() {
    [month, year] => return month_of(year, month.to_int())
    [month, day, year] => return month_of(year, month.to_int(), day: day)
    else => {}
  }

  match text.split('-').list() {
    [year, month, day] => month_of(year, month.to_int(), day: day)
    [year, month] if month_number(year) is none => month_of(year, month.to_int())
    [name, year] => month_of(if year.size == 2 { "20{year}" } else { year }, month_number(name))
    else => none
  }
}

fn month_of(year: Str, month: Int?, day: Str = "1") -> YearMonth? {
  if year.size != 4 { return none }
  Date.of(try year.to_int(), try month, try day.to_int())?.year_month()
}

// Three letters are enough to tell any two months apart.
fn month_number(name: Str) -> Int? {
  letters = name.strip_suffix(".") else name
  if letters.size < 3 { return none }
  1 + (try month_names.find_where(month => month.lower_ascii().starts_with(letters)))
}
