import ./helpers { readings }

test "a CSV's empty row is blank" { expect readings(",,,") == ["blank"] }

test "empty cells make a blank line, however they're written and whatever they're under" {
  cells = List.filled(each(1, 2, 4, 7), Text(each("", " ", "\u{a0}", `""`, `" "`)))
  line = cells.join(each(",", ";", "|", "\t"))
  heading = "Person, Grant, Month, {each("Charged", "Promised", "Hours")}"
  expect readings("{heading}\n{line}\n")[1] == "blank"
}

test "an unreadable row says why" {
  expect readings("Payroll export") == ["It has 1 column, not 4."]
  expect readings("Ann, Reef, Oct 2026, 12,5") == ["It has 5 columns, not 4."]
  expect readings(", Reef, Oct 2026, 10") == ["It names no person."]
  expect readings("Ann, , Oct 2026, 10") == ["It names no grant."]
  expect readings("Ann, Reef, Q4, 10")
    == ["“Q4” isn’t a month, such as Oct 2026, or a range of them."]
  expect readings("Ann, Reef, 1/2026-1/2036, 10") == ["“1/2026-1/2036” is longer than 10 years."]
  expect readings("Ann, Reef, Oct 2026, 1O") == ["“1O” isn’t a percentage."]
  expect readings("Ann, Reef, Oct 2026, 100.01") == ["“100.01” is more than 100%."]
}

test "payroll reads a range only if the days that it names make whole months" {
  (month, year, length) = each((2, 2027, 28), (2, 2028, 29), (4, 2027, 30), (12, 2027, 31))
  layout = each("Ann, Reef, < - >, 20", "Name, Fund, From, To, %\nAnn, Reef, <, >, 20")

  // Day 0 stands for a month that's written without a day.
  for first in 0..=31 {
    for last in 0..=length {
      start = if first == 0 { "Jan 2027" } else { "1/{first}/2027" }
      end = if last == 0 { "{year}-{month}" } else { "{year}-{month}-{last}" }
      list = layout.replace("<", start).replace(">", end)
      whole = readings("Ann, Reef, Jan 2027 to {year}-{month}, 20")[0]
      expect readings(list, :promised).last() == whole

      found = readings(list).last() else panic("there's a row")
      if first <= 1 and (last == 0 or last == length) {
        expect found == whole and found.starts_with("Ann|")
      } else {
        expect found.ends_with("shares are for whole months.")
      }
    }
  }
}

test "payroll can reverse a charge, but a promise can't be negative" {
  expect readings("Ann, Reef, Oct 2026, -10") == ["Ann|Reef|October 2026|-10.00"]
  expect readings("Ann, Reef, Oct 2026, -10", side: :promised) == ["A promise can’t be negative."]
}

test "any cells at all can be read without a panic" (cells: List<Text>) {
  text = cells.join(each(",", "\t"))
  expect readings(text).size == text.lines().size
}

test "one small share among others doesn't look like a fraction" {
  small = "Ann, Reef, Oct 2026, 0.5"
  expect looks_like_fractions(read_list(:charged, "{small}\nBo, Reef, Oct 2026, 1"))
  expect not looks_like_fractions(read_list(:charged, "{small}\nBo, Reef, Oct 2026, 20"))
}
