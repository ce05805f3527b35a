import ./helpers { readings }

test "payroll reads a range only if the days that it names make whole months" {
  (month, year, length) = each((2, 2027, 28), (2, 2028, 29), (4, 2027, 30), (12, 2027, 31))
  layout = each("Ann, Reef, < - >, 20", "Name, Fund, From, To, %\nAnn, Reef, <, >, 20")

  // Day 0 stands for a month that's written without a day.
  for first in 0..=31 {
    for last in 0..=length {
      start = if first == 0 { "Jan 2027" } else { "1/{first}/2027" }
      end = if last == 0 { "{year}-{month}" } else { "{year}-{month}-{last}" }
      list = layout.replace("<", start).replace(">", end)
      whole = readings("Ann, Reef, Jan 2027 to {year}-{month}, 20")[0]
      expect readings(list, :promised).last() == whole

      found = readings(list).last() else panic("there's a row")
      if first <= 1 and (last == 0 or last == length) {
        expect found == whole and found.starts_with("Ann|")
      } else {
        expect found.ends_with("shares are for whole months.")
      }
    }
  }
}

test "payroll can reverse a charge, but a promise can't be negative" {
  expect readings("Ann, Reef, Oct 2026, -10") == ["Ann|Reef|October 2026|-10.00"]
  expect readings("Ann, Reef, Oct 2026, -10", side: :promised) == ["A promise can’t be negative."]
}
