import ./helpers { readings }

test "an unreadable row says why" {
  expect readings("Payroll export") == ["It has 1 column, not 4."]
  expect readings("Ann, Reef, Oct 2026, 12,5") == ["It has 5 columns, not 4."]
  expect readings(", Reef, Oct 2026, 10") == ["It names no person."]
  expect readings("Ann, , Oct 2026, 10") == ["It names no grant."]
  expect readings("Ann, Reef, Q4, 10")
    == ["“Q4” isn’t a month, such as Oct 2026, or a range of them."]
  expect readings("Ann, Reef, 1/2026-1/2036, 10") == ["“1/2026-1/2036” is longer than 10 years."]
  expect readings("Ann, Reef, Oct 2026, 1O") == ["“1O” isn’t a percentage."]
  expect readings("Ann, Reef, Oct 2026, 100.01") == ["“100.01” is more than 100%."]
}
