fn label_of(text: Str) -> Text { read_period(text)?.period.label() else "unreadable" }

test "a month is read as people and spreadsheets write it" {
  expect label_of(each("2026-09", "2026-9", "9/2026")) == "September 2026"
  expect label_of(each("Sep 2026", "Sept. 2026", "SEPTEMBER 2026")) == "September 2026"
  expect label_of(each("Sep-26", "Sep-2026", "2026-09-30", "9/1/2026")) == "September 2026"
}

test "a range of months is read with any dash, or with words" {
  mark = each("-", "–", " - ", " to ", " through ")
  expect label_of("Oct{mark}Dec 2026") == "October to December 2026"
  expect label_of("Dec 2026{mark}Jan 2027") == "December 2026 to January 2027"
  expect label_of("2026-10 to 2027-03") == "October 2026 to March 2027"
}

test "a month that would need a guess is refused" {
  expect label_of(each("", "Oct", "Oct 26", "Ju 2026", "Q4 2026", "10/26")) == "unreadable"
  expect label_of(each("2026-13", "2026-02-30", "31/10/2026", "10-12/2026")) == "unreadable"
  expect label_of(each("Dec–Oct 2026", "Oct 2026 to", "2027-01 to 2026-12")) == "unreadable"
}

test "a period's label reads back as that period" (a: YearMonth, b: YearMonth) {
  period = Period { first: min(a, b), last: max(a, b) }
  expect read_period(period.label())?.period
    == if period.first.year < 1000 { none } else { some(period) }
}
