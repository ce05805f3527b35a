import ./helpers { months }

fn folded(events: [(Str, Str)]) -> List<Text> {
  var runs = List<Run<Text>>()
  for (what, month) in events { add_month(edit runs, Text(what), months(month).first) }
  runs.map(run => "{run.what}: {run.period.label()}")
}

test "consecutive months fold, across a new year and around other things" {
  expect folded([("a", "2026-11"), ("b", "2026-12"), ("a", "2026-12"), ("a", "2027-01")])
    == ["a: November 2026 to January 2027", "b: December 2026"]
}

test "a month off starts a new run" {
  expect folded([("a", "2026-10"), ("a", "2026-12")]) == ["a: October 2026", "a: December 2026"]
  expect folded([("a", "2026-10"), ("a", "2027-11")]) == ["a: October 2026", "a: November 2027"]
}
