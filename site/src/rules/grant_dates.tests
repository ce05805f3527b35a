import ./helpers { months, term }

test "a grant takes the months from its first day to its last" {
  var dates = GrantDates()
  dates.set("NSF Reef", term("2026-10-01", "2026-11-30"))
  expect dates.allows("nsf reef", months("Oct–Nov 2026"))
  expect not dates.allows("NSF Reef", months(each("Sep 2026", "Dec 2026", "Nov–Dec 2026")))
}

test "a month that's one day outside the dates is refused" {
  var dates = GrantDates()
  dates.set("Reef", term("2027-12-02", "2028-02-28"))
  expect dates.allows("Reef", months("Jan 2028"))
  expect not dates.allows("Reef", months(each("Dec 2027", "Feb 2028")))
}

expect not GrantDates().allows("Reef", months("Oct 2026"))

test "a charge is called outside a grant's dates only if its whole month is" {
  dates = term("2026-10-31", "2026-12-01")
  expect not dates.misses(months(each("Oct 2026", "Dec 2026")).first)
  expect dates.misses(months(each("Sep 2026", "Jan 2027")).first)
}

test "a fund takes any month until it has dates, and keeps them when it's unmarked" {
  var dates = GrantDates()
  dates.set_fund("Dept  Fund", true)
  expect dates.allows("DEPT FUND", months("Oct 2026")) and not dates.is_fund("Dept")
  dates.set("Dept Fund", term("2026-10-02", "2026-11-30"))
  expect not dates.allows("Dept Fund", months("Oct 2026"))
  dates.set_fund("dept fund", false)
  expect not dates.is_fund("Dept Fund") and dates.allows("Dept Fund", months("Nov 2026"))
}
