import ./helpers { running, untouched }

test "a payroll row in the year 9999 doesn't hold up the list of grants" {
  rows = List.filled_by(3000, i => "Person {i}, G{i}, Oct 2026, 5").join("\n")
  dates = running("G0")
  grants = grants_in(untouched("", "{rows}\nAnn, G0, 12/31/9999, 5", dates), dates)
  expect grants[..2].map(it => it.open_months) == ["October 2026 to December 2027", "None"]
}
