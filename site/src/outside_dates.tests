// Charges to a grant in a month outside its dates, from the lists to the memo.
import test_tabs
import ./helpers {
  accepted, change_dates, figures, memo_items, move, notes, offers, open_case, paste, quarter, rows,
  tally,
}

with test_tabs

fn kelp_ended(day: Str) -> Text {
  "Kelp, whose last day is {day}, 2026, counts as promised nothing in later months."
}

test "a charge to an ended grant is open though it was promised, and its part month is matched" {
  set_time_limit(2m)
  list = rows("Kelp 30, Reef 20", months: quarter)
  tab = open_case(list, list, funds: each("", "Dept"))
  change_dates(tab, "Kelp", end: "2026-11-15")
  expect offers(tab).is_empty()
  expect tally(tab) == "4 rows, 2 matched, 0 corrected, 2 open, 0 unreadable"
  expect figures(tab, "Bo Wu") == [
    "Kelp 30 30 · 30 30 · 30 30 +30",
    "Reef 20 20 · 20 20 · 20 20 ·",
    "Total 50 50 · 50 50 · 50 50",
  ]

  over = "Kelp is 30 points over in December 2026: 30% promised but not counted, 30% charged."
  clue = "The charge is outside the grant’s dates. {kelp_ended("November 15")}"
  expect notes(tab, "Bo Wu") == ["Unexplained", over, clue]
  expect memo_items(tab, :unexplained) == ["Bo Wu: {over}", clue]
}

test "an ended grant's whole charge can go to another grant" {
  set_time_limit(2m)
  title = each("Percentage Charged", "Pct charged")
  charged = "Person, Grant, Month, Effort %, {title}\nBo Wu, Kelp, Oct 2026, 5, 20"
  tab = open_case(rows("Kelp 20, Reef 20"), charged, funds: "")
  change_dates(tab, "Kelp", end: "2026-09-30")
  offer = move(20, "Kelp", "Reef")
  why = "Kelp was 20 points over and Reef was 20 points under. {kelp_ended("September 30")}"
  expect notes(tab, "Bo Wu") == ["Exact mirror", offer, why]
  tab.click("Accept: {offer}")
  expect tally(tab) == "3 rows, 0 matched, 3 corrected, 0 open, 0 unreadable"
  expect memo_items(tab) == [offer, why]
}

test "an ended grant's charge goes to the fund, with its last day as the reason" {
  set_time_limit(2m)
  list = rows("Kelp 30, Reef 20", months: quarter)
  tab = open_case(list, list + rows("Dept 50", months: quarter))
  change_dates(tab, "Kelp", end: "2026-11-15")
  december = move(30, "Kelp", "Dept", when: "in December 2026")
  why = "Kelp was 30 points over. {kelp_ended("November 15")} The other side is Dept, a department fund."
  expect notes(tab, "Bo Wu") == ["Move to a fund", december, why]
  expect tally(tab) == "5 rows, 3 matched, 0 corrected, 2 open, 0 unreadable"
  tab.click("Accept: {december}")
  expect tally(tab) == "5 rows, 2 matched, 3 corrected, 0 open, 0 unreadable"
  expect memo_items(tab) == [december, why]

  // The same move for another reason doesn't fold with it.
  paste(tab, rows("Reef 20", months: quarter), list + rows("Dept 50", months: quarter))
  expect offers(tab)
    == [move(30, "Kelp", "Dept", when: "in each month from October to November 2026")]
  expect accepted(tab) == [december]
}

test "a charge before a grant starts goes to the fund, with its first day as the reason" {
  set_time_limit(2m)
  promised = rows("Kelp 30", months: "Oct 2026 through Nov 2026")
  tab = open_case(promised, rows("Kelp 30, Dept 70", months: "Oct-Nov 2026"))
  change_dates(tab, "Kelp", start: "2026-11-01", end: "2027-10-31")
  offer = move(30, "Kelp", "Dept")
  expect notes(tab, "Bo Wu") == [
    "Move to a fund",
    offer,
    "Kelp was 30 points over. Kelp, whose first day is November 1, 2026, counts as promised nothing in earlier months. The other side is Dept, a department fund.",
  ]
  tab.click("Accept: {offer}")
  expect tally(tab) == "3 rows, 0 matched, 3 corrected, 0 open, 0 unreadable"
}
