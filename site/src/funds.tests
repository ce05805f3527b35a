// Department funds and ended grants, from the paste to the memo.
import test_tabs { BrowserTab, css }
import ./helpers { enter_dates, figures, notes, offers, open_with, tally }

with test_tabs

// Writes "Kelp 30, Reef 20" as a list.
fn rows(shares: Str, months: Str = "Oct 2026", person: Str = "Bo Wu") -> Text {
  shares.split_text(", ").list().map(it => "{person}, {it.replace(" ", ", {months}, ")}\n").join("")
}

const promises = rows("Kelp 30, Reef 20")
const quarter = "Oct-Dec 2026"

// Opens the ledger, with Kelp, Reef and Tide running through 2026.
fn open_case(promised: Str, charged: Str) -> BrowserTab {
  tab = open_with(promised, charged)
  tab.click("Grant dates")
  for grant in ["Kelp", "Reef", "Tide"] {
    if not tab.is_visible("Enter dates of {grant}") { continue }
    tab.click("Enter dates of {grant}")
    enter_dates(tab, "2026-01-01", "2026-12-31")
  }

  tab.click("Ledger")
  tab
}

fn change_dates(tab: BrowserTab, grant: Str, start: Str = "2026-01-01", end: Str = "2026-12-31") {
  tab.click("Grant dates")
  tab.click("Change dates of {grant}")
  enter_dates(tab, start, end)
  tab.click("Ledger")
}

// Each of the memo's unexplained items, and then its clue.
fn unexplained(tab: BrowserTab) -> List<Text> {
  tab.click("Memo")
  texts = tab.texts(css("article section:nth-of-type(2) li :is(p, small)"))
  tab.click("Ledger")
  texts
}

fn kelp_ended(day: Str) -> Text {
  "Kelp’s last day is {day}, 2026, so it counts as promised nothing in later months."
}

test "a charge to an ended grant is open though it was promised, and its part month is matched" {
  list = rows("Kelp 30, Reef 20", months: quarter)
  tab = open_case(list, list)
  change_dates(tab, "Kelp", end: "2026-11-15")
  expect offers(tab).is_empty()
  expect tally(tab) == "4 rows, 2 matched, 0 corrected, 2 open, 0 unreadable"
  expect figures(tab, "Bo Wu") == [
    "Kelp 30 30 · 30 30 · 30 30 +30",
    "Reef 20 20 · 20 20 · 20 20 ·",
    "Total 50 50 · 50 50 · 50 50 +30",
  ]

  over = "Kelp is 30 points over in December 2026: 30% promised but not counted, 30% charged."
  clue = "The charge is outside the grant’s dates. {kelp_ended("November 15")}"
  expect notes(tab, "Bo Wu") == ["Unexplained", over, clue]
  expect unexplained(tab) == ["Bo Wu: {over}", clue]
}

test "an ended grant's whole charge can go to another grant" {
  title = each("Percentage Charged", "Pct charged")
  charged = "Person, Grant, Month, Effort %, {title}\nBo Wu, Kelp, Oct 2026, 5, 20"
  tab = open_case(rows("Kelp 20, Reef 20"), charged)
  change_dates(tab, "Kelp", end: "2026-09-30")
  move = "Move 20% of Bo Wu’s salary from Kelp to Reef in October 2026."
  why = "Kelp was 20 points over and Reef was 20 points under. {kelp_ended("September 30")}"
  expect notes(tab, "Bo Wu") == ["Exact mirror", move, why]
  tab.click("Accept: {move}")
  expect tally(tab) == "3 rows, 0 matched, 3 corrected, 0 open, 0 unreadable"
  tab.click("Memo")
  expect tab.texts(css("article li :is(p, small)")) == [move, why]
}
