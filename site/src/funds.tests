// Department funds and ended grants, from the paste to the memo.
import json
import test_tabs { BrowserTab, css, open_tab }
import ./helpers { enter_dates, figures, notes, offers, tally }
import ./rules/helpers as rule_helpers { term }
import ./rules/work { Work }

with test_tabs

// Writes "Kelp 30, Reef 20" as a list.
fn rows(shares: Str, months: Str = "Oct 2026", person: Str = "Bo Wu") -> Text {
  shares.split_text(", ").list().map(it => "{person}, {it.replace(" ", ", {months}, ")}\n").join("")
}

const promises = rows("Kelp 30, Reef 20")
const quarter = "Oct-Dec 2026"

// Opens the ledger, with Kelp, Reef and Tide running through 2026, and Dept and Startup as funds.
fn open_case(promised: Str, charged: Str) -> BrowserTab {
  var work = Work { promised, charged }
  for grant in ["Kelp", "Reef", "Tide"] { work.dates.set(grant, term("2026-01-01", "2026-12-31")) }
  for fund in ["Dept", "Startup"] { work.dates.set_fund(fund, true) }
  open_saved(json.encode(work))
}

fn open_saved(work: Str) -> BrowserTab {
  tab = open_tab("/")
  tab.store(:local, "work", work)
  tab.reload()
  tab
}

fn toggle_mark(tab: BrowserTab, name: Str) {
  tab.click("Grant dates")
  tab.click("{name} is a department fund")
  tab.click("Ledger")
}

fn paste(tab: BrowserTab, promised: Str, charged: Str) {
  tab.click("Lists")
  tab.type("What was promised", promised)
  tab.type("What payroll charged", charged)
  tab.click("Ledger")
}

fn change_dates(tab: BrowserTab, grant: Str, start: Str = "2026-01-01", end: Str = "2026-12-31") {
  tab.click("Grant dates")
  tab.click("Change dates of {grant}")
  enter_dates(tab, start, end)
  tab.click("Ledger")
}

// Each of the memo's unexplained items, and then its clue.
fn unexplained(tab: BrowserTab) -> List<Text> {
  tab.click("Memo")
  texts = tab.texts(css("article section:nth-of-type(2) li :is(p, small)"))
  tab.click("Ledger")
  texts
}

fn kelp_ended(day: Str) -> Text {
  "Kelp’s last day is {day}, 2026, so it counts as promised nothing in later months."
}

test "a charge to an ended grant is open though it was promised, and its part month is matched" {
  list = rows("Kelp 30, Reef 20", months: quarter)
  tab = open_case(list, list)
  change_dates(tab, "Kelp", end: "2026-11-15")
  expect offers(tab).is_empty()
  expect tally(tab) == "4 rows, 2 matched, 0 corrected, 2 open, 0 unreadable"
  expect figures(tab, "Bo Wu") == [
    "Kelp 30 30 · 30 30 · 30 30 +30",
    "Reef 20 20 · 20 20 · 20 20 ·",
    "Total 50 50 · 50 50 · 50 50 +30",
  ]

  over = "Kelp is 30 points over in December 2026: 30% promised but not counted, 30% charged."
  clue = "The charge is outside the grant’s dates. {kelp_ended("November 15")}"
  expect notes(tab, "Bo Wu") == ["Unexplained", over, clue]
  expect unexplained(tab) == ["Bo Wu: {over}", clue]
}

test "an ended grant's whole charge can go to another grant" {
  title = each("Percentage Charged", "Pct charged")
  charged = "Person, Grant, Month, Effort %, {title}\nBo Wu, Kelp, Oct 2026, 5, 20"
  tab = open_case(rows("Kelp 20, Reef 20"), charged)
  change_dates(tab, "Kelp", end: "2026-09-30")
  move = "Move 20% of Bo Wu’s salary from Kelp to Reef in October 2026."
  why = "Kelp was 20 points over and Reef was 20 points under. {kelp_ended("September 30")}"
  expect notes(tab, "Bo Wu") == ["Exact mirror", move, why]
  tab.click("Accept: {move}")
  expect tally(tab) == "3 rows, 0 matched, 3 corrected, 0 open, 0 unreadable"
  tab.click("Memo")
  expect tab.texts(css("article li :is(p, small)")) == [move, why]
}

fn expect_all_matched(tab: BrowserTab, count: Int) {
  expect tally(tab) == "{count} rows, {count} matched, 0 corrected, 0 open, 0 unreadable"
  expect notes(tab, "Bo Wu") == ["Charged as promised."] and unexplained(tab).is_empty()
}

test "a fund is never over or under, whatever was promised to it" {
  set_time_limit(2m)
  charged = rows("Kelp 30, Reef 20, Dept 50")
  tab = open_case(promises, charged)
  expect_all_matched(tab, 5)
  expect figures(tab, "Bo Wu")
    == ["Kelp 30 30 ·", "Reef 20 20 ·", "Dept fund – 50 ·", "Total 50 100 ·"]
  tab.reload()
  expect_all_matched(tab, 5)
  paste(tab, promises, charged.replace("Dept", "DEPT"))
  expect_all_matched(tab, 5)
  paste(tab, promises + rows("Dept 40"), charged)
  expect_all_matched(tab, 6)

  paste(tab, promises + rows("Dept 40", months: "Jan 2027"), charged)
  expect tally(tab) == "6 rows, 5 matched, 0 corrected, 1 open, 0 unreadable"

  paste(tab, promises, charged)
  toggle_mark(tab, "Dept")
  expect tally(tab) == "5 rows, 4 matched, 0 corrected, 1 open, 0 unreadable"
  expect unexplained(tab)[0]
    == "Bo Wu: Dept is 50 points over in October 2026: 0% promised, 50% charged."
}

const stays_open = "so nothing moves to or from a fund in that time, and any fund’s rows stay open."

test "a fund's rows stay open in a month that isn't whole, and its total is unexplained" {
  (charged, total, counts) = each(
    ("Kelp 30, Dept 70, Dept 70", "170%", "2 matched, 0 corrected, 3 open, 0 unreadable"),
    ("Kelp #REF!, Reef 20, Dept 50", "70%", "2 matched, 0 corrected, 2 open, 1 unreadable"),
    ("Kelp 30, Reef 20, Dept 49.89", "99.89%", "4 matched, 0 corrected, 1 open, 0 unreadable"),
    ("Kelp 30, Reef 20, Dept 50.11", "100.11%", "4 matched, 0 corrected, 1 open, 0 unreadable"),
  )
  tab = open_case(promises, rows(charged))
  expect offers(tab).is_empty() and tally(tab) == "5 rows, {counts}"
  sentence = "Payroll’s total is {total} in October 2026."
  clue = "That isn’t a whole month’s 100%, {stays_open}"
  expect notes(tab, "Bo Wu")[..3] == ["Unexplained", sentence, clue]
  expect not tab.is_visible("Charged as promised.")
  expect unexplained(tab)[..2] == ["Bo Wu: {sentence}", clue]
}

test "a month with a grant or a fund below zero isn't whole, though it adds up to 100" {
  tab = open_case(
    promises,
    rows(each("Kelp 50, Tide -10, Dept 60", "Kelp 50, Startup -10, Dept 60")),
  )
  expect offers(tab).is_empty()
  expect tally(tab) == "5 rows, 0 matched, 0 corrected, 5 open, 0 unreadable"
  expect unexplained(tab)[..2] == [
    "Bo Wu: Payroll’s total is 100% in October 2026.",
    "A grant or fund is charged less than zero, {stays_open}",
  ]
}
