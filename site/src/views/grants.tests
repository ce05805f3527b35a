import test_tabs { css, open_tab, role }
import ../helpers { accepted, amara, chen, enter_dates, figures, memo_details, notes, open_with }

with test_tabs

test "each grant is listed with the months that it can take" {
  tab = open_tab("/")
  tab.click("Grant dates")
  rows = tab.texts(css("tbody tr"))
  expect rows.size == 9
  expect rows[2..5] == [
    "Department funds Not needed Not needed October to December 2026 – Enter dates",
    "DOE Solar Films July 1, 2024 June 30, 2027 October to December 2026 – Change dates",
    "Quill Fellowship December 1, 2024 November 30, 2026 October to November 2026 1 Change dates",
  ]
}

test "a mark is kept like dates, under every spelling, until she takes it off" {
  tab = open_with("", "Ann, Dept, Oct 2026, 100")
  tab.click("Grant dates")
  tab.click("Dept is a department fund")
  expect tab.texts(css("tbody tr")) == ["Dept Not needed Not needed October 2026 – Enter dates"]

  tab.reload()
  tab.click("Lists")
  tab.click("Clear both")
  tab.click("Discard")
  tab.type("What payroll charged", "Bo, DEPT, Nov 2026, 100")
  tab.click("Ledger")
  expect tab.texts(css("tbody th")) == ["DEPT fund"]

  tab.click("Grant dates")
  expect tab.is_checked("DEPT is a department fund")
  tab.click("DEPT is a department fund")
  tab.click("Ledger")
  expect tab.texts(css("tbody th")) == ["DEPT"]
}

test "nothing is proposed onto a grant until it has dates, even if a sample had its name" {
  tab = open_with("Ann, NSF Coral Reefs, Oct 2026, 20", "Ann, Kelp, Oct 2026, 20")
  expect notes(tab, "Ann")[2]
    == "Nothing can move onto NSF Coral Reefs until its dates are entered."
  expect notes(tab, "Ann")[0] == "Needs dates"
  tab.click("1 possible correction")
  tab.click("Enter dates of NSF Coral Reefs")
  enter_dates(tab, "2026-10-01", "2026-10-31")
  tab.click("Ledger")
  expect tab.is_visible(
    "Accept: Move 20% of Ann’s salary from Kelp to NSF Coral Reefs in October 2026."
  )
}

test "a tie is flagged even if dates stop it" {
  tab = open_with("Ann, Kelp, Oct 2026, 10\nAnn, Reef, Oct 2026, 10", "Ann, Tide, Oct 2026, 10")
  tab.click("Enter dates of Kelp")
  enter_dates(tab, "2025-01-01", "2025-12-31")
  flag = "Another pair of grants fits these figures just as well."
  expect notes(tab, "Ann")[..2] == [
    "Stopped by dates",
    "Tide was 10 points over and Kelp was 10 points under in October 2026. {flag}",
  ]
  expect memo_details(tab).count(clue => clue.ends_with(flag)) == 2
}

test "an extension lets the stopped month fold into the correction" {
  tab = open_tab("/")
  tab.click("Change dates of Quill Fellowship")
  expect tab.value(role(:field, "Last day")) == "2026-11-30"
  enter_dates(tab, "2024-12-01", "2027-05-31")
  expect notes(tab, "Chen Wei").size == 3
  expect notes(tab, "Chen Wei")[1].ends_with("in each month from November to December 2026.")
}

test "shortening a grant withdraws the correction onto it, and no other" {
  tab = open_tab("/")
  for correction in [amara, chen] { tab.click("Accept: {correction}") }
  tab.click("Change dates of Quill Fellowship")
  enter_dates(tab, "2024-12-01", "2026-11-29")
  expect accepted(tab) == [amara]
  expect figures(tab, "Chen Wei")[1] == "Quill Fellowship 25 25 · 25 – −25 25 – −25"
}

test "dates that are missing or backward aren't saved" {
  tab = open_tab("/")
  tab.click("Change dates of Quill Fellowship")
  (start, end, problem) = each(
    ("2026-12-01", "", "Enter both days."),
    ("2026-12-01", "2026-01-01", "The last day is before the first."),
  )
  enter_dates(tab, start, end)
  expect tab.is_visible(problem)
  tab.press("escape")
  expect tab.is_visible("Accept: {chen}")
}

test "a year that's typed as 26 is refused by its field" {
  tab = open_tab("/")
  tab.click("Change dates of Quill Fellowship")
  enter_dates(tab, "0026-12-01", "2026-01-01")
  expect tab.count(css("dialog input:invalid")) == 1
  tab.press("escape")
  expect tab.is_visible("Accept: {chen}")
}
