import test_tabs { css, open_tab }
import ../helpers { amara, chen, dalia, elias_reefs, elias_soil, open_with, tally }

with test_tabs

test "the tally follows each acceptance and undo" {
  tab = open_tab("/")
  expect tally(tab) == "50 rows, 24 matched, 0 corrected, 25 open, 1 unreadable"
  tab.click("Accept: {amara}")
  expect tally(tab) == "50 rows, 24 matched, 5 corrected, 20 open, 1 unreadable"
  for correction in [chen, dalia, elias_reefs, elias_soil] { tab.click("Accept: {correction}") }
  expect tally(tab) == "50 rows, 23 matched, 12 corrected, 14 open, 1 unreadable"
  tab.click("Undo: {amara}")
  expect tally(tab) == "50 rows, 23 matched, 7 corrected, 19 open, 1 unreadable"
}

test "a count leads to its rows, and a row to its line" {
  tab = open_tab("/")
  tab.click("Accept: {dalia}")
  tab.click("3 corrected")
  expect tab.texts(css("tbody tr")) == [
    "Promised 7 Dalia Haddad NIH Sleep Study October to December 2026 30 Corrected",
    "Charged 13 Dalia Haddad NIH Sleep Study November 2026 15 Corrected",
    "Charged 14 Dalia Haddad NIH Sleep Study December 2026 15 Corrected",
  ]
  tab.click("Edit charged line 13")
  expect tab.is_focused("What payroll charged")
}

test "a row that was left out of the ledger, wholly or partly, says why" {
  tab = open_with("Ann, A, Jan–Dec 2026, 5\nBo, A, Jan 2027, 5", "Ann, A, Oct 2026, 5\nTotal\t5")
  tab.click("4 rows")
  expect tab.texts(css("tbody tr")) == [
    "Promised 1 Ann A January to December 2026 5 Matched Compared for October 2026 only.",
    "Promised 2 Bo A January 2027 5 Open Payroll’s list doesn’t reach January 2027.",
    "Charged 1 Ann A October 2026 5 Matched",
    "Charged 2 Unreadable It has 2 columns, not 4. The row reads: Total 5",
  ]
}
