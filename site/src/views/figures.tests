import test_tabs { css, open_tab }
import ../helpers { amara, dalia, elias_reefs, elias_soil, figures }

with test_tabs

test "the ledger aligns the samples by person and month" {
  tab = open_tab("/")
  expect tab.is_visible("Samples for October to December 2026")
  expect tab.texts(css(".person h2")) == [
    "Amara Okafor", "Chen Wei", "Dalia Haddad", "Elias Lindqvist", "Farah Mahmood", "Grace Tanaka",
    "Hana Novak", "Ivan Petrov",
  ]
  expect tab.texts(css("[aria-label='Dalia Haddad'] .month"))
    == ["October 2026", "November 2026", "December 2026"]
  expect figures(tab, "Dalia Haddad") == [
    "NIH Sleep Study 30 30 · 30 15 −15 30 15 −15",
    "NIH Memory Trial 25 25 · 25 41 +16 25 41 +16",
    "Total 55 55 · 55 56 +1 55 56 +1",
  ]
}

test "a Total row has a difference only where that's its charged less its promised" {
  tab = open_tab("/")
  elias = css("[aria-label='Elias Lindqvist'] tfoot td")
  later: List<Text> = ["100", "100", "·", "100", "100", "·"]
  expect tab.texts(elias) == ["100", "100", ""] + later
  expect tab.texts(css("[aria-label='Dalia Haddad'] tfoot td"))[3..6] == ["55", "56", "+1"]

  tab.click("Accept: {elias_reefs}")
  expect tab.texts(elias) == ["100", "100", ""] + later
  tab.click("Accept: {elias_soil}")
  expect tab.texts(elias) == ["100", "100", "·"] + later
}

test "one correction settles both grants for three months, and keeps the totals" {
  tab = open_tab("/")
  tab.click("Accept: {amara}")
  expect figures(tab, "Amara Okafor") == [
    "NSF Coral Reefs 30 50 30 · 30 50 30 · 30 50 30 ·",
    "NOAA Tide Gauges 20 0 20 · 20 0 20 · 20 0 20 ·",
    "Department funds fund 50 50 · 50 50 · 50 50 ·",
    "Total 100 100 · 100 100 · 100 100 ·",
  ]
  expect tab.is_focused("Undo: {amara}")
}

test "pointing at a correction highlights its differences" {
  tab = open_tab("/")
  tab.hover("Accept: {dalia}")
  expect tab.texts(css(".lit")) == ["−15", "−15", "+16", "+16"]
}
