import test_tabs { BrowserTab, css, open_tab, role }

// The samples' eight corrections, worked out by hand.
pub const amara = "Move 20% of Amara Okafor’s salary from NSF Coral Reefs to NOAA Tide Gauges in each month from October to December 2026."

pub const chen =
  "Move 25% of Chen Wei’s salary from DOE Solar Films to Quill Fellowship in November 2026."

pub const dalia = "Move 15% of Dalia Haddad’s salary from NIH Memory Trial to NIH Sleep Study in each month from November to December 2026."

pub const elias_reefs =
  "Move 60% of Elias Lindqvist’s salary from Department funds to NSF Coral Reefs in October 2026."

pub const elias_soil =
  "Move 40% of Elias Lindqvist’s salary from Department funds to USDA Soil Carbon in October 2026."

pub const hana =
  "Move 30% of Hana Novak’s salary from Mellon Archive to Department funds in December 2026."

pub const ivan_reefs =
  "Move 35% of Ivan Petrov’s salary from DOE Solar Films to NSF Coral Reefs in October 2026."

pub const ivan_soil =
  "Move 15% of Ivan Petrov’s salary from DOE Solar Films to USDA Soil Carbon in October 2026."

// Opens the ledger for these lists.
pub fn open_with(promised: Str, charged: Str) -> BrowserTab {
  tab = open_tab("/")
  tab.click("Paste your own")
  tab.paste("What was promised", promised)
  tab.paste("What payroll charged", charged)
  tab.click("Read the ledger")
  tab
}

// Opens the ledger, with Reef and Kelp running for all of 2026.
pub fn open_with_dates(promised: Str, charged: Str) -> BrowserTab {
  tab = open_with(promised, charged)
  tab.click("Grant dates")
  for grant in ["Reef", "Kelp"] {
    tab.click("Enter dates of {grant}")
    enter_dates(tab, "2026-01-01", "2026-12-31")
  }

  tab.click("Ledger")
  tab
}

pub fn enter_dates(tab: BrowserTab, start: Str, end: Str) {
  tab.type(role(:field, "First day"), start)
  tab.type(role(:field, "Last day"), end)
  tab.click("Save dates")
}

pub fn figures(tab: BrowserTab, person: Str) -> List<Text> {
  tab.texts(css("[aria-label='{person}'] :is(tbody, tfoot) tr"))
}

pub fn notes(tab: BrowserTab, person: Str) -> List<Text> {
  tab.texts(css("[aria-label='{person}'] .notes :is(h3, p, small, .in-order)"))
}

pub fn offers(tab: BrowserTab) -> List<Text> {
  tab.texts(css(".notes li:has([aria-label^='Accept']) p"))
}

pub fn accepted(tab: BrowserTab) -> List<Text> { tab.texts(css("li.accepted p")) }

pub fn tally(tab: BrowserTab) -> Text { tab.texts(css(".tally button")).join(", ") }
