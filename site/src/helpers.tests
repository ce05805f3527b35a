import json
import test_tabs { BrowserTab, css, open_tab, role }
import ./rules/helpers as rule_helpers { term }
import ./rules/share { Share, figure }
import ./rules/work { Work }

// The samples' eight corrections, worked out by hand.
pub const amara = "Move 20% of Amara Okafor’s salary from NSF Coral Reefs to NOAA Tide Gauges in each month from October to December 2026."

pub const chen =
  "Move 25% of Chen Wei’s salary from DOE Solar Films to Quill Fellowship in November 2026."

pub const dalia = "Move 15% of Dalia Haddad’s salary from NIH Memory Trial to NIH Sleep Study in each month from November to December 2026."

pub const elias_reefs =
  "Move 60% of Elias Lindqvist’s salary from Department funds to NSF Coral Reefs in October 2026."

pub const elias_soil =
  "Move 40% of Elias Lindqvist’s salary from Department funds to USDA Soil Carbon in October 2026."

pub const hana =
  "Move 30% of Hana Novak’s salary from Mellon Archive to Department funds in December 2026."

pub const ivan_reefs =
  "Move 35% of Ivan Petrov’s salary from DOE Solar Films to NSF Coral Reefs in October 2026."

pub const ivan_soil =
  "Move 15% of Ivan Petrov’s salary from DOE Solar Films to USDA Soil Carbon in October 2026."

// Pastes these lists in place of the samples, and opens the ledger. No name has dates or a mark.
pub fn open_with(promised: Str, charged: Str) -> BrowserTab {
  tab = open_tab("/")
  tab.click("Paste your own")
  tab.paste("What was promised", promised)
  tab.paste("What payroll charged", charged)
  tab.click("Read the ledger")
  tab
}

pub fn enter_dates(tab: BrowserTab, start: Str, end: Str) {
  tab.type(role(:field, "First day"), start)
  tab.type(role(:field, "Last day"), end)
  tab.click("Save dates")
}

pub fn figures(tab: BrowserTab, person: Str) -> List<Text> {
  tab.texts(css("[aria-label='{person}'] :is(tbody, tfoot) tr"))
}

pub fn notes(tab: BrowserTab, person: Str) -> List<Text> {
  tab.texts(css("[aria-label='{person}'] .notes :is(h3, p, small, .in-order)"))
}

pub fn offers(tab: BrowserTab) -> List<Text> {
  tab.texts(css(".notes li:has([aria-label^='Accept']) p"))
}

pub fn accepted(tab: BrowserTab) -> List<Text> { tab.texts(css("li.accepted p")) }

// What Lists says under the promised list, and then under payroll's.
pub fn problems(tab: BrowserTab) -> List<Text> { tab.texts(css(".problems p")) }

pub fn tally(tab: BrowserTab) -> Text { tab.texts(css(".tally button")).join(", ") }

// Writes "Kelp 30, Reef 20" as a list.
pub fn rows(shares: Str, months: Str = "Oct 2026", person: Str = "Bo Wu") -> Text {
  shares.split_text(", ").list().map(it => "{person}, {it.replace(" ", ", {months}, ")}\n").join("")
}

pub const promises = rows("Kelp 30, Reef 20")
pub const quarter = "Oct-Dec 2026"

// Opens the ledger, with Kelp, Reef and Tide running through 2026, and Dept and Startup as funds.
pub fn open_case(promised: Str, charged: Str, funds: Str = "Dept Startup") -> BrowserTab {
  var work = Work { promised, charged }
  for grant in ["Kelp", "Reef", "Tide"] { work.dates.set(grant, term("2026-01-01", "2026-12-31")) }
  for fund in funds.words() { work.dates.set_fund(fund, true) }
  open_saved(json.encode(work))
}

pub fn open_saved(work: Str) -> BrowserTab {
  tab = open_tab("/")
  tab.store(:local, "work", work)
  tab.reload()
  tab
}

// Puts these in place of both lists, and goes back to the ledger.
pub fn paste(tab: BrowserTab, promised: Str, charged: Str) {
  tab.click("Lists")
  tab.type("What was promised", promised)
  tab.type("What payroll charged", charged)
  tab.click("Ledger")
}

pub fn change_dates(
  tab: BrowserTab,
  grant: Str,
  start: Str = "2026-01-01",
  end: Str = "2026-12-31",
) {
  tab.click("Grant dates")
  tab.click("Change dates of {grant}")
  enter_dates(tab, start, end)
  tab.click("Ledger")
}

pub fn toggle_mark(tab: BrowserTab, name: Str) {
  tab.click("Grant dates")
  tab.click("{name} is a department fund")
  tab.click("Ledger")
}

pub table MemoPart | selector: Str {
  whole            | "article"
  corrections      | "article ol"
  unexplained      | "article section:nth-of-type(2) ul"
  not_compared     | "article section:nth-of-type(3) ul"
}

// Each item's sentence, and then the detail beneath it.
pub fn memo_items(tab: BrowserTab, part: MemoPart = :whole) -> List<Text> {
  read_memo(tab, "{part.selector} li > *")
}

pub fn memo_sentences(tab: BrowserTab, part: MemoPart = :whole) -> List<Text> {
  read_memo(tab, "{part.selector} li > p")
}

pub fn memo_details(tab: BrowserTab, part: MemoPart = :whole) -> List<Text> {
  read_memo(tab, "{part.selector} li > small")
}

// A memo that's open stays open. Otherwise this opens it, and then goes to the ledger.
fn read_memo(tab: BrowserTab, selector: Str) -> List<Text> {
  was_open = tab.count(css("article")) > 0
  if not was_open { tab.click("Memo") }
  texts = tab.texts(css(selector))
  if not was_open { tab.click("Ledger") }
  texts
}

// Each correction that has lapsed, and any reason that's given.
pub fn lapsed(tab: BrowserTab, counted: Str = "1 accepted correction") -> List<Text> {
  tab.click(css("summary"))
  expect tab.texts(css("summary")) == [
    "A change to the lists, the dates, the fund marks or this page’s rules has taken {counted} out of the memo.",
  ]
  tab.texts(css(".lapsed :is(s, small)"))
}

pub fn expect_all_matched(tab: BrowserTab, count: Int) {
  expect tally(tab) == "{count} rows, {count} matched, 0 corrected, 0 open, 0 unreadable"
  expect notes(tab, "Bo Wu") == ["Charged as promised."]
    and memo_items(tab, :unexplained).is_empty()
}

pub fn move(share: Share, from: Str, to: Str, when: Str = "in October 2026") -> Text {
  "Move {figure(share)}% of Bo Wu’s salary from {from} to {to} {when}."
}
