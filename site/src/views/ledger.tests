import test_tabs { css, open_tab }
import ../helpers { accepted, amara, chen, enter_dates, memo_sentences, open_with }

with test_tabs

test "the ledger counts what's accepted, and owns up to what it left out" {
  tab = open_tab("/")
  tab.click("Accept: {amara}")
  expect tab.texts(css(".toolbar p")) == [
    "1 of 8 corrections accepted. 1 possible correction is stopped by dates. The figures leave out 1 unreadable row.",
  ]
  tab.click("1 unreadable row")
  expect tab.count(css("tbody tr")) == 1 and tab.has_text(css("tbody"), "#REF!")
}

test "the ledger counts several corrections that dates stop" {
  tab = open_with(
    "Ann, Reef, Oct 2026, 5\nBo, Reef, Oct 2026, 5",
    "Ann, Kelp, Oct 2026, 5\nBo, Kelp, Oct 2026, 5",
  )
  expect tab.texts(css(".toolbar p"))
    == ["No corrections are proposed. 2 possible corrections are stopped by dates."]
}

test "people can be found by name or grant, and those who match can be hidden" {
  tab = open_tab("/")
  tab.type("Find a person or grant", "sleep")
  expect tab.texts(css("h2")) == ["Dalia Haddad", "Grace Tanaka"]
  tab.click("Only people with differences")
  expect tab.texts(css("h2")) == ["Dalia Haddad"]
  tab.type("Find a person or grant", "tanaka")
  expect tab.is_visible("Nobody in the ledger fits that.")
}

test "a long ledger has pages" {
  list = List.filled_by(27, i => "Person {i + 1}, Reef, Oct 2026, 5").join("\n")
  tab = open_with(list, list)
  expect tab.count(css(".person")) == 25
  tab.click(css(".pages button", text: "2"))
  expect tab.texts(css("h2")) == ["Person 26", "Person 27"]
}

test "a correction that lapses is reported, and stands again unless it's forgotten" {
  tab = open_tab("/")
  for correction in [amara, chen] { tab.click("Accept: {correction}") }
  tab.click("Change dates of Quill Fellowship")
  enter_dates(tab, "2024-12-01", "2026-10-31")
  tab.click("Read the memo")
  expect memo_sentences(tab, :corrections) == [amara]
  tab.click(css("summary"))
  expect tab.texts(css(".lapsed s")) == [chen]

  is_forgotten = each(false, true)
  if is_forgotten { tab.click("Forget these") }
  tab.click("Ledger")
  tab.click("Change dates of Quill Fellowship")
  enter_dates(tab, "2024-12-01", "2026-11-30")
  expect accepted(tab).has(chen) == not is_forgotten
  expect accepted(tab).has(amara) and tab.count(css(".lapsed")) == 0
}
