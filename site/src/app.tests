import test_tabs { css, open_tab }
import ./helpers {
  accepted, amara, chen, dalia, elias_reefs, elias_soil, figures, hana, ivan_reefs, ivan_soil,
  memo_sentences, notes, open_with,
}

with test_tabs

test "the ledger aligns the samples by person and month" {
  tab = open_tab("/")
  expect tab.is_visible("Samples for October to December 2026")
  expect tab.texts(css(".person h2")) == [
    "Amara Okafor", "Chen Wei", "Dalia Haddad", "Elias Lindqvist", "Farah Mahmood", "Grace Tanaka",
    "Hana Novak", "Ivan Petrov",
  ]
  expect tab.texts(css("[aria-label='Dalia Haddad'] .month"))
    == ["October 2026", "November 2026", "December 2026"]
  expect figures(tab, "Dalia Haddad") == [
    "NIH Sleep Study 30 30 · 30 15 −15 30 15 −15",
    "NIH Memory Trial 25 25 · 25 41 +16 25 41 +16",
    "Total 55 55 · 55 56 +1 55 56 +1",
  ]
}

test "a Total row has a difference only where that's its charged less its promised" {
  tab = open_tab("/")
  elias = css("[aria-label='Elias Lindqvist'] tfoot td")
  later: List<Text> = ["100", "100", "·", "100", "100", "·"]
  expect tab.texts(elias) == ["100", "100", ""] + later
  expect tab.texts(css("[aria-label='Dalia Haddad'] tfoot td"))[3..6] == ["55", "56", "+1"]

  tab.click("Accept: {elias_reefs}")
  expect tab.texts(elias) == ["100", "100", ""] + later
  tab.click("Accept: {elias_soil}")
  expect tab.texts(elias) == ["100", "100", "·"] + later
}

test "each person's notes say what was found" {
  tab = open_tab("/")
  expect tab.count(css("button", text: "Accept")) == 8
  expect notes(tab, "Chen Wei") == [
    "Exact mirror",
    chen,
    "DOE Solar Films was 25 points over and Quill Fellowship was 25 points under.",
    "Stopped by dates",
    "DOE Solar Films was 25 points over and Quill Fellowship was 25 points under in December 2026.",
    "The charge can’t move onto Quill Fellowship, whose last day is November 30, 2026.",
  ]
  expect notes(tab, "Dalia Haddad")[..2] == ["Near match", dalia]
  expect tab.texts(css("[aria-label='Farah Mahmood'] .notes p")) == [
    "DOE Solar Films is 15 points over in November 2026: 15% promised, 30% charged.",
    "DOE Solar Films is 15 points under in December 2026: 15% promised, 0% charged.",
  ]
  expect notes(tab, "Grace Tanaka") == ["Charged as promised."]
  expect notes(tab, "Elias Lindqvist")[..2] == ["Move from a fund", elias_reefs]
  expect notes(tab, "Hana Novak")[..2] == ["Move to a fund", hana]
  expect notes(tab, "Ivan Petrov")[..2] == ["Split", ivan_reefs]
}

test "one correction settles both grants for three months, and keeps the totals" {
  tab = open_tab("/")
  tab.click("Accept: {amara}")
  expect figures(tab, "Amara Okafor") == [
    "NSF Coral Reefs 30 50 30 · 30 50 30 · 30 50 30 ·",
    "NOAA Tide Gauges 20 0 20 · 20 0 20 · 20 0 20 ·",
    "Department funds fund 50 50 · 50 50 · 50 50 ·",
    "Total 100 100 · 100 100 · 100 100 ·",
  ]
  expect tab.is_focused("Undo: {amara}")
}

test "undoing half of a split leaves the other half, and everyone else's" {
  tab = open_tab("/")
  for correction in [ivan_reefs, amara, ivan_soil] { tab.click("Accept: {correction}") }
  tab.click("Undo: {ivan_reefs}")
  expect accepted(tab) == [amara, ivan_soil]
  expect figures(tab, "Ivan Petrov")[..3]
    == ["NSF Coral Reefs 35 – −35", "USDA Soil Carbon 15 0 15 ·", "DOE Solar Films – 50 35 +35"]
}

test "a double click accepts a correction, and doesn't undo it again" {
  tab = open_tab("/")
  tab.double_click(css("[aria-label='Amara Okafor'] button"))
  expect accepted(tab) == [amara]
}

test "acceptances from two tabs are both kept, and outlast a reload" {
  (first, second) = (open_tab("/"), open_tab("/"))
  first.click("Accept: {amara}")
  second.click("Accept: {chen}")
  first.reload()
  expect accepted(first) == [amara, chen] and accepted(second) == [amara, chen]
}

test "an arrow points at the grant that's under, in just the months of its correction" {
  tab = open_tab("/")
  tab.click("Accept: {dalia}")
  expect tab.texts(css("tr:has(.head.accepted) th")) == ["NIH Sleep Study"]
  expect tab.count(css(".head.accepted.arrow-top")) == 2
  expect tab.texts(css("tr:has(td:last-child .head.forbidden) th")) == ["Quill Fellowship"]
  expect tab.count(css(".head")) == 12
}

test "pointing at a correction highlights its differences" {
  tab = open_tab("/")
  tab.hover("Accept: {dalia}")
  expect tab.texts(css(".lit")) == ["−15", "−15", "+16", "+16"]
}

test "every part fits a phone, where the ledger has a table for each month" {
  tab = open_tab("/")
  tab.resize(390, 800)
  expect tab.count(css("[aria-label='Amara Okafor'] table")) == 3
  for part in Part.all {
    tab.click(part.label)
    expect not tab.overflows_horizontally(css("html"))
  }
}

test "the page goes on working when the browser can't save" {
  tab = open_tab("/")
  tab.set_storage_full(true)
  tab.click("Accept: {amara}")
  expect accepted(tab) == [amara] and tab.has_text(css("[role=alert]"), "couldn't be saved")
}

const unread_work = "The work that was saved in this browser couldn’t be read, so these are the samples. Any change that you make will be saved in its place."

test "saved work that can't be read is owned up to" {
  tab = open_tab("/")
  expect not tab.is_visible(unread_work)
  tab.store(:local, "work", "garbage")
  tab.reload()
  expect tab.is_visible(unread_work)
}

test "however saved work is damaged, the page says so until there's new work" {
  tab = open_tab("/")
  tab.click("Accept: {amara}")
  saved = tab.stored(:local, "work") else panic("it was saved")
  damaged = each(
    Text(saved.first_bytes(100)),
    "[]",
    saved.replace("exact", "inexact"),
    saved.replace("2028-08-31", "2020-08-31"),
  )
  tab.store(:local, "work", damaged)
  expect accepted(tab) == [amara] and not tab.is_visible(unread_work)

  tab.reload()
  for part in ["Grant dates", "Every row", "Memo", "Ledger"] {
    tab.click(part)
    expect tab.is_visible(unread_work)
  }

  expect tab.stored(:local, "work") == damaged and accepted(tab).is_empty()
  tab.click("Accept: {chen}")
  expect not tab.is_visible(unread_work) and accepted(tab) == [chen]
  expect tab.stored(:local, "work.unread") == damaged
}

test "a tab that's open when saved work is damaged goes on from what it has" {
  tab = open_tab("/")
  tab.click("Accept: {amara}")
  tab.store(:local, "work", "garbage")
  tab.click("Accept: {chen}")
  tab.reload()
  expect accepted(tab) == [amara, chen] and not tab.is_visible(unread_work)
}

test "five hundred people's rows are all accounted for" {
  set_time_limit(2m)
  promised = List.filled_by(1500, i => "Person {i / 3}, Grant {i % 3}, Oct–Dec 2026, 20")
  charged =
    List.filled_by(4500, i => "Person {i / 9}, Grant {i % 3}, 2026-1{i / 3 % 3}, {1 + i % 3}0")
  tab = open_with(promised.join("\n"), charged.join("\n"))
  tab.click("Memo")
  expect memo_sentences(tab).size == 1000
  expect tab.texts(css(".closing"))
    == ["6,000 rows in all: 2,000 matched, 0 corrected, 4,000 open, 0 unreadable."]
}

test "every part opens in good time, however far apart payroll's months are" {
  set_time_limit(2m)
  rows = List.filled_by(1500, i => "Person {i / 3}, Grant {i}, Oct 2026, 20").join("\n")
  tab = open_with(rows, "{rows}\nPerson 0, Grant 0, 1/1/1000, 5\nPerson 0, Grant 0, 12/31/9999, 5")
  for part in Part.all { tab.click(part.label) }
  expect tab.texts(css(".closing"))
    == ["3,002 rows in all: 3,000 matched, 0 corrected, 2 open, 0 unreadable."]
}

test "no random steps make the page panic" {
  set_time_limit(2m)
  tab = open_tab("/")
  tab.click(Part.all[each(0..Part.all.size)].label)
  tab.run_random_steps(20)
}
