// Saving the work, and opening it again. What earlier versions saved is written out as text, so
// that no change to a type can change it too.
import json
import test_tabs { css, open_tab }
import ./helpers {
  accepted, amara, chen, lapsed, memo_sentences, move, offers, open_saved, promises, rows, tally,
  toggle_mark,
}

with test_tabs

test "acceptances from two tabs are both kept, and outlast a reload" {
  (first, second) = (open_tab("/"), open_tab("/"))
  first.click("Accept: {amara}")
  second.click("Accept: {chen}")
  first.reload()
  expect accepted(first) == [amara, chen] and accepted(second) == [amara, chen]
}

test "the page goes on working when the browser can't save" {
  tab = open_tab("/")
  tab.set_storage_full(true)
  tab.click("Accept: {amara}")
  expect accepted(tab) == [amara] and tab.has_text(css("[role=alert]"), "couldn't be saved")
}

const unread_work = "The work that was saved in this browser couldn’t be read, so these are the samples. Any change that you make will be saved in its place."

test "saved work that can't be read is owned up to" {
  tab = open_tab("/")
  expect not tab.is_visible(unread_work)
  tab.store(:local, "work", "garbage")
  tab.reload()
  expect tab.is_visible(unread_work)
}

test "however saved work is damaged, the page says so until there's new work" {
  tab = open_tab("/")
  tab.click("Accept: {amara}")
  whole = tab.stored(:local, "work") else panic("it was saved")
  damaged = each(
    Text(whole.first_bytes(100)),
    "[]",
    whole.replace("exact", "inexact"),
    whole.replace("2028-08-31", "2020-08-31"),
  )
  tab.store(:local, "work", damaged)
  expect accepted(tab) == [amara] and not tab.is_visible(unread_work)

  tab.reload()
  for part in ["Grant dates", "Every row", "Memo", "Ledger"] {
    tab.click(part)
    expect tab.is_visible(unread_work)
  }

  expect tab.stored(:local, "work") == damaged and accepted(tab).is_empty()
  tab.click("Accept: {chen}")
  expect not tab.is_visible(unread_work) and accepted(tab) == [chen]
  expect tab.stored(:local, "work.unread") == damaged
}

test "a tab that's open when saved work is damaged goes on from what it has" {
  tab = open_tab("/")
  tab.click("Accept: {amara}")
  tab.store(:local, "work", "garbage")
  tab.click("Accept: {chen}")
  tab.reload()
  expect accepted(tab) == [amara, chen] and not tab.is_visible(unread_work)
}

// As it was saved when the page still offered to move a transfer back.
const before_adjustments: List<Text> = [
  `{"promised":"Bo Wu, Kelp, Oct 2026, 30\nBo Wu, Reef, Oct 2026, 20",`,
  `"charged":"Bo Wu, Kelp, Oct 2026, 50\nBo Wu, Kelp, Sep 2026, -20\nBo Wu, Reef, Sep 2026, 20",`,
  `"dates":{"terms":{"reef":{"start":"2026-01-01","end":"2026-12-31"},`,
  `"kelp":{"start":"2026-01-01","end":"2026-12-31"}}},"decisions":{"accepted":[`,
  `{"person":"Bo Wu","mirror":{"from":"Reef","to":"Kelp","over":20.00,"under":20.00,`,
  `"fit":"exact","has_rival":false},"period":{"first":"2026-09","last":"2026-09"}},`,
  `{"person":"Bo Wu","mirror":{"from":"Kelp","to":"Reef","over":20.00,"under":20.00,`,
  `"fit":"exact","has_rival":false},"period":{"first":"2026-10","last":"2026-10"}}`,
  `]},"address":{"to":"","from":""}}`,
]

test "a saved acceptance that moved a transfer back lapses, and the next month's stands" {
  tab = open_saved(before_adjustments.join(""))
  tab.click("Memo")
  expect memo_sentences(tab, :corrections) == [move(20, "Kelp", "Reef")]
  expect lapsed(tab) == [move(20, "Reef", "Kelp", when: "in September 2026")]
}

// As it was saved before there were funds, with Kelp ending on September 30.
fn before_funds(promised: Str, charged: Str, from: Str) -> Text {
  parts: List<Text> = [
    `{"promised":` + json.encode(Text(promised)) + `,"charged":` + json.encode(Text(charged)),
    `,"dates":{"terms":{"reef":{"start":"2026-01-01","end":"2026-12-31"},`,
    `"kelp":{"start":"2026-01-01","end":"2026-09-30"}}},"decisions":{"accepted":[`,
    `{"person":"Bo Wu","mirror":{"from":"` + from + `","to":"Reef","over":20.00,"under":20.00,`,
    `"fit":"exact","has_rival":false},"period":{"first":"2026-10","last":"2026-10"}}`,
    `]},"address":{"to":"","from":""}}`,
  ]
  parts.join("")
}

test "older work opens with nothing marked, and a mark makes its mirror lapse" {
  set_time_limit(2m)
  tab = open_saved(before_funds(rows("Reef 20, Dept 80"), rows("Dept 100"), "Dept"))
  offer = move(20, "Dept", "Reef")
  expect accepted(tab) == [offer] and tab.texts(css("tbody th")) == ["Reef", "Dept"]
  toggle_mark(tab, "Dept")
  expect offers(tab) == [offer]
  expect lapsed(tab) == [offer, "Dept is now marked as a department fund."]
  toggle_mark(tab, "Dept")
  expect accepted(tab) == [offer] and tab.count(css(".lapsed")) == 0
}

test "an older acceptance off an ended grant lapses only if its figures change" {
  offer = move(20, "Kelp", "Reef")
  expect accepted(open_saved(before_funds(rows("Reef 20"), rows("Kelp 20"), "Kelp"))) == [offer]
  tab = open_saved(before_funds(promises, rows("Kelp 50"), "Kelp"))
  expect accepted(tab).is_empty() and lapsed(tab) == [offer]
}

// As the page saved it before there was rounding, with both of its offers accepted.
const before_rounding: List<Text> = [
  `{"promised":"Bo Wu, Kelp, Oct 2026, 8.33\nBo Wu, Reef, Oct 2026, 16.67\n",`,
  `"charged":"Bo Wu, Kelp, Oct 2026, 8\nBo Wu, Dept, Oct 2026, 92\n",`,
  `"dates":{"terms":{"kelp":{"start":"2026-01-01","end":"2026-12-31"},`,
  `"reef":{"start":"2026-01-01","end":"2026-12-31"},`,
  `"tide":{"start":"2026-01-01","end":"2026-12-31"}},"funds":["dept"]},"decisions":{"accepted":[`,
  `{"person":"Bo Wu","mirror":{"from":"Dept","to":"Kelp","over":0.33,"under":0.33,`,
  `"fit":"from_fund","has_rival":false},"period":{"first":"2026-10","last":"2026-10"}},`,
  `{"person":"Bo Wu","mirror":{"from":"Dept","to":"Reef","over":16.67,"under":16.67,`,
  `"fit":"from_fund","has_rival":false},"period":{"first":"2026-10","last":"2026-10"}}`,
  `]},"address":{"to":"","from":""}}`,
]

test "an older acceptance of what's now rounding lapses, and a larger one stands" {
  set_time_limit(2m)
  tab = open_saved(before_rounding.join(""))
  expect accepted(tab) == [move(16.67, "Dept", "Reef")] and offers(tab).is_empty()
  expect lapsed(tab) == [move(0.33, "Dept", "Kelp")]
  expect tally(tab) == "4 rows, 2 matched, 2 corrected, 0 open, 0 unreadable"
}
