// Warnings beside the offers that rest on a doubtful promise.
import json
import random
import test_tabs { BrowserTab, css }
import ./helpers {
  accepted, change_dates, memo_details, memo_items, move, notes, offers, open_case, open_saved,
  paste, rows, tally,
}
import ./rules/drawn_lists { one_of }
import ./rules/helpers as rule_helpers { term }
import ./rules/work { Work }

with test_tabs

fn warnings(tab: BrowserTab) -> List<Text> { tab.texts(css(".notes .warning")) }

fn added_up(grant: Str, lines: Str) -> Text {
  "Check the promise to {grant}. It adds up lines {lines} of the promised list, and one may repeat or renew another."
}

fn unread(grant: Str) -> Text {
  "The promise to {grant} may be unreadable. None was read for some or all of this time, and the promised list has an unreadable row."
}

test "a promise that's renewed in mid-month is warned of in the ledger, and not in the memo" {
  promised = """
    Person, Grant, Start, End, Percent
    Bo Wu, Kelp, 1/1/2026, 10/15/2026, 30
    Bo Wu, Kelp, 10/16/2026, 12/31/2026, 30
    """
  (tab, offer) = (open_case(promised, rows("Kelp 30, Dept 70")), move(30, "Dept", "Kelp"))
  expect offers(tab) == [offer] and warnings(tab) == [added_up("Kelp", "2 and 3")]
  tab.click("Accept: {offer}")
  expect warnings(tab) == [added_up("Kelp", "2 and 3")]
  expect memo_items(tab)
    == [offer, "Kelp was 30 points under. The other side is Dept, a department fund."]
}

test "a mirror onto a promise of several rows is warned of too" {
  tab = open_case(rows("Kelp 30, Reef 10, Reef 10"), rows("Kelp 50, Dept 50"))
  expect offers(tab) == [move(20, "Kelp", "Reef")]
  expect warnings(tab) == [added_up("Reef", "2 and 3")]
}

test "a promise with one row for each month isn't warned of" {
  promised = rows("Kelp 30") + rows("Kelp 30", months: "Nov 2026")
  tab = open_case(promised, rows("Dept 100", months: "Oct-Nov 2026"))
  expect offers(tab).size == 1 and warnings(tab).is_empty()
}

test "a move off a grant whose promise may be unreadable is warned of, and outlasts its warning" {
  set_time_limit(2m)
  charged = rows("Kelp 30, Reef 20, Dept 50")
  tab = open_case(rows("Kelp 30, Reef #REF!"), charged)
  offer = move(20, "Reef", "Dept")
  expect offers(tab) == [offer] and warnings(tab) == [unread("Reef")]
  tab.click("Accept: {offer}")
  for (promised, expected) in [("Kelp 30", 0), ("Kelp 30, Reef #REF!", 1)] {
    paste(tab, rows(promised), charged)
    expect warnings(tab).size == expected
    expect accepted(tab) == [offer] and tab.count(css(".lapsed")) == 0
  }
}

test "a move off a grant that has ended isn't warned of" {
  set_time_limit(2m)
  tab = open_case(rows("Kelp 30, Reef #REF!"), rows("Kelp 30, Reef 20, Dept 50"))
  change_dates(tab, "Reef", end: "2026-09-30")
  expect offers(tab) == [move(20, "Reef", "Dept")] and warnings(tab).is_empty()
}

test "an offer can have both warnings, and the memo has neither" {
  tab = open_case(rows("Reef 10, Kelp #REF!, Reef 5, Reef 5"), rows("Kelp 20, Dept 80"))
  offer = move(20, "Kelp", "Reef")
  expect offers(tab) == [offer] and notes(tab, "Bo Wu")[0] == "Exact mirror"
  expect warnings(tab) == [added_up("Reef", "1, 3 and 4"), unread("Kelp")]
  expect tally(tab) == "6 rows, 1 matched, 0 corrected, 4 open, 1 unreadable"
  expect memo_details(tab, :unexplained)
    == List.filled(2, Text("A correction was proposed, and has not been accepted."))

  tab.click("Accept: {offer}")
  expect memo_items(tab, :corrections)
    == [offer, "Kelp was 20 points over and Reef was 20 points under."]
}

test "a promise of 0 is a readable promise" {
  charged = rows("Kelp 10, Reef 20, Dept 70")
  tab = open_case(rows("Kelp 0, Reef 20") + "Total", charged)
  expect offers(tab) == [move(10, "Kelp", "Dept")] and warnings(tab).is_empty()
  paste(tab, rows("Reef 20") + "Total", charged)
  expect offers(tab) == [move(10, "Kelp", "Dept")] and warnings(tab) == [unread("Kelp")]
}

// Months count from October 2026. A promise's line is its place in the list.
data Drawn { person: Text, grant: Text, first: Int, last: Int, share: Int }

const months: List<Text> = ["October", "November", "December"]
const names: List<Text> = ["Kelp", "Reef", "Tide", "Dept"]

fn pasted(drawn: [Drawn]) -> Text {
  lines = drawn.map(it => {
    "{it.person}, {it.grant}, {months[it.first]}-{months[it.last]} 2026, {it.share}\n"
  })

  lines.join("")
}

// A plain model, from README.md's rules on warnings. Tide ends in mid-November, and Dept is a fund.
fn due_warnings(offer: Str, promises: [Drawn], has_unreadable: Bool) -> List<Text> {
  [_, _, _, owner, _, _, from, _, to, ..] = offer.words().list() else panic("that's an offer")
  first = months.find_where(it => offer.contains(it)) else panic("it has a month")
  last = months.find_last_where(it => offer.contains(it)) else first
  var added = Set<Int>(), lacks_promise = false
  for month in first..=last {
    own = List
      .filled_by(promises.size, i => (i + 1, promises[i]))
      .filter(((_, it)) => owner == "{it.person}’s" and it.first <= month <= it.last)
    onto = own.filter(it => it.1.grant == to)
    if onto.size > 1 and to != "Dept" {
      for (line, _) in onto { _ = added.add(line) }
    }

    has_ended = from == "Tide" and month == 2
    if from != "Dept" and not has_ended and own.all(it => it.1.grant != from) {
      lacks_promise = true
    }
  }

  var due = List<Text>(), lines = added.keys().sorted().map(line => "{line}")
  if lines.pop() is some(line) { due.push(added_up(to, "{lines.join(", ")} and {line}")) }
  if lacks_promise and has_unreadable { due.push(unread(from)) }
  due
}

test "every kind of offer has just the warnings that a plain model gives it" {
  set_time_limit(2m)
  var rng = random.new(each(1, 2, 3)), promises = List<Drawn>(), charges = List<Drawn>()
  for number in 0..20 {
    person = "P{number}"
    for _ in 0..5 {
      (a, b, grant) = (rng.below(3), rng.below(3), one_of(names, edit rng))
      share = 10 * rng.below(3)
      promises.push(Drawn { person, grant, first: min(a, b), last: max(a, b), share })
    }

    var left = 100
    for grant in names {
      share = if grant == "Dept" { left } else { [0, 0, 10, 11, 20, 30][rng.below(6)] }
      charges.push(Drawn { person, grant, first: 0, last: 2, share })
      left -= share
    }
  }

  rng.shuffle(edit promises)
  var work = Work { promised: pasted(promises), charged: pasted(charges) }
  has_unreadable = each(true, false)
  if has_unreadable { work.promised += "Total" } else { work.charged += "Total" }
  for grant in ["Kelp", "Reef"] { work.dates.set(grant, term("2026-01-01", "2026-12-31")) }
  work.dates.set("Tide", term("2026-01-01", "2026-11-15"))
  work.dates.set_fund("Dept", true)

  tab = open_saved(json.encode(work))
  expect Set.of(tab.texts(css(".notes li:has([aria-label^='Accept']) h3"))).size == 5
  expect tab.texts(css(".notes li:has([aria-label^='Accept']) p, .warning"))
    == offers(tab).flat_map(offer => [offer] + due_warnings(offer, promises, has_unreadable))
}
