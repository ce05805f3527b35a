// Warnings beside the offers that rest on a doubtful promise.
import test_tabs { BrowserTab, css }
import ./helpers { accepted, change_dates, move, offers, open_case, rows }

with test_tabs

fn warnings(tab: BrowserTab) -> List<Text> { tab.texts(css(".notes .warning")) }

fn added_up(grant: Str, lines: Str) -> Text {
  "Check the promise to {grant}. It adds up lines {lines} of the promised list, and one may repeat or renew another."
}

fn unread(grant: Str) -> Text {
  "The promise to {grant} may be unreadable. None was read for some or all of this time, and the promised list has an unreadable row."
}

test "a promise that's renewed in mid-month is warned of in the ledger, and not in the memo" {
  promised = """
    Person, Grant, Start, End, Percent
    Bo Wu, Kelp, 1/1/2026, 10/15/2026, 30
    Bo Wu, Kelp, 10/16/2026, 12/31/2026, 30
    """
  (tab, offer) = (open_case(promised, rows("Kelp 30, Dept 70")), move(30, "Dept", "Kelp"))
  expect offers(tab) == [offer] and warnings(tab) == [added_up("Kelp", "2 and 3")]
  tab.click("Accept: {offer}")
  expect warnings(tab) == [added_up("Kelp", "2 and 3")]
  tab.click("Memo")
  expect tab.texts(css("article li > *"))
    == [offer, "Kelp was 30 points under. The other side is Dept, a department fund."]
}

test "a mirror onto a promise of several rows is warned of too" {
  tab = open_case(rows("Kelp 30, Reef 10, Reef 10"), rows("Kelp 50, Dept 50"))
  expect offers(tab) == [move(20, "Kelp", "Reef")]
  expect warnings(tab) == [added_up("Reef", "2 and 3")]
}

test "a promise with one row for each month isn't warned of" {
  promised = rows("Kelp 30") + rows("Kelp 30", months: "Nov 2026")
  tab = open_case(promised, rows("Dept 100", months: "Oct-Nov 2026"))
  expect offers(tab).size == 1 and warnings(tab).is_empty()
}

test "a move off a grant whose promise may be unreadable is warned of, and outlasts its warning" {
  set_time_limit(2m)
  tab = open_case(rows("Kelp 30, Reef #REF!"), rows("Kelp 30, Reef 20, Dept 50"))
  offer = move(20, "Reef", "Dept")
  expect offers(tab) == [offer] and warnings(tab) == [unread("Reef")]
  tab.click("Accept: {offer}")
  for (promised, expected) in [("Kelp 30", 0), ("Kelp 30, Reef #REF!", 1)] {
    tab.click("Lists")
    tab.type("What was promised", rows(promised))
    tab.click("Ledger")
    expect warnings(tab).size == expected
    expect accepted(tab) == [offer] and tab.count(css(".lapsed")) == 0
  }
}

test "a move off a grant that has ended isn't warned of" {
  set_time_limit(2m)
  tab = open_case(rows("Kelp 30, Reef #REF!"), rows("Kelp 30, Reef 20, Dept 50"))
  change_dates(tab, "Reef", end: "2026-09-30")
  expect offers(tab) == [move(20, "Reef", "Dept")] and warnings(tab).is_empty()
}
