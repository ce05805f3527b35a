// Differences of half a point or less, from the lists to the memo.
import test_tabs { BrowserTab, css }
import ./helpers {
  change_dates, expect_all_matched, figures, memo_items, move, notes, offers, open_case, promises,
  quarter, rows, tally,
}

with test_tabs

const twelfths = rows("Kelp 8.33, Reef 16.67")

const on_rounding = "A grant’s difference of half a point or less in a month is treated as rounding and left as it is, unless it’s all or part of a charge outside the grant’s dates."

// The memo's sentences that mention rounding, which are the same as it's shown and as it's copied.
fn said_of_rounding(tab: BrowserTab) -> List<Text> {
  tab.click("Memo")
  tab.click("Copy the memo")
  shown = about_rounding(tab.texts(css("article :is(p, small)")))
  expect about_rounding((tab.copied() else panic("it was copied")).lines().map(it => Text(it)))
    == shown
  tab.click("Ledger")
  shown
}

fn about_rounding(paragraphs: [Text]) -> List<Text> {
  sentences = paragraphs.flat_map(it => it.replace(". ", ".\n").lines().map(line => Text(line)))
  sentences.filter(it => it.contains("rounding"))
}

test "twelfths that payroll keeps as whole percents are charged as promised" {
  tab = open_case(twelfths, rows("Kelp 8, Reef 17, Dept 75"))
  expect_all_matched(tab, 5)
  expect figures(tab, "Bo Wu")
    == ["Kelp 8.33 8 −0.33", "Reef 16.67 17 +0.33", "Dept fund – 75 ·", "Total 25 100"]
  expect said_of_rounding(tab) == [on_rounding]
  tab.click("Only people with differences")
  expect tab.is_visible("Nobody in the ledger fits that.")

  expect_all_matched(open_case(twelfths, rows("Kelp 8, Reef 17"), funds: ""), 4)
}

test "half a point is rounding, and a hundredth more isn't" {
  expect_all_matched(open_case(promises, rows("Kelp 30.5, Reef 19.5, Dept 50")), 5)
  expect offers(open_case(promises, rows("Kelp 30.51, Reef 19.49, Dept 50")))
    == [move(0.51, "Kelp", "Reef")]
  expect offers(open_case(promises, rows("Kelp 30.51, Reef 19.5, Dept 49.99")))
    == [move(0.51, "Kelp", "Dept")]
}

test "the memo doesn't mention rounding if there's none" {
  expect said_of_rounding(open_case(promises, rows("Kelp 30, Reef 20, Dept 50"))).is_empty()
}

test "what an accepted near match leaves is rounding, until it's undone" {
  tab = open_case(promises, rows("Kelp 50.3, Dept 49.7"))
  offer = move(20, "Kelp", "Reef")
  expect offers(tab) == [offer] and notes(tab, "Bo Wu")[0] == "Near match"
  tab.click("Accept: {offer}")
  expect tally(tab) == "4 rows, 1 matched, 3 corrected, 0 open, 0 unreadable"
  expect figures(tab, "Bo Wu")[0] == "Kelp 30 50.3 30.3 +0.3"
  expect not notes(tab, "Bo Wu").has("Unexplained") and memo_items(tab, :unexplained).is_empty()
  expect said_of_rounding(tab) == [on_rounding]
  tab.click("Undo: {offer}")
  expect said_of_rounding(tab).is_empty()
  expect tally(tab) == "4 rows, 1 matched, 0 corrected, 3 open, 0 unreadable"
}

test "a near match that leaves more than half a point leaves it open" {
  tab = open_case(promises, rows("Kelp 50.6, Dept 49.4"))
  tab.click("Accept: {move(20, "Kelp", "Reef")}")
  expect tally(tab) == "4 rows, 1 matched, 1 corrected, 2 open, 0 unreadable"
  expect memo_items(tab, :unexplained) == [
    "Bo Wu: Kelp is 0.6 points over in October 2026: 30% promised, 30.6% charged once corrected.",
    "This is what remains after a near match.",
  ]
}

test "the ledger has rounding in light type, and a total too if that's all that it is" {
  tab = open_case(promises + rows("Tide 10"), rows("Kelp 50.3, Tide 9.5"), funds: "")
  expect tab.texts(css("td .rounding")) == ["−0.5"]
  expect tab.texts(css("td b")) == ["+20.3", "−20", "−0.2"]

  tab.click("Accept: {move(20, "Kelp", "Reef")}")
  expect tab.texts(css("td .rounding")) == ["+0.3", "−0.5", "−0.2"] and tab.count(css("td b")) == 0
  expect figures(tab, "Bo Wu")[3] == "Total 60 59.8 −0.2"
}

test "the limit applies once the rows are added up" {
  expect offers(open_case(promises, rows("Kelp 30.4, Kelp 0.4, Reef 20, Dept 49.2")))
    == [move(0.8, "Kelp", "Dept")]
}

test "a month that's short of 100 by less than half a point still isn't whole" {
  tab = open_case(promises, rows("Kelp 30, Reef 20, Dept 49.6"))
  expect tally(tab) == "5 rows, 4 matched, 0 corrected, 1 open, 0 unreadable"
  expect memo_items(tab, :unexplained)[0] == "Bo Wu: Payroll’s total is 99.6% in October 2026."
}

test "rounding doesn't add up over the months, and a month of it cuts a run" {
  (promised, rounded) = (rows("Kelp 30, Reef 20", months: quarter), "Kelp 30.4, Reef 20, Dept 49.6")
  expect_all_matched(open_case(promised, rows(rounded, months: quarter)), 5)

  over = "Kelp 35, Reef 20, Dept 45"
  charged = rows(over) + rows(rounded, months: "Nov 2026") + rows(over, months: "Dec 2026")
  expect offers(open_case(promised, charged))
    == [move(5, "Kelp", "Dept"), move(5, "Kelp", "Dept", when: "in December 2026")]
}

test "larger differences fold only if their exact figures are the same" {
  charged =
    rows("Kelp 35, Reef 20, Dept 45") + rows("Kelp 35.25, Reef 20, Dept 44.75", months: "Nov 2026")
  expect offers(open_case(rows("Kelp 30, Reef 20", months: quarter), charged))
    == [move(5, "Kelp", "Dept"), move(5.25, "Kelp", "Dept", when: "in November 2026")]
}

test "a fund needn't cover rounding" {
  tab = open_case(promises + rows("Tide 50.4"), rows("Kelp 29.6, Tide 50.4, Dept 20"))
  expect offers(tab) == [move(20, "Dept", "Reef")]
  tab.click("Accept: {move(20, "Dept", "Reef")}")
  expect figures(tab, "Bo Wu")[3] == "Dept fund – 20 0 ·"
  expect tally(tab) == "6 rows, 4 matched, 2 corrected, 0 open, 0 unreadable"
}

test "rounding isn't named among the shortfalls that a fund can't cover" {
  tab = open_case(promises + rows("Tide 60.4"), rows("Kelp 29.6, Tide 60.4, Dept 10"))
  expect memo_items(tab, :unexplained) == [
    "Bo Wu: Reef is 20 points under in October 2026: 20% promised, 0% charged.",
    "Dept can’t cover Reef from what payroll charged to it, so nothing is proposed from that fund.",
  ]
}

test "a charge outside its grant's dates isn't rounding, however small" {
  set_time_limit(2m)
  promised = each(promises, rows("Reef 20"), rows("Kelp 0.3, Reef 20"))
  tab = open_case(promised, rows("Kelp 0.3, Reef 20, Dept 79.7"))
  change_dates(tab, "Kelp", end: "2026-09-30")
  expect offers(tab) == [move(0.3, "Kelp", "Dept")]
  expect tally(tab).contains(" 3 matched, 0 corrected, ")
  expect memo_items(tab, :unexplained)[0]
    .starts_with("Bo Wu: Kelp is 0.3 points over in October 2026")
}

test "what a near match leaves on an ended grant is open and in the memo, with no further offer" {
  set_time_limit(2m)
  (tab, offer) =
    (open_case(rows("Reef 20"), rows("Kelp 20.5, Dept 79.5")), move(20, "Kelp", "Reef"))
  change_dates(tab, "Kelp", end: "2026-09-30")
  expect offers(tab) == [offer] and notes(tab, "Bo Wu")[0] == "Near match"
  tab.click("Accept: {offer}")
  expect tally(tab) == "3 rows, 1 matched, 1 corrected, 1 open, 0 unreadable"
  expect memo_items(tab, :unexplained) == [
    "Bo Wu: Kelp is 0.5 points over in October 2026: 0% promised, 0.5% charged once corrected.",
    "This is what remains after a near match. Kelp, whose last day is September 30, 2026, counts as promised nothing in later months.",
  ]
  expect offers(tab).is_empty() and said_of_rounding(tab).is_empty()

  change_dates(tab, "Kelp")
  expect tally(tab) == "3 rows, 1 matched, 2 corrected, 0 open, 0 unreadable"
}

test "a charge that's below zero by only rounding still stops its month's corrections" {
  tab = open_case(promises, rows("Kelp 50, Tide -0.3"))
  expect offers(tab).is_empty()
  expect tally(tab) == "4 rows, 1 matched, 0 corrected, 3 open, 0 unreadable"
}

test "a little below zero on an ended grant leaves no salary there, so it's rounding" {
  set_time_limit(2m)
  tab = open_case(rows("Reef 20"), rows("Kelp -0.3, Reef 20"))
  change_dates(tab, "Kelp", end: "2026-09-30")
  expect_all_matched(tab, 3)
  expect said_of_rounding(tab) == [on_rounding]
}
