import ./differences { open_differences }
import ./helpers { all_accepted, months, running, term, untouched }
import ./review { Review }

const promised = "Ann, Reef, Oct–Dec 2026, 20"

fn proposals(charged: Str) -> List<Text> {
  statement = untouched(promised, charged, running("Reef")).statements.values()[0]
  statement.proposed.flat_map(it => [instruction(it), evidence(it, running("Reef"))])
}

fn left_open(review: Review, dates: GrantDates) -> List<Text> {
  runs = review.statements.values().flat_map(statement => open_differences(statement))
  runs.flat_map(run => [difference(run), clue(run, dates)])
}

test "three months of one mistake are one sentence" {
  expect proposals("Ann, Kelp, Oct–Dec 2026, 20") == [
    "Move 20% of Ann’s salary from Kelp to Reef in each month from October to December 2026.",
    "Kelp was 20 points over and Reef was 20 points under.",
  ]
}

test "the evidence gives a remainder, a split or a tie" {
  expect proposals("Ann, Kelp, Oct 2026, 21")[1].ends_with("This leaves Kelp 1 point over.")
  expect proposals("Ann, Kelp, Oct 2026, 18.5")[1].ends_with("This leaves Reef 1.5 points under.")
  expect proposals("Ann, Kelp, Oct 2026, 5\nAnn, Tide, Oct 2026, 15")[1].contains("part of a split")
  expect proposals("Ann, Kelp, Oct 2026, 20\nAnn, Tide, Oct 2026, 20")[1].contains("Another pair")
}

type Points = Int where -3 <= it <= 3

test "whatever describes a mirror flags it just when it's tied" (
  differences: [Points; 5],
  is_dated: [Bool; 5],
) {
  promises = List.filled_by(5, i => "Ann, G{i}, Oct 2026, 10")
  charges = List.filled_by(5, i => "Ann, G{i}, Oct 2026, {10 + differences[i]}")
  dates = running(List.filled_by(5, i => if is_dated[i] { "G{i}" } else { "" }).join(" "))
  statement = untouched(promises.join("\n"), charges.join("\n"), dates).statements.values()[0]

  flag = "Another pair"
  for it in statement.proposed {
    expect evidence(it, dates).contains(flag) == it.shift.has_rival
  }

  for it in statement.stopped {
    expect stopped_correction(it, dates).contains(flag) == it.shift.has_rival
    for run in open_differences(statement).filter(run => run.what.grant == it.shift.to) {
      expect clue(run, dates).contains(flag) == it.shift.has_rival
    }
  }
}

test "what a near match leaves is folded too" {
  dates = running("Reef")
  expect left_open(all_accepted(promised, "Ann, Kelp, Oct–Nov 2026, 19", dates), dates) == [
    "Reef is 1 point under in each month from October to November 2026: 20% promised, 19% charged once corrected.",
    "This is what remains after a near match.",
  ]
}

test "an open difference has a clue" {
  var dates = running("Reef")
  dates.set("Old", term("2025-01-01", "2026-09-30"))
  (charged, expected) = each(
    ("Ann, Kelp, Oct 2026, 20", "A correction was proposed, and has not been accepted."),
    ("Anne, Reef, Oct 2026, 20", "No payroll row was read for this name in that time."),
    ("Anne, Reef, Oct 2026, 20", "No promise was read for this name in that time."),
    (
      "Ann, Old, Oct 2026, 5",
      "The charge is outside the grant’s dates. Old, whose last day is September 30, 2026, counts as promised nothing in later months.",
    ),
    ("Ann, Reef, Oct 2026, 25", "No other difference is left that mirrors it."),
  )
  expect left_open(untouched(promised, charged, dates), dates).has(expected)
}

test "a sum of several rows is pointed out, in either list" {
  (once, dates) = (promised, running("Reef"))
  twice = "{once}\n{once}"
  expect left_open(untouched(once, twice, dates), dates)[1].starts_with("The charge adds up")
  expect left_open(untouched(twice, once, dates), dates)[1].starts_with("The promise adds up")
}

type Tens = Int where 0 <= it <= 3
type Rows = List<Tens> where 1 <= it.size <= 3

fn list_of(rows: Rows) -> Text {
  rows.map(tens => "Ann, Reef, Oct 2026, {tens * 10}").join("\n")
}

test "a repeat is suggested just for a grant that's over, with several payroll rows" (
  promises: Rows,
  charges: Rows,
) {
  dates = running("Reef")
  said = left_open(untouched(list_of(promises), list_of(charges), dates), dates)
  expect said.any(it => it.contains("repeat"))
    == (charges.size > 1 and charges.sum(it => Int(it)) > promises.sum(it => Int(it)))
}

test "an obstacle names the date that's in the way" {
  var dates = GrantDates()
  expect obstacle("Reef", months("Oct 2026"), dates)
    == "Nothing can move onto Reef until its dates are entered."
  dates.set("Reef", term("2026-10-15", "2026-12-30"))
  expect obstacle("Reef", months("Oct 2026"), dates).ends_with("first day is October 15, 2026.")
  expect obstacle("Reef", months("Dec 2026"), dates).ends_with("last day is December 30, 2026.")
}

const ended =
  "Kelp, whose last day is September 30, 2026, counts as promised nothing in later months."

test "whatever else is said of a charge outside its grant's dates, the date is given" {
  var dates = running(each("Reef", ""))
  dates.set("Kelp", term("2026-01-01", "2026-09-30"))
  promises = each(promised, "Ann, Kelp, Oct 2026, 50", "")
  charged = each("20", "21", "20\nAnn, Tide, Oct 2026, -5")
  review = if each(false, true) {
    untouched(promises, "Ann, Kelp, Oct 2026, {charged}", dates)
  } else {
    all_accepted(promises, "Ann, Kelp, Oct 2026, {charged}", dates)
  }

  statement = review.statements.values()[0]
  kelp = open_differences(statement).filter(run => run.what.grant == "Kelp")
  said = kelp.map(run => clue(run, dates))
    + statement.proposed.map(it => evidence(it, dates))
    + statement.stopped.map(it => stopped_correction(it, dates))
  expect not said.is_empty() and said.all(it => it.contains(ended))
}

test "a mirror that outlasts its grant at both ends is one sentence, with both dates" {
  var dates = running("Reef")
  dates.set("Kelp", term("2026-11-10", "2026-11-20"))
  statement = untouched(promised, "Ann, Kelp, Oct–Dec 2026, 20", dates).statements.values()[0]
  expect statement.proposed.map(it => evidence(it, dates)) == [
    "Kelp was 20 points over and Reef was 20 points under. Kelp, whose first day is November 10, 2026, counts as promised nothing in earlier months. Kelp, whose last day is November 20, 2026, counts as promised nothing in later months.",
  ]
}
