// Department funds, from the lists to the memo.
import test_tabs { css }
import ./helpers {
  accepted, change_dates, enter_dates, expect_all_matched, figures, lapsed, memo_items, move, notes,
  offers, open_case, paste, promises, quarter, rows, tally, toggle_mark,
}

with test_tabs

test "a fund is never over or under, whatever was promised to it" {
  set_time_limit(2m)
  charged = rows("Kelp 30, Reef 20, Dept 50")
  tab = open_case(promises, charged)
  expect_all_matched(tab, 5)
  expect figures(tab, "Bo Wu")
    == ["Kelp 30 30 ·", "Reef 20 20 ·", "Dept fund – 50 ·", "Total 50 100"]
  tab.reload()
  expect_all_matched(tab, 5)
  paste(tab, promises, charged.replace("Dept", "DEPT"))
  expect_all_matched(tab, 5)
  paste(tab, promises + rows("Dept 40"), charged)
  expect_all_matched(tab, 6)

  paste(tab, promises + rows("Dept 40", months: "Jan 2027"), charged)
  expect tally(tab) == "6 rows, 5 matched, 0 corrected, 1 open, 0 unreadable"

  paste(tab, promises, charged)
  toggle_mark(tab, "Dept")
  expect tally(tab) == "5 rows, 4 matched, 0 corrected, 1 open, 0 unreadable"
  expect memo_items(tab, :unexplained)[0]
    == "Bo Wu: Dept is 50 points over in October 2026: 0% promised, 50% charged."
}

const stays_open = "so nothing moves to or from a fund in that time, and any fund’s rows stay open."

test "a fund's rows stay open in a month that isn't whole, and its total is unexplained" {
  (charged, total, counts) = each(
    ("Kelp 30, Dept 70, Dept 70", "170%", "2 matched, 0 corrected, 3 open, 0 unreadable"),
    ("Kelp #REF!, Reef 20, Dept 50", "70%", "2 matched, 0 corrected, 2 open, 1 unreadable"),
    ("Kelp 30, Reef 20, Dept 49.89", "99.89%", "4 matched, 0 corrected, 1 open, 0 unreadable"),
    ("Kelp 30, Reef 20, Dept 50.11", "100.11%", "4 matched, 0 corrected, 1 open, 0 unreadable"),
  )
  tab = open_case(promises, rows(charged))
  expect offers(tab).is_empty() and tally(tab) == "5 rows, {counts}"
  sentence = "Payroll’s total is {total} in October 2026."
  clue = "That isn’t a whole month’s 100%, {stays_open}"
  expect notes(tab, "Bo Wu")[..3] == ["Unexplained", sentence, clue]
  expect not tab.is_visible("Charged as promised.")
  expect memo_items(tab, :unexplained)[..2] == ["Bo Wu: {sentence}", clue]
}

test "a month with a grant or a fund below zero isn't whole, though it adds up to 100" {
  tab = open_case(
    promises,
    rows(each("Kelp 50, Tide -10, Dept 60", "Kelp 50, Startup -10, Dept 60")),
  )
  expect offers(tab).is_empty()
  expect tally(tab) == "5 rows, 0 matched, 0 corrected, 5 open, 0 unreadable"
  expect memo_items(tab, :unexplained)[..2] == [
    "Bo Wu: Payroll’s total is 100% in October 2026.",
    "A grant or fund is charged less than zero, {stays_open}",
  ]
}

test "moves to and from a fund fold, are undone one at a time, and lapse with its mark" {
  set_time_limit(2m)
  usual = "Kelp 30, Dept 70"
  charged =
    rows(usual) + rows(usual, months: "Nov 2026") + rows("Kelp 40, Dept 60", months: "Dec 2026")
  tab = open_case(rows("Kelp 30, Reef 20", months: quarter), charged)
  first = move(20, "Dept", "Reef", when: "in each month from October to December 2026")
  second = move(10, "Kelp", "Dept", when: "in December 2026")
  expect notes(tab, "Bo Wu") == [
    "Move from a fund",
    first,
    "Reef was 20 points under. The other side is Dept, a department fund.",
    "Move to a fund",
    second,
    "Kelp was 10 points over. The other side is Dept, a department fund.",
  ]
  expect tab.texts(css("tr:has(.head) th")) == ["Reef", "Dept fund"]
    and tab.count(css(".head")) == 4

  for it in [first, second] { tab.click("Accept: {it}") }
  expect figures(tab, "Bo Wu")[2] == "Dept fund – 70 50 · – 70 50 · – 60 50 ·"
  expect tally(tab) == "8 rows, 2 matched, 6 corrected, 0 open, 0 unreadable"
  expect memo_items(tab, :unexplained).is_empty()

  tab.click("Undo: {first}")
  expect accepted(tab) == [second]
  expect tally(tab) == "8 rows, 4 matched, 3 corrected, 1 open, 0 unreadable"

  toggle_mark(tab, "Dept")
  expect accepted(tab).is_empty()
  expect lapsed(tab) == [second, "Dept is no longer marked as a department fund."]
}

test "unmarking a fund takes each of its moves out of the memo, and says why" {
  set_time_limit(2m)
  tab = open_case(promises, rows("Dept 100"))
  (kelp, reef) = (move(30, "Dept", "Kelp"), move(20, "Dept", "Reef"))
  for it in [kelp, reef] { tab.click("Accept: {it}") }
  toggle_mark(tab, "Dept")
  why = "Dept is no longer marked as a department fund."
  expect lapsed(tab, counted: "2 accepted corrections") == [kelp, why, reef, why]
  expect offers(tab).is_empty() and memo_items(tab, :corrections).is_empty()
  expect tally(tab) == "3 rows, 0 matched, 0 corrected, 3 open, 0 unreadable"
}

test "grants are paired first, and what a near match leaves stays open" {
  expect offers(open_case(promises, rows("Kelp 50, Dept 50"))) == [move(20, "Kelp", "Reef")]
  tab = open_case(promises, rows("Kelp 51, Dept 49"))
  expect offers(tab) == [move(20, "Kelp", "Reef")] and notes(tab, "Bo Wu")[0] == "Near match"
  tab.click("Accept: {move(20, "Kelp", "Reef")}")
  expect offers(tab).is_empty()
    and memo_items(tab, :unexplained) == [
      "Bo Wu: Kelp is 1 point over in October 2026: 30% promised, 31% charged once corrected.",
      "This is what remains after a near match.",
    ]
}

test "dates stop a move from a fund, and a mirror that they stop keeps its grants from one" {
  set_time_limit(2m)
  tab = open_case(promises, rows("Kelp 50, Dept 50"))
  change_dates(tab, "Reef", start: "2026-10-02")
  obstacle = "The charge can’t move onto Reef, whose first day is October 2, 2026."
  expect notes(tab, "Bo Wu") == [
    "Stopped by dates",
    "Kelp was 20 points over and Reef was 20 points under in October 2026.",
    obstacle,
  ]

  paste(tab, promises, rows("Kelp 30, Dept 70"))
  expect notes(tab, "Bo Wu") == [
    "Stopped by dates",
    "Reef was 20 points under in October 2026. The other side is Dept, a department fund.",
    obstacle,
  ]
  expect memo_items(tab, :unexplained)[1] == "A move from Dept to Reef would settle it. {obstacle}"
}

test "a fund gives all that it was charged, if that covers every shortfall" {
  tab = open_case(promises + rows("Tide 50"), rows("Tide 50, Dept 50"))
  moves: List<Text> = [move(30, "Dept", "Kelp"), move(20, "Dept", "Reef")]
  expect offers(tab) == moves
  for it in moves { tab.click("Accept: {it}") }
  expect figures(tab, "Bo Wu")[3] == "Dept fund – 50 0 ·"
}

test "a fund that can't cover the shortfalls that dates allow gives nothing" {
  set_time_limit(2m)
  tab = open_case(promises + rows("Tide 50"), rows("Tide 60, Dept 40"))
  onto = move(10, "Tide", "Dept")
  why = "Dept can’t cover Kelp and Reef from what payroll charged to it, so nothing is proposed from that fund."
  expect offers(tab) == [onto] and memo_items(tab, :unexplained).count(it => it == why) == 2
  tab.click("Accept: {onto}")
  expect offers(tab).is_empty() and notes(tab, "Bo Wu").count(it => it == why) == 2
  expect memo_items(tab, :unexplained).count(it => it == why) == 2

  change_dates(tab, "Reef", start: "2026-10-02")
  expect offers(tab) == [move(30, "Dept", "Kelp")] and accepted(tab) == [onto]
}

test "a move needs a month within a tenth of a point of 100" {
  (dept, is_whole) = each(("69.89", false), ("69.9", true), ("70.1", true), ("70.11", false))
  found = offers(open_case(promises, rows("Kelp 30, Dept {dept}")))
  expect if is_whole { found == [move(20, "Dept", "Reef")] } else { found.is_empty() }
}

test "nothing moves for a name that no promise has, though one for any month will do" {
  charged = rows("Kelp 30, Reef 20, Dept 50", person: "Bo J. Wu")
  tab = open_case(promises, charged)
  expect offers(tab).is_empty()
  expect tally(tab) == "5 rows, 1 matched, 0 corrected, 4 open, 0 unreadable"
  expect offers(open_case(rows("Kelp 30", months: "Jan 2027"), rows("Kelp 30, Dept 70")))
    == [move(30, "Kelp", "Dept")]
}

test "a person's fund is the one that was charged most, and then the first by name" {
  (charged, fund) = each(
    ("Kelp 30, Dept 30, Startup 40", "Startup"),
    ("Kelp 30, Startup 35, Dept 35", "Dept"),
    ("Kelp 30, Startup 35, dept 35", "dept"),
  )
  expect offers(open_case(promises, rows(charged))) == [move(20, fund, "Reef")]
}

test "someone who's charged to no fund has the only one that the lists name" {
  charged = rows("Kelp 80, Reef 20") + rows("Dept 100", person: "Ann Lee")
  tab = open_case(promises, charged)
  expect offers(tab) == [move(50, "Kelp", "Dept")]
  expect tab.texts(css("tr:has(.head) th")) == ["Dept fund"]
  tab.click("Accept: {move(50, "Kelp", "Dept")}")
  expect figures(tab, "Bo Wu")
    == ["Kelp 30 80 30 ·", "Reef 20 20 ·", "Dept fund – 0 50 ·", "Total 50 100"]
  expect tally(tab) == "5 rows, 3 matched, 2 corrected, 0 open, 0 unreadable"

  expect offers(open_case(promises, charged + rows("Startup 100", person: "Cy Fox"))).is_empty()
  expect figures(open_case(rows("Kelp 80, Reef 20"), charged), "Bo Wu")
    == ["Kelp 80 80 ·", "Reef 20 20 ·", "Total 100 100 ·"]
}

test "a fund's row is corrected even if its moves cancel out" {
  tab = open_case(rows("Kelp 5, Reef 20"), rows("Tide 10, Wave 15, Dept 75"))
  for it in offers(tab) { tab.click("Accept: {it}") }
  expect accepted(tab).size == 4 and figures(tab, "Bo Wu")[4] == "Dept fund – 75 ·"
  expect tally(tab) == "5 rows, 0 matched, 5 corrected, 0 open, 0 unreadable"
}

test "a fund's dates limit only what moves onto it" {
  set_time_limit(2m)
  tab = open_case(promises, rows("Kelp 40, Dept 60"))
  tab.click("Grant dates")
  tab.click("Enter dates of Dept")
  enter_dates(tab, "2026-01-01", "2026-09-30")
  tab.click("Ledger")
  expect notes(tab, "Bo Wu") == [
    "Move from a fund",
    move(20, "Dept", "Reef"),
    "Reef was 20 points under. The other side is Dept, a department fund.",
    "Stopped by dates",
    "Kelp was 10 points over in October 2026. The other side is Dept, a department fund.",
    "The charge can’t move onto Dept, whose last day is September 30, 2026.",
  ]
  expect tally(tab) == "4 rows, 1 matched, 0 corrected, 3 open, 0 unreadable"
}

test "five hundred people's moves are all offered, and one can be accepted" {
  set_time_limit(2m)
  people = List.filled_by(500, i => "Person {i}")
  promised = people.map(it => rows("Kelp 30, Reef 20", months: quarter, person: it))
  charged = people.flat_map(it => {
    ["Oct 2026", "Nov 2026", "Dec 2026"].map(
      month => rows("Kelp 40, Reef 5, Dept 55", months: month, person: it)
    )
  })

  tab = open_case(promised.join(""), charged.join(""))
  tab.click("Accept: {offers(tab)[0]}")
  expect tab.is_visible("1 of 1,000 corrections accepted.")
  expect tally(tab) == "5,500 rows, 1,497 matched, 7 corrected, 3,996 open, 0 unreadable"
}
