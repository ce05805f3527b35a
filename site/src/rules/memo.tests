import json
import random
import ./align { align }
import ./drawn_lists { Lists, Month, Rests, Stories, calendar, grants, one_of, write_lists }
import ./grant_dates { Term }
import ./helpers { term }
import ./plain_memo { Fix, Named, OpenMonths, Stretch }
import ./plain_sums { Cell, cells_of }
import ./work { Work }

type Dates = throughout | between(Month, Month) | midway(Month, Month) | not_entered

fn Dates.misses(self, month: Int) -> Bool {
  match self {
    :between(a, b) | :midway(a, b) => month < min(a, b) or month > max(a, b)
    :throughout | :not_entered => false
  }
}

fn number_of(grant: Str) -> Int {
  grants.find_where(spellings => spellings.has(grant)) else panic("that's a grant")
}

// Enters the dates under any spelling of each name, and returns the months that they cover.
fn enter_dates(edit work: Work, all_dates: [Dates], funds: [Int], seed: u32) -> OpenMonths {
  var rng = random.new(seed), open = OpenMonths()
  for grant, dates in all_dates {
    (entered, first, last): (Term?, Int, Int) = match dates {
      :throughout => (term("2020-01-01", "2030-12-31"), 0, calendar.size)
      :between(a, b) => (term(day_in(min(a, b), 1), last_day_in(max(a, b))), min(a, b), max(a, b))
      :midway(a, b) =>
        (term(day_in(min(a, b), 2), day_in(max(a, b), 27)), min(a, b) + 1, max(a, b) - 1)
      :not_entered if funds.has(grant) => (none, 0, calendar.size)
      :not_entered => continue
    }

    if entered is some(given) { work.dates.set(one_of(grants[grant], edit rng), given) }
    for month in first..=last {
      for spelling in grants[grant] { open.get_or_insert(spelling, []).push(month) }
    }
  }

  open
}

fn day_in(month: Int, day: Int) -> Text {
  (_, number, year) = calendar[month]
  "{year}-{number.zero_pad(2)}-{day.zero_pad(2)}"
}

fn last_day_in(month: Int) -> Text { day_in(month, [31, 30, 31, 31, 28, 31][month]) }

// The work goes through its saved form, as it does on the page.
fn reviewed(work: Work) -> Review {
  saved = json.decode<Work>(json.encode(work))
  Review(align(saved.promised, saved.charged), saved.dates, saved.decisions)
}

// Reads a section's items back from the memo's text, without their numbers or dashes.
fn items_under(title: Str, memo: Str) -> List<(Text, Text)> {
  var items = List<(Text, Text)>()
  rest = memo.cut_text("\n\n{title}\n\n").1 else return items
  for paragraph in rest.split_text("\n\n") {
    [first, second] = paragraph.lines() else break
    items.push((first.cut(' ').1 else "", second.trim()))
  }

  items
}

// Returns a sentence once for each month that it names, with "…" in place of those months.
fn by_month(sentence: Str) -> List<(Int, Text)> {
  for first in 0..calendar.size {
    for last in first..calendar.size {
      (before, some(after)) = sentence.cut_text(Stretch { first, last }.words()) else continue
      return List.filled_by(last - first + 1, i => (first + i, "{before}…{after}"))
    }
  }

  panic("the sentence names its months")
}

// Takes the sentences that give a grant's dates out of a detail, and says whether it had any.
fn apart_from_dates(detail: Str) -> (Text, Bool) {
  sentences = "{detail} ".split_text(". ").list().filter(it => it != "")
  others = sentences.filter(it => not it.contains("counts as promised nothing"))
  (others.map(it => "{it}.").join(" "), others.size < sentences.size)
}

fn expect_memo(work: Work, rows: [drawn_lists.Row], cells: [Cell], accepted: [Fix]) {
  review = reviewed(work)
  memo = write_memo(review, work.dates, work.address, none).plain_text()
  expect review.lapsed.is_empty()
  expect items_under("CORRECTIONS TO MAKE", memo).map(it => (it.0, apart_from_dates(it.1))).sorted()
    == accepted.map(fix => (fix.sentence(), (fix.detail(), fix.moves_a_stray(cells)))).sorted()

  listed = items_under("UNEXPLAINED DIFFERENCES", memo).flat_map(((sentence, detail)) => {
    by_month(sentence).map(((month, text)) => (month, text, apart_from_dates(detail).1))
  })

  differing = cells.filter_map(cell => {
    (cell.month, try plain_memo.unexplained(cell, accepted), cell.is_stray())
  })

  totals = plain_memo.open_totals(cells).map(((month, text)) => (month, text, false))
  expect listed.sorted() == (differing + totals).sorted()

  mentions = memo.split_text("rounding").list().size - 1
  expect mentions == if plain_memo.has_rounding(cells, accepted) { 1 } else { 0 }

  uncompared = rows.filter(row => plain_memo.cells_for(row, cells).is_empty())
  expect items_under("ROWS NOT COMPARED", memo).map(it => it.0)
    == uncompared.map(row => "{row.side.label} list, line {row.number}.")

  statuses = rows.map(row => plain_memo.status(row, cells, accepted))
  expect review.rows.map(row => Text(row.status.name)) == statuses
  counts = ["matched", "corrected", "open", "unreadable"].map(
    name => "{statuses.count(it => it == name)} {name}"
  )
  expect memo.ends_with("\n{rows.size.with_noun("row", "rows")} in all: {counts.join(", ")}.\n")
}

// Each press accepts a correction, or undoes it.
type Presses = List<u8> where it.size <= 8

test "from pasted text to the memo, each acceptance and undo does what a plain model says" (
  stories: Stories,
  dates: [Dates; 4],
  presses: Presses,
  seed: u32,
) {
  entered = each(dates, [Dates.throughout; 4])
  expect_as_modeled(write_lists(stories, seed), entered, [], presses, seed)
}

test "with funds marked, each acceptance and undo does what a plain model says" (
  stories: Stories,
  rests: Rests,
  dates: [Dates; 6],
  presses: Presses,
  seed: u32,
) {
  set_time_limit(2m)
  (always, undated) = (Dates.throughout, Dates.not_entered)
  entered = each(dates, [always, always, always, always, undated, undated])
  funds = each<List<Int>>([4], [4, 5], [0, 5])
  expect_as_modeled(write_lists(stories, seed, rests: rests), entered, funds, presses, seed)
}

fn expect_as_modeled(lists: Lists, entered: [Dates], funds: [Int], presses: Presses, seed: u32) {
  var work = Work {}
  work.set_list(:promised, lists.promised)
  work.set_list(:charged, lists.charged.replace("\n", "\r\n"))
  for fund in funds { work.dates.set_fund(grants[fund][1], true) }
  open = enter_dates(edit work, entered, funds, seed)

  cells = cells_of(lists.rows).map(cell => {
    grant = number_of(cell.grant)
    Cell { ..cell, misses_dates: entered[grant].misses(cell.month), is_fund: funds.has(grant) }
  })

  named = Named {
    funds: Set.of(lists.rows.filter_map(row => row.posting?.grant))
      .keys()
      .filter(it => funds.has(number_of(it))),
    people: lists.rows.filter(row => row.side == :promised).filter_map(row => row.posting?.person),
  }

  fixes = plain_memo.fixes_for(cells, open, named: named).sorted_by(fix => fix.sentence())
  offered = reviewed(work).statements
    .values()
    .flat_map(statement => statement.proposed)
    .sorted_by(correction => wording.instruction(correction))
  expect offered.map(wording.instruction) == fixes.map(fix => fix.sentence())

  var accepted = List<Fix>()
  expect_memo(work, lists.rows, cells, accepted)
  if fixes.is_empty() { return }
  for press in presses {
    i = Int(press) % fixes.size
    if accepted.find(fixes[i]) is some(at) {
      accepted.remove(at)
      work.decisions.undo(offered[i])
    } else {
      accepted.push(fixes[i])
      work.decisions.accept(offered[i])
    }

    expect_memo(work, lists.rows, cells, accepted)
  }
}
