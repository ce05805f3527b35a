import ./align { align }
import ./drawn_lists { calendar }
import ./helpers { running, term }
import ./plain_memo { OpenMonths, fixes_for }
import ./plain_sums { Cell }
import ./share { figure }
import ./wording

fn account(charged: Str, promised: Str = "Ann, B, Oct–Dec 2026, 20") -> Account {
  align(promised, charged).accounts[0]
}

fn found(charged: Str, dates: GrantDates) -> List<Text> {
  find_corrections(account(charged), dates).map(it => {
    "{it.shift.from}→{it.shift.to} {figure(it.shift.share())} {it.period.label()}"
  })
}

test "the same mistake in consecutive months is one correction" {
  expect found("Ann, A, Oct–Dec 2026, 20", running("B")) == ["A→B 20 October to December 2026"]
}

test "a month without the mistake, or with another amount, ends the run" {
  expect found("Ann, A, Oct 2026, 20\nAnn, B, Nov 2026, 20\nAnn, A, Dec 2026, 20", running("B"))
    == ["A→B 20 October 2026", "A→B 20 December 2026"]
  expect found("Ann, A, Oct–Nov 2026, 20\nAnn, A, Dec 2026, 5\nAnn, B, Dec 2026, 15", running("B"))
    == ["A→B 20 October to November 2026", "A→B 5 December 2026"]
}

test "a run is cut where the grant's dates end" {
  var dates = GrantDates()
  dates.set("B", term("2026-01-01", "2026-12-15"))
  expect found("Ann, A, Oct–Dec 2026, 20", dates)
    == ["A→B 20 October to November 2026", "A→B 20 December 2026"]
}

test "a tie in one month flags the run without cutting it" {
  tied = account("Ann, C, Oct–Dec 2026, 20\nAnn, A, Nov 2026, 20")
  [correction] = find_corrections(tied, running("B")) else panic("there's one correction")
  expect correction.shift.from == "C" and correction.shift.has_rival
  expect correction.period.month_count() == 3
}

test "a tie in a run's first month doesn't cut it" {
  ann = account(
    "Ann, A, Oct–Dec 2026, 20",
    promised: "Ann, C, Oct–Dec 2026, 20\nAnn, B, Oct 2026, 20",
  )
  expect find_corrections(ann, running("B C")).map(it => "{it.shift.to} {it.period.label()}")
    == ["C October to December 2026"]
}

test "a mistake from before a month with no rows doesn't settle a tie" {
  ann = account(
    "Ann, A, Oct 2026, 20\nAnn, A, Dec 2026, 20",
    promised: "Ann, C, Oct 2026, 20\nAnn, B, Dec 2026, 20\nAnn, C, Dec 2026, 20",
  )
  expect find_corrections(ann, running("B C")).map(it => it.shift.to) == ["C", "B"]
}

test "a correction moves its share in its own months only" {
  ann = account("Ann, A, Oct–Nov 2026, 21\nAnn, A, Dec 2026, 50")
  after = ann.sheets.map(sheet => corrected(sheet, find_corrections(ann, running("B"))))
  expect after.map(
    sheet => sheet.lines.map((grant, line) => "{grant} {figure(line.corrected())}").join(", ")
  ) == ["B 20, A 1", "B 20, A 1", "B 0, A 50"]
}

// How far grants A to D are from a promise of 10%. With so few sizes, most months have a tie.
type Points = Int where -1 <= it <= 1
type Differences = [Points; 4]

// The months run from October 2026.
fn cells_with(months: [Differences]) -> List<Cell> {
  var cells = List<Cell>()
  for month, differences in months {
    for i, points in differences {
      charges: List<Share> = [Share.units((10 + points) * 100)]
      cells.push(Cell { person: "Ann", grant: "ABCD"[i..i + 1], month, promises: [10], charges })
    }
  }

  cells
}

fn corrections_for(cells: [Cell]) -> List<Correction> {
  var worksheet = "Person, Grant, Month, Promised, Charged"
  for cell in cells {
    (month, _, year) = calendar[cell.month]
    worksheet += "\nAnn, {cell.grant}, {month} {year}, {cell.promises.sum()}, {cell.charges.sum()}"
  }

  align(worksheet, worksheet).accounts.flat_map(it => find_corrections(it, running("A B C D")))
}

test "ties are settled from month to month as a plain model settles them" (
  months: [Differences; 6],
) {
  gap = each(0..5)
  cells = cells_with(months).filter(cell => cell.month != gap)
  var open = OpenMonths()
  for cell in cells { open.get_or_insert(cell.grant, []).push(cell.month) }
  expect corrections_for(cells).map(it => (wording.instruction(it), it.shift.has_rival)).sorted()
    == fixes_for(cells, open).map(fix => (fix.sentence(), fix.is_tied)).sorted()
}

test "a mistake that's made every month is one correction, if one month has it alone" (
  others: [Differences; 4],
) {
  (from, to) = each((0, 3), (3, 2), (2, 0))
  alone = each(0..4)
  var months = others.map(it => it)
  months[alone] = [0; 4]
  for edit differences in months { (differences[from], differences[to]) = (1, -1) }

  grants = (Text("ABCD"[from..from + 1]), Text("ABCD"[to..to + 1]))
  expect corrections_for(cells_with(months))
    .any(it => (it.shift.from, it.shift.to) == grants and it.period.month_count() == 4)
}

test "a charge below zero takes away its own month's corrections, and changes no other's" (
  months: [Differences; 4],
) {
  adjusted = each(0..4)
  cells = cells_with(months)
  ordinary = Cell { person: "Ann", grant: "E", month: adjusted, promises: [1], charges: [0] }
  below_zero = Cell { ..ordinary, promises: [0], charges: [-1] }
  expect by_month(corrections_for(cells + [below_zero]))
    == by_month(corrections_for(cells + [ordinary])).filter(it => it.0 != calendar[adjusted].1)
}

fn by_month(corrections: [Correction]) -> List<(Int, Text, Text)> {
  corrections
    .flat_map(it => it.period.months().map(month => (Int(month.month), it.shift.from, it.shift.to)))
    .sorted()
}
