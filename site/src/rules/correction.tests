import ./align { align }
import ./helpers { running, term }
import ./share { figure }

fn account(charged: Str, promised: Str = "Ann, B, Oct–Dec 2026, 20") -> Account {
  align(promised, charged).accounts[0]
}

fn found(charged: Str, dates: GrantDates) -> List<Text> {
  find_corrections(account(charged), dates).map(it => {
    "{it.mirror.from}→{it.mirror.to} {figure(it.mirror.share())} {it.period.label()}"
  })
}

test "the same mistake in consecutive months is one correction" {
  expect found("Ann, A, Oct–Dec 2026, 20", running("B")) == ["A→B 20 October to December 2026"]
}

test "a month without the mistake, or with another amount, ends the run" {
  expect found("Ann, A, Oct 2026, 20\nAnn, B, Nov 2026, 20\nAnn, A, Dec 2026, 20", running("B"))
    == ["A→B 20 October 2026", "A→B 20 December 2026"]
  expect found("Ann, A, Oct–Nov 2026, 20\nAnn, A, Dec 2026, 5\nAnn, B, Dec 2026, 15", running("B"))
    == ["A→B 20 October to November 2026", "A→B 5 December 2026"]
}

test "a run is cut where the grant's dates end" {
  var dates = GrantDates()
  dates.set("B", term("2026-01-01", "2026-12-15"))
  expect found("Ann, A, Oct–Dec 2026, 20", dates)
    == ["A→B 20 October to November 2026", "A→B 20 December 2026"]
}

test "a tie in one month flags the run without cutting it" {
  tied = account("Ann, C, Oct–Dec 2026, 20\nAnn, A, Nov 2026, 20")
  [correction] = find_corrections(tied, running("B")) else panic("there's one correction")
  expect correction.mirror.from == "C" and correction.mirror.has_rival
  expect correction.period.month_count() == 3
}

test "a mistake from before a month with no rows doesn't settle a tie" {
  ann = account(
    "Ann, A, Oct 2026, 20\nAnn, A, Dec 2026, 20",
    promised: "Ann, C, Oct 2026, 20\nAnn, B, Dec 2026, 20\nAnn, C, Dec 2026, 20",
  )
  expect find_corrections(ann, running("B C")).map(it => it.mirror.to) == ["C", "B"]
}

test "a correction moves its share in its own months only" {
  ann = account("Ann, A, Oct–Nov 2026, 21\nAnn, A, Dec 2026, 50")
  after = ann.sheets.map(sheet => corrected(sheet, find_corrections(ann, running("B"))))
  expect after.map(
    sheet => sheet.lines.map((grant, line) => "{grant} {figure(line.corrected())}").join(", ")
  ) == ["B 20, A 1", "B 20, A 1", "B 0, A 50"]
}
