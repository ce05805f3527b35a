import ./drawn_lists { Stories, write_lists }
import ./plain_sums { cells_of }
import ./share { figure }

fn ledger(promised: Str, charged: Str) -> List<Text> {
  var lines = List<Text>()
  for account in align(promised, charged).accounts {
    for sheet in account.sheets {
      for grant, line in sheet.lines {
        figures = "{figure(line.promised)}/{figure(line.charged)}"
        lines.push("{account.person} {sheet.month} {grant} {figures}")
      }
    }
  }

  lines
}

test "rows meet by person, month and grant, in whatever order they come" {
  charged = "Bo, Reef, Oct 2026, 5\nAnn, Kelp, Nov 2026, 30\nAnn, Reef, Oct 2026, 25"
  expect ledger("Ann, Reef, Oct–Nov 2026, 20", charged) == [
    "Ann 2026-10 Reef 20/25",
    "Ann 2026-11 Reef 20/0",
    "Ann 2026-11 Kelp 0/30",
    "Bo 2026-10 Reef 0/5",
  ]
}

test "months are put in order" {
  expect ledger("", "Ann, Reef, Jan 2027, 1\nAnn, Reef, Dec 2026, 2")
    == ["Ann 2026-12 Reef 0/2", "Ann 2027-01 Reef 0/1"]
}

test "a name matches in spite of capitals, spaces and a family name that comes first" {
  expect ledger("Éva Lee, NSF Reef, Oct 2026, 20", "LEE,  ÉVA\tnsf\u{a0} reef\tOct 2026\t20")
    == ["Éva Lee 2026-10 NSF Reef 20/20"]
}

test "rows for the same grant and month are added up, with their reversals" {
  charged = "Ann, Reef, Oct 2026, 30\nAnn, Reef, Oct 2026, -30\nAnn, Reef, Oct 2026, 15"
  expect ledger("Ann, Reef, Oct 2026, 20\nAnn, Reef, Oct 2026, 2", charged)
    == ["Ann 2026-10 Reef 22/15"]
}

test "a long promise is compared from payroll's first month to its last, with any gap" {
  expect ledger(
    "Ann, Reef, Jul 2026 to Jun 2027, 20",
    "Ann, Reef, Oct 2026, 20\nAnn, Reef, Dec 2026, 20",
  ) == ["Ann 2026-10 Reef 20/20", "Ann 2026-11 Reef 20/0", "Ann 2026-12 Reef 20/20"]
  expect ledger("Ann, Reef, Jul 2026 to Jun 2027, 20", "").is_empty()
}

type Choice = Int where 0 <= it <= 2
type Percent = Int where 0 <= it <= 100
data Charge { person: Choice, grant: Choice, month: Choice, percent: Percent }

test "each figure is the plain sum of its rows" (charges: List<Charge>) {
  text = charges.map(it => "P{it.person}, G{it.grant}, 2026-1{it.month}, {it.percent}").join("\n")
  var sums = Map<Text, Int>()
  for it in charges {
    sums.get_or_insert("P{it.person} 2026-1{it.month} G{it.grant}", 0) += it.percent
  }

  expect ledger(text, text).sorted() == sums.map((place, sum) => "{place} {sum}/{sum}").sorted()
}

test "ranges, reversals and other spellings add up as a plain model says" (
  stories: Stories,
  seed: u32,
) {
  lists = write_lists(stories, seed)
  var found = List<((Text, Int, Text), Line)>()
  for account in align(lists.promised, lists.charged).accounts {
    for sheet in account.sheets {
      month = (sheet.month.year - 2026) * 12 + sheet.month.month - 10
      for grant, line in sheet.lines { found.push(((account.person, month, grant), line)) }
    }
  }

  expected = cells_of(lists.rows).map(cell => {
    line = Line {
      promised: cell.promises.sum(),
      charged: cell.charges.sum(),
      promised_rows: cell.promises.size,
      charged_rows: cell.charges.size,
    }

    ((cell.person, cell.month, cell.grant), line)
  })

  expect found.sorted_by(it => it.0) == expected.sorted_by(it => it.0)
}

test "any kind of space reads as a plain one, in a heading, a name, a month or a percent" {
  list = """
    Employee, Employee name, Award number, Pay period, Charged %
    4411, Ann Lee, NSF Reef, Oct 2026 to Nov 2026, 25 %
    4411, Ann Lee, NSF Reef, Oct – Nov 2026, ( 5 % )
    """
  space = each(" ", "  ", "\u{a0}", "\u{2007}", "\u{2009}", "\u{202f}", "\u{3000}")
  expect ledger("Ann Lee, NSF Reef, Oct–Nov 2026, 20", list.replace(" ", space))
    == ["Ann Lee 2026-10 NSF Reef 20/20", "Ann Lee 2026-11 NSF Reef 20/20"]
}
