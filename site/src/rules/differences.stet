// Finds the differences that remain after the accepted corrections, each with what's known of it.
import ./grant_dates { GrantDates }
import ./runs { Run, add_month }
import ./share { Share }
import ./sheet { Line, Sheet }
import ./statement { Statement }

pub type Clue =
  | not_accepted
  | forbidden(onto: Text)
  | remainder
  | nothing_charged
  | nothing_promised
  | outside_dates
  | several_charges
  | several_promises
  | unmirrored

pub data Difference { grant: Text, promised: Share, charged: Share, is_corrected: Bool, clue: Clue }

pub fn open_differences(statement: Statement, dates: GrantDates) -> List<Run<Difference>> {
  var runs = List<Run<Difference>>()
  for sheet in statement.sheets {
    for grant, line in sheet.lines {
      if line.difference() == 0 { continue }
      clue =
        clue_from_mirrors(statement, sheet, grant) else clue_from_rows(sheet, grant, line, dates)
      difference = Difference {
        grant,
        promised: line.promised,
        charged: line.corrected(),
        is_corrected: line.moved != 0,
        clue,
      }

      add_month(edit runs, difference, sheet.month)
    }
  }

  runs
}

fn clue_from_mirrors(statement: Statement, sheet: Sheet, grant: Str) -> Clue? {
  if statement.proposed.any(
    it => it.touches(grant, sheet.month) and not statement.accepted.has(it)
  ) {
    return :not_accepted
  }

  forbidden = try statement.forbidden.first_where(it => it.touches(grant, sheet.month))
  :forbidden(forbidden.mirror.to)
}

fn clue_from_rows(sheet: Sheet, grant: Str, line: Line, dates: GrantDates) -> Clue {
  if line.moved != 0 { return :remainder }
  if sheet.lines.all((_, other) => other.charged_rows == 0) { return :nothing_charged }
  if sheet.lines.all((_, other) => other.promised_rows == 0) { return :nothing_promised }
  if line.charged > 0 and dates.term(grant) is some(term) and term.misses(sheet.month) {
    return :outside_dates
  }

  if line.charged_rows > 1 { return :several_charges }
  if line.promised_rows > 1 { return :several_promises }
  :unmirrored
}
