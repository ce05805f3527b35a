// Finds the differences that remain after the accepted corrections, each with what's known of it.
import time { YearMonth }
import ./runs { Run, add_month, are_whole, covers }
import ./share { Share }
import ./sheet { Line, Sheet, are_in_order, excess_in, has_charge_below_zero, is_settled, total_of }
import ./statement { Statement }

part proofs/differences

pub type Clue =
  | not_accepted
  | stopped_mirror(onto: Text, has_rival: Bool)
  | stopped_move(from: Text, onto: Text)
  | uncovered(fund: Text, grants: List<Text>)
  | adjustment
  | remainder
  | nothing_charged
  | nothing_promised
  | outside_dates
  | several_charges
  | several_promises
  | unmirrored

pub data Difference {
  grant: Text,
  promised: Share,
  charged: Share,
  excess: Share,
  is_corrected: Bool,
  is_outside_dates: Bool,
  clue: Clue,
}

pub fn open_differences(statement: Statement) -> List<Run<Difference>> {
  claim lists_just_what_differs(result, statement.sheets)
  claim result.is_empty() == every sheet in statement.sheets {
    every _, line in sheet.lines { excess_in(line) == 0 }
  }

  claim if are_in_order(statement.sheets) { are_whole(result) }

  var runs = List<Run<Difference>>()
  for at, sheet in statement.sheets {
    invariant if are_in_order(statement.sheets) {
      are_whole(runs)
        and every run in runs { at > 0 and run.period.last <= statement.sheets[at - 1].month }
    }

    add_differences(edit runs, statement, sheet)
  }

  runs
}

fn add_differences(edit runs: List<Run<Difference>>, statement: Statement, sheet: Sheet) {
  claim every grant, line in sheet.lines { is_listed_if_it_differs(runs, grant, line, sheet.month) }
  claim gains_only_from(sheet, old runs, runs)
  claim if are_ready_for(sheet.month, old runs) {
    are_whole(runs) and every run in runs { run.period.last <= sheet.month }
  }

  for grant, line in sheet.lines {
    invariant every done, its_line in sheet.lines {
      _rest.has(done) or is_listed_if_it_differs(runs, done, its_line, sheet.month)
    }

    invariant gains_only_from(sheet, old runs, runs)
    invariant if are_ready_for(sheet.month, old runs) {
      are_whole(runs) and every run in runs {
        run.period.last < sheet.month
          or (run.period.last == sheet.month and not _rest.has(run.what.grant))
      }
    }

    if line.difference() == 0 { continue }
    clue = clue_from_corrections(statement, sheet, grant) else clue_from_rows(sheet, line)
    difference = Difference {
      grant,
      promised: line.promised,
      charged: line.corrected(),
      excess: line.difference(),
      is_corrected: line.moved != 0,
      is_outside_dates: line.role == :outside_dates,
      clue,
    }

    add_month(edit runs, difference, sheet.month)
  }
}

// What payroll charged in all, in a month that isn't whole.
pub data Total { charged: Share, may_be_adjustment: Bool }

// Such a month is reported only if a fund has a row in it.
pub fn open_totals(statement: Statement) -> List<Run<Total>> {
  claim every total: Total {
    every month: YearMonth {
      covers(result, total, month)
        == any sheet in statement.sheets { sheet.month == month and is_open_total(total, sheet) }
    }
  }

  claim result.is_empty() == every sheet in statement.sheets { not has_open_fund(sheet) }

  var runs = List<Run<Total>>()
  for sheet in statement.sheets {
    if not sheet.lines.any((_, line) => line.role == :open_fund) { continue }
    total = Total { charged: sheet.total_charged(), may_be_adjustment: sheet.may_be_adjustment() }
    add_month(edit runs, total, sheet.month)
  }

  runs
}

fn clue_from_corrections(statement: Statement, sheet: Sheet, grant: Str) -> Clue? {
  if statement.proposed.any(
    it => it.touches(grant, sheet.month) and not statement.accepted.has(it)
  ) {
    return :not_accepted
  }

  if statement.stopped.first_where(it => it.touches(grant, sheet.month))?.shift is some(shift) {
    if shift.fit.has_fund() { return :stopped_move(shift.from, shift.to) }
    return :stopped_mirror(shift.to, shift.has_rival)
  }

  // In a month that has a fund, a shortfall goes without a correction only if that can't cover it.
  fund = try sheet.fund
  uncovered = sheet.lines.keys().filter(name => {
    sheet.lines.get(name) is some(line)
      and line.difference() < 0
      and not statement.has_correction_for(name, sheet.month)
  })

  if uncovered.has(grant) { :uncovered(fund, uncovered.sorted()) } else { none }
}

fn clue_from_rows(sheet: Sheet, line: Line) -> Clue {
  if sheet.may_be_adjustment() { return :adjustment }
  if line.moved != 0 { return :remainder }
  if sheet.lines.all((_, other) => other.charged_rows == 0) { return :nothing_charged }
  if sheet.lines.all((_, other) => other.promised_rows == 0) { return :nothing_promised }
  if line.role == :outside_dates { return :outside_dates }
  if line.charged_rows > 1 and line.difference() > 0 { return :several_charges }
  if line.promised_rows > 1 { return :several_promises }
  :unmirrored
}

// Whether each line that still differs is in a run, and each run is true of all of its months.
spec fn lists_just_what_differs(runs: [Run<Difference>], sheets: [Sheet]) -> Bool {
  (every sheet in sheets {
    every grant, line in sheet.lines { is_listed_if_it_differs(runs, grant, line, sheet.month) }
  })
    and every it: Difference {
      every month: YearMonth {
        if covers(runs, it, month) {
          any sheet in sheets { sheet.month == month and has_difference(sheet, it) }
        }
      }
    }
}

spec fn is_listed_if_it_differs(
  runs: [Run<Difference>],
  grant: Text,
  line: Line,
  month: YearMonth,
) -> Bool {
  excess_in(line) == 0 or any it: Difference {
    covers(runs, it, month) and it.grant == grant and has_figures_of(line, it)
  }
}

spec fn has_difference(sheet: Sheet, difference: Difference) -> Bool {
  difference.excess != 0
    and sheet.lines.get(difference.grant) is some(line)
    and has_figures_of(line, difference)
}

spec fn has_figures_of(line: Line, difference: Difference) -> Bool {
  difference.promised == line.promised
    and difference.charged == line.charged + line.moved
    and difference.excess == excess_in(line)
    and difference.is_corrected == (line.moved != 0)
    and difference.is_outside_dates == (line.role == :outside_dates)
}

spec fn has_open_fund(sheet: Sheet) -> Bool {
  any _, line in sheet.lines { line.role == :open_fund }
}

spec fn is_open_total(total: Total, sheet: Sheet) -> Bool {
  has_open_fund(sheet)
    and total.charged == total_of(sheet)
    and total.may_be_adjustment == has_charge_below_zero(sheet)
}

pub spec fn are_settled(sheets: [Sheet]) -> Bool {
  every sheet in sheets {
    every _, line in sheet.lines { is_settled(line) }
  }
}
