part of differences

spec fn gains_only_from(sheet: Sheet, before: [Run<Difference>], after: [Run<Difference>]) -> Bool {
  every it: Difference {
    every month: YearMonth {
      covers(after, it, month) == covers(before, it, month)
        or (covers(after, it, month) and month == sheet.month and has_difference(sheet, it))
    }
  }
}

spec fn are_ready_for(month: YearMonth, runs: [Run<Difference>]) -> Bool {
  are_whole(runs) and every run in runs { run.period.last < month }
}
