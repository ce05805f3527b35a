part of correction

// Whether each run's mistake, and what it says of the dates, is true in each of its months.
spec fn are_founded(runs: Runs, sheets: [Sheet], dates: GrantDates) -> Bool {
  every what: Finding {
    every month: YearMonth {
      if covers(runs, what, month) {
        not what.mistake.has_rival
          and what.is_allowed == dates.allows(what.mistake.to, Period.only(month))
          and any sheet in sheets {
            sheet.month == month
              and is_real(what.mistake, sheet)
              and not has_charge_below_zero(sheet)
          }
      }
    }
  }
}

spec fn is_folded(sheet: Sheet, runs: Runs, ties: Ties) -> Bool {
  every from: Text {
    every to: Text {
      if mirror_exactly(sheet, from, to) {
        any shift: Shift {
          stands_for(shift, from, to) and is_recorded(shift, sheet.month, runs, ties)
        }
      }
    }
  }
}

spec fn is_recorded(shift: Shift, month: YearMonth, runs: Runs, ties: Ties) -> Bool {
  mistake = unflagged(shift)
  (covers(runs, Finding { mistake, is_allowed: true }, month)
      or covers(runs, Finding { mistake, is_allowed: false }, month))
    and (not shift.has_rival or ties.has((mistake, month)))
}

// Whether the runs have gained these shifts in this month, and are otherwise as they were.
spec fn gains(
  before: Runs,
  after: Runs,
  shifts: [Shift],
  month: YearMonth,
  dates: GrantDates,
) -> Bool {
  every what: Finding {
    every other: YearMonth {
      if covers(before, what, other) {
        covers(after, what, other)
      } else if covers(after, what, other) {
        other == month
          and what.is_allowed == dates.allows(what.mistake.to, Period.only(month))
          and any shift in shifts { what.mistake == unflagged(shift) }
      } else {
        true
      }
    }
  }
}

spec fn moved_in(runs: Runs, grant: Text, month: YearMonth) -> Share {
  runs.sum(run => part_in(run.period, run.what.mistake, grant, month))
}

spec fn moves_more(before: Runs, after: Runs, shifts: [Shift], month: YearMonth) -> Bool {
  every grant: Text {
    every other: YearMonth {
      moved_in(after, grant, other)
        == moved_in(before, grant, other)
          + (if other == month { moved_by(shifts, grant) } else { 0 })
    }
  }
}

spec fn drawn_in(runs: Runs, month: YearMonth) -> Share {
  runs.sum(run => draw_in(run.period, run.what.mistake, run.what.is_allowed, month))
}

spec fn draws_more(before: Runs, after: Runs, share: Share, month: YearMonth) -> Bool {
  every other: YearMonth {
    drawn_in(after, other) == drawn_in(before, other) + (if other == month { share } else { 0 })
  }
}

spec fn stay_within(runs: Runs, sheet: Sheet) -> Bool {
  drawn_in(runs, sheet.month) <= reserve_of(sheet) and every grant: Text {
    line_of(sheet, grant).role == :fund
      or moved_in(runs, grant, sheet.month) <= distance_of(sheet, grant)
  }
}
