import json { Json }
import time { YearMonth }
import ./align { Account }
import ./fund_moves { draw_of, drawn_by, find_fund_moves, is_move_in }
import ./grant_dates { GrantDates, a_period_is_allowed_if_its_months_are }
import ./mirrors { find_mirrors, is_true_of, mirror_exactly, stands_for }
import ./period { Period, are_apart }
import ./runs { Run, add_month, are_whole, covers, ends_before }
import ./share { Share }
import ./sheet {
  Sheet, charge_of, distance_of, excess_of, has_charge_below_zero, has_its_fund, keeps_figures,
  line_of, reserve_of, total_of,
}
import ./shift { Shift, are_distinct, is_alike, moved_by, part_for }

part proofs/correction

// Moves the shift's share of a person's salary in each month of the period.
pub data Correction { person: Text, shift: Shift, period: Period }

// Work was first saved when every shift was a mirror, so it keeps that name.
pub Correction is Json { shift as "mirror" }

pub fn Correction.is_allowed(self, dates: GrantDates) -> Bool { dates.allows(@shift.to, @period) }

pub fn Correction.touches(self, grant: Str, month: YearMonth) -> Bool {
  @period.has(month) and (grant == @shift.from or grant == @shift.to)
}

// Finds a person's mirrored differences and moves with a fund, and folds the months in which one
// repeats. A run is cut where a grant's dates begin or end, so that the months within them can
// still be corrected.
pub fn find_corrections(account: Account, dates: GrantDates) -> List<Correction> {
  proved require every sheet in account.sheets { has_its_fund(sheet) }
  claim every correction in result { is_true_throughout(correction, account) }
  claim every sheet in account.sheets {
    has_charge_below_zero(sheet) or has_every_exact_mirror(result, sheet)
  }

  // A run is cut where the dates begin or end, and nowhere else.
  claim every correction in result { is_on_one_side_of(dates, correction) }
  claim are_cut_only_by(dates, result)

  // All of them together never move more off a grant, or onto it, than its difference.
  claim every sheet in account.sheets {
    every grant: Text {
      line_of(sheet, grant).role == :fund
        or result.sum(it => part_in(it.period, it.shift, grant, sheet.month))
          <= distance_of(sheet, grant)
    }
  }

  // Nor do those that the dates allow take more from a fund than payroll charged to it.
  claim every sheet in account.sheets {
    result.sum(it => draw_in(it.period, it.shift, it.is_allowed(dates), sheet.month))
      <= reserve_of(sheet)
  }

  (runs, ties) = fold_shifts(account, dates)
  corrections = runs.map(run => {
    mistake = run.what.mistake
    has_rival = ties.any(((tied, month)) => tied == mistake and run.period.has(month))
    Correction { person: account.person, shift: Shift { ..mistake, has_rival }, period: run.period }
  })

  prove every i, it in corrections { it.is_allowed(dates) == runs[i].what.is_allowed } by {
    a_period_is_allowed_if_its_months_are(dates, it.shift.to, it.period)
  }

  corrections
}

// What's the same in each month of a run: a mistake, and whether the dates allow it to be
// corrected.
data Finding { mistake: Shift, is_allowed: Bool }
type Runs = List<Run<Finding>>

// The months in which a mistake had a rival.
type Ties = List<(Shift, YearMonth)>

fn fold_shifts(account: Account, dates: GrantDates) -> (Runs, Ties) {
  proved require every sheet in account.sheets { has_its_fund(sheet) }
  claim are_whole(result.0) and are_founded(result.0, account.sheets, dates)
  claim every sheet in account.sheets {
    (has_charge_below_zero(sheet) or is_folded(sheet, result.0, result.1))
      and stay_within(result.0, sheet)
  }

  var runs = Runs(), ties = Ties(), mirrors = List<Shift>()
  for at, sheet in account.sheets {
    // The runs so far are true of the months so far, and take no more than those allow.
    invariant are_founded(runs, account.sheets[..at], dates)
    invariant every done in account.sheets[..at] { stay_within(runs, done) }

    // Months come in order, so a run only grows at its end, and two never need joining.
    invariant every run in runs { at > 0 and run.period.last <= account.sheets[at - 1].month }

    if at > 0 and account.sheets[at - 1].month.months_until(sheet.month) > 1 { mirrors.clear() }
    mirrors = find_mirrors(sheet, dates, mirrors, account.sheets[at + 1..])

    // Such a month's mirrors still settle the next one's ties, so that no other month is affected.
    if sheet.may_be_adjustment() { continue }
    add_shifts(edit runs, edit ties, with_fund_moves(mirrors, sheet, dates), sheet.month, dates)
    prove is_folded(sheet, runs, ties)
    prove stay_within(runs, sheet)
  }

  (runs, ties)
}

fn with_fund_moves(mirrors: [Shift], sheet: Sheet, dates: GrantDates) -> List<Shift> {
  proved require has_its_fund(sheet) and are_distinct(mirrors)
  proved require every mirror in mirrors { is_true_of(mirror, sheet) }
  proved require every grant: Text { moved_by(mirrors, grant) <= distance_of(sheet, grant) }
  claim are_distinct(result) and every mirror in mirrors { result.has(mirror) }
  claim every shift in result { is_real(shift, sheet) }
  claim every grant: Text {
    line_of(sheet, grant).role == :fund or moved_by(result, grant) <= distance_of(sheet, grant)
  }

  claim drawn_by(result, sheet.month, dates) <= reserve_of(sheet)

  mirrors + find_fund_moves(sheet, mirrors, dates)
}

fn add_shifts(
  edit runs: Runs,
  edit ties: Ties,
  shifts: [Shift],
  month: YearMonth,
  dates: GrantDates,
) {
  proved require are_distinct(shifts) and are_whole(runs)
  proved require every run in runs { run.period.last < month }
  claim are_whole(runs) and every run in runs { run.period.last <= month }
  claim gains(old runs, runs, shifts, month, dates)
  claim every tie in old ties { ties.has(tie) }
  claim every shift in shifts { is_recorded(shift, month, runs, ties) }
  claim moves_more(old runs, runs, shifts, month)
  claim draws_more(old runs, runs, drawn_by(shifts, month, dates), month)

  for at, shift in shifts {
    invariant are_whole(runs) and every run in runs { run.period.last <= month }
    invariant gains(old runs, runs, shifts[..at], month, dates)
    invariant every tie in old ties { ties.has(tie) }
    invariant every done in shifts[..at] { is_recorded(done, month, runs, ties) }
    invariant moves_more(old runs, runs, shifts[..at], month)
    invariant draws_more(old runs, runs, drawn_by(shifts[..at], month, dates), month)

    mistake = unflagged(shift)
    what = Finding { mistake, is_allowed: dates.allows(shift.to, Period.only(month)) }
    prove not covers(runs, what, month)
    prove ends_before(runs, what, month)
    add_mistake(edit runs, what, month)
    if shift.has_rival { ties.push((mistake, month)) }
  }
}

// This is add_month, with claims that only make sense for shifts.
fn add_mistake(edit runs: Runs, what: Finding, month: YearMonth) {
  claim every grant: Text {
    every other: YearMonth {
      moved_in(runs, grant, other)
        == moved_in(old runs, grant, other)
          + (if other == month { part_for(what.mistake, grant) } else { 0 })
    }
  }

  claim draws_more(old runs, runs, draw_of(what.mistake, what.is_allowed), month)

  add_month(edit runs, what, month)
}

// It's the same mistake whether or not it has a rival this month.
fn unflagged(shift: Shift) -> Shift { Shift { ..shift, has_rival: false } }

// Returns a person's sheet as it is after these corrections of theirs.
pub fn corrected(sheet: Sheet, corrections: [Correction]) -> Sheet {
  claim result.month == sheet.month and total_of(result) == total_of(sheet)

  // What a correction does to a grant doesn't depend on which others are made.
  claim every grant: Text {
    charge_of(result, grant)
      == charge_of(sheet, grant) + corrections.sum(it => effect(it, grant, sheet.month))
  }

  claim touches_just(corrections, sheet, result)
  claim rises_only_by(corrections, sheet, result)
  claim if are_true_of(corrections, sheet) { keeps_figures(sheet, result) }

  var after = sheet
  for correction in corrections {
    shift = correction.shift
    if correction.period.has(sheet.month) { after.move(shift.share(), shift.from, shift.to) }
  }

  after
}

pub spec fn effect(correction: Correction, grant: Text, month: YearMonth) -> Share {
  shift = correction.shift
  share = if correction.period.has(month) { min(shift.over, shift.under) } else { 0 }
  (if grant == shift.to { share } else { 0 }) - (if grant == shift.from { share } else { 0 })
}

pub spec fn touches_just(corrections: [Correction], before: Sheet, after: Sheet) -> Bool {
  every grant: Text {
    line_of(after, grant).is_touched
      == (line_of(before, grant).is_touched
        or any it in corrections { it.touches(grant, before.month) })
  }
}

// Whether it's a mirror of two of the sheet's grants, or a move between one and its fund.
pub spec fn is_real(shift: Shift, sheet: Sheet) -> Bool {
  is_true_of(shift, sheet) or is_move_in(sheet, shift)
}

// A grant's charge goes up only if a correction moves salary onto it in that month.
spec fn rises_only_by(corrections: [Correction], before: Sheet, after: Sheet) -> Bool {
  every grant: Text {
    charge_of(after, grant) <= charge_of(before, grant)
      or any it in corrections { it.shift.to == grant and it.period.has(before.month) }
  }
}

// Whether each of the correction's months has just these differences, and no charge below zero.
pub spec fn is_true_throughout(correction: Correction, account: Account) -> Bool {
  correction.person == account.person and every month: YearMonth {
    if correction.period.has(month) {
      any sheet in account.sheets {
        sheet.month == month
          and is_real(correction.shift, sheet)
          and not has_charge_below_zero(sheet)
      }
    }
  }
}

pub spec fn has_every_exact_mirror(corrections: [Correction], sheet: Sheet) -> Bool {
  every from: Text {
    every to: Text {
      if mirror_exactly(sheet, from, to) {
        any it in corrections {
          it.period.has(sheet.month) and stands_for(it.shift, from, to)
        }
      }
    }
  }
}

// Whether the dates allow all of its months, or none.
pub spec fn is_on_one_side_of(dates: GrantDates, correction: Correction) -> Bool {
  every month: YearMonth {
    if correction.period.has(month) {
      dates.allows(correction.shift.to, Period.only(month)) == correction.is_allowed(dates)
    }
  }
}

// Whether two runs of one mistake have a month between them, unless the dates allow just one.
pub spec fn are_cut_only_by(dates: GrantDates, corrections: [Correction]) -> Bool {
  every i, a in corrections {
    every j, b in corrections {
      if i != j and is_alike(a.shift, b.shift) and a.is_allowed(dates) == b.is_allowed(dates) {
        are_apart(a.period, b.period)
      }
    }
  }
}

pub spec fn part_in(period: Period, shift: Shift, grant: Text, month: YearMonth) -> Share {
  if period.has(month) { part_for(shift, grant) } else { 0 }
}

pub spec fn draw_in(period: Period, shift: Shift, is_allowed: Bool, month: YearMonth) -> Share {
  if period.has(month) { draw_of(shift, is_allowed) } else { 0 }
}

pub spec fn are_true_of(corrections: [Correction], sheet: Sheet) -> Bool {
  every it in corrections {
    if it.period.has(sheet.month) { is_real(it.shift, sheet) }
  }
}
