// Settles with a department fund the differences that no other grant mirrors.
import time { YearMonth }
import ./grant_dates { GrantDates }
import ./period { Period }
import ./share { Share }
import ./sheet { Line, Sheet, distance_of, excess_of, has_its_fund, line_of, reserve_of }
import ./shift { Shift, are_distinct, moved_by }

// `paired` has the month's mirrors, even those that dates stop. A move that they stop is found
// too, since it explains its difference.
pub fn find_fund_moves(sheet: Sheet, paired: [Shift], dates: GrantDates) -> List<Shift> {
  proved require has_its_fund(sheet)
  claim every move in result {
    is_move_in(sheet, move) and not is_mirrored(paired, grant_in(move))
  }

  claim every i, a in result {
    every j, b in result { i == j or grant_in(a) != grant_in(b) }
  }

  // Those that the dates allow never take more than payroll charged to the fund.
  claim drawn_by(result, sheet.month, dates) <= reserve_of(sheet)

  // Every other grant that differs has a move, unless it's one of the shortfalls that the dates
  // allow, and the fund can't cover them all.
  spec needed = sheet.lines.keys().sum(grant => need_of(grant, sheet, paired, dates))
  spec is_covered = sheet.fund is some(name) and needed <= line_of(sheet, name).charged
  claim every grant: Text {
    if sheet.fund is not none and excess_of(sheet, grant) != 0 and not is_mirrored(paired, grant) {
      (any move in result { grant_in(move) == grant })
        == (is_covered or need_of(grant, sheet, paired, dates) == 0)
    }
  }

  fund = sheet.fund else return []
  var moves = List<Shift>()
  for grant, line in sheet.lines {
    invariant every move in moves { not _rest.has(grant_in(move)) }
    invariant drawn_by(moves, sheet.month, dates)
        + _rest.keys().sum(it => need_of(it, sheet, paired, dates))
      == needed
    invariant every done: Text {
      _rest.has(done)
        or excess_of(sheet, done) == 0
        or is_mirrored(paired, done)
        or any move in moves { grant_in(move) == done }
    }

    if line.difference() != 0 and not paired.any(it => it.from == grant or it.to == grant) {
      moves.push(move_for(grant, line, fund))
    }
  }

  // Money that could move onto the fund isn't counted, since that move may never be accepted.
  drawn = moves.filter(it => draws_on_fund(it, sheet.month, dates)).sum(it => it.share())
  prove drawn == drawn_by(moves, sheet.month, dates)
  prove drawn == needed
  charge = sheet.lines.get(fund)?.charged else panic("a month's fund has a line")
  if drawn <= charge {
    moves
  } else {
    moves.filter(it => not draws_on_fund(it, sheet.month, dates))
  }
}

fn move_for(grant: Str, line: Line, fund: Str) -> Shift {
  share = line.difference().abs()
  if line.difference() < 0 {
    return Shift { from: fund, to: grant, over: share, under: share, fit: :from_fund }
  }

  Shift {
    from: grant,
    to: fund,
    over: share,
    under: share,
    fit: if line.role == :outside_dates { :outside_to_fund } else { :to_fund },
  }
}

fn draws_on_fund(move: Shift, month: YearMonth, dates: GrantDates) -> Bool {
  move.fit == :from_fund and dates.allows(move.to, Period.only(month))
}

// The side of a move that isn't the fund.
pub spec fn grant_in(move: Shift) -> Text {
  if move.fit == :from_fund { move.to } else { move.from }
}

// Whether it moves just its grant's difference, to or from the month's fund, for the right reason.
pub spec fn is_move_in(sheet: Sheet, move: Shift) -> Bool {
  fund = sheet.fund else return false
  line_of(sheet, fund).role == :fund and move.over == move.under and match move.fit {
    :from_fund => move.from == fund and excess_of(sheet, move.to) == -move.under
    :to_fund | :outside_to_fund => move.to == fund
      and excess_of(sheet, move.from) == move.over
      and (move.fit == :outside_to_fund) == (line_of(sheet, move.from).role == :outside_dates)
    :exact | :split | :near => false
  }
}

pub spec fn is_mirrored(mirrors: [Shift], grant: Text) -> Bool {
  any it in mirrors { it.from == grant or it.to == grant }
}

// The grant's shortfall, if it's in no mirror and the dates allow a move onto it.
spec fn need_of(grant: Text, sheet: Sheet, paired: [Shift], dates: GrantDates) -> Share {
  if excess_of(sheet, grant) >= 0 or is_mirrored(paired, grant) { return 0 }
  if dates.allows(grant, Period.only(sheet.month)) { -excess_of(sheet, grant) } else { 0 }
}

// How much it takes from a fund, if the dates allow it.
pub spec fn draw_of(shift: Shift, is_allowed: Bool) -> Share {
  if is_allowed and shift.fit == :from_fund { min(shift.over, shift.under) } else { 0 }
}

pub spec fn drawn_by(shifts: [Shift], month: YearMonth, dates: GrantDates) -> Share {
  shifts.sum(it => draw_of(it, dates.allows(it.to, Period.only(month))))
}
