// Settles with a department fund the differences that no other grant mirrors.
import time { YearMonth }
import ./grant_dates { GrantDates }
import ./mirrors { Mirror }
import ./period { Period }
import ./sheet { Line, Sheet }

// `paired` has the month's mirrors, even those that dates forbid. A move that they forbid is found
// too, since it explains its difference.
pub fn find_fund_moves(sheet: Sheet, paired: [Mirror], dates: GrantDates) -> List<Mirror> {
  fund = sheet.fund else return []
  var moves = List<Mirror>()
  for grant, line in sheet.lines {
    if line.difference() != 0 and not paired.any(it => it.from == grant or it.to == grant) {
      moves.push(move_for(grant, line, fund))
    }
  }

  // Money that could move onto the fund isn't counted, since that move may never be accepted.
  drawn = moves.filter(it => draws_on_fund(it, sheet.month, dates)).sum(it => it.share())
  charge = sheet.lines.get(fund)?.charged else panic("a month's fund has a line")
  if drawn <= charge {
    moves
  } else {
    moves.filter(it => not draws_on_fund(it, sheet.month, dates))
  }
}

fn move_for(grant: Str, line: Line, fund: Str) -> Mirror {
  share = line.difference().abs()
  if line.difference() < 0 {
    return Mirror { from: fund, to: grant, over: share, under: share, fit: :from_fund }
  }

  Mirror {
    from: grant,
    to: fund,
    over: share,
    under: share,
    fit: if line.role == :outside_dates { :outside_to_fund } else { :to_fund },
  }
}

fn draws_on_fund(move: Mirror, month: YearMonth, dates: GrantDates) -> Bool {
  move.fit == :from_fund and dates.allows(move.to, Period.only(month))
}
