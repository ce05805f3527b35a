import time { YearMonth }
import ./align { Account }
import ./grant_dates { GrantDates }
import ./mirrors { Mirror, find_mirrors }
import ./period { Period }
import ./runs { Run, add_month }
import ./share { Share }
import ./sheet { Sheet, charge_of, total_of }

// Moves the mirror's share of a person's salary in each month of the period.
pub data Correction { person: Text, mirror: Mirror, period: Period }

pub fn Correction.is_allowed(self, dates: GrantDates) -> Bool { dates.allows(@mirror.to, @period) }

pub fn Correction.touches(self, grant: Str, month: YearMonth) -> Bool {
  @period.has(month) and (grant == @mirror.from or grant == @mirror.to)
}

// Finds a person's mirrored differences, and folds the months in which one repeats. A run is cut
// where a grant's dates begin or end, so that the months within them can still be corrected.
pub fn find_corrections(account: Account, dates: GrantDates) -> List<Correction> {
  var runs = List<Run<(Mirror, Bool)>>()
  var ties = List<(Mirror, YearMonth)>()
  var mirrors = List<Mirror>()
  for sheet in account.sheets {
    mirrors = find_mirrors(sheet, dates, mirrors)
    for mirror in mirrors {
      // It's the same mistake whether or not it has a rival this month.
      mistake = Mirror { ..mirror, has_rival: false }
      add_month(
        edit runs,
        (mistake, dates.allows(mirror.to, Period.only(sheet.month))),
        sheet.month,
      )
      if mirror.has_rival { ties.push((mistake, sheet.month)) }
    }
  }

  runs.map(run => {
    (mistake, _) = run.what
    has_rival = ties.any(((tied, month)) => tied == mistake and run.period.has(month))
    Correction {
      person: account.person,
      mirror: Mirror { ..mistake, has_rival },
      period: run.period,
    }
  })
}

// Returns a person's sheet as it is after these corrections of theirs.
pub fn corrected(sheet: Sheet, corrections: [Correction]) -> Sheet {
  claim result.month == sheet.month and total_of(result) == total_of(sheet)

  // What a correction does to a grant doesn't depend on which others are made.
  claim every grant: Text {
    charge_of(result, grant)
      == charge_of(sheet, grant) + corrections.sum(it => effect(it, grant, sheet.month))
  }

  claim rises_only_by(corrections, sheet, result)

  var after = sheet
  for correction in corrections {
    mirror = correction.mirror
    if correction.period.has(sheet.month) { after.move(mirror.share(), mirror.from, mirror.to) }
  }

  after
}

spec fn effect(correction: Correction, grant: Text, month: YearMonth) -> Share {
  mirror = correction.mirror
  share = if correction.period.has(month) { min(mirror.over, mirror.under) } else { 0 }
  (if grant == mirror.to { share } else { 0 }) - (if grant == mirror.from { share } else { 0 })
}

// A grant's charge goes up only if a correction moves salary onto it in that month.
spec fn rises_only_by(corrections: [Correction], before: Sheet, after: Sheet) -> Bool {
  every grant: Text {
    charge_of(after, grant) <= charge_of(before, grant)
      or any it in corrections { it.mirror.to == grant and it.period.has(before.month) }
  }
}
