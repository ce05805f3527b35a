// Works out where one person stands. It always starts again from what was pasted, so the order in
// which corrections were accepted and undone can't matter.
import text_search
import ./align { Account }
import ./correction { Correction, corrected, find_corrections }
import ./decisions { Decisions }
import ./grant_dates { GrantDates }
import ./period { Period }
import ./sheet { Sheet, charge_of, total_of }

// `sheets` are as they stand after the `accepted` corrections, which are some of those `proposed`.
// The `forbidden` ones would be proposed too, but for a grant's dates.
pub data Statement {
  key person: Text,
  sheets: List<Sheet>,
  proposed: List<Correction>,
  accepted: List<Correction>,
  forbidden: List<Correction>,
}

pub fn Statement.is_as_promised(self) -> Bool {
  @sheets.all(sheet => sheet.lines.all((_, line) => line.charged == line.promised))
}

pub fn Statement.mentions(self, words: Str) -> Bool {
  text_search.contains(@person, words)
    or @sheets.any(sheet => sheet.lines.any((grant, _) => text_search.contains(grant, words)))
}

pub fn reconcile(account: Account, dates: GrantDates, decisions: Decisions) -> Statement {
  // A correction never changes a person's total for the month.
  claim result.sheets.size == account.sheets.size
  claim every i, sheet in result.sheets {
    sheet.month == account.sheets[i].month and total_of(sheet) == total_of(account.sheets[i])
  }

  // None is proposed onto a grant outside its dates, and no grant's charge ever goes up there.
  claim every correction in result.proposed {
    dates.allows(correction.mirror.to, correction.period)
  }

  claim every i, sheet in result.sheets { rises_only_within(dates, account.sheets[i], sheet) }

  // What's proposed doesn't depend on any decision, and a proposal stands just when it has been
  // accepted. So undoing one can't disturb another.
  claim result.proposed
    == find_corrections(account, dates).filter(correction => correction.is_allowed(dates))
  claim every correction: Correction {
    result.accepted.has(correction)
      == (result.proposed.has(correction) and decisions.accepted.has(correction))
  }

  claim result.sheets == account.sheets.map(sheet => corrected(sheet, result.accepted))

  found = find_corrections(account, dates)
  proposed = found.filter(correction => correction.is_allowed(dates))
  forbidden = found.filter(correction => not correction.is_allowed(dates))
  accepted = proposed.filter(correction => decisions.accepted.has(correction))
  sheets = account.sheets.map(sheet => corrected(sheet, accepted))
  Statement { person: account.person, sheets, proposed, accepted, forbidden }
}

spec fn rises_only_within(dates: GrantDates, before: Sheet, after: Sheet) -> Bool {
  every grant: Text {
    charge_of(after, grant) <= charge_of(before, grant)
      or dates.allows(grant, Period.only(before.month))
  }
}
