// Works out where one person stands. It always starts again from what was pasted, so the order in
// which corrections were accepted and undone can't matter.
import text_search
import time { YearMonth }
import ./align { Account }
import ./correction {
  Correction, are_cut_only_by, are_true_of, corrected, draw_in, effect, find_corrections,
  has_every_exact_mirror, is_on_one_side_of, is_true_throughout, part_in, touches_just,
}
import ./decisions { Decisions }
import ./grant_dates { GrantDates }
import ./mirrors { mirror_exactly, stands_for }
import ./period { Period, are_apart }
import ./share { Share }
import ./sheet {
  Sheet, are_in_order, charge_of, distance_of, exact_excess_of, excess_of, has_charge_below_zero,
  has_its_fund, keeps_figures, line_of, reserve_of, total_of,
}
import ./shift { is_alike }

part proofs/statement

// `sheets` are as they stand after the `accepted` corrections, which are some of those `proposed`.
// The `stopped` ones would be proposed too, but for a grant's dates.
pub data Statement {
  key person: Text,
  sheets: List<Sheet>,
  proposed: List<Correction>,
  accepted: List<Correction>,
  stopped: List<Correction>,
}

pub fn Statement.is_as_promised(self) -> Bool {
  @sheets.all(sheet => sheet.lines.all((_, line) => not line.is_touched and not line.is_open()))
}

pub fn Statement.has_rounding(self) -> Bool {
  @sheets.any(sheet => sheet.lines.any((_, line) => line.is_rounding()))
}

// Whether a correction has this grant in this month, even one that dates stop.
pub fn Statement.has_correction_for(self, grant: Str, month: YearMonth) -> Bool {
  @proposed.any(it => it.touches(grant, month)) or @stopped.any(it => it.touches(grant, month))
}

// A month's fund has a line even if no row names it, which is shown only if a correction does.
pub fn Statement.names_in(self, sheet: Sheet) -> List<Text> {
  sheet.lines.keys().filter(name => {
    sheet.lines.get(name) is some(line) and line.promised_rows + line.charged_rows > 0
      or @has_correction_for(name, sheet.month)
  })
}

pub fn Statement.mentions(self, words: Str) -> Bool {
  text_search.contains(@person, words)
    or @sheets.any(sheet => @names_in(sheet).any(name => text_search.contains(name, words)))
}

pub fn reconcile(account: Account, dates: GrantDates, decisions: Decisions) -> Statement {
  proved require every sheet in account.sheets { has_its_fund(sheet) }

  // Figures: the sheets are the person's own, in order and as pasted, with the accepted
  // corrections.
  claim result.person == account.person and are_in_order(result.sheets)
  claim result.sheets.size == account.sheets.size
  claim result.sheets == account.sheets.map(sheet => corrected(sheet, result.accepted))
  claim every i, sheet in result.sheets { keeps_figures(account.sheets[i], sheet) }

  // Totals: a correction never changes a person's total for the month.
  claim every i, sheet in result.sheets {
    sheet.month == account.sheets[i].month and total_of(sheet) == total_of(account.sheets[i])
  }

  // Dates: nothing is proposed onto a grant outside them, and its charge never goes up there.
  claim every correction in result.proposed { dates.allows(correction.shift.to, correction.period) }

  claim every i, sheet in result.sheets { rises_only_within(dates, account.sheets[i], sheet) }

  // Nor is anything said to be stopped by dates unless its differences are real, and they do stop
  // it.
  claim every correction in result.stopped {
    is_true_throughout(correction, account) and every month: YearMonth {
      if correction.period.has(month) { not dates.allows(correction.shift.to, Period.only(month)) }
    }
  }

  // Funds: no more is taken from the month's fund than payroll charged to it. No other fund is
  // touched, nor is any grant that didn't differ.
  claim every i, sheet in result.sheets { never_overdraws(account.sheets[i], sheet) }
  claim every i, sheet in result.sheets { spares_the_rest(account.sheets[i], sheet) }

  // Offers: each is true of all its months, no exact mirror is missed, and the months are folded.
  claim every correction in result.proposed { is_true_throughout(correction, account) }
  claim every sheet in account.sheets {
    has_charge_below_zero(sheet) or offers_every_exact_mirror(result, sheet, dates)
  }

  claim are_folded(result.proposed)

  // But a month with a charge below zero has no correction, not even one that's stopped by dates.
  claim every correction in result.proposed + result.stopped {
    every sheet in account.sheets {
      if has_charge_below_zero(sheet) { not correction.period.has(sheet.month) }
    }
  }

  // Accepting: it touches just the names in a correction, and takes no grant away from its promise
  // or past it. An exact mirror, or a move with a fund, leaves neither side over or under.
  claim every i, sheet in result.sheets { touches_just(result.accepted, account.sheets[i], sheet) }
  claim every i, sheet in result.sheets { moves_toward_promises(account.sheets[i], sheet) }
  claim every sheet in result.sheets { is_settled_by(result.accepted, sheet) }

  // Undoing: what's proposed doesn't depend on any decision, and a proposal stands just when it has
  // been accepted. So undoing one can't disturb another.
  claim result.proposed
    == find_corrections(account, dates).filter(correction => correction.is_allowed(dates))
  claim every correction: Correction {
    result.accepted.has(correction)
      == (result.proposed.has(correction) and decisions.accepted.has(correction))
  }

  found = find_corrections(account, dates)
  proposed = found.filter(correction => correction.is_allowed(dates))
  stopped = found.filter(correction => not correction.is_allowed(dates))
  accepted = proposed.filter(correction => decisions.accepted.has(correction))
  sheets = account.sheets.map(sheet => corrected(sheet, accepted))

  // A grant gains only by a correction, whose dates allow each of its months.
  prove every i, sheet in sheets { rises_only_within(dates, account.sheets[i], sheet) } by {
    prove every it in accepted {
      if it.period.has(sheet.month) { dates.allows(it.shift.to, Period.only(sheet.month)) }
    }
  }

  proof the_allowed_are_folded(found, proposed, dates)
  prove every sheet in account.sheets { are_true_of(found, sheet) }
  prove every sheet in account.sheets {
    has_charge_below_zero(sheet) or proposes_the_untied(proposed, sheet, dates)
  } by {
    if not has_charge_below_zero(sheet) {
      an_untied_mirror_is_proposed(found, proposed, sheet, dates)
    }
  }

  prove every sheet in account.sheets { are_true_of(accepted, sheet) }
  prove every i, sheet in sheets {
    moves_toward_promises(account.sheets[i], sheet) and is_settled_by(accepted, sheet)
  } by {
    prove every grant: Text {
      line_of(account.sheets[i], grant).role == :fund
        or moved(accepted, grant, sheet.month) <= distance_of(account.sheets[i], grant)
    } by {
      prove moved(proposed, grant, sheet.month) <= moved(found, grant, sheet.month)
      prove moved(accepted, grant, sheet.month) <= moved(proposed, grant, sheet.month)
    }

    each_moves_toward_the_promise(accepted, account.sheets[i], sheet)
  }

  // A correction that touches a line is real, so the line differed or is the month's fund's.
  prove every i, sheet in sheets { spares_the_rest(account.sheets[i], sheet) } by {
    they_spare_the_rest(accepted, account.sheets[i], sheet)
  }

  prove every i, sheet in sheets { never_overdraws(account.sheets[i], sheet) } by {
    prove drawn(proposed, dates, sheet.month) <= drawn(found, dates, sheet.month)
    prove drawn(accepted, dates, sheet.month) <= drawn(proposed, dates, sheet.month)
    the_fund_covers_them(accepted, dates, account.sheets[i], sheet)
  }

  Statement { person: account.person, sheets, proposed, accepted, stopped }
}

pub spec fn rises_only_within(dates: GrantDates, before: Sheet, after: Sheet) -> Bool {
  every grant: Text {
    charge_of(after, grant) <= charge_of(before, grant)
      or dates.allows(grant, Period.only(before.month))
  }
}

// An exact mirror is proposed if it's within the dates and no third grant differs by as much.
// Otherwise it, or a flagged rival, is either proposed or reported as stopped by dates.
spec fn offers_every_exact_mirror(statement: Statement, sheet: Sheet, dates: GrantDates) -> Bool {
  has_every_exact_mirror(statement.proposed + statement.stopped, sheet)
    and proposes_the_untied(statement.proposed, sheet, dates)
}

spec fn proposes_the_untied(proposed: [Correction], sheet: Sheet, dates: GrantDates) -> Bool {
  every from: Text {
    every to: Text {
      if mirror_exactly(sheet, from, to)
          and is_untied(sheet, from, to)
          and dates.allows(to, Period.only(sheet.month)) {
        any it in proposed {
          it.period.has(sheet.month) and it.shift.from == from and it.shift.to == to
        }
      }
    }
  }
}

spec fn is_untied(sheet: Sheet, from: Text, to: Text) -> Bool {
  every grant: Text {
    grant == from or grant == to or distance_of(sheet, grant) != distance_of(sheet, from)
  }
}

// Whether two corrections of the same mistake always have a month between them.
spec fn are_folded(corrections: [Correction]) -> Bool {
  every a in corrections {
    every b in corrections {
      a == b or not is_alike(a.shift, b.shift) or are_apart(a.period, b.period)
    }
  }
}

// Whether no grant has moved away from its promise, or past it.
spec fn moves_toward_promises(before: Sheet, after: Sheet) -> Bool {
  every grant: Text {
    was = exact_excess_of(before, grant)
    min(was, 0) <= exact_excess_of(after, grant) <= max(was, 0)
  }
}

// Whether nothing has been touched or changed but the month's fund and the grants that differed.
pub spec fn spares_the_rest(before: Sheet, after: Sheet) -> Bool {
  every name: Text {
    (was, now) = (line_of(before, name), line_of(after, name))
    (now.is_touched or now.moved == was.moved)
      and (before.fund == name or excess_of(before, name) != 0 or now.is_touched == was.is_touched)
  }
}

pub spec fn never_overdraws(before: Sheet, after: Sheet) -> Bool {
  fund = before.fund else return true
  charge_of(after, fund) >= charge_of(before, fund) - reserve_of(before)
}

// Whether each exact mirror, and each move with a fund, has left neither side over or under.
spec fn is_settled_by(accepted: [Correction], sheet: Sheet) -> Bool {
  every it in accepted {
    if (it.shift.fit == :exact or it.shift.fit.has_fund()) and it.period.has(sheet.month) {
      exact_excess_of(sheet, it.shift.from) == 0 and exact_excess_of(sheet, it.shift.to) == 0
    }
  }
}
