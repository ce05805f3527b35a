import time { YearMonth }
import ./accounting { Row, account_for, is_line_of, is_status_of }
import ./align { Account, Aligned, is_compared }
import ./correction { Correction, is_true_throughout }
import ./decisions { Decisions }
import ./entries { Entry }
import ./grant_dates { GrantDates, is_outside }
import ./pasted { PastedLine }
import ./period { Period }
import ./roles { has_right_roles, has_same_months, is_prepared, with_roles }
import ./row_sums { adds_up_to_a_whole, has_a_promise, pasted_sum, payroll_total }
import ./sheet {
  Sheet, are_in_order, has_its_fund, is_settled, keeps_figures, line_of, must_be_reported, total_of,
}
import ./statement { Statement, never_overdraws, reconcile, rises_only_within, spares_the_rest }

part proofs/review

// All that the page and the memo show. The `lapsed` corrections were accepted, but the lists, the
// dates or the marks have changed since, and they're no longer proposed.
pub data Review {
  period: Period?,
  statements: Map<Text, Statement>,
  rows: List<Row>,
  lapsed: List<Correction>,
}

pub fn Review.new(aligned: Aligned, dates: GrantDates, decisions: Decisions) -> Review {
  // Each person has the statement, and each row the status, that their own claims are about.
  claim result.period == aligned.period
  claim are_reconciled(result.statements, with_roles(aligned, dates), dates, decisions)
  claim result.rows == account_for(aligned.lines, result.statements)
  claim every _, statement in result.statements { are_in_order(statement.sheets) }

  // Whatever is accepted, each month's total is that of payroll's rows as they were pasted, and a
  // grant has more than its rows only within its dates.
  claim every person, statement in result.statements {
    every sheet in statement.sheets { is_true_to(aligned.lines, dates, person, sheet) }
  }

  // Nor is a fund ever taken below zero. It's touched only in a whole month, and only for a person
  // whom a promise names.
  claim every person, statement in result.statements {
    every sheet in statement.sheets { is_fair_to_funds(aligned.lines, dates, person, sheet) }
  }

  claim every person, statement in result.statements {
    every sheet in statement.sheets { has_right_roles(aligned.lines, dates, person, sheet) }
  }

  // Whatever is accepted, salary that's left on a grant outside its dates is among what the rows'
  // statuses and the memo have to report.
  claim every _, statement in result.statements {
    every sheet in statement.sheets { marks_what_is_left(dates, sheet) }
  }

  // No correction touches a person's month in which a grant's rows add up to less than zero.
  claim every it: Correction {
    if is_proposed(it, result.statements) { meets_no_charge_below_zero(it, aligned.lines) }
  }

  // A grant's row is never called matched while the two lists differ by more than half a point in
  // one of its compared months, or while it's charged in one that's outside its dates.
  claim every row in result.rows {
    if row.status == :matched and row.line.reading is :entry(entry) {
      is_rightly_matched(entry, aligned, dates)
    }
  }

  // Each acceptance either stands or is reported as lapsed, and nothing else does.
  claim every it: Correction {
    stands(it, result.statements)
      == (decisions.accepted.has(it) and is_proposed(it, result.statements))
  }

  claim every it: Correction {
    result.lapsed.has(it) == (decisions.accepted.has(it) and not stands(it, result.statements))
  }

  accounts = with_roles(aligned, dates)
  statements = statements_of(accounts, dates, decisions)
  proof the_statements_are_sound(aligned, dates, accounts, statements)
  rows = account_for(aligned.lines, statements)
  prove every entry: Entry {
    if is_status_of(entry, :matched, statements) { is_rightly_matched(entry, aligned, dates) }
  } by {
    a_match_is_real(entry, aligned, dates, statements)
  }

  Review { period: aligned.period, statements, rows, lapsed: lapsed_among(decisions, statements) }
}

fn statements_of(
  accounts: [Account],
  dates: GrantDates,
  decisions: Decisions,
) -> Map<Text, Statement> {
  proved require accounts.all_distinct(account => account.person)
  proved require every account in accounts {
    every sheet in account.sheets { has_its_fund(sheet) }
  }

  claim are_reconciled(result, accounts, dates, decisions)
  claim are_drawn_from(accounts, dates, result)
  claim every person, statement in result { follows(decisions, person, statement) }
  claim every _, statement in result { are_in_order(statement.sheets) }

  statements = Map.of(accounts, account => (account.person, reconcile(account, dates, decisions)))
  prove every person, statement in statements { follows(decisions, person, statement) }
  statements
}

fn lapsed_among(decisions: Decisions, statements: Map<Text, Statement>) -> List<Correction> {
  claim every it: Correction {
    result.has(it)
      == (decisions.accepted.has(it)
        and not (statements.get(it.person) is some(statement) and statement.accepted.has(it)))
  }

  decisions.accepted.filter(it => not (statements.get(it.person)?.accepted.has(it) else false))
}

pub fn Review.accepted(self) -> List<Correction> {
  claim every it: Correction { result.has(it) == stands(it, @statements) }
  claim result.size == @statements.values().sum(statement => statement.accepted.size)

  @statements.values().flat_map(statement => statement.accepted)
}

pub fn Review.proposed_count(self) -> Int {
  @statements.values().sum(statement => statement.proposed.size)
}

spec fn are_reconciled(
  statements: Map<Text, Statement>,
  accounts: [Account],
  dates: GrantDates,
  decisions: Decisions,
) -> Bool {
  statements.size == accounts.size and every account in accounts {
    statements.get(account.person) is some(statement)
      and identical(statement, reconcile(account, dates, decisions))
  }
}

spec fn is_true_to(lines: [PastedLine], dates: GrantDates, person: Text, sheet: Sheet) -> Bool {
  total_of(sheet) == payroll_total(lines, person, sheet.month) and every grant: Text {
    line_of(sheet, grant).promised == pasted_sum(lines, :promised, person, grant, sheet.month)
      and line_of(sheet, grant).charged == pasted_sum(lines, :charged, person, grant, sheet.month)
      and (line_of(sheet, grant).moved <= 0 or dates.allows(grant, Period.only(sheet.month)))
  }
}

spec fn is_fair_to_funds(
  lines: [PastedLine],
  dates: GrantDates,
  person: Text,
  sheet: Sheet,
) -> Bool {
  opaque
  every name, line in sheet.lines {
    if dates.is_fund(name) and (line.is_touched or line.moved != 0) {
      line.charged + line.moved >= 0
        and adds_up_to_a_whole(lines, person, sheet.month)
        and has_a_promise(lines, person)
    }
  }
}

spec fn marks_what_is_left(dates: GrantDates, sheet: Sheet) -> Bool {
  opaque
  every name, line in sheet.lines {
    if not dates.is_fund(name)
        and is_outside(dates, name, sheet.month)
        and line.charged + line.moved > 0 {
      must_be_reported(line)
    }
  }
}

spec fn meets_no_charge_below_zero(correction: Correction, lines: [PastedLine]) -> Bool {
  every month: YearMonth {
    every grant: Text {
      if correction.period.has(month) {
        pasted_sum(lines, :charged, correction.person, grant, month) >= 0
      }
    }
  }
}

spec fn is_rightly_matched(entry: Entry, aligned: Aligned, dates: GrantDates) -> Bool {
  every month: YearMonth {
    if entry.period.has(month) and is_compared(aligned.period, month) {
      is_rightly_matched_in(month, entry, aligned.lines, dates)
    }
  }
}

spec fn is_rightly_matched_in(
  month: YearMonth,
  entry: Entry,
  lines: [PastedLine],
  dates: GrantDates,
) -> Bool {
  if dates.is_fund(entry.grant) returns true { return true }
  charged = pasted_sum(lines, :charged, entry.person, entry.grant, month)
  -0.5 <= charged - pasted_sum(lines, :promised, entry.person, entry.grant, month) <= 0.5
    and not (charged > 0 and is_outside(dates, entry.grant, month))
}

pub spec fn stands(correction: Correction, statements: Map<Text, Statement>) -> Bool {
  any _, statement in statements { statement.accepted.has(correction) }
}

spec fn is_proposed(correction: Correction, statements: Map<Text, Statement>) -> Bool {
  any _, statement in statements { statement.proposed.has(correction) }
}
