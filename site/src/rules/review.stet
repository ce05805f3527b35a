import time { YearMonth }
import ./accounting { Row, account_for, is_status_of }
import ./align { Aligned, is_compared }
import ./correction { Correction }
import ./decisions { Decisions }
import ./grant_dates { GrantDates }
import ./pasted { Entry, PastedLine }
import ./period { Period }
import ./roles { with_roles }
import ./row_sums { pasted_sum, payroll_total }
import ./sheet { Sheet, are_in_order, line_of, total_of }
import ./statement { Statement, reconcile }

part proofs/review

// All that the page and the memo show. The `lapsed` corrections were accepted, but the lists or the
// dates have changed since, and they're no longer proposed.
pub data Review {
  period: Period?,
  statements: Map<Text, Statement>,
  rows: List<Row>,
  lapsed: List<Correction>,
}

pub fn Review.new(aligned: Aligned, dates: GrantDates, decisions: Decisions) -> Review {
  // Each person has the statement, and each row the status, that their own claims are about.
  claim result.period == aligned.period
  claim are_reconciled(result.statements, aligned, dates, decisions)
  claim result.rows == account_for(aligned.lines, result.statements)
  claim every _, statement in result.statements { are_in_order(statement.sheets) }

  // Whatever is accepted, each month's total is that of payroll's rows as they were pasted, and a
  // grant has more than its rows only within its dates.
  claim every person, statement in result.statements {
    every sheet in statement.sheets { is_true_to(aligned.lines, dates, person, sheet) }
  }

  // No correction touches a person's month in which a grant's rows add up to less than zero.
  claim every it: Correction {
    if is_proposed(it, result.statements) { meets_no_charge_below_zero(it, aligned.lines) }
  }

  // A row is never called matched while the two lists differ in one of its compared months.
  claim every row in result.rows {
    if row.status == :matched and row.line.reading is :entry(entry) {
      lists_agree_on(entry, aligned)
    }
  }

  // Each acceptance either stands or is reported as lapsed, and nothing else does.
  claim every it: Correction {
    stands(it, result.statements)
      == (decisions.accepted.has(it) and is_proposed(it, result.statements))
  }

  claim every it: Correction {
    result.lapsed.has(it) == (decisions.accepted.has(it) and not stands(it, result.statements))
  }

  statements = statements_of(aligned, dates, decisions)
  rows = account_for(aligned.lines, statements)
  prove every entry: Entry {
    if is_status_of(entry, :matched, statements) { lists_agree_on(entry, aligned) }
  } by {
    a_match_is_real(entry, aligned, dates, statements)
  }

  Review { period: aligned.period, statements, rows, lapsed: lapsed_among(decisions, statements) }
}

fn statements_of(
  aligned: Aligned,
  dates: GrantDates,
  decisions: Decisions,
) -> Map<Text, Statement> {
  claim are_reconciled(result, aligned, dates, decisions)
  claim every person, statement in result {
    every sheet in statement.sheets { is_true_to(aligned.lines, dates, person, sheet) }
  }

  claim every person, statement in result { follows(decisions, person, statement) }
  claim have_every_month(result, aligned)
  claim every _, statement in result { are_in_order(statement.sheets) }

  accounts = with_roles(aligned, dates)
  statements = Map.of(accounts, account => (account.person, reconcile(account, dates, decisions)))
  prove every person, statement in statements { follows(decisions, person, statement) }
  statements
}

fn lapsed_among(decisions: Decisions, statements: Map<Text, Statement>) -> List<Correction> {
  claim every it: Correction {
    result.has(it)
      == (decisions.accepted.has(it)
        and not (statements.get(it.person) is some(statement) and statement.accepted.has(it)))
  }

  decisions.accepted.filter(it => not (statements.get(it.person)?.accepted.has(it) else false))
}

pub fn Review.accepted(self) -> List<Correction> {
  claim every it: Correction { result.has(it) == stands(it, @statements) }
  claim result.size == @statements.values().sum(statement => statement.accepted.size)

  @statements.values().flat_map(statement => statement.accepted)
}

pub fn Review.proposed_count(self) -> Int {
  @statements.values().sum(statement => statement.proposed.size)
}

spec fn are_reconciled(
  statements: Map<Text, Statement>,
  aligned: Aligned,
  dates: GrantDates,
  decisions: Decisions,
) -> Bool {
  statements.size == aligned.accounts.size and every account in with_roles(aligned, dates) {
    statements.get(account.person) is some(statement)
      and identical(statement, reconcile(account, dates, decisions))
  }
}

spec fn is_true_to(lines: [PastedLine], dates: GrantDates, person: Text, sheet: Sheet) -> Bool {
  total_of(sheet) == payroll_total(lines, person, sheet.month) and every grant: Text {
    line_of(sheet, grant).promised == pasted_sum(lines, :promised, person, grant, sheet.month)
      and line_of(sheet, grant).charged == pasted_sum(lines, :charged, person, grant, sheet.month)
      and (line_of(sheet, grant).moved <= 0 or dates.allows(grant, Period.only(sheet.month)))
  }
}

spec fn meets_no_charge_below_zero(correction: Correction, lines: [PastedLine]) -> Bool {
  every month: YearMonth {
    every grant: Text {
      if correction.period.has(month) {
        pasted_sum(lines, :charged, correction.person, grant, month) >= 0
      }
    }
  }
}

spec fn lists_agree_on(entry: Entry, aligned: Aligned) -> Bool {
  every month: YearMonth {
    if entry.period.has(month) and is_compared(aligned.period, month) {
      pasted_sum(aligned.lines, :promised, entry.person, entry.grant, month)
        == pasted_sum(aligned.lines, :charged, entry.person, entry.grant, month)
    }
  }
}

pub spec fn stands(correction: Correction, statements: Map<Text, Statement>) -> Bool {
  any _, statement in statements { statement.accepted.has(correction) }
}

spec fn is_proposed(correction: Correction, statements: Map<Text, Statement>) -> Bool {
  any _, statement in statements { statement.proposed.has(correction) }
}
