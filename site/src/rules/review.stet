import ./accounting { Row, account_for }
import ./align { Aligned }
import ./correction { Correction }
import ./decisions { Decisions }
import ./grant_dates { GrantDates }
import ./period { Period }
import ./statement { Statement, reconcile }

// All that the page and the memo show. The `lapsed` corrections were accepted, but the lists or the
// dates have changed since, and they're no longer proposed.
pub data Review {
  period: Period?,
  statements: Map<Text, Statement>,
  rows: List<Row>,
  lapsed: List<Correction>,
}

pub fn Review.new(aligned: Aligned, dates: GrantDates, decisions: Decisions) -> Review {
  statements =
    Map.of(aligned.accounts, account => (account.person, reconcile(account, dates, decisions)))
  rows = account_for(aligned.lines, statements)
  lapsed =
    decisions.accepted.filter(it => not (statements.get(it.person)?.accepted.has(it) else false))
  Review { period: aligned.period, statements, rows, lapsed }
}

pub fn Review.accepted(self) -> List<Correction> {
  @statements.values().flat_map(statement => statement.accepted)
}

pub fn Review.proposed_count(self) -> Int {
  @statements.values().sum(statement => statement.proposed.size)
}
