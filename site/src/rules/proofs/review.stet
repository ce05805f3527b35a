part of review

spec fn follows(decisions: Decisions, person: Text, statement: Statement) -> Bool {
  (every it in statement.accepted {
    it.person == person and decisions.accepted.has(it) and statement.proposed.has(it)
  })
    and every it in statement.proposed {
      if decisions.accepted.has(it) { statement.accepted.has(it) }
    }
}

spec fn have_every_month(statements: Map<Text, Statement>, aligned: Aligned) -> Bool {
  every account in aligned.accounts {
    statements.get(account.person) is some(statement)
      and statement.sheets.size == account.sheets.size
      and every i, sheet in account.sheets { statement.sheets[i].month == sheet.month }
  }
}

proof fn a_match_is_real(
  entry: Entry,
  aligned: Aligned,
  dates: GrantDates,
  statements: Map<Text, Statement>,
) {
  require have_every_month(statements, aligned) and is_status_of(entry, :matched, statements)
  require every person, statement in statements {
    every sheet in statement.sheets { is_true_to(aligned.lines, dates, person, sheet) }
  }

  claim lists_agree_on(entry, aligned)

  prove every month: YearMonth {
    if entry.period.has(month) and is_compared(aligned.period, month) {
      pasted_sum(aligned.lines, :promised, entry.person, entry.grant, month)
        == pasted_sum(aligned.lines, :charged, entry.person, entry.grant, month)
    }
  } by {
    if statements.get(entry.person) is some(statement)
        and statement.sheets.find_where(it => it.month == month) is some(i) {
      prove line_of(statement.sheets[i], entry.grant).promised
        == line_of(statement.sheets[i], entry.grant).charged
    }
  }
}
