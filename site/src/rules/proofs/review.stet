part of review

spec fn follows(decisions: Decisions, person: Text, statement: Statement) -> Bool {
  (every it in statement.accepted {
    it.person == person and decisions.accepted.has(it) and statement.proposed.has(it)
  })
    and every it in statement.proposed {
      if decisions.accepted.has(it) { statement.accepted.has(it) }
    }
}

spec fn have_every_month(statements: Map<Text, Statement>, aligned: Aligned) -> Bool {
  every account in aligned.accounts {
    statements.get(account.person) is some(statement)
      and statement.sheets.size == account.sheets.size
      and every i, sheet in account.sheets { statement.sheets[i].month == sheet.month }
  }
}

spec fn is_sound(
  lines: [PastedLine],
  dates: GrantDates,
  person: Text,
  statement: Statement,
) -> Bool {
  (every it in statement.proposed { meets_no_charge_below_zero(it, lines) })
    and every sheet in statement.sheets { is_sound_sheet(lines, dates, person, sheet) }
}

spec fn is_sound_sheet(lines: [PastedLine], dates: GrantDates, person: Text, sheet: Sheet) -> Bool {
  is_true_to(lines, dates, person, sheet)
    and has_right_roles(lines, dates, person, sheet)
    and is_fair_to_funds(lines, dates, person, sheet)
    and marks_what_is_left(dates, sheet)
    and every _, line in sheet.lines { line.is_touched or line.moved == 0 }
}

spec fn are_drawn_from(
  accounts: [Account],
  dates: GrantDates,
  statements: Map<Text, Statement>,
) -> Bool {
  (every account in accounts { statements.has(account.person) })
    and (every person, _ in statements {
      any account in accounts { account.person == person }
    })
    and every account in accounts {
      if statements.get(account.person) is some(statement) {
        is_drawn_from(account, dates, statement)
      }
    }
}

spec fn is_drawn_from(account: Account, dates: GrantDates, statement: Statement) -> Bool {
  statement.sheets.size == account.sheets.size
    and (every i, sheet in statement.sheets { is_safe_change(dates, account.sheets[i], sheet) })
    and every it in statement.proposed { is_true_throughout(it, account) }
}

spec fn is_safe_change(dates: GrantDates, before: Sheet, after: Sheet) -> Bool {
  after.month == before.month
    and total_of(after) == total_of(before)
    and keeps_figures(before, after)
    and rises_only_within(dates, before, after)
    and spares_the_rest(before, after)
    and never_overdraws(before, after)
}

proof fn the_statements_are_sound(
  aligned: Aligned,
  dates: GrantDates,
  accounts: [Account],
  statements: Map<Text, Statement>,
) {
  require accounts.size == aligned.accounts.size and are_drawn_from(accounts, dates, statements)
  require every i, account in accounts { has_same_months(aligned.accounts[i], account) }
  require every account in accounts {
    every sheet in account.sheets { is_prepared(aligned.lines, dates, account.person, sheet) }
  }

  claim have_every_month(statements, aligned)
  claim every person, statement in statements { is_sound(aligned.lines, dates, person, statement) }

  prove every account in accounts {
    if statements.get(account.person) is some(statement) {
      is_sound(aligned.lines, dates, account.person, statement)
    }
  } by {
    if statements.get(account.person) is some(statement) {
      a_statement_is_sound(aligned.lines, dates, account, statement)
    }
  }
}

proof fn a_statement_is_sound(
  lines: [PastedLine],
  dates: GrantDates,
  account: Account,
  statement: Statement,
) {
  require every sheet in account.sheets { is_prepared(lines, dates, account.person, sheet) }
  require is_drawn_from(account, dates, statement)
  claim is_sound(lines, dates, account.person, statement)

  prove every i, sheet in statement.sheets {
    is_sound_sheet(lines, dates, account.person, sheet)
  } by {
    a_sheet_stays_sound(lines, dates, account.person, account.sheets[i], sheet)
  }
}

proof fn a_sheet_stays_sound(
  lines: [PastedLine],
  dates: GrantDates,
  person: Text,
  before: Sheet,
  after: Sheet,
) {
  require is_prepared(lines, dates, person, before) and is_safe_change(dates, before, after)
  claim is_sound_sheet(lines, dates, person, after)
}

proof fn a_match_is_real(
  entry: Entry,
  aligned: Aligned,
  dates: GrantDates,
  statements: Map<Text, Statement>,
) {
  require have_every_month(statements, aligned) and is_status_of(entry, :matched, statements)
  require every person, statement in statements {
    is_sound(aligned.lines, dates, person, statement)
  }

  claim is_rightly_matched(entry, aligned, dates)

  prove every month: YearMonth {
    if entry.period.has(month) and is_compared(aligned.period, month) {
      is_rightly_matched_in(month, entry, aligned.lines, dates)
    }
  } by {
    if statements.get(entry.person) is some(statement)
        and statement.sheets.find_where(it => it.month == month) is some(i) {
      sheet = statement.sheets[i]
      line = line_of(sheet, entry.grant)
      prove has_right_roles(aligned.lines, dates, entry.person, sheet) by {
        unfold has_right_roles(aligned.lines, dates, entry.person, sheet) 1
      }

      prove if sheet.lines.has(entry.grant) { is_line_of(entry, line, statements) }
      prove is_settled(line) and not line.is_touched
      prove line.moved == 0
      prove line.role == :fund or line.role == :grant
      prove line.role == :fund or -0.5 <= line.charged - line.promised <= 0.5
    }
  }
}
