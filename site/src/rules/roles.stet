// Decides what each of the ledger's lines is compared with, from what's entered under Grant dates.
import time { YearMonth }
import ./align { Account }
import ./grant_dates { GrantDates }
import ./sheet { Line, Role, Sheet }

pub fn with_roles(account: Account, dates: GrantDates) -> Account {
  Account(account.person, account.sheets.map(sheet => sheet_with_roles(sheet, dates)))
}

fn sheet_with_roles(take sheet: Sheet, dates: GrantDates) -> Sheet {
  (month, is_whole) = (sheet.month, sheet.is_whole())
  for grant, edit line in sheet.lines { line.role = role_of(grant, line, month, is_whole, dates) }
  sheet
}

fn role_of(grant: Str, line: Line, month: YearMonth, is_whole: Bool, dates: GrantDates) -> Role {
  if dates.is_fund(grant) { return if is_whole { :fund } else { :open_fund } }
  if line.charged > 0 and dates.term(grant) is some(term) and term.misses(month) {
    return :outside_dates
  }

  :grant
}
