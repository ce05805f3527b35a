// Decides what each of the ledger's lines is compared with, and which fund each month has, from
// what's entered under Grant dates.
import time { YearMonth }
import ./align { Account, Aligned }
import ./grant_dates { GrantDates }
import ./names { grant_key }
import ./pasted { PastedLine }
import ./sheet { Line, Role, Sheet }

pub fn with_roles(aligned: Aligned, dates: GrantDates) -> List<Account> {
  only_fund = only_fund_in(aligned.lines, dates)
  promised = people_promised_in(aligned.lines)
  aligned.accounts.map(account => {
    // A name that no promise has may be misspelled, so its salary stays where it is.
    may_move = promised.has(account.person)
    sheets = account.sheets.map(sheet => prepared(sheet, dates, only_fund, may_move))
    Account(account.person, sheets)
  })
}

fn only_fund_in(lines: [PastedLine], dates: GrantDates) -> Text? {
  names = Set.of(lines.filter_map(line => line.entry()?.grant)).keys()
  [fund] = names.filter(name => dates.is_fund(name)) else return none
  fund
}

fn people_promised_in(lines: [PastedLine]) -> Set<Text> {
  Set.of(lines.filter(line => line.side == :promised).filter_map(line => line.entry()?.person))
}

fn prepared(take sheet: Sheet, dates: GrantDates, only_fund: Text?, may_move: Bool) -> Sheet {
  (month, is_whole) = (sheet.month, sheet.is_whole())
  for grant, edit line in sheet.lines { line.role = role_of(grant, line, month, is_whole, dates) }
  if not (is_whole and may_move) { return sheet }

  fund = copy (most_charged_fund(sheet) else only_fund) else return sheet
  if not sheet.lines.has(fund) { sheet.lines[fund] = Line { role: :fund } }
  sheet.fund = fund
  sheet
}

fn role_of(grant: Str, line: Line, month: YearMonth, is_whole: Bool, dates: GrantDates) -> Role {
  if dates.is_fund(grant) {
    return if is_whole { :fund } else { :open_fund }
  }

  if line.charged > 0 and dates.term(grant) is some(term) and term.misses(month) {
    return :outside_dates
  }

  :grant
}

fn most_charged_fund(sheet: Sheet) -> Text? {
  var best: (Text, Line)? = none
  for name, line in sheet.lines {
    if line.role != :fund or line.charged <= 0 { continue }
    if best is some((other, its_line))
        and (-its_line.charged, grant_key(other)) <= (-line.charged, grant_key(name)) {
      continue
    }

    best = (name, line)
  }

  best?.0
}
