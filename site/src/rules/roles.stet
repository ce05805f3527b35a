// Decides what each of the ledger's lines is compared with, and which fund each month has, from
// what's entered under Grant dates.
import time { YearMonth }
import ./align { Account, Aligned }
import ./grant_dates { GrantDates, Term }
import ./names { grant_key }
import ./pasted { PastedLine }
import ./sheet { Line, Role, Sheet }

// What's entered for each name in the lists. Matching a spelling is slow, so it's done only once.
data Entered { is_fund: Bool, term: Term? }
type Names = Map<Text, Entered>

pub fn with_roles(aligned: Aligned, dates: GrantDates) -> List<Account> {
  names = names_in(aligned.lines, dates)
  only_fund = only_fund_among(names)
  promised = people_promised_in(aligned.lines)
  aligned.accounts.map(account => {
    // A name that no promise has may be misspelled, so its salary stays where it is.
    may_move = promised.has(account.person)
    sheets = account.sheets.map(sheet => prepared(sheet, names, only_fund, may_move))
    Account(account.person, sheets)
  })
}

fn names_in(lines: [PastedLine], dates: GrantDates) -> Names {
  names = Set.of(lines.filter_map(line => line.entry()?.grant)).keys()
  Map.of(names, name => (name, Entered { is_fund: dates.is_fund(name), term: dates.term(name) }))
}

fn only_fund_among(names: Names) -> Text? {
  [fund] = names.keys().filter(name => names.get(name)?.is_fund == true) else return none
  fund
}

fn people_promised_in(lines: [PastedLine]) -> Set<Text> {
  Set.of(lines.filter(line => line.side == :promised).filter_map(line => line.entry()?.person))
}

fn prepared(take sheet: Sheet, names: Names, only_fund: Text?, may_move: Bool) -> Sheet {
  (month, is_whole) = (sheet.month, sheet.is_whole())
  for name, edit line in sheet.lines {
    entered = names.get(name) else panic("each line comes from a row")
    line.role = role_of(line, entered, month, is_whole)
  }

  if not (is_whole and may_move) { return sheet }
  fund = copy (most_charged_fund(sheet) else only_fund) else return sheet
  if not sheet.lines.has(fund) { sheet.lines[fund] = Line { role: :fund } }
  sheet.fund = fund
  sheet
}

fn role_of(line: Line, entered: Entered, month: YearMonth, is_whole: Bool) -> Role {
  if entered.is_fund { return if is_whole { :fund } else { :open_fund } }
  if line.charged > 0 and entered.term is some(term) and term.misses(month) { return :outside_dates }
  :grant
}

fn most_charged_fund(sheet: Sheet) -> Text? {
  funds = sheet.lines.map((name, line) => (name, line)).filter(it => it.1.role == :fund and it.1.charged > 0)
  funds.min_by(((name, line)) => (-line.charged, grant_key(name)))?.0
}
