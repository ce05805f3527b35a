// Decides what each of the ledger's lines is compared with, and which fund each month has, from
// what's entered under Grant dates.
import time { YearMonth }
import ./align { Account, Aligned }
import ./grant_dates { GrantDates, Term, is_outside }
import ./names { grant_key }
import ./pasted { PastedLine }
import ./row_sums { adds_up_to_a_whole, has_a_promise, is_sum_of, pasted_sum, payroll_total }
import ./sheet { Line, Role, Sheet, has_its_fund, is_whole_month, line_of, total_of }

part proofs/roles

// What's entered for each name in the lists. Matching a spelling is slow, so it's done only once.
data Entered { is_fund: Bool, term: Term? }
type Names = Map<Text, Entered>

pub fn with_roles(aligned: Aligned, dates: GrantDates) -> List<Account> {
  claim result.size == aligned.accounts.size
  claim every i, account in result { has_same_months(aligned.accounts[i], account) }
  claim every account in result {
    every sheet in account.sheets { is_prepared(aligned.lines, dates, account.person, sheet) }
  }

  names = names_in(aligned.lines, dates)
  only_fund = only_fund_among(names)
  promised = people_promised_in(aligned.lines)
  aligned.accounts.map(account => {
    // A name that no promise has may be misspelled, so its salary stays where it is.
    may_move = promised.has(account.person)
    sheets = account.sheets.map(sheet => prepared(sheet, names, only_fund, may_move))
    prove every i, sheet in sheets { is_prepared(aligned.lines, dates, account.person, sheet) } by {
      a_sheet_is_prepared(aligned.lines, dates, names, account.person, account.sheets[i], sheet)
    }

    Account(account.person, sheets)
  })
}

fn names_in(lines: [PastedLine], dates: GrantDates) -> Names {
  claim are_from(dates, result)
  claim every line in lines {
    if line.reading is :entry(entry) { result.has(entry.grant) }
  }

  names = Set.of(lines.filter_map(line => line.entry()?.grant)).keys()
  Map.of(names, name => (name, Entered { is_fund: dates.is_fund(name), term: dates.term(name) }))
}

fn only_fund_among(names: Names) -> Text? {
  claim if result is some(fund) { names.get(fund) is some(entered) and entered.is_fund }

  [fund] = names.keys().filter(name => names.get(name)?.is_fund == true) else return none
  fund
}

fn people_promised_in(lines: [PastedLine]) -> Set<Text> {
  claim every person: Text { result.has(person) == has_a_promise(lines, person) }

  Set.of(lines.filter(line => line.side == :promised).filter_map(line => line.entry()?.person))
}

fn prepared(take sheet: Sheet, names: Names, only_fund: Text?, may_move: Bool) -> Sheet {
  proved require sheet.fund is none and every name, _ in sheet.lines { names.has(name) }
  proved require if only_fund is some(fund) { names.get(fund) is some(entered) and entered.is_fund }
  claim has_same_figures(old sheet, result) and has_roles_from(names, old sheet, result)
  claim has_its_fund(result) and (result.fund is none or may_move)
  claim is_most_charged(result)

  (month, is_whole) = (sheet.month, sheet.is_whole())
  for name, edit line in sheet.lines {
    invariant every done, its_line in sheet.lines {
      _rest.has(done) or has_role_from(names, done, its_line, month, is_whole)
    }

    entered = names.get(name) else panic("each line comes from a row")
    line.role = role_of(line, entered, month, is_whole)
  }

  if not (is_whole and may_move) { return sheet }
  fund = copy (most_charged_fund(sheet) else only_fund) else return sheet
  if not sheet.lines.has(fund) { sheet.lines[fund] = Line { role: :fund } }
  sheet.fund = fund
  sheet
}

fn role_of(line: Line, entered: Entered, month: YearMonth, is_whole: Bool) -> Role {
  if entered.is_fund {
    return if is_whole { :fund } else { :open_fund }
  }

  if line.charged > 0 and entered.term is some(term) and term.misses(month) {
    return :outside_dates
  }

  :grant
}

fn most_charged_fund(sheet: Sheet) -> Text? {
  claim if result is some(fund) { line_of(sheet, fund).role == :fund }
  claim every _, line in sheet.lines {
    line.role != :fund
      or line.charged <= if result is some(fund) { line_of(sheet, fund).charged } else { 0 }
  }

  funds = sheet.lines
    .map((name, line) => (name, line))
    .filter(it => it.1.role == :fund and it.1.charged > 0)
  funds.min_by(((name, line)) => (-line.charged, grant_key(name)))?.0
}

pub spec fn has_same_months(before: Account, after: Account) -> Bool {
  after.person == before.person
    and after.sheets.size == before.sheets.size
    and every i, sheet in after.sheets { sheet.month == before.sheets[i].month }
}

// Whether the sheet has the pasted figures in their right roles, and a fund only where one is due.
pub spec fn is_prepared(
  lines: [PastedLine],
  dates: GrantDates,
  person: Text,
  sheet: Sheet,
) -> Bool {
  total_of(sheet) == payroll_total(lines, person, sheet.month)
    and (every name: Text {
      line = line_of(sheet, name)
      line.promised == pasted_sum(lines, :promised, person, name, sheet.month)
        and line.charged == pasted_sum(lines, :charged, person, name, sheet.month)
        and line.moved == 0
        and not line.is_touched
    })
    and has_right_roles(lines, dates, person, sheet)
    and has_its_fund(sheet)
    and is_most_charged(sheet)
    and (sheet.fund is none or has_a_promise(lines, person))
}

pub spec fn has_right_roles(
  lines: [PastedLine],
  dates: GrantDates,
  person: Text,
  sheet: Sheet,
) -> Bool {
  opaque
  every name, line in sheet.lines {
    line.role
      == if dates.is_fund(name) {
        if adds_up_to_a_whole(lines, person, sheet.month) { :fund } else { :open_fund }
      } else if line.charged > 0 and is_outside(dates, name, sheet.month) {
        :outside_dates
      } else {
        :grant
      }
  }
}

spec fn is_most_charged(sheet: Sheet) -> Bool {
  fund = sheet.fund else return true
  every _, line in sheet.lines {
    line.role != :fund or line.charged <= line_of(sheet, fund).charged
  }
}
