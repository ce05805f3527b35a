// Lines up the two lists by person, month and grant.
import time { YearMonth }
import ./entries { Entry }
import ./names { grant_key, person_key }
import ./pasted { PastedLine, Side, read_list }
import ./period { Period }
import ./row_sums { has_a_row, is_sum_of }
import ./sheet { Line, Sheet, are_in_order, line_of, total_of }

part proofs/align

// One person's months, in order.
pub type Account { pub readonly person: Text, pub readonly sheets: List<Sheet> }
  claim are_in_order(@sheets)

pub fn Account.new(person: Str, take sheets: List<Sheet>) -> Account {
  proved require are_in_order(sheets)

  Account { person, sheets }
}

// `period` runs from payroll's first month to its last. A promise often lasts for years, and only
// these months of it are compared.
pub type Aligned {
  pub readonly lines: List<PastedLine>,
  pub readonly period: Period?,
  pub readonly accounts: List<Account>,
}
  claim @accounts.all_distinct(account => account.person)
  // Each figure is the sum of its rows.
  claim every account in @accounts {
    every sheet in account.sheets {
      is_compared(@period, sheet.month) and is_sum_of(@lines, account.person, sheet)
    }
  }
  // No month that's compared is left out, and all of payroll's are compared.
  claim every person: Text {
    every month: YearMonth {
      if is_compared(@period, month) and has_a_row(@lines, person, month) {
        has_a_sheet(@accounts, person, month)
      }
    }
  }
  claim spans_payroll(@period, @lines)

type Sheets = Map<YearMonth, Sheet>

pub fn align(promised: Str, charged: Str) -> Aligned {
  claim are_respelled(read_list(:promised, promised) + read_list(:charged, charged), result.lines)

  // Two rows have the same name just when their spellings are of one name.
  claim every a in result.lines {
    every b in result.lines { are_spelled_alike(a, b) }
  }

  var lines = read_list(:promised, promised) + read_list(:charged, charged)
  use_first_spellings(edit lines)
  period = payroll_period(lines)
  accounts = if period is some(compared) { accounts_of(lines, compared) } else { [] }
  Aligned { lines, period, accounts }
}

// After this, names can be compared with ==.
fn use_first_spellings(edit lines: List<PastedLine>) {
  claim are_respelled(old lines, lines)
  claim every a in lines {
    every b in lines { are_spelled_alike(a, b) }
  }

  var people = Map<Text, Text>(), grants = Map<Text, Text>()
  for at, edit line in lines {
    invariant every key, name in people { person_key(name) == key }
    invariant every key, name in grants { grant_key(name) == key }
    invariant are_respelled(old lines, lines)
    invariant every done in lines[..at] {
      if done.reading is :entry(it) {
        people.get(person_key(it.person)) == it.person
          and grants.get(grant_key(it.grant)) == it.grant
      }
    }

    if edit line.reading is :entry(entry) {
      entry.person = people.get_or_insert(person_key(entry.person), entry.person)
      entry.grant = grants.get_or_insert(grant_key(entry.grant), entry.grant)
    }
  }
}

fn payroll_period(lines: [PastedLine]) -> Period? {
  claim spans_payroll(result, lines)

  periods = lines.filter(line => line.side == :charged).filter_map(line => line.entry()?.period)
  Period {
    first: try periods.map(period => period.first).min(),
    last: try periods.map(period => period.last).max(),
  }
}

// People stay in the order in which they were pasted.
fn accounts_of(lines: [PastedLine], compared: Period) -> List<Account> {
  claim result.all_distinct(account => account.person)
  claim every account in result {
    every sheet in account.sheets {
      compared.has(sheet.month) and is_sum_of(lines, account.person, sheet)
    }
  }

  claim every person: Text {
    every month: YearMonth {
      if compared.has(month) and has_a_row(lines, person, month) {
        has_a_sheet(result, person, month)
      }
    }
  }

  in_order(sheets_of(lines, compared))
}

fn in_order(people: Map<Text, Sheets>) -> List<Account> {
  proved require every _, sheets in people {
    every month, sheet in sheets { sheet.month == month }
  }

  claim result.all_distinct(account => account.person)
  claim every account in result {
    every sheet in account.sheets {
      people.get(account.person) is some(sheets)
        and sheets.get(sheet.month) is some(found)
        and identical(found, sheet)
    }
  }

  claim every person, sheets in people {
    every month, _ in sheets { has_a_sheet(result, person, month) }
  }

  people.map((person, sheets) => Account { person, sheets: by_month(sheets) })
}

fn by_month(sheets: Sheets) -> List<Sheet> {
  claim if every month, sheet in sheets { sheet.month == month } {
    are_in_order(result)
      and (every sheet in result {
        sheets.get(sheet.month) is some(found) and identical(found, sheet)
      })
      and every month, _ in sheets {
        any sheet in result { sheet.month == month }
      }
  }

  sheets.values().sorted_by(sheet => sheet.month)
}

fn sheets_of(lines: [PastedLine], compared: Period) -> Map<Text, Sheets> {
  claim every person: Text {
    every month: YearMonth { is_posted(lines, compared, result, person, month) }
  }

  var people = Map<Text, Sheets>()
  for at, line in lines {
    invariant every person: Text {
      every month: YearMonth { is_posted(lines[..at], compared, people, person, month) }
    }

    entry = line.entry() else continue
    period = entry.period.overlap(compared) else continue
    post_months(edit people.get_or_insert(entry.person, Map()), line.side, entry, period)
  }

  people
}

fn post_months(edit sheets: Sheets, side: Side, entry: Entry, period: Period) {
  claim every month: YearMonth {
    if period.has(month) {
      sheets.get(month) is some(sheet) and adds(side, entry, sheet_in(old sheets, month), sheet)
    } else {
      identical(sheets.get(month), (old sheets).get(month))
    }
  }

  months = period.months()
  for at, month in months {
    invariant every other: YearMonth {
      if months[..at].has(other) {
        sheets.get(other) is some(sheet) and adds(side, entry, sheet_in(old sheets, other), sheet)
      } else {
        identical(sheets.get(other), (old sheets).get(other))
      }
    }

    prove not months[..at].has(month)
    post(edit sheets.get_or_insert(month, Sheet { month }), side, entry)
  }
}

fn post(edit sheet: Sheet, side: Side, entry: Entry) {
  claim adds(side, entry, old sheet, sheet)

  edit line = sheet.lines.get_or_insert(entry.grant, Line {})
  match side {
    :promised => {
      line.promised += entry.share
      line.promised_rows += 1
    }
    :charged => {
      line.charged += entry.share
      line.charged_rows += 1
    }
  }
}

spec fn has_a_sheet(accounts: [Account], person: Text, month: YearMonth) -> Bool {
  any account in accounts {
    account.person == person and any sheet in account.sheets { sheet.month == month }
  }
}

pub spec fn is_compared(period: Period?, month: YearMonth) -> Bool {
  period is some(it) and it.has(month)
}

spec fn spans_payroll(period: Period?, lines: [PastedLine]) -> Bool {
  every line in lines {
    if line.side == :charged and line.reading is :entry(entry) {
      is_compared(period, entry.period.first) and is_compared(period, entry.period.last)
    }
  }
}

// Whether nothing has changed but the spelling of names.
spec fn are_respelled(before: [PastedLine], after: [PastedLine]) -> Bool {
  after.size == before.size and every i, line in after { is_respelled(before[i], line) }
}

spec fn is_respelled(before: PastedLine, after: PastedLine) -> Bool {
  (:entry(was), :entry(now)) = (before.reading, after.reading) else return after == before
  (after.side, after.number, after.text) == (before.side, before.number, before.text)
    and (now.period, now.share) == (was.period, was.share)
    and person_key(now.person) == person_key(was.person)
    and grant_key(now.grant) == grant_key(was.grant)
}

spec fn are_spelled_alike(first: PastedLine, second: PastedLine) -> Bool {
  (:entry(a), :entry(b)) = (first.reading, second.reading) else return true
  (a.person == b.person) == (person_key(a.person) == person_key(b.person))
    and (a.grant == b.grant) == (grant_key(a.grant) == grant_key(b.grant))
}
