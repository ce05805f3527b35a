// Lines up the two lists by person, month and grant.
import time { YearMonth }
import ./names { grant_key, person_key }
import ./pasted { Entry, PastedLine, Side, read_list }
import ./period { Period }
import ./sheet { Line, Sheet }

// One person's months, in order.
pub data Account { person: Text, sheets: List<Sheet> }

// `period` runs from payroll's first month to its last. A promise often lasts for years, and only
// these months of it are compared.
pub data Aligned { lines: List<PastedLine>, period: Period?, accounts: List<Account> }

pub fn align(promised: Str, charged: Str) -> Aligned {
  var lines = read_list(:promised, promised) + read_list(:charged, charged)
  use_first_spellings(edit lines)
  period = payroll_period(lines)
  accounts = if period is some(compared) { accounts_of(lines, compared) } else { [] }
  Aligned { lines, period, accounts }
}

// After this, names can be compared with ==.
fn use_first_spellings(edit lines: List<PastedLine>) {
  var people = Map<Text, Text>(), grants = Map<Text, Text>()
  for edit line in lines {
    if edit line.reading is :entry(entry) {
      entry.person = people.get_or_insert(person_key(entry.person), entry.person)
      entry.grant = grants.get_or_insert(grant_key(entry.grant), entry.grant)
    }
  }
}

fn payroll_period(lines: [PastedLine]) -> Period? {
  periods = lines.filter(line => line.side == :charged).filter_map(line => line.entry()?.period)
  Period {
    first: try periods.map(period => period.first).min(),
    last: try periods.map(period => period.last).max(),
  }
}

// People stay in the order in which they were pasted.
fn accounts_of(lines: [PastedLine], compared: Period) -> List<Account> {
  var people = Map<Text, Map<YearMonth, Sheet>>()
  for line in lines {
    entry = line.entry() else continue
    period = entry.period.overlap(compared) else continue
    edit sheets = people.get_or_insert(entry.person, Map())
    for month in period.months() {
      edit sheet = sheets.get_or_insert(month, Sheet { month })
      post(edit sheet, line.side, entry)
    }
  }

  people.map((person, sheets) => Account {
    person,
    sheets: sheets.values().sorted_by(sheet => sheet.month),
  })
}

fn post(edit sheet: Sheet, side: Side, entry: Entry) {
  edit line = sheet.lines.get_or_insert(entry.grant, Line {})
  match side {
    :promised => {
      line.promised += entry.share
      line.promised_rows += 1
    }
    :charged => {
      line.charged += entry.share
      line.charged_rows += 1
    }
  }
}
