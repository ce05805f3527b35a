// Says what became of each pasted row.
import ./entries { Entry }
import ./pasted { PastedLine }
import ./sheet { Line, is_settled, must_be_reported }
import ./statement { Statement }

pub type Status = matched | corrected | open | unreadable

pub data Row { line: PastedLine, status: Status }

pub fn account_for(lines: [PastedLine], statements: Map<Text, Statement>) -> List<Row> {
  // Every line that isn't blank or a heading is here once, in order.
  claim result.map(row => row.line) == lines.filter(line => line.reading is not :blank | :heading)
  claim every row in result {
    (row.status == :unreadable) == (row.line.reading is :unreadable(_))
  }

  // A readable row has the status that its lines in the ledger give it.
  claim every row in result {
    if row.line.reading is :entry(entry) { is_status_of(entry, row.status, statements) }
  }

  // Rounding never hides a grant that's more than half a point from its promise, nor any salary
  // that's left on one outside its dates.
  claim every row in result {
    every line: Line {
      if row.line.reading is :entry(entry)
          and is_line_of(entry, line, statements)
          and must_be_reported(line) {
        row.status == :open
      }
    }
  }

  var rows = List<Row>()
  for line in lines {
    invariant every row in rows {
      if row.line.reading is :entry(entry) { is_status_of(entry, row.status, statements) }
    }

    match line.reading {
      :blank | :heading => {}
      :unreadable(_) => rows.push(Row { line, status: :unreadable })
      :entry(entry) => rows.push(Row { line, status: status_of(ledger_lines(entry, statements)) })
    }
  }

  rows
}

// The lines of the ledger that a row was added to, one for each month that was compared.
fn ledger_lines(entry: Entry, statements: Map<Text, Statement>) -> List<Line> {
  claim every line: Line { result.has(line) == is_line_of(entry, line, statements) }

  statement = statements.get(entry.person) else return []
  statement.sheets.filter_map(sheet => {
    if entry.period.has(sheet.month) { sheet.lines.get(entry.grant) } else { none }
  })
}

// A row takes the status of its worst month. One that was compared with nothing stays open.
pub fn status_of(lines: [Line]) -> Status {
  spec are_settled = not lines.is_empty() and every line in lines { is_settled(line) }
  claim (result == :open) == not are_settled and result != :unreadable
  claim (result == :matched) == (are_settled and every line in lines { not line.is_touched })

  if lines.is_empty() or lines.any(line => line.is_open()) { return :open }
  if lines.any(line => line.is_touched) { :corrected } else { :matched }
}

pub fn count_with(rows: [Row], status: Status) -> Int { rows.count(row => row.status == status) }

pub proof fn the_counts_add_up(rows: [Row]) {
  claim rows.size
    == count_with(rows, :matched)
      + count_with(rows, :corrected)
      + count_with(rows, :open)
      + count_with(rows, :unreadable)

  if rows.size > 0 { the_counts_add_up(rows[1..]) }
}

// Whether the ledger has this line for the row's person and grant, in one of the row's months.
pub spec fn is_line_of(entry: Entry, line: Line, statements: Map<Text, Statement>) -> Bool {
  statements.get(entry.person) is some(statement) and any sheet in statement.sheets {
    entry.period.has(sheet.month) and sheet.lines.get(entry.grant) == line
  }
}

pub spec fn is_status_of(entry: Entry, status: Status, statements: Map<Text, Statement>) -> Bool {
  is_compared = any line: Line { is_line_of(entry, line, statements) }
  is_touched = any line: Line { is_line_of(entry, line, statements) and line.is_touched }
  differs = any line: Line { is_line_of(entry, line, statements) and not is_settled(line) }

  status
    == if differs or not is_compared { :open } else if is_touched { :corrected } else { :matched }
}
