// Sets out each pasted row for the table that accounts for them.
import fields { Fields }
import time { YearMonth }
import ./accounting { Row, Status }
import ./align { is_compared }
import ./pasted { PastedLine, Side }
import ./period { Period }
import ./review { Review }
import ./share { Share }

pub data RegisterRow {
  side: Side,
  number: Int,
  status: Status,
  person: Text?,
  grant: Text?,
  months: Text?,
  share: Share?,
  remark: Text,
}

pub RegisterRow is Fields

pub fn register(review: Review) -> List<RegisterRow> {
  review.rows.map(row => {
    entry = row.line.entry()
    RegisterRow {
      side: row.line.side,
      number: row.line.number,
      status: row.status,
      person: entry?.person,
      grant: entry?.grant,
      months: entry?.period.label(),
      share: entry?.share,
      remark: remark(row.line, review.period),
    }
  })
}

// Says why a row has no place in the ledger, in words that may go in the memo, or returns none if
// it has one.
pub fn why_left_out(line: PastedLine, compared: Period?) -> Text? {
  claim (result is not none) == is_left_out(line, compared)

  match line.reading {
    :unreadable(fault) => fault.for_memo
    :entry(entry) if compared?.overlap(entry.period) is none =>
      "Payroll’s list doesn’t reach {entry.period.label()}."
    else => none
  }
}

fn remark(line: PastedLine, compared: Period?) -> Text {
  if line.reading is :unreadable(fault) {
    return "{fault.why} The row reads: {line.text.words().list().join(" ")}"
  }

  if line.entry() is some(entry)
      and compared?.overlap(entry.period) is some(part)
      and part != entry.period {
    return "Compared for {part.label()} only."
  }

  why_left_out(line, compared) else ""
}

// Whether it's unreadable, or none of its months was compared.
pub spec fn is_left_out(line: PastedLine, compared: Period?) -> Bool {
  :entry(entry) = line.reading else return line.reading is :unreadable(_)
  not any month: YearMonth { entry.period.has(month) and is_compared(compared, month) }
}
