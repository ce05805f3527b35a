// For claims: what the pasted rows add up to, said as plainly as possible.
import time { YearMonth }
import ./pasted { PastedLine, Side }
import ./share { Share }
import ./sheet { Sheet, line_of, total_of }

// Whether the sheet has a line for just the grants that the person's rows name in its month, and
// each figure is the sum of those rows.
pub spec fn is_sum_of(lines: [PastedLine], person: Text, sheet: Sheet) -> Bool {
  sheet.fund is none
    and total_of(sheet) == payroll_total(lines, person, sheet.month)
    and every grant: Text {
      sheet.lines.has(grant)
          == (any line in lines { is_for(line, person, sheet.month) and names(line, grant) })
        and line_of(sheet, grant).promised
          == pasted_sum(lines, :promised, person, grant, sheet.month)
        and line_of(sheet, grant).charged == pasted_sum(lines, :charged, person, grant, sheet.month)
        and line_of(sheet, grant).moved == 0
        and not line_of(sheet, grant).is_touched
    }
}

pub spec fn pasted_sum(
  lines: [PastedLine],
  side: Side,
  person: Text,
  grant: Text,
  month: YearMonth,
) -> Share {
  lines.sum(line => if names(line, grant) { share_for(line, side, person, month) } else { 0 })
}

pub spec fn payroll_total(lines: [PastedLine], person: Text, month: YearMonth) -> Share {
  lines.sum(line => share_for(line, :charged, person, month))
}

pub spec fn adds_up_to_a_whole(lines: [PastedLine], person: Text, month: YearMonth) -> Bool {
  99.9 <= payroll_total(lines, person, month) <= 100.1
    and every grant: Text { pasted_sum(lines, :charged, person, grant, month) >= 0 }
}

pub spec fn has_a_promise(lines: [PastedLine], person: Text) -> Bool {
  any line in lines {
    line.side == :promised and line.reading is :entry(entry) and entry.person == person
  }
}

pub spec fn has_a_row(lines: [PastedLine], person: Text, month: YearMonth) -> Bool {
  any line in lines { is_for(line, person, month) }
}

spec fn share_for(line: PastedLine, side: Side, person: Text, month: YearMonth) -> Share {
  if line.side == side and is_for(line, person, month) and line.reading is :entry(entry) {
    entry.share
  } else {
    0
  }
}

spec fn is_for(line: PastedLine, person: Text, month: YearMonth) -> Bool {
  line.reading is :entry(entry) and entry.person == person and entry.period.has(month)
}

spec fn names(line: PastedLine, grant: Text) -> Bool {
  line.reading is :entry(entry) and entry.grant == grant
}
