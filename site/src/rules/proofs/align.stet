part of align

spec fn sheet_in(sheets: Sheets, month: YearMonth) -> Sheet {
  sheets.get(month) else Sheet { month }
}

spec fn is_posted(
  lines: [PastedLine],
  compared: Period,
  people: Map<Text, Sheets>,
  person: Text,
  month: YearMonth,
) -> Bool {
  if people.get(person) is some(sheets) and sheets.get(month) is some(sheet) {
    sheet.month == month and compared.has(month) and is_sum_of(lines, person, sheet)
  } else {
    not (compared.has(month) and has_a_row(lines, person, month))
  }
}

spec fn adds(side: Side, entry: Entry, before: Sheet, after: Sheet) -> Bool {
  promised = if side == :promised { entry.share } else { 0 }
  charged = if side == :charged { entry.share } else { 0 }
  after.month == before.month
    and after.fund == before.fund
    and total_of(after) == total_of(before) + charged
    and after.lines.has(entry.grant)
    and line_of(after, entry.grant).promised == line_of(before, entry.grant).promised + promised
    and line_of(after, entry.grant).charged == line_of(before, entry.grant).charged + charged
    and line_of(after, entry.grant).moved == line_of(before, entry.grant).moved
    and line_of(after, entry.grant).is_touched == line_of(before, entry.grant).is_touched
    and every grant: Text {
      grant == entry.grant or after.lines.get(grant) == before.lines.get(grant)
    }
}
