// Deals with quotes that span lines. There are three ways, and none can stand in for another.
//
// `broken_row` decides which lines are one row. It costs those lines their place in the ledger, so
// it wants quotes that close as CSV's do, and that aren't plainly two strays.
//
// The other two only look for a title that may refuse the columns, where `broken_row` may have
// found nothing. `split_unclosed` does that for a line by itself, and `split_upward` for the lines
// above a new heading.
import ./cells { split_cells }
import ./columns { Columns }
import ./quotes { closing_line, open_quote }

// A row or a heading that takes several lines, since a cell has a line break. It has no `cells` if
// something else is wrong with its quotes. Lines are counted from 0.
pub data BrokenRow { first: Int, last: Int, cells: List<Text> }

// Returns none unless a broken row begins at the `first` line.
pub fn broken_row(lines: [Str], first: Int, columns: Columns) -> BrokenRow? {
  last = first + (try closing_line(lines[first..]))
  cells = row_cells(lines[first..=last].join("\n"), columns) else []
  if not columns.fit(cells) and are_strays(lines[first..=last], cells.size, columns) { return none }
  BrokenRow { first, last, cells }
}

// Two stray quotes may pair up, with no other between them. Then the first has swallowed a row's
// separators, or else each is in a row that's whole by itself.
fn are_strays(lines: [Str], joined_count: Int, columns: Columns) -> Bool {
  (opening, between, closing) = (lines[0], lines[1..lines.size - 1], lines[lines.size - 1])
  if between.any(line => line.has('"')) { return false }
  quote = open_quote(opening) else panic("it leaves a quote open")
  cells = row_cells(opening[..quote] + opening[quote + 1..], columns) else return false
  if cells.size > joined_count { return columns.fit(cells) or columns.has_month(cells) }
  columns.fit(cells)
    and row_cells(closing, columns) is some(others)
    and columns.fit(others)
    and columns.has_month(others)
}

fn row_cells(text: Str, columns: Columns) -> List<Text>? { columns.splits_of(text).as_row()?.cells }

// Splits a line that opens a quote, but begins no broken row. Its open cell may still be a title
// that's been cut short, and is given with "…" at its end.
pub fn split_unclosed(line: Str) -> List<Text>? {
  if open_quote(line) is none { none } else { split_cells("{line}\n…\"") }
}

// Splits the last line, together with those above it if it closes their quote. `broken_row` judged
// these lines by the old heading's columns, so it may have taken the new one's titles for strays.
pub fn split_upward(lines: [Str]) -> List<Text>? {
  last = try lines.last()
  if has_odd_quotes(last)
      and lines[..lines.size - 1].find_last_where(line => has_odd_quotes(line)) is some(start)
      and split_cells(lines[start..].join("\n")) is some(cells) {
    return cells
  }

  split_cells(last)
}

// Read from below, a closing quote looks just like an inch mark. So unlike quotes.stet, this counts
// every quote, wherever it is in its cell. The price is that an inch mark can hide a closing quote.
fn has_odd_quotes(line: Str) -> Bool { line.bytes.count(byte => byte == '"') % 2 == 1 }
