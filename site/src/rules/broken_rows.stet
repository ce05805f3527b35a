// Finds the rows and headings whose quotes span several lines.
import ./cells { split_cells }
import ./columns { Columns }
import ./quotes { closing_line, open_quote }

// A row or a heading that takes several lines, since a cell has a line break. It has no `cells` if
// something else is wrong with its quotes. Lines are counted from 0.
pub data BrokenRow { first: Int, last: Int, cells: List<Text> }

// Returns none unless a broken row begins at the `first` line.
pub fn broken_row(lines: [Str], first: Int, columns: Columns) -> BrokenRow? {
  last = first + (try closing_line(lines[first..]))
  cells = columns.split(lines[first..=last].join("\n")) else []
  if not columns.fit(cells) and are_strays(lines[first..=last], cells.size, columns) { return none }
  BrokenRow { first, last, cells }
}

// Two stray quotes may pair up, with no other between them. Then the first has swallowed a row's
// separators, or else each is in a row that's whole by itself.
fn are_strays(lines: [Str], joined_count: Int, columns: Columns) -> Bool {
  (opening, between, closing) = (lines[0], lines[1..lines.size - 1], lines[lines.size - 1])
  if between.any(line => line.has('"')) { return false }
  quote = open_quote(opening) else panic("it leaves a quote open")
  cells = columns.split(opening[..quote] + opening[quote + 1..]) else return false
  if cells.size > joined_count { return columns.fit(cells) or columns.has_month(cells) }
  columns.fit(cells)
    and columns.split(closing) is some(others)
    and columns.fit(others)
    and columns.has_month(others)
}

// Splits a line whose quote is never closed. The open cell ends in "…".
pub fn split_unclosed(line: Str) -> List<Text>? {
  if open_quote(line) is none { none } else { split_cells("{line}\n…\"") }
}

// Splits the last line, together with those above it if it closes their quote.
pub fn split_last(lines: [Str]) -> List<Text>? {
  last = try lines.last()
  if has_lone_quote(last)
      and lines[..lines.size - 1].find_last_where(line => has_lone_quote(line)) is some(start)
      and split_cells(lines[start..].join("\n")) is some(cells) {
    return cells
  }

  split_cells(last)
}

fn has_lone_quote(line: Str) -> Bool { line.bytes.count(byte => byte == '"') % 2 == 1 }
