// What the memo may quote from a row that can't be read. The memo is sent out, and a list may have
// private columns, so it has nothing from a column that's ignored, apart from that column's title.
// The page knows a cell only by its place, so the memo quotes nothing whose place is in doubt.
//
// Only this file can make a Fault, so every reason passes through one of the three rules below.
import ./columns { Columns, ReadCells, Split }
import ./reasons { BadCell, BadShape, Refusal }

const heading_in_doubt =
  "It can’t be read, and isn’t quoted here, since it’s not clear which line is its heading."

const split_otherwise = "It doesn’t have its heading’s columns when it’s split as that heading is."

// One reason in two wordings. `why` is for her own eyes, in Lists and Every row.
pub type Fault { pub readonly why: Text, pub readonly for_memo: Text }

// A bad shape quotes nothing, so the memo may always give it.
pub fn Fault.of_shape(shape: BadShape) -> Fault {
  Fault { why: shape.why(), for_memo: shape.why() }
}

// The memo names a title only if it's sure to be one.
pub fn Fault.of_heading(refusal: Refusal, trust: Trust) -> Fault {
  why = refusal.why()
  Fault { why, for_memo: if trust.is_heading_clear { why } else { heading_in_doubt } }
}

// The memo quotes the cells that are read only if they're sure to be in their columns.
pub fn Fault.of_cell(bad: BadCell, cells: ReadCells, row: Split, columns: Columns) -> Fault {
  why = bad.why(cells)
  for_memo = why_not_quoted(row, columns) else "{why} {quoted(cells)}"
  Fault { why, for_memo }
}

// Says why a private cell may be in a column that's read, in words that quote nothing.
fn why_not_quoted(row: Split, columns: Columns) -> Text? {
  if columns.ignores_any() {
    // The extra cells are empty, but a stray separator may have moved the others along.
    if row.cells.size > columns.count {
      return BadShape.miscount(row.cells.size, columns.count).why()
    }

    // A note's own separators may have come to the right number by chance.
    if columns.separator is some(it) and it != row.separator { return split_otherwise }
  }

  if columns.trust.is_heading_clear { none } else { heading_in_doubt }
}

fn quoted(cells: ReadCells) -> Text {
  names = "person “{cells.person}”, grant “{cells.grant}”"
  "The row has {names}, month “{cells.months}” and percent “{cells.share}”."
}

// Whether it's clear which line is the heading of the rows that follow. Each of these three takes
// the place of the one before.
pub type Trust { is_heading_clear: Bool }

// This is for a whole heading, or the start of a list.
pub fn Trust.new() -> Trust { Trust { is_heading_clear: true } }

// A line that isn't a whole heading, and has a digit, may be a row whose cells are out of place.
pub fn Trust.under_partial_heading(cells: [Text]) -> Trust {
  Trust { is_heading_clear: not cells.any(cell => cell.bytes.any(byte => byte.is_digit())) }
}

// A heading that's inside a broken row may be a real one, which has put the columns elsewhere.
pub fn Trust.under_swallowed_heading() -> Trust { Trust { is_heading_clear: false } }
