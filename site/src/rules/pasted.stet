// Reads a pasted list, without losing any of its lines.
import ./broken_rows { BrokenRow, broken_row, split_unclosed }
import ./cells { separator_of, split_at, split_cells }
import ./columns { Columns, Split, Splits }
import ./entries { Entry, read_entry }
import ./headings {
  columns_named_by, heed_line_above, heed_partial_heading, heed_swallowed_heading,
  is_for_other_list, is_swallowed, only_refuses,
}
import ./privacy { Fault }
import ./share { Share, read_share }

pub table Side | label: Str {
  promised     | "Promised"
  charged      | "Charged"
}

pub fn Side.other(self) -> Side {
  if self == :promised { :charged } else { :promised }
}

pub type Reading = blank | heading | entry(Entry) | unreadable(Fault)

// Lines are numbered from 1.
pub data PastedLine { side: Side, number: Int, text: Text, reading: Reading }

pub fn PastedLine.entry(self) -> Entry? {
  if @reading is :entry(entry) { entry } else { none }
}

pub fn read_list(side: Side, text: Str) -> List<PastedLine> {
  // Every line comes back as it was pasted, and is blank just when its cells are all empty.
  claim result.size == text.lines().size
  claim every i, line in result {
    line.side == side
      and line.number == i + 1
      and line.text == text.lines()[i]
      and (line.reading is :blank) == has_only_empty_cells(line.text)
  }

  // No figure comes from a column that the nearest heading above it gives to the other list.
  claim every i, line in result {
    if line.reading is :entry(entry) and last_heading(result[..i]) is some(heading) {
      is_own_figure(entry.share, side, line.text, heading)
    }
  }

  texts = text.lines()
  var lines = List<PastedLine>(), columns = Columns {}, broken: BrokenRow? = none
  for i, line in texts {
    invariant if last_heading(lines) is some(heading) { reads_own_column(columns, side, heading) }
    invariant every at, done in lines {
      if done.reading is :entry(entry) and last_heading(lines[..at]) is some(heading) {
        is_own_figure(entry.share, side, done.text, heading)
      }
    }

    if not (broken is some(row) and i <= row.last) { broken = broken_row(texts, i, columns) }
    reading = read_line(side, texts, lines, broken, edit columns)
    prove if reading is :entry(entry) and last_heading(lines) is some(heading) {
      is_own_figure(entry.share, side, line, heading)
    }

    lines.push(PastedLine { side, number: i + 1, text: line, reading })
  }

  lines
}

spec fn has_only_empty_cells(line: Str) -> Bool {
  line.is_blank() or (split_cells(line) is some(cells) and every cell in cells { cell == "" })
}

spec fn last_heading(lines: [PastedLine]) -> Text? {
  lines.last_where(line => line.reading is :heading)?.text
}

// Whether the row has this share in a column that isn't headed for the other list.
spec fn is_own_figure(share: Share, side: Side, row: Str, heading: Str) -> Bool {
  opaque
  is_own_cell(share, side, split_cells(row), heading)
    or is_own_cell(share, side, split_at(row, separator_of(heading)), heading)
}

spec fn is_own_cell(share: Share, side: Side, row: List<Text>?, heading: Str) -> Bool {
  (some(cells), some(titles)) = (row, split_cells(heading)) else return false
  any column in 0..min(cells.size, titles.size) {
    read_share(cells[column]) == share and not is_for_other_list(titles[column], side)
  }
}

spec fn has_share_at(row: List<Text>?, column: Int, share: Share) -> Bool {
  row?.get(column) is some(cell) and read_share(cell) == share
}

spec fn reads_own_column(columns: Columns, side: Side, heading: Str) -> Bool {
  if columns.share is :at(column) {
    columns.separator == separator_of(heading)
      and split_cells(heading)?.get(column) is some(title)
      and not is_for_other_list(title, side)
  } else {
    true
  }
}

// Judges the line after the `earlier` ones, which may be part of a `broken` row. A heading changes
// the columns for the lines below it.
fn read_line(
  side: Side,
  texts: [Str],
  earlier: [PastedLine],
  broken: BrokenRow?,
  edit columns: Columns,
) -> Reading {
  proved require earlier.size < texts.size
  spec line = texts[earlier.size]
  claim (result is :blank) == has_only_empty_cells(line)
  claim if result is :heading {
    reads_own_column(columns, side, line)
  } else {
    only_refuses(old columns, columns)
  }

  claim if result is :entry(entry) {
    columns.share is :at(column)
      and (has_share_at(split_cells(line), column, entry.share)
        or (columns.separator is some(separator)
          and has_share_at(split_at(line, separator), column, entry.share)))
  }

  // 1. A line with only empty cells is blank, even inside a broken row.
  at = earlier.size
  if texts[at].is_blank() { return :blank }
  splits = columns.splits_of(texts[at])
  if splits.by_itself is some(it) and it.cells.all(cell => cell == "") { return :blank }

  // 2. A whole heading sets the columns.
  if splits.as_heading(columns) is some(heading)
      and columns_named_by(heading.cells, heading.separator, side) is some(named) {
    if not is_swallowed(named, broken, side) {
      columns = named
      if earlier.last() is some(above) and above.reading is :unreadable(_) {
        heed_line_above(edit columns, texts[..at], heading.cells, side)
      }

      return :heading
    }

    heed_swallowed_heading(edit columns)
  }

  // 3. Any other line is a row. If it looks like part of a heading, it may also refuse the columns.
  for titles in possible_titles(texts, at, splits, broken) {
    heed_partial_heading(edit columns, titles, side)
  }

  // 4. The row is read, unless there's a reason not to.
  read_row(side, splits.as_row(), broken, columns)
}

// The ways to take a line for a heading that's only partly known, in the order that they're tried.
// A broken row is taken whole, at its first line.
fn possible_titles(texts: [Str], at: Int, splits: Splits, broken: BrokenRow?) -> List<List<Text>> {
  if broken is some(row) {
    return if at == row.first { [row.cells] } else { [] }
  }

  // A line may split in both ways, if its quote opens after a separator other than its own.
  var ways = List<List<Text>>()
  if split_unclosed(texts[at]) is some(cells) { ways.push(cells) }
  if splits.as_row() is some(split) { ways.push(split.cells) }
  ways
}

// Gives the first reason that applies, or else what the row says.
fn read_row(side: Side, split: Split?, broken: BrokenRow?, columns: Columns) -> Reading {
  if broken is some(it) {
    return :unreadable(Fault.of_shape(:broken(it.first + 1, it.last + 1)))
  }

  share_column = match columns.share {
    :refused(refusal) => return :unreadable(Fault.of_heading(refusal, columns.trust))
    :at(column) => column
  }

  row = split else return :unreadable(Fault.of_shape(:unpaired_quotes))
  if not columns.fit(row.cells) {
    return :unreadable(Fault.of_shape(:miscount(row.cells.size, columns.count)))
  }

  cells = columns.read_cells(row.cells, share_column)
  :entry(read_entry(side, cells) catch bad {
    return :unreadable(Fault.of_cell(bad, cells, row, columns))
  })
}

// Whether a list seems to give 25% as 0.25.
pub fn looks_like_fractions(lines: [PastedLine]) -> Bool {
  shares = lines.filter_map(line => line.entry()?.share)
  shares.any(share => 0 < share < 1) and shares.all(share => share <= 1)
}
