// Where each part of a row is, and how a line is split to fit that.
import csv
import ./cells { separator_of, split_at }
import ./headings { Refusal }
import ./read_period { read_period }

pub type ShareColumn = at(Int) | refused(Refusal)

// Where each part of a row is. `last_month` is for a list that has start and end columns, and
// `separator` is the heading's. They're `in_doubt` if a row may have been taken for a heading, or a
// heading for part of a row, and then the memo quotes no title or cell.
pub data Columns {
  person: Int = 0,
  grant: Int = 1,
  month: Int = 2,
  last_month: Int? = none,
  share: ShareColumn = :at(3),
  count: Int = 4,
  separator: csv.Separator? = none,
  in_doubt: Bool = false,
}

// Empty cells after the last column don't count.
pub fn Columns.fit(self, cells: [Text]) -> Bool {
  cells.size >= @count and cells[@count..].all(cell => cell == "")
}

// A line that has a month is a row, whatever is in its other columns.
pub fn Columns.has_month(self, cells: [Text]) -> Bool {
  cells.get(@month) is some(cell) and read_period(cell) is not none
}

pub fn Columns.ignores_any(self) -> Bool {
  @count > if @last_month is none { 4 } else { 5 }
}

// Splits a line at its heading's separator, if that isn't its `own` but gives the heading's cells.
pub fn Columns.split_as_heading(self, line: Str, own: csv.Separator) -> List<Text>? {
  claim result is none or (@separator is some(it) and result == split_at(line, it))

  separator = try @separator
  if separator == own or not line.trim().has(separator) { return none }
  cells = try split_at(line, separator)
  if not @fit(cells) { return none }

  // Lists may be pasted together, and the commas in a row of tabs may come to the right number.
  is_chance =
    own != ',' and cells[@month].has(own) and split_at(line, own) is some(others) and @fit(others)
  if is_chance { none } else { cells }
}

pub fn Columns.split(self, text: Str) -> List<Text>? {
  own = separator_of(text)
  @split_as_heading(text, own) else try split_at(text, own)
}
