// Where each part of a row is, and how a line is split to fit that.
import csv
import ./cells { separator_of, split_at, split_cells }
import ./privacy { Trust }
import ./read_period { read_period }
import ./reasons { Refusal }

pub type ShareColumn = at(Int) | refused(Refusal)

// Where each part of a row is. `last_month` is for a list that has start and end columns, and
// `separator` is the heading's. Only privacy.stet can look into `trust`.
pub data Columns {
  person: Int = 0,
  grant: Int = 1,
  month: Int = 2,
  last_month: Int? = none,
  share: ShareColumn = :at(3),
  count: Int = 4,
  separator: csv.Separator? = none,
  trust: Trust = Trust(),
}

// Empty cells after the last column don't count.
pub fn Columns.fit(self, cells: [Text]) -> Bool {
  cells.size >= @count and cells[@count..].all(cell => cell == "")
}

// A line that has a month is a row, whatever is in its other columns.
pub fn Columns.has_month(self, cells: [Text]) -> Bool {
  cells.get(@month) is some(cell) and read_period(cell) is not none
}

pub fn Columns.ignores_any(self) -> Bool {
  @count > if @last_month is none { 4 } else { 5 }
}

// All that's read of a row. With start and end columns, `months` has both.
pub data ReadCells { person: Str, grant: Str, months: Text, share: Str }

pub fn Columns.read_cells(self, cells: [Text], share_column: Int) -> ReadCells {
  ending = if @last_month is some(column) { " to {cells[column]}" } else { "" }
  ReadCells {
    person: cells[@person],
    grant: cells[@grant],
    months: "{cells[@month]}{ending}",
    share: cells[share_column],
  }
}

pub data Split { cells: List<Text>, separator: csv.Separator }

// A line is split `by_itself`, at its likeliest separator, unless its quotes don't pair up. It's
// also split `by_heading` if the heading has another separator, which gives it the right columns.
pub data Splits { by_itself: Split?, by_heading: Split? }

pub fn Columns.splits_of(self, line: Str) -> Splits {
  claim result.by_itself?.cells == split_cells(line)
  claim if result.by_itself is some(it) { it.separator == separator_of(line) }
  claim if result.by_heading is some(it) {
    @separator == it.separator and split_at(line, it.separator) == it.cells
  }

  own = separator_of(line)
  by_itself = if split_at(line, own) is some(cells) {
    Split { cells, separator: own }
  } else {
    none
  }

  by_heading = @split_by_heading(line, own, by_itself)
  Splits { by_itself, by_heading }
}

fn Columns.split_by_heading(self, line: Str, own: csv.Separator, by_itself: Split?) -> Split? {
  separator = try @separator
  if separator == own or not line.trim().has(separator) { return none }
  cells = try split_at(line, separator)
  if not @fit(cells) { return none }

  // Lists may be pasted together, and the commas in a row of tabs may come to the right number.
  is_chance = own != ',' and cells[@month].has(own) and by_itself is some(it) and @fit(it.cells)
  if is_chance { none } else { Split { cells, separator } }
}

// A row is split as its heading is, wherever it can be.
pub fn Splits.as_row(self) -> read Split? {
  if @by_heading is none { @by_itself } else { @by_heading }
}

// A new heading may have a new separator, so it's split by itself. But a line that has a month when
// it's split by the old one is a row, though its note may look like a heading.
pub fn Splits.as_heading(self, columns: Columns) -> read Split? {
  from self

  if @by_heading is some(row) and columns.has_month(row.cells) { none } else { @by_itself }
}
