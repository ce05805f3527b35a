// Splits a pasted line into cells, and works out which column holds what.
import csv
import unicode
import ./pasted { Side }
import ./quotes { closing_line, open_quote, outside_quotes }
import ./read_period { read_period }
import ./share { read_share }

// Why no figure can be read under a heading.
pub type Refusal =
  | for_other_list(title: Text)
  | repeated(title: Text)
  | moved(title: Text)
  | unread(title: Text)
  | broken(title: Text)
  | beside_date(title: Text)

pub fn Refusal.why(self) -> Text {
  why: Text = match self {
    :for_other_list(title) => "Its percent column is headed “{title}”, so the rows under that heading may belong in the other list."
    :repeated(title) =>
      "More than one column is headed “{title}”, so rename those that shouldn’t be read."
    :moved(title) => "Its heading puts “{title}” in another column, but has a word that isn’t known. Use Person, Grant, Month and Percent."
    :unread(title) => "Its percent would come from a column headed “{title}”, which this list doesn’t read. A heading needs Person, Grant, Month and Percent."
    :broken(title) =>
      "The title over its percent column, “{title}”, is broken over lines. Put it on one."
    :beside_date(title) =>
      "Its heading has “{title}” as well as Date, so rename what shouldn’t be read."
  }

  // A title may have a line break, and a reason is one line of the memo.
  why.replace("\n", " ")
}

pub type ShareColumn = at(Int) | refused(Refusal)

// Where each part of a row is. `last_month` is for a list that has start and end columns, and
// `separator` is the heading's. They're `in_doubt` if a row may have been taken for a heading, or a
// heading for part of a row, and then the memo quotes no title or cell.
pub data Columns {
  person: Int = 0,
  grant: Int = 1,
  month: Int = 2,
  last_month: Int? = none,
  share: ShareColumn = :at(3),
  count: Int = 4,
  separator: csv.Separator? = none,
  in_doubt: Bool = false,
}

// Empty cells after the last column don't count.
pub fn Columns.fit(self, cells: [Text]) -> Bool {
  cells.size >= @count and cells[@count..].all(cell => cell == "")
}

pub fn Columns.ignores_any(self) -> Bool {
  @count > if @last_month is none { 4 } else { 5 }
}

// If a list has several headings of one kind, the one that's earliest here is used.
const person_headings: List<Text> = ["person", "employee name", "name", "employee", "investigator"]
const grant_headings: List<Text> = ["grant", "award", "award number", "project", "fund", "account"]
const month_headings: List<Text> = ["month", "months", "period", "pay period", "date"]
const start_headings: List<Text> = ["from", "start", "start date", "first month"]
const end_headings: List<Text> = ["to", "end", "end date", "last month"]

table own_words(side: Side) -> List<Text> {
  :promised => ["promised", "committed"]
  :charged  => ["charged"]
}

const percent_words: List<Text> = ["percent", "%", "share", "effort"]
const other_words_for_percent: List<Text> = ["percentage", "pct"]

fn share_headings(side: Side) -> List<Text> { own_words(side) + percent_words }

const known_headings = person_headings
  + grant_headings
  + month_headings
  + start_headings
  + end_headings
  + share_headings(:promised)
  + own_words(:charged)

const leniency = csv.Leniency { quotes: :allow_bare, trim_around_quotes: true }

// Each line is split by itself, so that a stray quote can't swallow the rows below it.
pub fn split_cells(line: Str) -> List<Text>? { split_at(line, separator_of(line)) }

pub fn split_at(line: Str, separator: csv.Separator) -> List<Text>? {
  text = if separator == '\t' { line } else { line.trim() }
  rows = csv.rows(csv.repair(text, separator, leniency), separator) catch _ { return none }
  [cells] = rows else return none

  // It has cut a cell that was quoted after some other separator.
  if cells.size > 1 + outside_quotes(text).bytes.count(byte => byte == separator) { return none }
  cells.map(cell => Text(unicode.trim(cell)))
}

// A tab at either end of a line is an empty cell, unless something else separates the cells.
pub fn separator_of(line: Str) -> csv.Separator {
  outside = outside_quotes(line.trim())
  if outside.has('\t') { return '\t' }
  guess = csv.guess_separator(outside)
  if outside.has(guess) { guess } else { '\t' }
}

// Splits a line at its heading's separator, if that isn't its `own` but gives the heading's cells.
pub fn Columns.split_as_heading(self, line: Str, own: csv.Separator) -> List<Text>? {
  claim result is none or (@separator is some(it) and result == split_at(line, it))

  separator = try @separator
  if separator == own or not line.trim().has(separator) { return none }
  cells = try split_at(line, separator)
  if not @fit(cells) { return none }

  // Lists may be pasted together, and the commas in a row of tabs may come to the right number.
  is_chance =
    own != ',' and cells[@month].has(own) and split_at(line, own) is some(others) and @fit(others)
  if is_chance { none } else { cells }
}

fn Columns.split(self, text: Str) -> List<Text>? {
  own = separator_of(text)
  @split_as_heading(text, own) else try split_at(text, own)
}

// A row or a heading that takes several lines, since a cell has a line break. It has no `cells` if
// something else is wrong with its quotes. Lines are counted from 0.
pub data BrokenRow { first: Int, last: Int, cells: List<Text> }

// Returns none unless a broken row begins at the `first` line.
pub fn Columns.broken_row(self, lines: [Str], first: Int) -> BrokenRow? {
  last = first + (try closing_line(lines[first..]))
  cells = @split(lines[first..=last].join("\n")) else []
  if not @fit(cells) and @are_strays(lines[first..=last], cells.size) { return none }
  BrokenRow { first, last, cells }
}

// Two stray quotes may pair up, with no other between them. Then the first has swallowed a row's
// separators, or else each is in a row that's whole by itself.
fn Columns.are_strays(self, lines: [Str], joined_count: Int) -> Bool {
  (opening, between, closing) = (lines[0], lines[1..lines.size - 1], lines[lines.size - 1])
  if between.any(line => line.has('"')) { return false }
  quote = open_quote(opening) else panic("it leaves a quote open")
  cells = @split(opening[..quote] + opening[quote + 1..]) else return false
  if cells.size > joined_count { return @fit(cells) or @has_month(cells) }
  @fit(cells) and @split(closing) is some(others) and @fit(others) and @has_month(others)
}

// Splits a line whose quote is never closed. The open cell ends in "…".
pub fn split_unclosed(line: Str) -> List<Text>? {
  if open_quote(line) is none { none } else { split_cells("{line}\n…\"") }
}

// Splits the last line, together with those above it if it closes their quote.
fn split_last(lines: [Str]) -> List<Text>? {
  last = try lines.last()
  if has_lone_quote(last)
      and lines[..lines.size - 1].find_last_where(line => has_lone_quote(line)) is some(start)
      and split_cells(lines[start..].join("\n")) is some(cells) {
    return cells
  }

  split_cells(last)
}

fn has_lone_quote(line: Str) -> Bool { line.bytes.count(byte => byte == '"') % 2 == 1 }

// Returns none unless the cells name every column that's needed.
pub fn Columns.from_heading(cells: [Text], side: Side) -> Columns? {
  claim if result?.share is some(:at(column)) {
    cells.get(column) is some(title) and not is_for_other_list(title, side)
  }

  // Most lines are rows, and this spares them the search for longer titles.
  if not cells.any(cell => person_headings.has(plain_key(cell))) { return none }

  keys = cells.map(cell => heading_key(cell))
  month = find_column(keys, month_headings)
  (start, end) = (find_column(keys, start_headings), find_column(keys, end_headings))
  var columns = Columns {
    person: try find_column(keys, person_headings),
    grant: try find_column(keys, grant_headings),
    month: month else try start,
    last_month: if month is none { try end } else { none },
    share: try find_share_column(cells, side),
    count: cells.size,
  }

  if columns.first_repeated(keys) is some(column) {
    columns.share = :refused(:repeated(cells[column]))
  } else if columns.refusal_for_date(cells) is some(refusal) {
    columns.share = :refused(refusal)
  }

  columns
}

// Beside a period's start or end, Date may be just the day that a row was posted.
fn Columns.refusal_for_date(self, cells: [Text]) -> Refusal? {
  if @share is :refused(_) or heading_key(try cells.get(@month)) != "date" { return none }
  if cells.first_where(title => names_an_end(title)) is some(title) { return :beside_date(title) }

  // First month and Last month have none of those words.
  keys = cells.map(cell => heading_key(cell))
  _ = try find_column(keys, end_headings)
  :beside_date(cells[try find_column(keys, start_headings)])
}

// From and To count only as the first word, since "Year To Date" isn't a period's end.
fn names_an_end(title: Str) -> Bool {
  bare = unicode.trim_where(title, c => not (unicode.is_letter(c) or c.is_digit() or c == '%'))
  words = words_of(bare)
  words.any(word => word is "start" | "begin" | "end") or words.first() is some("from" | "to")
}

// Finds a column that would be read, and has the same heading as another.
fn Columns.first_repeated(self, keys: [Text]) -> Int? {
  :at(share) = @share else return none
  wanted = [@person, @grant, @month, @last_month else @month, share]
  wanted.first_where(column => keys.count(key => key == keys[column]) > 1)
}

// A heading with a word that isn't known can't set the columns, but can show that they're wrong.
pub fn Columns.heed_partial_heading(edit self, cells: [Text], side: Side) {
  if @has_month(cells) { return }
  if @refusal_for_other_list(cells, side) is some(refusal) {
    @refuse(refusal, cells)
  } else if looks_like_heading(cells) {
    if @refusal_for_title(cells, side) is some(refusal) {
      @refuse(refusal, cells)
    } else if @are_filled_by(cells) and @first_moved(cells, side) is some(column) {
      @refuse(:moved(cells[column]), cells)
    } else if @refusal_for_date(cells) is some(refusal) {
      @refuse(refusal, cells)
    }
  }
}

// A heading may take two lines, with Promised or Charged above a title that suits either list.
pub fn Columns.heed_line_above(edit self, above: [Str], heading: [Text], side: Side) {
  (:at(column), some(cells)) = (@share, split_last(above)) else return
  if @has_month(cells) or mentions(heading[column], side) { return }
  if @refusal_for_other_list(cells, side) is some(refusal) { @refuse(refusal, cells) }
}

// A line that isn't a whole heading, and has a digit, may be a row whose cells are out of place.
fn Columns.refuse(edit self, refusal: Refusal, line: [Text]) {
  @share = :refused(refusal)
  @in_doubt = line.any(cell => cell.bytes.any(byte => byte.is_digit()))
}

// A line that has a month is a row, whatever is in its other columns.
pub fn Columns.has_month(self, cells: [Text]) -> Bool {
  cells.get(@month) is some(cell) and read_period(cell) is not none
}

fn Columns.refusal_for_other_list(self, cells: [Text], side: Side) -> Refusal? {
  title = try @percent_title(cells)
  if mentions(title, side.other()) and not mentions(title, side) {
    :for_other_list(title)
  } else {
    none
  }
}

// A line with nothing over the percent column, such as a subtotal's label, says nothing about it.
fn Columns.refusal_for_title(self, cells: [Text], side: Side) -> Refusal? {
  title = try @percent_title(cells)
  if title.has('\n') { return :broken(title) }
  if title == "" or share_headings(side).has(heading_key(title)) { none } else { :unread(title) }
}

fn Columns.percent_title(self, cells: [Text]) -> Text? {
  :at(column) = @share else return none
  cells.get(column)
}

fn looks_like_heading(cells: [Text]) -> Bool {
  not has_month_or_figure(cells) and cells.any(cell => known_headings.has(heading_key(cell)))
}

fn has_month_or_figure(cells: [Text]) -> Bool {
  cells.any(cell => read_share(cell) is not none or read_period(cell) is not none)
}

// Unlike a subtotal, a heading fills a row's columns.
fn Columns.are_filled_by(self, cells: [Text]) -> Bool {
  [@person, @grant, @month].all(column => cells.get(column) is some(cell) and cell != "")
}

// Finds a known title that isn't over the column that's being read for it.
fn Columns.first_moved(self, cells: [Text], side: Side) -> Int? {
  :at(share) = @share else return none
  keys = cells.map(cell => heading_key(cell))
  in_use = [(@person, person_headings), (@grant, grant_headings), (share, share_headings(side))]
  for (current, headings) in in_use {
    if find_column(keys, headings) is some(column) and column != current { return column }
  }

  none
}

// Whether a title has one of the list's own words, as "Committed effort" has the promised list's.
fn mentions(title: Str, side: Side) -> Bool { own_word_in(words_of(title), side) is not none }

fn own_word_in(words: [Text], side: Side) -> Text? {
  own_words(side).first_where(own => words.has(own))
}

fn words_of(title: Str) -> List<Text> {
  unicode.split_where(title, c => not unicode.is_letter(c)).map(word => word.lower_ascii())
}

fn find_share_column(cells: [Text], side: Side) -> ShareColumn? {
  keys = cells.map(cell => heading_key(cell))
  if find_column(keys, share_headings(side)) is some(column) { return :at(column) }
  :refused(:for_other_list(cells[try find_column(keys, share_headings(side.other()))]))
}

fn find_column(keys: [Text], headings: [Text]) -> Int? {
  claim if result is some(column) { keys.get(column) is some(key) and headings.has(key) }

  for heading in headings {
    if keys.find(heading) is some(column) { return column }
  }

  none
}

fn heading_key(cell: Str) -> Text {
  key = shortened(cell) else plain_key(cell)
  if other_words_for_percent.has(key) { "percent" } else { key }
}

// Capitals and spacing don't count, nor does a percent sign beside a heading, as in "Effort (%)".
fn plain_key(cell: Str) -> Text {
  key = unicode.words(cell).join(" ").lower_ascii()
  if not key.has('%') { return key }
  bare = unicode.trim_where(key, c => c is '%' | ' ' | '(' | ')' | '[' | ']' | '-' | '_' | ',')
  if bare == "" { "%" } else { bare }
}

// A title that names one list and a percent, such as "Salary Charged %", counts as the list's word.
fn shortened(title: Str) -> Text? {
  words = words_of(title)
  names_a_percent = words.any(word => percent_words.has(word) or other_words_for_percent.has(word))
  if not title.has('%') and not names_a_percent { return none }
  match (own_word_in(words, :promised), own_word_in(words, :charged)) {
    (some(word), none) | (none, some(word)) => word
    else => none
  }
}

// For claims. It's kept apart from the lists above, so that a slip in those can't change it.
pub spec fn is_for_other_list(title: Str, side: Side) -> Bool {
  (key, words) = (heading_key(title), words_of(title))
  says_promised = words.has("promised") or words.has("committed")
  says_charged = words.has("charged")
  says_percent = words.has("percent") or words.has("percentage") or words.has("pct")
  is_longer = says_promised != says_charged
    and (title.has('%') or says_percent or words.has("share") or words.has("effort"))
  match side {
    :promised => key == "charged" or (is_longer and says_charged)
    :charged => key == "promised" or key == "committed" or (is_longer and says_promised)
  }
}
