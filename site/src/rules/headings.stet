// Judges headings. A whole one sets the columns, and one that's only partly known can refuse them.
import csv
import ./broken_rows { BrokenRow, split_upward }
import ./columns { Columns, ShareColumn }
import ./pasted { Side }
import ./privacy { Trust }
import ./read_period { read_period }
import ./reasons { Refusal }
import ./share { read_share }
import ./titles {
  end_titles, find_column, grant_titles, known_titles, mentions, month_titles, names_an_end,
  person_titles, plain_key, share_titles, start_titles, title_key, words_of,
}

// Returns none unless the cells name every column that's needed.
pub fn columns_named_by(cells: [Text], separator: csv.Separator?, side: Side) -> Columns? {
  claim if result?.share is some(:at(column)) {
    cells.get(column) is some(title) and not is_for_other_list(title, side)
  }

  claim if result is some(columns) { columns.separator == separator }

  // Most lines are rows, and this spares them the search for longer titles.
  if not cells.any(cell => person_titles.has(plain_key(cell))) { return none }

  keys = cells.map(cell => title_key(cell))
  month = find_column(keys, month_titles)
  (start, end) = (find_column(keys, start_titles), find_column(keys, end_titles))
  var columns = Columns {
    person: try find_column(keys, person_titles),
    grant: try find_column(keys, grant_titles),
    month: month else try start,
    last_month: if month is none { try end } else { none },
    share: try find_share_column(cells, side),
    count: cells.size,
    separator,
  }

  if first_repeated(columns, keys) is some(column) {
    columns.share = :refused(:repeated(cells[column]))
  } else if refusal_for_date(columns, cells) is some(refusal) {
    columns.share = :refused(refusal)
  }

  columns
}

fn find_share_column(cells: [Text], side: Side) -> ShareColumn? {
  keys = cells.map(cell => title_key(cell))
  if find_column(keys, share_titles(side)) is some(column) { return :at(column) }
  :refused(:for_other_list(cells[try find_column(keys, share_titles(side.other()))]))
}

// Finds a column that would be read, and has the same heading as another.
fn first_repeated(columns: Columns, keys: [Text]) -> Int? {
  :at(share) = columns.share else return none
  wanted = [
    columns.person,
    columns.grant,
    columns.month,
    columns.last_month else columns.month,
    share,
  ]
  wanted.first_where(column => keys.count(key => key == keys[column]) > 1)
}

// Beside a period's start or end, Date may be just the day that a row was posted.
fn refusal_for_date(columns: Columns, cells: [Text]) -> Refusal? {
  if columns.share is :refused(_) or title_key(try cells.get(columns.month)) != "date" {
    return none
  }

  if cells.first_where(title => names_an_end(title)) is some(title) { return :beside_date(title) }

  // First month and Last month have none of those words.
  keys = cells.map(cell => title_key(cell))
  _ = try find_column(keys, end_titles)
  :beside_date(cells[try find_column(keys, start_titles)])
}

// Whether a line that would be a whole heading is inside a broken row. It's then part of a cell, or
// else two stray quotes have swallowed a real heading. It still counts if the whole of that row is
// a heading with the same columns.
pub fn is_swallowed(named: Columns, broken: BrokenRow?, side: Side) -> Bool {
  broken is some(row) and columns_named_by(row.cells, named.separator, side) != named
}

// It leaves the columns where they were, but they can no longer be relied on.
pub fn heed_swallowed_heading(edit columns: Columns) {
  columns.trust = Trust.under_swallowed_heading()
}

// A heading with a word that isn't known can't set the columns, but can show that they're wrong.
pub fn heed_partial_heading(edit columns: Columns, cells: [Text], side: Side) {
  if columns.has_month(cells) { return }
  if refusal_for_other_list(columns, cells, side) is some(refusal) {
    refuse(edit columns, refusal, cells)
  } else if looks_like_heading(cells) {
    if refusal_for_title(columns, cells, side) is some(refusal) {
      refuse(edit columns, refusal, cells)
    } else if are_filled_by(columns, cells) and first_moved(columns, cells, side) is some(column) {
      refuse(edit columns, :moved(cells[column]), cells)
    } else if refusal_for_date(columns, cells) is some(refusal) {
      refuse(edit columns, refusal, cells)
    }
  }
}

// A heading may take two lines, with Promised or Charged above a title that suits either list.
pub fn heed_line_above(edit columns: Columns, above: [Str], heading: [Text], side: Side) {
  claim only_refuses(old columns, columns)

  (:at(column), some(cells)) = (columns.share, split_upward(above)) else return
  if columns.has_month(cells) or mentions(heading[column], side) { return }
  if refusal_for_other_list(columns, cells, side) is some(refusal) {
    refuse(edit columns, refusal, cells)
  }
}

fn refuse(edit columns: Columns, refusal: Refusal, line: [Text]) {
  columns.share = :refused(refusal)
  columns.trust = Trust.under_partial_heading(line)
}

fn refusal_for_other_list(columns: Columns, cells: [Text], side: Side) -> Refusal? {
  title = try percent_title(columns, cells)
  if mentions(title, side.other()) and not mentions(title, side) {
    :for_other_list(title)
  } else {
    none
  }
}

// A line with nothing over the percent column, such as a subtotal's label, says nothing about it.
fn refusal_for_title(columns: Columns, cells: [Text], side: Side) -> Refusal? {
  title = try percent_title(columns, cells)
  if title.has('\n') { return :broken(title) }
  if title == "" or share_titles(side).has(title_key(title)) { none } else { :unread(title) }
}

fn percent_title(columns: Columns, cells: [Text]) -> Text? {
  :at(column) = columns.share else return none
  cells.get(column)
}

fn looks_like_heading(cells: [Text]) -> Bool {
  not has_month_or_figure(cells) and cells.any(cell => known_titles.has(title_key(cell)))
}

fn has_month_or_figure(cells: [Text]) -> Bool {
  cells.any(cell => read_share(cell) is not none or read_period(cell) is not none)
}

// Unlike a subtotal, a heading fills a row's columns.
fn are_filled_by(columns: Columns, cells: [Text]) -> Bool {
  [columns.person, columns.grant, columns.month].all(
    column => cells.get(column) is some(cell) and cell != ""
  )
}

// Finds a known title that isn't over the column that's being read for it.
fn first_moved(columns: Columns, cells: [Text], side: Side) -> Int? {
  :at(share) = columns.share else return none
  keys = cells.map(cell => title_key(cell))
  in_use = [
    (columns.person, person_titles),
    (columns.grant, grant_titles),
    (share, share_titles(side)),
  ]
  for (current, titles) in in_use {
    if find_column(keys, titles) is some(column) and column != current { return column }
  }

  none
}

// Whether the same separator and percent column are read as before, or else no column at all.
pub spec fn only_refuses(before: Columns, after: Columns) -> Bool {
  after.separator == before.separator
    and (after.share == before.share or after.share is :refused(_))
}

// For claims. It's kept apart from the lists in titles.stet, so that a slip in those can't change
// it.
pub spec fn is_for_other_list(title: Str, side: Side) -> Bool {
  (key, words) = (title_key(title), words_of(title))
  says_promised = words.has("promised") or words.has("committed")
  says_charged = words.has("charged")
  says_percent = words.has("percent") or words.has("percentage") or words.has("pct")
  is_longer = says_promised != says_charged
    and (title.has('%') or says_percent or words.has("share") or words.has("effort"))
  match side {
    :promised => key == "charged" or (is_longer and says_charged)
    :charged => key == "promised" or key == "committed" or (is_longer and says_promised)
  }
}
