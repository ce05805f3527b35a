// Why a row can't be read. There are three kinds of reason, by what their sentences can quote, and
// privacy.stet has a rule for each. Add a new reason to the kind that quotes no more than it needs,
// and give it no other text from the list.
import ./columns { ReadCells }

// The row can't be split into its columns. These hold only numbers, so they quote nothing.
pub type BadShape =
  | broken(first_line: Int, last_line: Int)
  | unpaired_quotes
  | miscount(found: Int, expected: Int)

pub fn BadShape.why(self) -> Text {
  match self {
    :broken(first, last) =>
      "Its row is broken inside quotation marks, over lines {first} to {last}. Put it on one line."
    :unpaired_quotes => "Its quotation marks don’t pair up."
    :miscount(found, expected) => "It has {found.with_noun("column", "columns")}, not {expected}."
  }
}

// No figure can be read under the row's heading. These quote one of its titles.
pub type Refusal =
  | for_other_list(title: Text)
  | repeated(title: Text)
  | moved(title: Text)
  | unread(title: Text)
  | broken(title: Text)
  | beside_date(title: Text)

pub fn Refusal.why(self) -> Text {
  why: Text = match self {
    :for_other_list(title) => "Its percent column is headed “{title}”, so the rows under that heading may belong in the other list."
    :repeated(title) =>
      "More than one column is headed “{title}”, so rename those that shouldn’t be read."
    :moved(title) => "Its heading puts “{title}” in another column, but has a word that isn’t known. Use Person, Grant, Month and Percent."
    :unread(title) => "Its percent would come from a column headed “{title}”, which this list doesn’t read. A heading needs Person, Grant, Month and Percent."
    :broken(title) =>
      "The title over its percent column, “{title}”, is broken over lines. Put it on one."
    :beside_date(title) =>
      "Its heading has “{title}” as well as Date, so rename what shouldn’t be read."
  }

  // A title may have a line break, and a reason is one line of the memo.
  why.replace("\n", " ")
}

// One of the cells that are read is wrong. These can quote only those four.
pub type BadCell =
  | no_person
  | no_grant
  | not_a_month
  | too_long(max_years: Int)
  | part_month
  | not_a_percent
  | over_100
  | negative_promise

pub fn BadCell.why(self, cells: ReadCells) -> Text {
  match self {
    :no_person => "It names no person."
    :no_grant => "It names no grant."
    :not_a_month => "“{cells.months}” isn’t a month, such as Oct 2026, or a range of them."
    :too_long(max_years) => "“{cells.months}” is longer than {max_years} years."
    :part_month =>
      "“{cells.months}” starts or ends partway through a month, and shares are for whole months."
    :not_a_percent => "“{cells.share}” isn’t a percentage."
    :over_100 => "“{cells.share}” is more than 100%."
    :negative_promise => "A promise can’t be negative."
  }
}
