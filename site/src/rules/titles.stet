// The titles that a heading may have, and the ways in which each may be written.
import unicode
import ./pasted { Side }

// If a heading has several titles of one kind, the one that's earliest here is used.
pub const person_titles: List<Text> = [
  "person", "employee name", "name", "employee", "investigator",
]

pub const grant_titles: List<Text> = [
  "grant", "award", "award number", "project", "fund", "account",
]

pub const month_titles: List<Text> = ["month", "months", "period", "pay period", "date"]
pub const start_titles: List<Text> = ["from", "start", "start date", "first month"]
pub const end_titles: List<Text> = ["to", "end", "end date", "last month"]

table own_words(side: Side) -> List<Text> {
  :promised => ["promised", "committed"]
  :charged  => ["charged"]
}

const percent_words: List<Text> = ["percent", "%", "share", "effort"]
const other_words_for_percent: List<Text> = ["percentage", "pct"]

pub fn share_titles(side: Side) -> List<Text> { own_words(side) + percent_words }

pub const known_titles = person_titles
  + grant_titles
  + month_titles
  + start_titles
  + end_titles
  + share_titles(:promised)
  + own_words(:charged)

pub fn find_column(keys: [Text], titles: [Text]) -> Int? {
  claim if result is some(column) { keys.get(column) is some(key) and titles.has(key) }

  for title in titles {
    if keys.find(title) is some(column) { return column }
  }

  none
}

pub fn title_key(cell: Str) -> Text {
  key = shortened(cell) else plain_key(cell)
  if other_words_for_percent.has(key) { "percent" } else { key }
}

// Capitals and spacing don't count, nor does a percent sign beside a title, as in "Effort (%)".
pub fn plain_key(cell: Str) -> Text {
  key = unicode.words(cell).join(" ").lower_ascii()
  if not key.has('%') { return key }
  bare = unicode.trim_where(key, c => c is '%' | ' ' | '(' | ')' | '[' | ']' | '-' | '_' | ',')
  if bare == "" { "%" } else { bare }
}

// A title that names one list and a percent, such as "Salary Charged %", counts as the list's word.
fn shortened(title: Str) -> Text? {
  words = words_of(title)
  names_a_percent = words.any(word => percent_words.has(word) or other_words_for_percent.has(word))
  if not title.has('%') and not names_a_percent { return none }
  match (own_word_in(words, :promised), own_word_in(words, :charged)) {
    (some(word), none) | (none, some(word)) => word
    else => none
  }
}

// From and To count only as the first word, since "Year To Date" isn't a period's end.
pub fn names_an_end(title: Str) -> Bool {
  bare = unicode.trim_where(title, c => not (unicode.is_letter(c) or c.is_digit() or c == '%'))
  words = words_of(bare)
  words.any(word => word is "start" | "begin" | "end") or words.first() is some("from" | "to")
}

// Whether a title has one of the list's own words, as "Committed effort" has the promised list's.
pub fn mentions(title: Str, side: Side) -> Bool { own_word_in(words_of(title), side) is not none }

fn own_word_in(words: [Text], side: Side) -> Text? {
  own_words(side).first_where(own => words.has(own))
}

pub fn words_of(title: Str) -> List<Text> {
  unicode.split_where(title, c => not unicode.is_letter(c)).map(word => word.lower_ascii())
}
