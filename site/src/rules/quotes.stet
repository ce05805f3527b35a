// Finds quoted cells without knowing what separates the cells, since that depends on the quotes.
// As in CSV, a quote counts only at the start of a cell, so one that stands for inches doesn't.

const separators = ascii_set(",;|\t")

// The text with "_" in place of each quoted cell.
pub fn outside_quotes(text: Str) -> Text { scan(text).0 }

// Finds a quote that opens a cell, and isn't closed on its line.
pub fn open_quote(line: Str) -> Int? { scan(line).1 }

// If the first line leaves a quote open, finds the line that closes it as CSV would, along with any
// that open after it.
pub fn closing_line(lines: [Str]) -> Int? {
  if open_quote(try lines.first()) is none { return none }
  var last: Int? = none
  for i in 1..lines.size {
    close = next_lone_quote(lines[i], 0) else continue
    if not ends_cell(lines[i], close) { break }
    last = i
    if open_quote(lines[i][close + 1..]) is none { break }
  }

  last
}

fn scan(text: Str) -> (Text, Int?) {
  if not text.has('"') { return (text, none) }
  var outside = "", copied = 0
  for at in 0..text.size {
    if at < copied or not opens_cell(text, at) { continue }
    close = next_lone_quote(text, at + 1) else return (outside + text[copied..], at)
    if ends_cell(text, close) {
      outside += "{text[copied..at]}_"
      copied = close + 1
    }
  }

  (outside + text[copied..], none)
}

fn opens_cell(text: Str, at: Int) -> Bool {
  text[at] == '"' and is_edge(text.bytes[..at].last_where(byte => byte != ' '))
}

fn ends_cell(text: Str, close: Int) -> Bool {
  is_edge(text.bytes[close + 1..].first_where(byte => byte != ' '))
}

fn is_edge(neighbor: u8?) -> Bool { neighbor.map(byte => separators.has(byte)) else true }

// Inside quotes, a doubled quote is part of the cell.
fn next_lone_quote(text: Str, from: Int) -> Int? {
  var at = from
  loop {
    at += try text.bytes[at..].find('"')
    if text.get(at + 1) != '"' { return at }
    at += 2
  }
}
