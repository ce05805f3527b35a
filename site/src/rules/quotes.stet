// Finds quoted cells without knowing what separates the cells, since that depends on the quotes.
// As in CSV, a quote counts only at the start of a cell, so one that stands for inches doesn't.

const separators = ascii_set(",;|\t")

// The text with "_" in place of each quoted cell.
pub fn outside_quotes(text: Str) -> Text {
  if not text.has('"') { return text }
  var outside = "", copied = 0
  for at in 0..text.size {
    if at < copied or not opens_cell(text, at) { continue }
    close = next_lone_quote(text, at + 1) else break
    if ends_cell(text, close) {
      outside += "{text[copied..at]}_"
      copied = close + 1
    }
  }

  outside + text[copied..]
}

fn opens_cell(text: Str, at: Int) -> Bool {
  text[at] == '"' and is_edge(text.bytes[..at].last_where(byte => byte != ' '))
}

fn ends_cell(text: Str, close: Int) -> Bool {
  is_edge(text.bytes[close + 1..].first_where(byte => byte != ' '))
}

fn is_edge(neighbor: u8?) -> Bool { neighbor.map(byte => separators.has(byte)) else true }

// Inside quotes, a doubled quote is part of the cell.
fn next_lone_quote(text: Str, from: Int) -> Int? {
  var at = from
  loop {
    at += try text.bytes[at..].find('"')
    if text.get(at + 1) != '"' { return at }
    at += 2
  }
}
