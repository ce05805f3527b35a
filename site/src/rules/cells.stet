// Splits a pasted line into cells, going only by what's in that line.
import csv
import unicode
import ./quotes { outside_quotes }

const leniency = csv.Leniency { quotes: :allow_bare, trim_around_quotes: true }

// Each line is split by itself, so that a stray quote can't swallow the rows below it.
pub fn split_cells(line: Str) -> List<Text>? { split_at(line, separator_of(line)) }

pub fn split_at(line: Str, separator: csv.Separator) -> List<Text>? {
  text = if separator == '\t' { line } else { line.trim() }
  rows = csv.rows(csv.repair(text, separator, leniency), separator) catch _ { return none }
  [cells] = rows else return none

  // It has cut a cell that was quoted after some other separator.
  if cells.size > 1 + outside_quotes(text).bytes.count(byte => byte == separator) { return none }
  cells.map(cell => Text(unicode.trim(cell)))
}

// A tab at either end of a line is an empty cell, unless something else separates the cells.
pub fn separator_of(line: Str) -> csv.Separator {
  outside = outside_quotes(line.trim())
  if outside.has('\t') { return '\t' }
  guess = csv.guess_separator(outside)
  if outside.has(guess) { guess } else { '\t' }
}
