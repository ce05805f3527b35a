// Which part of the page is open.
import ./desk
import ./rules/pasted { Side }

pub table Part | label: Str {
  lists        | "Lists"
  grants       | "Grant dates"
  ledger       | "Ledger"
  rows         | "Every row"
  memo         | "Memo"
}

pub var part = Part.ledger

pub fn go_to(chosen: Part) {
  @part = chosen
  Window.scroll_into_view("masthead")
}

// Puts the caret at the end of a pasted line.
pub fn go_to_line(side: Side, number: Int) {
  @part = :lists
  text = desk.list(side)
  lines = text.lines()
  Window.focus(side.name)
  Window.place_caret(side.name, lines[..min(number, lines.size)].join("\n"))
}
