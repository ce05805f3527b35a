// Which part of the page is open.
import browser
import ./desk
import ./rules/pasted { Side }

pub table Part | label: Str {
  lists        | "Lists"
  grants       | "Grant dates"
  ledger       | "Ledger"
  rows         | "Every row"
  memo         | "Memo"
}

pub var part = Part.ledger

pub fn go_to(chosen: Part) {
  @part = chosen
  Window.scroll_into_view("masthead")
}

// Shows a pasted line, with the caret at its end.
pub action go_to_line(side: Side, number: Int) {
  restart if running

  @part = :lists
  await next_draw()
  field = document.get_element_by_id(side.name)?.as<HTMLTextAreaElement>() else return
  text = desk.list(side)
  lines = text.lines()
  caret = lines[..min(number, lines.size)].join("\n").utf16_size()

  // A field scrolls to its caret when it gets the focus, and not when the caret is moved.
  field.set_selection_range(caret, caret)
  field.focus()
}
