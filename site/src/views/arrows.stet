// An arrow runs down the side of a month, from the grant that's over to the one that's under. Each
// row draws its own piece of it, so that it fits rows of any height.
import time { YearMonth }
import ../rules/shift { Shift }
import ../rules/statement { Statement }

// There's room for this many side by side, and any more share the last lane.
const lanes = 3

type Piece = top | middle | bottom

pub view Arrows(statement: Statement, month: YearMonth, grants: [Text], row: Int) {
  live corrections = (statement.proposed + statement.stopped).filter(it => it.period.has(month))

  for lane, correction in @corrections key lane {
    piece = piece_at(row, correction.shift, grants) else continue
    <span
      class="arrow arrow-{piece.name}"
      class.head={grants.get(row) == correction.shift.to}
      class.accepted={statement.accepted.has(correction)}
      class.stopped={statement.stopped.has(correction)}
      style.width="{12 + 5 * min(lane, lanes - 1)}px"
      aria-hidden="true"
    ></span>
  }
}

fn piece_at(row: Int, shift: Shift, grants: [Text]) -> Piece? {
  (from, to) = (try grants.find(shift.from), try grants.find(shift.to))
  if row == min(from, to) { return :top }
  if row == max(from, to) { return :bottom }
  if min(from, to) < row < max(from, to) { :middle } else { none }
}
