import json { Json }
import ./correction { Correction }

// The corrections that have been accepted. Each is kept whole, with its figures and months, so a
// later paste can never turn an acceptance into one of something else.
pub type Decisions { pub readonly accepted: List<Correction> }
pub Decisions is Json

pub fn Decisions.new() -> Decisions { Decisions { accepted: [] } }

pub fn Decisions.accept(edit self, correction: Correction) {
  claim every other: Correction {
    @accepted.has(other) == (other == correction or old @accepted.has(other))
  }

  if not @accepted.has(correction) { @accepted.push(correction) }
}

pub fn Decisions.undo(edit self, correction: Correction) {
  // Undoing one correction leaves the others standing.
  claim every other: Correction {
    @accepted.has(other) == (other != correction and old @accepted.has(other))
  }

  @accepted.retain(other => other != correction)
}
