// The notes in the ledger's margin: a person's corrections, and then what's still unexplained.
import icons { Icon }
import ../desk
import ../rules/correction { Correction }
import ../rules/differences { open_differences, open_totals }
import ../rules/doubts { Doubts, doubts_about }
import ../rules/shift { Fit }
import ../rules/statement { Statement }
import ../rules/wording
import ./dates_dialog { DatesButton }

table fit_label(fit: Fit) -> Str {
  :exact                       => "Exact mirror"
  :split                       => "Split"
  :near                        => "Near match"
  :to_fund or :outside_to_fund => "Move to a fund"
  :from_fund                   => "Move from a fund"
}

// `on.point` gets the correction that the pointer or the focus is on.
pub view Notes(statement: Statement, on.point: Correction?) {
  // A difference that has a correction, offered or stopped, is described by that one's note.
  live without_correction = open_differences(statement)
    .filter(run => run.what.clue is not :not_accepted | :stopped_mirror(_, _) | :stopped_move(_, _))

  live doubts = doubts_about(statement.person, statement.proposed, desk.review.rows, desk.dates)

  <ul class="notes">
    for i, correction in statement.proposed key i {
      <Proposal
        correction={correction}
        doubts={@doubts[i]}
        is_accepted={statement.accepted.has(correction)}
        on.pointerenter={on.point(correction)}
        on.pointerleave={on.point(none)}
        on.focusin={on.point(correction)}
        on.focusout={on.point(none)}
      />
    }
    for i, correction in statement.stopped key i { <Stopped correction={correction}/> }
    for i, run in open_totals(statement) key i {
      <Unexplained sentence={wording.total(run)} clue={wording.why_not_whole(run.what)}/>
    }
    for i, run in @without_correction key i {
      <Unexplained sentence={wording.difference(run)} clue={wording.clue(run, desk.dates)}/>
    }
    if statement.is_as_promised() { <li class="in-order">"Charged as promised."</li> }
  </ul>
}

view Unexplained(sentence: Str, clue: Str) {
  <li><h3>"Unexplained"</h3><p>{sentence}</p><small>{clue}</small></li>
}

view Proposal(correction: Correction, doubts: Doubts, is_accepted: Bool, ...li) {
  live verb = if is_accepted { "Undo" } else { "Accept" }
  live instruction = wording.instruction(correction)

  <li class.accepted={is_accepted} ...>
    <h3>
      if is_accepted { <Icon name={icons.check}/> "Accepted · " }
      {fit_label(correction.shift.fit)}
    </h3>
    <p>{@instruction}</p>
    <small>{wording.evidence(correction, desk.dates)}</small>
    for warning in wording.warnings(correction, doubts) {
      <small class="warning"><Icon name={icons.triangle_alert}/> {warning}</small>
    }
    // One button does both jobs, so that it keeps the focus. A double click counts only once.
    <button
      class={if is_accepted { "small ghost" } else { "small outlined" }}
      aria-label="{@verb}: {@instruction}"
      on.click={
        if event.click_count > 1 { return }
        if is_accepted { desk.undo(correction) } else { desk.accept(correction) }
      }
    >
      {@verb}
    </button>
  </li>
}

view Stopped(correction: Correction) {
  live needs_dates = desk.dates.term(correction.shift.to) is none

  <li>
    <h3>
      if @needs_dates { "Needs dates" } else { "Stopped by dates" }
    </h3>
    <p>{wording.stopped_correction(correction, desk.dates)}</p>
    <small>{wording.obstacle(correction.shift.to, correction.period, desk.dates)}</small>
    <DatesButton class="dates" grant={correction.shift.to}/>
  </li>
}
