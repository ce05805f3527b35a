// Dates are entered in a dialog, so that a half-typed one never reaches the ledger.
import time { Date }
import widgets/dialog
import ../desk
import ../rules/grant_dates { Term }

var editing: Text? = none

pub view DatesButton(grant: Str, ...button) {
  live label = if desk.dates.term(grant) is none { "Enter dates" } else { "Change dates" }

  <button
    class="small ghost"
    aria-label="{@label} of {grant}"
    on.click={@editing = Text(grant)}
    ...
  >
    {@label}
  </button>
}

pub view DatesDialog() {
  if @editing is some(grant) {
    <dialog.Dialog aria-label="Dates of {grant}" on.close={@editing = none}>
      <DatesForm grant={grant}/>
    </dialog.Dialog>
  }
}

view DatesForm(grant: Str) {
  var start: Date? = desk.dates.term(grant)?.start
  var end: Date? = desk.dates.term(grant)?.end
  var problem = ""

  fn save() {
    match (@start, @end) {
      (none, _) | (_, none) => @problem = "Enter both days."
      (some(first), some(last)) if last < first => @problem = "The last day is before the first."
      (some(first), some(last)) => {
        desk.set_dates(grant, Term { start: first, end: last })
        @editing = none
      }
    }
  }

  <form on.submit={save()} on.input={@problem = ""}>
    <h2>{grant}</h2>
    <label>"First day" <input type="date" value={edit @start}/></label>
    <label>"Last day" <input type="date" value={edit @end}/></label>
    if @problem != "" { <p role="alert"><b>{@problem}</b></p> }
    <footer>
      <button type="button" class="ghost" on.click={@editing = none}>"Cancel"</button>
      <button class="primary">"Save dates"</button>
    </footer>
  </form>
}
