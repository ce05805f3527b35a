import ../desk
import ../place
import ../rules/correction { Correction }
import ../rules/statement { Statement }
import ./figures { Figures }
import ./notes { Notes }

const room_for_a_quarter = "(min-width: 52rem)"

var months_across = 3

task follow_width {
  loop {
    @months_across = if Window.matches_media(room_for_a_quarter) { 3 } else { 1 }
    await Window.wait_for(["resize"])
  }
}

pub view Ledger() {
  if desk.review.statements.is_empty() {
    <div class="empty">
      <p>"There’s nothing to compare until payroll’s list has a row that can be read."</p>
      <button class="outlined" on.click={place.go_to(:lists)}>"Go to the lists"</button>
    </div>
  }
  for statement in desk.review.statements.values() {
    <Person statement={statement}/>
  }
}

view Person(statement: Statement) {
  var pointed_at: Correction? = none

  <section class="person" aria-label={statement.person}>
    <h2>{statement.person}</h2>
    <div class="months">
      for i, sheets in statement.sheets.chunks(@months_across) key i {
        <Figures statement={statement} sheets={sheets} pointed_at={@pointed_at}/>
      }
    </div>
    <Notes statement={statement} on.point={@pointed_at = value}/>
  </section>
}
