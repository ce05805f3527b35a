import extra/data_table/pagination { Pagination }
import ../desk
import ../place
import ../rules/correction { Correction }
import ../rules/review { Review }
import ../rules/statement { Statement }
import ./cautions { LapsedCaution, StoppedCaution, UnreadableCaution }
import ./figures { Figures }
import ./notes { Notes }

const people_per_page = 25
const room_for_a_quarter = "(min-width: 52rem)"

var months_across = 3

task follow_width {
  loop {
    @months_across = if Window.matches_media(room_for_a_quarter) { 3 } else { 1 }
    await Window.wait_for(["resize"])
  }
}

pub view Ledger() {
  <LapsedCaution/>
  if desk.review.statements.is_empty() {
    <div class="empty">
      <p>"There’s nothing to compare until payroll’s list has a row that can be read."</p>
      <button class="outlined" on.click={place.go_to(:lists)}>"Go to the lists"</button>
    </div>
  } else {
    <People/>
    <footer>
      <small>
        "Figures are percent of a month, and a difference in light type is rounding. "
        "The total difference leaves out funds, and is shown only where it’s the total charged less the total promised. "
        "Each arrow runs from a grant that’s over to one that’s under, or between a grant and a fund. "
        "It’s dotted until you accept it, and ends in × if dates stop it."
      </small>
      <button class="primary" on.click={place.go_to(:memo)}>"Read the memo"</button>
    </footer>
  }
}

view People() {
  var search = ""
  var only_differences = false
  var wanted_page = 1

  live found = desk.review.statements.values().filter(statement => {
    statement.mentions(@search.trim()) and not (@only_differences and statement.is_as_promised())
  })

  live page_count = max(1, @found.size.ceil_div(people_per_page))
  live page = min(@wanted_page, @page_count)
  live shown = @found[(@page - 1) * people_per_page..min(@page * people_per_page, @found.size)]

  fn turn_to(number: Int) {
    @wanted_page = number
    Window.scroll_to("people")
  }

  <div class="toolbar" id="people">
    <p><span role="status">{progress(desk.review)}</span><StoppedCaution/><UnreadableCaution/></p>
    <label>
      <input type="checkbox" checked={edit @only_differences} on.change={@wanted_page = 1}/>
      "Only people with differences"
    </label>
    <input
      type="search"
      aria-label="Find a person or grant"
      placeholder="Find a person or grant"
      value={edit @search}
      on.input={@wanted_page = 1}
    />
  </div>
  for statement in @shown { <Person statement={statement}/> }
  if @found.is_empty() { <p class="empty">"Nobody in the ledger fits that."</p> }
  if @page_count > 1 {
    <Pagination class="pages" page={@page} page_count={@page_count} on.change={turn_to(value)}/>
  }
}

fn progress(review: Review) -> Text {
  proposed = review.proposed_count()
  if proposed == 0 { return "No corrections are proposed." }
  "{review.accepted().size} of {proposed.with_noun("correction", "corrections")} accepted."
}

view Person(statement: Statement) {
  var pointed_at: Correction? = none

  <section class="person" aria-label={statement.person}>
    <h2>{statement.person}</h2>
    <div class="months">
      for i, sheets in statement.sheets.chunks(@months_across) key i {
        <Figures statement={statement} sheets={sheets} pointed_at={@pointed_at}/>
      }
    </div>
    <Notes statement={statement} on.point={@pointed_at = value}/>
  </section>
}
