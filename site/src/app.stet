import ./desk
import ./views/ledger { Ledger }

view Page() {
  <main>
    <header class="masthead">
      <h1>"Promised Effort, Charged Salary"</h1>
      <p class="period">{desk.review.period?.label() else "No months to compare yet"}</p>
    </header>
    <Ledger/>
  </main>
}
