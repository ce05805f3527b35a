import widgets/dialog
import widgets/tabs
import widgets/toasts
import ./desk
import ./place { Part }
import ./views/cautions { UnreadWorkCaution }
import ./views/dates_dialog { DatesDialog }
import ./views/grants { Grants }
import ./views/ledger { Ledger }
import ./views/lists { Lists }
import ./views/memo { MemoDesk }
import ./views/rows { Rows, Tally }

view Page() {
  <main>
    <header class="masthead" id="masthead">
      <hgroup>
        <h1>"Promised Effort, Charged Salary"</h1>
        <p>"Finds salary that landed on the wrong grant."</p>
      </hgroup>
      <Tally/>
    </header>
    <div class="parts">
      <tabs.Tabs
        id="parts"
        aria-label="Parts"
        items={Part.all}
        selected={place.part}
        on.select={place.go_to(value)}
      >
        view label(part) { {part.label} }
      </tabs.Tabs>
      <Source/>
    </div>
    <UnreadWorkCaution/>
    <tabs.Panel id="parts">
      match place.part {
        :lists => <Lists/>
        :grants => <Grants/>
        :ledger => <Ledger/>
        :rows => <Rows/>
        :memo => <MemoDesk/>
      }
    </tabs.Panel>
    <DatesDialog/>
    <dialog.ConfirmDialog/>
    <toasts.ToastList/>
  </main>
}

// Says which months are being compared, and whether they're only the samples.
view Source() {
  fn start_own_lists() {
    desk.clear_lists()
    place.go_to(:lists)
    Window.focus("promised")
  }

  <p class="source">
    if desk.review.period is some(period) {
      <i>
        if desk.has_samples { "Samples for " } {period.label()}
      </i>
    }
    if desk.has_samples {
      <button class="link" on.click={start_own_lists()}>"Paste your own"</button>
    }
  </p>
}
