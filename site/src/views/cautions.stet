// What someone should know before trusting the ledger or the memo.
import ../desk
import ../place
import ../rules/accounting { count_with }
import ../rules/wording
import ./rows { show_status }

pub view UnreadWorkCaution() {
  if desk.has_unread_work {
    <p class="unread-work" role="alert">
      "The work that was saved in this browser couldn’t be read, so these are the samples. Any change that you make will be saved in its place."
    </p>
  }
}

pub view StoppedCaution() {
  live count = desk.review.statements.values().sum(statement => statement.stopped.size)

  if @count > 0 {
    " "
    <button class="link" on.click={place.go_to(:grants)}>
      {@count.with_noun("possible correction", "possible corrections")}
    </button>
    " {if @count == 1 { "is" } else { "are" }} stopped by dates."
  }
}

pub view UnreadableCaution() {
  live count = count_with(desk.review.rows, :unreadable)

  if @count > 0 {
    " The figures leave out "
    <button class="link" on.click={show_status(:unreadable)}>
      {@count.with_noun("unreadable row", "unreadable rows")}
    </button>
    "."
  }
}

pub view LapsedCaution() {
  live lapsed = desk.review.lapsed

  if not @lapsed.is_empty() {
    <details class="lapsed">
      <summary>
        "A change to the lists, the dates, the fund marks or this page’s rules has taken {@lapsed.size.with_noun("accepted correction", "accepted corrections")} out of the memo."
      </summary>
      for i, correction in @lapsed key i {
        <p>
          <s>{wording.instruction(correction)}</s>
          if wording.changed_mark(correction.shift, desk.dates) is some(why) {
            " " <small>{why}</small>
          }
        </p>
      }
      <p>"If the change was yours, each one stands again when you put it back."</p>
      <button class="small outlined" on.click={desk.forget_lapsed()}>"Forget these"</button>
    </details>
  }
}
