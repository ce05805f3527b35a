// Where the two lists are pasted.
import uploads { DropZone, FileButton }
import extra/code_view { CodeField, Mark }
import widgets/dialog
import widgets/toasts
import ../desk
import ../place
import ../rules/pasted { PastedLine, Side, looks_like_fractions }
import ../samples/samples { is_sample }

table title(side: Side) -> Str {
  :promised => "What was promised"
  :charged  => "What payroll charged"
}

// The rest are counted, since a list with the wrong columns has the same problem on every line.
const max_problems_shown = 5

pub view Lists() {
  <div class="toolbar">
    <p>
      "Paste from a spreadsheet or a CSV file. The lists stay in this browser, and are sent nowhere."
    </p>
    <button
      class="ghost"
      disabled={desk.has_samples}
      on.click={if await may_discard() { desk.use_samples() }}
    >
      "Use the samples"
    </button>
    <button
      class="ghost"
      disabled={desk.is_blank}
      on.click={if await may_discard() { desk.clear_lists() }}
    >
      "Clear both"
    </button>
    <button class="primary" on.click={place.go_to(:ledger)}>"Read the ledger"</button>
  </div>
  <div class="sides">
    for side in Side.all { <PastedList side={side}/> }
  </div>
  <Guide/>
}

fn may_discard() -> Bool {
  if desk.has_samples or desk.is_blank { return true }
  await dialog.confirm(
    "Discard both lists?",
    detail: "The corrections that you accepted go with them. Grant dates and fund marks are kept.",
    accept: "Discard",
  )
}

view PastedList(side: Side) {
  live text = desk.list(side)
  live rows = desk.review.rows.map(row => row.line).filter(line => line.side == side)
  live unreadable = @rows.filter(line => line.reading is :unreadable(_))

  // The field needs a var of its own, which follows the saved list if that changes elsewhere.
  var draft = @text
  task follow_saved {
    restart on @text
    @draft = @text
  }

  <DropZone class="side" on.files={open_file(side, value)}>
    <header>
      <h2>{title(side)}</h2>
      <FileButton
        class="ghost small"
        aria-label="Open a file: {title(side)}"
        accept=".csv,.tsv,.txt"
        multiple={false}
        on.files={open_file(side, value)}
      >
        "Open a file"
      </FileButton>
    </header>
    <CodeField
      id={side.name}
      aria-label={title(side)}
      placeholder="Ada Lovelace, NSF Engines, Oct 2026, 25"
      indent="\t"
      marks={@unreadable.map(line => Mark { line: line.number, start: 0, end: line.text.size })}
      value={edit @draft}
      on.input={desk.set_list(side, value)}
    />
    <Problems rows={@rows} unreadable={@unreadable}/>
  </DropZone>
}

action open_file(side: Side, files: List<File>) {
  queue if running

  file = files.first() else return
  match await Files.read_text(file) {
    some(text) => if await may_replace(side) { desk.set_list(side, text) }
    none => toasts.show(
      "That file isn’t plain text. Save it as CSV UTF-8, or paste its cells.",
      kind: :error,
    )
  }
}

fn may_replace(side: Side) -> Bool {
  list = desk.list(side)
  if list.is_blank() or is_sample(list) { return true }
  await dialog.confirm(
    "Replace “{title(side)}” with this file?",
    detail: "What’s in that list now will be gone.",
    accept: "Replace",
  )
}

view Problems(rows: [PastedLine], unreadable: [PastedLine]) {
  <div class="problems">
    <p role="status">
      "{(rows.size - unreadable.size).with_noun("row", "rows")} read"
      if not unreadable.is_empty() { ", " <b>"{unreadable.size} unreadable"</b> }
    </p>
    if looks_like_fractions(rows) {
      <p>"No share here is over 1%. If 0.25 means a quarter of a month, write it as 25."</p>
    }
    for line in unreadable[..min(unreadable.size, max_problems_shown)] key line.number {
      :unreadable(fault) = line.reading else continue
      <p>
        <button class="link" on.click={place.go_to_line(line.side, line.number)}>
          "Line {line.number}"
        </button>
        ": {fault.why}"
      </p>
    }
    if unreadable.size > max_problems_shown {
      <p>"And {unreadable.size - max_problems_shown} more."</p>
    }
  </div>
}

view Guide() {
  <dl class="guide">
    <div>
      <dt>"Columns"</dt>
      <dd>
        "Person, grant, month and percent. Under a heading row that names them, they can come in any order, among others. Tab types a tab, so press Escape first to leave a list."
      </dd>
    </div>
    <div>
      <dt>"Percent headings"</dt>
      <dd>
        "The promised list takes Promised, then Committed, and payroll’s takes Charged. Failing those, each takes Percent, %, Share or Effort, in that order, and never the other list’s column. A longer title with one of those four, such as Salary Charged %, counts as its list’s word. Percentage and Pct count as Percent."
      </dd>
    </div>
    <div>
      <dt>"Months"</dt>
      <dd>
        "Oct 2026, 2026-10 or 10/31/2026, or a range such as Oct–Dec 2026. Payroll’s ranges have to be whole months. Promises are compared from payroll’s first month to its last."
      </dd>
    </div>
    <div>
      <dt>"Percent"</dt>
      <dd>
        "25 or 25%, to two decimals. Rows for the same person, grant and month are added up, and payroll’s may be negative."
      </dd>
    </div>
    <div>
      <dt>"Names"</dt>
      <dd>
        "Capitals and spacing don’t matter, and “Lovelace, Ada” is Ada Lovelace. Any other spelling is someone else."
      </dd>
    </div>
  </dl>
}
