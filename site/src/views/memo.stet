import browser
import locale
import widgets/toasts
import ../desk
import ../place
import ../rules/memo { Address, Item, Memo, write_memo }
import ./cautions { LapsedCaution }

pub view MemoDesk() {
  var today = locale.local_date(Clock.now())
  live memo = write_memo(desk.review, desk.dates, desk.address, @today)
  live waiting = desk.review.proposed_count() - desk.review.accepted().size

  // The buttons call this too, since timers run late after the computer has slept.
  fn update_date() { @today = locale.local_date(Clock.now()) }

  task follow_date {
    loop {
      await sleep(until_next_minute(Clock.now()))
      update_date()
    }
  }

  fn dated_text() -> Text {
    update_date()
    @memo.plain_text()
  }

  fn print_memo() {
    update_date()
    await next_draw()
    Window.print()
  }

  <LapsedCaution/>
  <div class="desk">
    <aside>
      <label>
        "To"
        <input
          value={desk.address.to}
          on.input={desk.set_address(Address { ..desk.address, to: value })}
        />
      </label>
      <label>
        "From"
        <input
          value={desk.address.from}
          on.input={desk.set_address(Address { ..desk.address, from: value })}
        />
      </label>
      <button class="primary" on.click={copy_memo(dated_text())}>"Copy the memo"</button>
      <div class="others">
        <button class="outlined" on.click={Files.download(File([dated_text()], "memo.txt"))}>
          "Download"
        </button>
        <button class="outlined" on.click={await print_memo()}>"Print"</button>
      </div>
      if @waiting > 0 {
        <p class="muted">
          "The ledger proposes "
          <button class="link" on.click={place.go_to(:ledger)}>
            {@waiting.with_noun("correction", "corrections")}
          </button>
          " that you haven’t accepted. Those differences are listed as unexplained."
        </p>
      }
    </aside>
    <Paper memo={@memo}/>
  </div>
}

fn until_next_minute(now: Moment) -> Duration { 1m - Duration.from_ms(now.ms().floor_mod(60_000)) }

action copy_memo(text: Text) {
  skip if running

  if await Clipboard.write(text) {
    toasts.show("The memo is copied.")
  } else {
    toasts.show("This browser wouldn’t copy it. Download it instead.", kind: :error)
  }
}

view Paper(memo: Memo) {
  <article aria-label="Memorandum">
    <h2>"Memorandum"</h2>
    <dl>
      for (name, text) in memo.headings key name { <div><dt>{name}</dt><dd>{text}</dd></div> }
    </dl>
    <p>{memo.opening}</p>
    for section in memo.sections key section.title {
      <section>
        <h3>{section.title}</h3>
        if section.items.is_empty() {
          <p>"None."</p>
        } else if section.is_numbered {
          <ol><Items items={section.items}/></ol>
        } else {
          <ul><Items items={section.items}/></ul>
        }
      </section>
    }
    <p class="closing">{memo.closing}</p>
  </article>
}

view Items(items: [Item]) {
  for i, item in items key i {
    <li><p>{item.sentence}</p><small>{item.detail}</small></li>
  }
}
