// Checks README.md's worked example, its titles and its months, by reading them from that file.
import test_tabs { css, open_tab }
import ./helpers { enter_dates, memo_items, memo_sentences, offers }
import ./rules/helpers as rule_helpers { day, months }
import ./rules/period { day_label }
import ./rules/titles

const readme: Str = embed "../../README.md"

fn section(title: Str) -> Text {
  rest = readme.cut_text("# {title}\n").1 else panic("README.md has that section")
  rest.cut_text("\n#").0
}

test "the worked example runs as it's shown" with test_tabs {
  set_time_limit(2m)
  example = section("Doing a quarter")
  [_, promised, _, charged, _] = example.split_text("```\n").list() else panic("it has two lists")
  [offer, before, after] = example.lines().filter_map(line => Text(try line.strip_prefix("> ")))
    else panic("it quotes a sentence and two counts")

  tab = open_tab("/")
  tab.click("Paste your own")
  tab.paste("What was promised", promised)
  tab.paste("What payroll charged", charged)

  (first, last) = ("2026-01-01", "2026-12-31")
  expect example.contains(
    "{day_label(day(first))} as the first day and {day_label(day(last))} as the last"
  )
  tab.click("Grant dates")
  for grant in ["Kelp", "Reef"] {
    tab.click("Enter dates of {grant}")
    enter_dates(tab, first, last)
  }

  tab.click("Dept is a department fund")
  tab.click("Ledger")
  expect offers(tab) == [offer] and tab.texts(css(".tally > *")).join(" ") == before
  tab.click("Accept: {offer}")
  expect tab.texts(css(".tally > *")).join(" ") == after
  expect memo_sentences(tab, :corrections) == [offer] and memo_items(tab, :unexplained).is_empty()
}

// The last cell of each row of a section's table, below its heading.
fn table_in(title: Str) -> List<Text> {
  lines = section(title).lines().filter_map(line => Text(try line.strip_suffix(" |")))
  lines[1..].map(line => Text(line.cut_last('|').1 else panic("it has two cells")))
}

test "the table of titles has them all, in the order that they're preferred" {
  known: List<List<Text>> = [
    titles.person_titles, titles.grant_titles, titles.month_titles, titles.start_titles,
    titles.end_titles, titles.share_titles(:promised), titles.share_titles(:charged),
  ]
  expect table_in("Headings").map(it => it.trim().lower_ascii()) == known.map(it => it.join(", "))
}

test "each example in the table of months is read as October 2026" {
  examples =
    table_in("Months").join(",").replace("`", "").split(',').list().map(it => Text(it.trim()))
  expect examples.size == 9
  for written in examples {
    expect (written, months(written).label()) == (written, "October 2026")
  }
}
