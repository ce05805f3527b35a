import test_tabs { css, open_tab }
import ./helpers { memo_sentences, open_with }

with test_tabs

test "every part fits a phone, where the ledger has a table for each month" {
  tab = open_tab("/")
  tab.resize(390, 800)
  expect tab.count(css("[aria-label='Amara Okafor'] table")) == 3
  for part in Part.all {
    tab.click(part.label)
    expect not tab.overflows_horizontally(css("html"))
  }
}

test "five hundred people's rows are all accounted for" {
  set_time_limit(2m)
  promised = List.filled_by(1500, i => "Person {i / 3}, Grant {i % 3}, Oct–Dec 2026, 20")
  charged =
    List.filled_by(4500, i => "Person {i / 9}, Grant {i % 3}, 2026-1{i / 3 % 3}, {1 + i % 3}0")
  tab = open_with(promised.join("\n"), charged.join("\n"))
  tab.click("Memo")
  expect memo_sentences(tab).size == 1000
  expect tab.texts(css(".closing"))
    == ["6,000 rows in all: 2,000 matched, 0 corrected, 4,000 open, 0 unreadable."]
}

test "every part opens in good time, however far apart payroll's months are" {
  set_time_limit(2m)
  rows = List.filled_by(1500, i => "Person {i / 3}, Grant {i}, Oct 2026, 20").join("\n")
  tab = open_with(rows, "{rows}\nPerson 0, Grant 0, 1/1/1000, 5\nPerson 0, Grant 0, 12/31/9999, 5")
  for part in Part.all { tab.click(part.label) }
  expect tab.texts(css(".closing"))
    == ["3,002 rows in all: 3,000 matched, 0 corrected, 2 open, 0 unreadable."]
}

test "no random steps make the page panic" {
  set_time_limit(2m)
  tab = open_tab("/")
  tab.click(Part.all[each(0..Part.all.size)].label)
  tab.run_random_steps(20)
}
