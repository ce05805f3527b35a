// What the memo says of rows that can't be read, when payroll's export has private columns.
import test_tabs { BrowserTab, css }
import ./helpers { memo_items, open_case, problems, promises, rows, tally }

with test_tabs

const export = """
  Person, SSN, Annual salary, Grant, Month, Percent
  Bo Wu, 000-12-3456, 81234, Kelp, 10/31/26, 30
  Cy Fox, 000-65-4321, 70555, Kelp, Oct 2026
  """

// The memo as it's shown, copied, downloaded and printed.
fn memos(tab: BrowserTab) -> List<Text> {
  tab.click("Memo")
  tab.click("Copy the memo")
  tab.click("Download")
  copied = tab.copied() else panic("it was copied")
  downloaded = tab.downloads().last()?.text() else panic("it was downloaded")
  shown = tab.screen()
  tab.set_printing(true)
  [shown, copied, downloaded, tab.screen()]
}

test "the memo has an unreadable row's own four cells, or none if it has the wrong columns" {
  set_time_limit(2m)
  tab = open_case(promises, export)
  expect tally(tab) == "4 rows, 0 matched, 0 corrected, 2 open, 2 unreadable"
  for memo in memos(tab) {
    expect memo.contains("Charged list, line 3.")
    for private in ["000-12-3456", "81234", "000-65-4321", "70555"] {
      expect not memo.contains(private)
    }
  }

  expect memo_items(tab, :not_compared)[4..] == [
    "Charged list, line 2.",
    "“10/31/26” isn’t a month, such as Oct 2026, or a range of them. The row has person “Bo Wu”, grant “Kelp”, month “10/31/26” and percent “30”.",
    "Charged list, line 3.",
    "It has 5 columns, not 6.",
  ]
}

test "the memo has no cell from under a heading that was refused" {
  set_time_limit(2m)
  tab = open_case(promises, export.replace("Person", "Staff"))
  expect tally(tab) == "5 rows, 0 matched, 0 corrected, 2 open, 3 unreadable"
  cells = export.lines()[1..].flat_map(line => line.split_text(", "))
  for memo in memos(tab) {
    expect memo.count("from a column headed “Grant”") == 3
    expect cells.filter(cell => memo.contains(cell)).is_empty()
  }
}

test "a title with a digit is named only in Lists, and the next heading ends the doubt" {
  set_time_limit(2m)
  charged = """
    Person,Grant,Month,FY27 Hours
    Bo Wu,Kelp,Oct 2026,30
    Person,SSN,Grant,Month,Percent
    Bo Wu,000-12-3456,Kelp,Q4,30
    Bo Wu,000-12-3456,Kelp,Oct 2026,30
    """
  tab = open_case(rows("Kelp 30"), charged)
  expect tally(tab) == "5 rows, 2 matched, 0 corrected, 0 open, 3 unreadable"
  tab.click("Lists")
  expect problems(tab).filter(it => it.contains("“FY27 Hours”")).map(it => Text(it.cut(':').0))
    == ["Line 1", "Line 2"]

  in_doubt =
    "It can’t be read, and isn’t quoted here, since it’s not clear which line is its heading."
  expect memo_items(tab) == [
    "Charged list, line 1.",
    in_doubt,
    "Charged list, line 2.",
    in_doubt,
    "Charged list, line 4.",
    "“Q4” isn’t a month, such as Oct 2026, or a range of them. The row has person “Bo Wu”, grant “Kelp”, month “Q4” and percent “30”.",
  ]
  for memo in memos(tab) {
    expect not memo.contains("000-12-3456") and not memo.contains("FY27")
  }
}

test "Lists and Every row still show the whole line" {
  tab = open_case(promises, export)
  tab.click("2 unreadable")
  expect tab.texts(css("tbody tr")).map(row => Text(row.cut_text("The row reads: ").1 else ""))
    == export.lines()[1..].map(line => Text(line))
  tab.click("Lists")
  expect tab.value("What payroll charged") == export
}
