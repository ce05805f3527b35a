import test_tabs { BrowserTab, css, open_tab }
import ../helpers {
  accepted, amara, figures, memo_sentences, open_case, open_with, problems, rows, tally,
}

with test_tabs

const ann = "Ann, Reef, Oct 2026, 20"

test "pasted lists take the place of the samples, and outlast a reload" {
  tab = open_with(
    "Ann Lee\tReef\tOct 2026\t20%",
    "Name\t%\tFund\tMonth\nLEE, ANN\t12.5\treef\t10/2026",
  )
  tab.reload()
  expect figures(tab, "Ann Lee") == ["Reef 20 12.5 −7.5", "Total 20 12.5 −7.5"]
  expect tab.texts(css(".source")) == ["October 2026"]
}

test "an unreadable line is named, and its link goes to the list" {
  tab = open_tab("/")
  tab.click("Lists")
  expect problems(tab)
    == ["14 rows read", "35 rows read, 1 unreadable", "Line 26: “#REF!” isn’t a percentage."]
  tab.click("Line 26")
  expect tab.is_focused("What payroll charged")
}

test "only a list's first five unreadable lines are named under it, but the memo has them all" {
  tab = open_case(rows("Kelp 30"), rows("Kelp 30", months: "Q4").repeat(7) + rows("Kelp 30"))
  tab.click("Lists")
  why = "“Q4” isn’t a month, such as Oct 2026, or a range of them."
  expect problems(tab)[..2] == ["1 row read", "1 row read, 7 unreadable"]
  expect problems(tab)[2..] == List.filled_by(5, i => "Line {i + 1}: {why}") + ["And 2 more."]
  expect memo_sentences(tab) == List.filled_by(7, i => "Charged list, line {i + 1}.")
}

test "a link to a line of a long list shows that line, with the caret at its end" {
  number = each(2, 150, 300)
  list = List.filled_by(300, i => if i + 1 == number { "Total" } else { ann })
  tab = open_with(ann, list.join("\n"))
  (part, link) = each(("Lists", "Line"), ("1 unreadable", "Edit charged line"))
  tab.click(part)
  tab.click("{link} {number}")

  // The field is as tall as all of its lines, and scrolls within a frame.
  field = tab.bounding_box("What payroll charged")
  frame = tab.bounding_box(css(".side > :has(#charged)"))
  middle = field.y + field.height * (F64(number) - 0.5) / 300.0
  expect max(frame.y, 0.0) < middle < frame.y + frame.height

  tab.press("s")
  expect tab.value("What payroll charged").lines()[number - 1] == "Totals"
}

test "a row is read as it's typed, and fractions get a warning" {
  tab = open_tab("/")
  tab.click("Paste your own")
  expect tab.is_focused("What was promised")
  tab.type("What was promised", "Ann, Reef, Oct 2026, 0.25")
  expect tab.value("What was promised") == "Ann, Reef, Oct 2026, 0.25"
  expect tab.is_visible("1 row read")
    and tab.has_text(css(".problems"), "No share here is over 1%.")
}

test "pressing Tab to leave a list doesn't spoil its last row" {
  tab = open_with(ann, ann)
  tab.click("Lists")
  tab.press_in("What was promised", "tab")
  expect tab.value("What was promised").has('\t')
  expect tally(tab) == "2 rows, 2 matched, 0 corrected, 0 open, 0 unreadable"
}

test "someone's own lists aren't discarded without asking" {
  tab = open_with(ann, ann)
  tab.click("Lists")
  button = each("Clear both", "Use the samples")
  tab.click(button)
  tab.click("Cancel")
  expect tab.value("What was promised") == ann
  tab.click(button)
  tab.click("Discard")
  expect tab.value("What was promised") != ann and tab.is_disabled(button)
}

test "clearing empties the ledger, and forgets what was accepted" {
  tab = open_tab("/")
  tab.click("Accept: {amara}")
  tab.click("Paste your own")
  tab.click("Ledger")
  expect tab.count(css(".person")) == 0
  tab.click("Go to the lists")
  tab.click("Use the samples")
  tab.click("Ledger")
  expect accepted(tab).is_empty() and tab.is_visible(amara)
}

test "a list can come from a file, unless that isn't text" {
  tab = open_tab("/")
  tab.click("Paste your own")
  tab.add_file("payroll.csv", "text/csv", "{ann}\r{ann}\r\n".bytes)
  tab.add_file("payroll.xlsx", "application/zip", [0x50, 0x4b, 0xff])
  for name in ["payroll.csv", "payroll.xlsx"] { tab.drop_files(css(".side:last-child"), [name]) }
  expect tab.value("What payroll charged") == "{ann}\n{ann}\n"
    and tab.value("What was promised") == ""
  expect tab.has_text(css(".toast"), "That file isn’t plain text.")
}

test "a file that's dropped on the wrong list doesn't erase it" {
  tab = open_with(ann, "")
  tab.click("Lists")
  tab.add_file("payroll.csv", "text/csv", "Bo, Kelp, Oct 2026, 5".bytes)
  tab.drop_files(css(".side:first-child"), ["payroll.csv"])
  tab.reload()
  tab.click("Lists")
  expect tab.value("What was promised") == ann
}

test "a file replaces a list at once, unless the list is someone's own" {
  (tab, bo) = (open_tab("/"), "Bo, Kelp, Oct 2026, 5")
  tab.click("Lists")
  tab.add_file("bo.csv", "text/csv", bo.bytes)
  typed: Text? = each(none, " ", ann)
  for side in Side.all {
    if typed is some(text) { tab.type(title(side), text) }
    tab.drop_files(css(".side:has(#{side.name})"), ["bo.csv"])
    if typed == ann {
      tab.click("Cancel")
      expect tab.value(title(side)) == ann
      tab.type(css(".side:has(#{side.name}) [type=file]"), "bo.csv")
      tab.click("Replace")
    }

    expect tab.value(title(side)) == bo
  }
}

test "a list follows what's pasted in another tab" {
  first = open_tab("/")
  first.click("Lists")
  _ = open_with(ann, ann)
  expect first.value("What payroll charged") == ann
}

test "the guide says which percent column each list takes, and which ranges" {
  tab = open_tab("/")
  tab.click("Lists")
  expect tab.has_text(css(".guide"), "takes Promised, then Committed, and payroll’s takes Charged.")
  expect tab.has_text(css(".guide"), "such as Salary Charged %, counts as its list’s word.")
  expect tab.has_text(css(".guide"), "Payroll’s ranges have to be whole months.")
}
