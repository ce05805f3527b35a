import test_tabs { css, open_tab }
import ../helpers { accepted, amara, figures, open_with }

with test_tabs

const ann = "Ann, Reef, Oct 2026, 20"

test "pasted lists take the place of the samples, and outlast a reload" {
  tab = open_with(
    "Ann Lee\tReef\tOct 2026\t20%",
    "Name\t%\tFund\tMonth\nLEE, ANN\t12.5\treef\t10/2026",
  )
  tab.reload()
  expect figures(tab, "Ann Lee") == ["Reef 20 12.5 −7.5", "Total 20 12.5 −7.5"]
  expect tab.texts(css(".source")) == ["October 2026"]
}

test "an unreadable line is named, and its link goes to the list" {
  tab = open_tab("/")
  tab.click("Lists")
  expect tab.texts(css(".problems p"))
    == ["11 rows read", "27 rows read, 1 unreadable", "Line 26: “#REF!” isn’t a percentage."]
  tab.click("Line 26")
  expect tab.is_focused("What payroll charged")
}

test "a row is read as it's typed, and fractions get a warning" {
  tab = open_tab("/")
  tab.click("Paste your own")
  expect tab.is_focused("What was promised")
  tab.type("What was promised", "Ann, Reef, Oct 2026, 0.25")
  expect tab.value("What was promised") == "Ann, Reef, Oct 2026, 0.25"
  expect tab.is_visible("1 row read")
    and tab.has_text(css(".problems"), "No share here is over 1%.")
}

test "someone's own lists aren't discarded without asking" {
  tab = open_with(ann, ann)
  tab.click("Lists")
  button = each("Clear both", "Use the samples")
  tab.click(button)
  tab.click("Cancel")
  expect tab.value("What was promised") == ann
  tab.click(button)
  tab.click("Discard")
  expect tab.value("What was promised") != ann and tab.is_disabled(button)
}

test "clearing empties the ledger, and forgets what was accepted" {
  tab = open_tab("/")
  tab.click("Accept: {amara}")
  tab.click("Paste your own")
  tab.click("Ledger")
  expect tab.count(css(".person")) == 0
  tab.click("Go to the lists")
  tab.click("Use the samples")
  tab.click("Ledger")
  expect accepted(tab).is_empty() and tab.is_visible(amara)
}

test "a list can come from a file, unless that isn't text" {
  tab = open_tab("/")
  tab.click("Paste your own")
  tab.add_file("payroll.csv", "text/csv", "{ann}\r{ann}\r\n".bytes)
  tab.add_file("payroll.xlsx", "application/zip", [0x50, 0x4b, 0xff])
  for name in ["payroll.csv", "payroll.xlsx"] { tab.drop_files(css(".side:last-child"), [name]) }
  expect tab.value("What payroll charged") == "{ann}\n{ann}\n"
    and tab.value("What was promised") == ""
  expect tab.has_text(css(".toast"), "That file isn’t plain text.")
}

test "a list follows what's pasted in another tab" {
  first = open_tab("/")
  first.click("Lists")
  _ = open_with(ann, ann)
  expect first.value("What payroll charged") == ann
}
