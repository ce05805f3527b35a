// Which columns are read under a heading, from the lists to the memo.
import test_tabs { css }
import ./helpers {
  figures, memo_details, memo_items, memo_sentences, move, notes, offers, open_case, open_with,
  paste, problems, promises, tally,
}

with test_tabs

const ann = "Ann, Reef, Oct 2026, 20"

const worksheet = """
  Person, Grant, Month, Promised, Charged
  Ann, Reef, Oct 2026, 20, 40
  Ann, Kelp, Oct 2026, 20, 0
  """

const exchanged_worksheet = """
  Person\tGrant\tMonth\tcharged (%)\tCOMMITTED %
  Ann\tReef\tOct 2026\t40\t20
  Ann\tKelp\tOct 2026\t0\t20
  """

const reef_to_kelp = "Move 20% of Ann’s salary from Reef to Kelp in October 2026."

test "each list takes its own column from a worksheet that has both" {
  (promised, charged) = each(
    (worksheet, worksheet),
    (exchanged_worksheet, exchanged_worksheet),
    (
      "{ann}\nAnn, Kelp, Oct 2026, 20",
      worksheet.replace("Promised, Charged", "Effort %, Charged %"),
    ),
  )
  tab = open_case(promised, charged)
  expect figures(tab, "Ann") == ["Reef 20 40 +20", "Kelp 20 – −20", "Total 40 40 ·"]
  expect notes(tab, "Ann")[..2] == ["Exact mirror", reef_to_kelp]
  expect tally(tab) == "4 rows, 0 matched, 0 corrected, 4 open, 0 unreadable"
  tab.click("Accept: {reef_to_kelp}")
  expect tally(tab) == "4 rows, 0 matched, 4 corrected, 0 open, 0 unreadable"
  tab.click("Memo")
  expect memo_sentences(tab, :corrections) == [reef_to_kelp]
  expect tab.texts(css("article section"))[1..] == ["Unexplained differences None."]
}

test "Percent gives way to a list's own heading, and not to the other list's" {
  tab = open_with(
    "Person, Grant, Month, Percent, Committed\nAnn, Reef, Oct 2026, 100, 20",
    "Person, Grant, Month, Promised, Percent\nAnn, Reef, Oct 2026, 35, 20",
  )
  expect figures(tab, "Ann") == ["Reef 20 20 ·", "Total 20 20 ·"]
  expect tally(tab) == "2 rows, 2 matched, 0 corrected, 0 open, 0 unreadable"
}

test "an empty cell spoils its row only in the list that reads that column" {
  gapped = worksheet.replace("20, 0", "20,")
  tab = open_case(gapped, gapped)
  expect tally(tab) == "4 rows, 0 matched, 0 corrected, 3 open, 1 unreadable"
  expect tab.is_visible("Accept: {reef_to_kelp}")
  tab.click("Lists")
  expect problems(tab)
    == ["2 rows read", "1 row read, 1 unreadable", "Line 3: “” isn’t a percentage."]
}

test "lists in each other's boxes aren't compared, and the memo says why" {
  tab = open_case(worksheet, worksheet)
  paste(
    tab,
    "Person, Grant, Month, Charged\n{ann}",
    "Person, Grant, Month, Promised\nAnn, Kelp, Oct 2026, 20",
  )
  expect tally(tab) == "2 rows, 0 matched, 0 corrected, 0 open, 2 unreadable"
  expect tab.count(css("button", text: "Accept")) == 0
  tab.click("Memo")
  expect tab.texts(css("article h3")).last() == "Rows not compared"
  expect memo_items(tab) == [
    "Promised list, line 2.",
    "Its percent column is headed “Charged”, so the rows under that heading may belong in the other list.",
    "Charged list, line 2.",
    "Its percent column is headed “Promised”, so the rows under that heading may belong in the other list.",
  ]
}

test "a heading for the other list lasts until the next heading" {
  tab = open_with(
    ann,
    "Person, Grant, Month, Committed\nAnn, Reef, Oct 2026, 35\nPerson, Grant, Month, Charged\n{ann}",
  )
  expect tally(tab) == "3 rows, 2 matched, 0 corrected, 0 open, 1 unreadable"
  tab.click("Lists")
  expect tab.texts(css(".side:last-child .problems p")) == [
    "1 row read, 1 unreadable",
    "Line 2: Its percent column is headed “Committed”, so the rows under that heading may belong in the other list.",
  ]
}

fn with_two_figures(titles: Str) -> Text {
  "Person, Grant, Month, {titles}\nBo Wu, Kelp, Oct 2026, 30, 50\nBo Wu, Reef, Oct 2026, 20, 0"
}

test "a longer title for the charge is read before Effort" {
  tab = open_case(promises, with_two_figures("Effort %, Salary Charged %"))
  expect offers(tab) == [move(20, "Kelp", "Reef")]
  tab.click("Accept: {move(20, "Kelp", "Reef")}")
  expect tally(tab) == "4 rows, 0 matched, 4 corrected, 0 open, 0 unreadable"
}

test "Amount Charged isn't a percent column" {
  tab = open_case(promises, with_two_figures("Effort %, Amount Charged"))
  expect tally(tab) == "4 rows, 4 matched, 0 corrected, 0 open, 0 unreadable"
}

test "a longer title repeats its short one" {
  tab = open_case(promises, with_two_figures("Charged, Percent charged"))
  expect tally(tab) == "4 rows, 0 matched, 0 corrected, 2 open, 2 unreadable"
  expect memo_details(tab).count(it => it.starts_with("More than one column is headed")) == 2
}

test "longer titles make whole headings, each for its own list" {
  promised = "Person, Grant, Month, Committed effort\n{promises}"
  charged = "Person, Grant, Month, Percent charged\n{promises}"
  tab = open_case(promised, charged)
  expect tally(tab) == "4 rows, 4 matched, 0 corrected, 0 open, 0 unreadable"
  paste(tab, charged, promised)
  expect tally(tab) == "4 rows, 0 matched, 0 corrected, 0 open, 4 unreadable"
  expect memo_details(tab).count(it => it.contains("may belong in the other list")) == 4
}

test "a posting date beside Start and End doesn't put October's pay in November" {
  charged = """
    Person, Grant, Date, Start, End, Percent
    Bo Wu, Kelp, 11/5/2026, 10/1/2026, 10/31/2026, 30
    """
  tab = open_with(promises, charged)
  expect tally(tab) == "3 rows, 0 matched, 0 corrected, 2 open, 1 unreadable"
  expect memo_details(tab)[0].contains("Payroll’s list doesn’t reach October 2026.")
  expect memo_details(tab)[2].contains("rename what shouldn’t be read")
  paste(tab, promises, charged.replace("Date", "Posted"))
  expect tally(tab) == "3 rows, 2 matched, 0 corrected, 1 open, 0 unreadable"
}

test "a posting date doesn't move correct pay, whatever the period's columns are called" {
  (start, end) = each(
    ("Period Start", "Period End"),
    ("Begin Date", "End Date"),
    ("From Date", "To Date"),
    ("Start Month", "End Month"),
  )
  charged = """
    Person, Grant, Date, {start}, {end}, Percent
    Bo Wu, Kelp, 11/5/2026, 10/1/2026, 10/31/2026, 30
    """
  tab = open_case("Bo Wu, Kelp, Oct 2026, 30\nBo Wu, Reef, Nov 2026, 30", charged)
  expect offers(tab).is_empty()
  expect tally(tab) == "3 rows, 0 matched, 0 corrected, 2 open, 1 unreadable"
  expect memo_details(tab)[2]
    == "Its heading has “{start}” as well as Date, so rename what shouldn’t be read."
}

test "a promise isn't read under Date and End Date" {
  promised = "Person, Grant, Date, End Date, Percent\nBo Wu, Kelp, 10/1/2026, 12/31/2026, 30"
  tab = open_case(promised, "Bo Wu, Kelp, Oct 2026, 30")
  expect tally(tab) == "2 rows, 0 matched, 0 corrected, 1 open, 1 unreadable"
}

test "Date is read beside Vendor and Year To Date, and Month beside any dates" {
  charged = each(
    "Person, Grant, Date, Vendor, Year To Date, Percent\nBo Wu, Kelp, 10/31/2026, none, 9000, 30",
    "Person, Grant, Month, Date, Period Start, Period End, Percent\nBo Wu, Kelp, Oct 2026, 11/5/2026, 10/1/2026, 10/31/2026, 30",
  )
  tab = open_case("Bo Wu, Kelp, Oct 2026, 30", charged)
  expect tally(tab) == "2 rows, 2 matched, 0 corrected, 0 open, 0 unreadable"
}

test "hours aren't read as percents" {
  tab = open_with(promises, "Person, Grant, Month, Hours\n{promises}")
  expect tally(tab) == "5 rows, 0 matched, 0 corrected, 2 open, 3 unreadable"
  why = "Its percent would come from a column headed “Hours”, which this list doesn’t read. A heading needs Person, Grant, Month and Percent."
  expect memo_details(tab)[3..] == [why, why]
}

test "a title that's broken over two lines stops its rows" {
  tab = open_with(promises, "Person,Grant,Month,\"Effort\nPromised\"\n{promises}")
  expect tally(tab) == "6 rows, 0 matched, 0 corrected, 2 open, 4 unreadable"
  expect memo_details(tab)[4..].count(it => it.contains("“Effort Promised”")) == 2
}

test "a harmless word in a heading, or a row that's yet to be filled in, spoils only its line" {
  line = each("Staff, Grant, Month, Charged", "Bo Wu, Kelp, TBD, TBD")
  tab = open_with(promises, "{line}\n{promises}")
  expect tally(tab) == "5 rows, 4 matched, 0 corrected, 0 open, 1 unreadable"
}
