// Lists as payroll really exports them, from the paste to the memo.
import test_tabs { css }
import ./helpers {
  lapsed, memo_details, memo_sentences, move, offers, open_case, open_saved, open_with, paste,
  promises, quarter, rows, tally,
}

with test_tabs

const kelp_to_reef = move(20, "Kelp", "Reef")

fn with_two_figures(titles: Str) -> Text {
  "Person, Grant, Month, {titles}\nBo Wu, Kelp, Oct 2026, 30, 50\nBo Wu, Reef, Oct 2026, 20, 0"
}

test "a longer title for the charge is read before Effort" {
  tab = open_case(promises, with_two_figures("Effort %, Salary Charged %"))
  expect offers(tab) == [kelp_to_reef]
  tab.click("Accept: {kelp_to_reef}")
  expect tally(tab) == "4 rows, 0 matched, 4 corrected, 0 open, 0 unreadable"
}

test "Amount Charged isn't a percent column" {
  tab = open_case(promises, with_two_figures("Effort %, Amount Charged"))
  expect tally(tab) == "4 rows, 4 matched, 0 corrected, 0 open, 0 unreadable"
}

test "a longer title repeats its short one" {
  tab = open_case(promises, with_two_figures("Charged, Percent charged"))
  expect tally(tab) == "4 rows, 0 matched, 0 corrected, 2 open, 2 unreadable"
  expect memo_details(tab).count(it => it.starts_with("More than one column is headed")) == 2
}

test "longer titles make whole headings, each for its own list" {
  promised = "Person, Grant, Month, Committed effort\n{promises}"
  charged = "Person, Grant, Month, Percent charged\n{promises}"
  tab = open_case(promised, charged)
  expect tally(tab) == "4 rows, 4 matched, 0 corrected, 0 open, 0 unreadable"
  paste(tab, charged, promised)
  expect tally(tab) == "4 rows, 0 matched, 0 corrected, 0 open, 4 unreadable"
  expect memo_details(tab).count(it => it.contains("may belong in the other list")) == 4
}

const adjustment = "This person’s charges to a grant add up to less than zero in that time, so payroll’s list may hold only an adjustment. No correction is proposed."

test "last quarter's transfer stays open, and stops nobody else's correction" {
  promised = rows("Kelp 30, Reef 20", months: quarter)
  charged = promised + rows("Kelp -20, Reef 20", months: "Sep 2026")
  tab = open_case(promised, charged)
  expect offers(tab).is_empty()
  expect tally(tab) == "6 rows, 4 matched, 0 corrected, 2 open, 0 unreadable"
  expect tab.texts(css(".notes small")) == [adjustment, adjustment]
  expect memo_details(tab) == [adjustment, adjustment]
  expect memo_sentences(tab, :unexplained) == [
    "Bo Wu: Kelp is 20 points under in September 2026: 0% promised, −20% charged.",
    "Bo Wu: Reef is 20 points over in September 2026: 0% promised, 20% charged.",
  ]

  paste(tab, "{promised}Ann Lee, Reef, Sep 2026, 10", "{charged}Ann Lee, Kelp, Sep 2026, 10")
  expect offers(tab) == ["Move 10% of Ann Lee’s salary from Kelp to Reef in September 2026."]
}

// As it was saved when the page still offered to move a transfer back.
const older_work: List<Text> = [
  `{"promised":"Bo Wu, Kelp, Oct 2026, 30\nBo Wu, Reef, Oct 2026, 20",`,
  `"charged":"Bo Wu, Kelp, Oct 2026, 50\nBo Wu, Kelp, Sep 2026, -20\nBo Wu, Reef, Sep 2026, 20",`,
  `"dates":{"terms":{"reef":{"start":"2026-01-01","end":"2026-12-31"},`,
  `"kelp":{"start":"2026-01-01","end":"2026-12-31"}}},"decisions":{"accepted":[`,
  `{"person":"Bo Wu","mirror":{"from":"Reef","to":"Kelp","over":20.00,"under":20.00,`,
  `"fit":"exact","has_rival":false},"period":{"first":"2026-09","last":"2026-09"}},`,
  `{"person":"Bo Wu","mirror":{"from":"Kelp","to":"Reef","over":20.00,"under":20.00,`,
  `"fit":"exact","has_rival":false},"period":{"first":"2026-10","last":"2026-10"}}`,
  `]},"address":{"to":"","from":""}}`,
]

test "a saved acceptance that moved a transfer back lapses, and the next month's stands" {
  tab = open_saved(older_work.join(""))
  tab.click("Memo")
  expect memo_sentences(tab, :corrections) == [kelp_to_reef]
  expect lapsed(tab) == [move(20, "Reef", "Kelp", when: "in September 2026")]
}

test "reversals that leave zero or more don't stop a correction" {
  charged = """
    Bo Wu, Kelp, Oct 2026, 60
    Bo Wu, Kelp, Oct 2026, -10
    Bo Wu, Reef, Oct 2026, 20
    Bo Wu, Reef, Oct 2026, -20
    """
  expect offers(open_case(promises, charged)) == [kelp_to_reef]
}

test "a pay period that isn't whole months is unreadable, though a promise's may be" {
  charged = """
    Bo Wu, Kelp, 10/1/2026 - 10/31/2026, 30
    Bo Wu, Reef, 10/15/2026, 20
    Bo Wu, Kelp, 10/16/2026 - 11/15/2026, 30
    Bo Wu, Reef, 10/1/2026 - 10/15/2026, 20
    """
  months = each("Oct 2026", "9/15/2026 - 9/14/2027")
  tab = open_case("Bo Wu, Kelp, {months}, 30\nBo Wu, Reef, Oct 2026, 20", charged)
  expect tally(tab) == "6 rows, 4 matched, 0 corrected, 0 open, 2 unreadable"
  expect tab.texts(css(".source")) == ["October 2026"]
  expect memo_details(tab).map(it => Text(it.cut_text(" The row has").0)) == [
    "“10/16/2026 - 11/15/2026” starts or ends partway through a month, and shares are for whole months.",
    "“10/1/2026 - 10/15/2026” starts or ends partway through a month, and shares are for whole months.",
  ]
}

test "a posting date beside Start and End doesn't put October's pay in November" {
  charged = """
    Person, Grant, Date, Start, End, Percent
    Bo Wu, Kelp, 11/5/2026, 10/1/2026, 10/31/2026, 30
    """
  tab = open_with(promises, charged)
  expect tally(tab) == "3 rows, 0 matched, 0 corrected, 2 open, 1 unreadable"
  expect memo_details(tab)[0].contains("Payroll’s list doesn’t reach October 2026.")
  expect memo_details(tab)[2].contains("rename what shouldn’t be read")
  paste(tab, promises, charged.replace("Date", "Posted"))
  expect tally(tab) == "3 rows, 2 matched, 0 corrected, 1 open, 0 unreadable"
}

test "a posting date doesn't move correct pay, whatever the period's columns are called" {
  (start, end) = each(
    ("Period Start", "Period End"),
    ("Begin Date", "End Date"),
    ("From Date", "To Date"),
    ("Start Month", "End Month"),
  )
  charged = """
    Person, Grant, Date, {start}, {end}, Percent
    Bo Wu, Kelp, 11/5/2026, 10/1/2026, 10/31/2026, 30
    """
  tab = open_case("Bo Wu, Kelp, Oct 2026, 30\nBo Wu, Reef, Nov 2026, 30", charged)
  expect offers(tab).is_empty()
  expect tally(tab) == "3 rows, 0 matched, 0 corrected, 2 open, 1 unreadable"
  expect memo_details(tab)[2]
    == "Its heading has “{start}” as well as Date, so rename what shouldn’t be read."
}

test "a promise isn't read under Date and End Date" {
  promised = "Person, Grant, Date, End Date, Percent\nBo Wu, Kelp, 10/1/2026, 12/31/2026, 30"
  tab = open_case(promised, "Bo Wu, Kelp, Oct 2026, 30")
  expect tally(tab) == "2 rows, 0 matched, 0 corrected, 1 open, 1 unreadable"
}

test "Date is read beside Vendor and Year To Date, and Month beside any dates" {
  charged = each(
    "Person, Grant, Date, Vendor, Year To Date, Percent\nBo Wu, Kelp, 10/31/2026, none, 9000, 30",
    "Person, Grant, Month, Date, Period Start, Period End, Percent\nBo Wu, Kelp, Oct 2026, 11/5/2026, 10/1/2026, 10/31/2026, 30",
  )
  tab = open_case("Bo Wu, Kelp, Oct 2026, 30", charged)
  expect tally(tab) == "2 rows, 2 matched, 0 corrected, 0 open, 0 unreadable"
}

test "hours aren't read as percents" {
  tab = open_with(promises, "Person, Grant, Month, Hours\n{promises}")
  expect tally(tab) == "5 rows, 0 matched, 0 corrected, 2 open, 3 unreadable"
  why = "Its percent would come from a column headed “Hours”, which this list doesn’t read. A heading needs Person, Grant, Month and Percent."
  expect memo_details(tab)[3..] == [why, why]
}

test "a title that's broken over two lines stops its rows" {
  tab = open_with(promises, "Person,Grant,Month,\"Effort\nPromised\"\n{promises}")
  expect tally(tab) == "6 rows, 0 matched, 0 corrected, 2 open, 4 unreadable"
  expect memo_details(tab)[4..].count(it => it.contains("“Effort Promised”")) == 2
}

test "a harmless word in a heading, or a row that's yet to be filled in, spoils only its line" {
  line = each("Staff, Grant, Month, Charged", "Bo Wu, Kelp, TBD, TBD")
  tab = open_with(promises, "{line}\n{promises}")
  expect tally(tab) == "5 rows, 4 matched, 0 corrected, 0 open, 1 unreadable"
}

test "a spreadsheet's oddities are read, and an undercharge isn't called a repeat" {
  charged = """
    Bo Wu, Kelp, Oct 2026, 29.9999999999999996
    ,,,
    Bo Wu, Reef, Oct 2026, 20
    Bo Wu, Reef, Oct 2026, −5
    """
  tab = open_with(promises, charged)
  expect tally(tab) == "5 rows, 2 matched, 0 corrected, 3 open, 0 unreadable"
  expect memo_details(tab) == ["No other difference is left that mirrors it."]
  expect memo_sentences(tab, :unexplained)
    == ["Bo Wu: Reef is 5 points under in October 2026: 20% promised, 15% charged."]
}
