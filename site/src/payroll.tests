// Payroll's reversals, transfers, pay periods and odd figures, from the lists to the memo.
import test_tabs { css }
import ./helpers {
  memo_details, memo_sentences, move, offers, open_case, open_with, paste, promises, quarter, rows,
  tally,
}

with test_tabs

const adjustment = "This person’s charges to a grant add up to less than zero in that time, so payroll’s list may hold only an adjustment. No correction is proposed."

test "last quarter's transfer stays open, and stops nobody else's correction" {
  promised = rows("Kelp 30, Reef 20", months: quarter)
  charged = promised + rows("Kelp -20, Reef 20", months: "Sep 2026")
  tab = open_case(promised, charged)
  expect offers(tab).is_empty()
  expect tally(tab) == "6 rows, 4 matched, 0 corrected, 2 open, 0 unreadable"
  expect tab.texts(css(".notes small")) == [adjustment, adjustment]
  expect memo_details(tab) == [adjustment, adjustment]
  expect memo_sentences(tab, :unexplained) == [
    "Bo Wu: Kelp is 20 points under in September 2026: 0% promised, −20% charged.",
    "Bo Wu: Reef is 20 points over in September 2026: 0% promised, 20% charged.",
  ]

  paste(tab, "{promised}Ann Lee, Reef, Sep 2026, 10", "{charged}Ann Lee, Kelp, Sep 2026, 10")
  expect offers(tab) == ["Move 10% of Ann Lee’s salary from Kelp to Reef in September 2026."]
}

test "reversals that leave zero or more don't stop a correction" {
  charged = """
    Bo Wu, Kelp, Oct 2026, 60
    Bo Wu, Kelp, Oct 2026, -10
    Bo Wu, Reef, Oct 2026, 20
    Bo Wu, Reef, Oct 2026, -20
    """
  expect offers(open_case(promises, charged)) == [move(20, "Kelp", "Reef")]
}

test "a pay period that isn't whole months is unreadable, though a promise's may be" {
  charged = """
    Bo Wu, Kelp, 10/1/2026 - 10/31/2026, 30
    Bo Wu, Reef, 10/15/2026, 20
    Bo Wu, Kelp, 10/16/2026 - 11/15/2026, 30
    Bo Wu, Reef, 10/1/2026 - 10/15/2026, 20
    """
  months = each("Oct 2026", "9/15/2026 - 9/14/2027")
  tab = open_case("Bo Wu, Kelp, {months}, 30\nBo Wu, Reef, Oct 2026, 20", charged)
  expect tally(tab) == "6 rows, 4 matched, 0 corrected, 0 open, 2 unreadable"
  expect tab.texts(css(".source")) == ["October 2026"]
  expect memo_details(tab).map(it => Text(it.cut_text(" The row has").0)) == [
    "“10/16/2026 - 11/15/2026” starts or ends partway through a month, and shares are for whole months.",
    "“10/1/2026 - 10/15/2026” starts or ends partway through a month, and shares are for whole months.",
  ]
}

test "a spreadsheet's oddities are read, and an undercharge isn't called a repeat" {
  charged = """
    Bo Wu, Kelp, Oct 2026, 29.9999999999999996
    ,,,
    Bo Wu, Reef, Oct 2026, 20
    Bo Wu, Reef, Oct 2026, −5
    """
  tab = open_with(promises, charged)
  expect tally(tab) == "5 rows, 2 matched, 0 corrected, 3 open, 0 unreadable"
  expect memo_details(tab) == ["No other difference is left that mirrors it."]
  expect memo_sentences(tab, :unexplained)
    == ["Bo Wu: Reef is 5 points under in October 2026: 20% promised, 15% charged."]
}
