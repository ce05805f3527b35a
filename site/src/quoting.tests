// CSV rows whose cells hold separators or line breaks, from the lists to the ledger.
import test_tabs
import ./helpers {
  expect_all_matched, figures, memo_details, memo_items, offers, open_case, promises, rows, tally,
}

with test_tabs

const payroll = rows("Kelp 30, Reef 20, Dept 50")

test "semicolons in a note don't spoil its row, with or without quotes" {
  note = "PI; year 2; renewed; no cost share"
  promised = """
    Person,Grant,Month,Percent,Notes
    Bo Wu,Kelp,2026-10,30,
    Bo Wu,Reef,2026-10,20,{each("\"{note}\"", note)}
    """
  expect_all_matched(open_case(promised, payroll), 5)
}

test "with no heading, nothing inside quotes separates cells, and semicolons outside them do" {
  list = """
    Bo Wu,"Reef; year 2",2026-10,20
    Bo Wu,"10|200|3000|40|55",Oct 2026,30
    Wu, Bo;Kelp;2026-10;12,5
    """
  tab = open_case(list, list)
  expect tally(tab) == "6 rows, 6 matched, 0 corrected, 0 open, 0 unreadable"
  expect figures(tab, "Bo Wu")[..3]
    == ["Reef; year 2 20 20 ·", "10|200|3000|40|55 30 30 ·", "Kelp 12.5 12.5 ·"]
}

fn postdocs(on_kelp: Int, on_reef: Int) -> Text {
  """
    Person,Grant,Month,Percent
    "Bo Wu
    (postdoc)",Kelp,Oct 2026,{on_kelp}
    "Cy Fox
    (postdoc)",Reef,Oct 2026,{on_reef}
    """
}

test "two names that are broken over lines don't become one person" {
  tab = open_case(postdocs(30, 40), postdocs(50, 20))
  expect tally(tab) == "8 rows, 0 matched, 0 corrected, 0 open, 8 unreadable"
  expect offers(tab).is_empty()
  expect memo_details(tab) == [2, 2, 4, 4, 2, 2, 4, 4].map(first => {
    "Its row is broken inside quotation marks, over lines {first} to {first + 1}. Put it on one line."
  })
}

test "a blank line inside a broken cell isn't a row" {
  charged = """
    Person,Grant,Month,Percent,Note
    Bo Wu,Kelp,Oct 2026,30,"renewed

    in June"
    Bo Wu,Reef,Oct 2026,20,
    """
  tab = open_case(promises, charged)
  expect tally(tab) == "5 rows, 2 matched, 0 corrected, 1 open, 2 unreadable"
  why = "Its row is broken inside quotation marks, over lines 2 to 4. Put it on one line."
  expect memo_items(tab, :not_compared)
    == ["Charged list, line 2.", why, "Charged list, line 4.", why]
}

test "a stray quote doesn't cost the good rows beneath it" {
  tab = open_case("\"Cy Fox,Kelp,Oct 2026,10\n{promises}", payroll)
  expect tally(tab) == "6 rows, 5 matched, 0 corrected, 0 open, 1 unreadable"
}
