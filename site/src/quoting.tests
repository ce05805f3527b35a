// CSV rows whose cells hold separators or line breaks, from the paste to the ledger.
import test_tabs
import ./helpers { expect_all_matched, figures, open_case, rows, tally }

with test_tabs

const payroll = rows("Kelp 30, Reef 20, Dept 50")

test "semicolons in a note don't spoil its row, with or without quotes" {
  note = "PI; year 2; renewed; no cost share"
  promised = """
    Person,Grant,Month,Percent,Notes
    Bo Wu,Kelp,2026-10,30,
    Bo Wu,Reef,2026-10,20,{each("\"{note}\"", note)}
    """
  expect_all_matched(open_case(promised, payroll), 5)
}

test "with no heading, nothing inside quotes separates cells, and semicolons outside them do" {
  list = """
    Bo Wu,"Reef; year 2",2026-10,20
    Bo Wu,"10|200|3000|40|55",Oct 2026,30
    Wu, Bo;Kelp;2026-10;12,5
    """
  tab = open_case(list, list)
  expect tally(tab) == "6 rows, 6 matched, 0 corrected, 0 open, 0 unreadable"
  expect figures(tab, "Bo Wu")[..3]
    == ["Reef; year 2 20 20 ·", "10|200|3000|40|55 30 30 ·", "Kelp 12.5 12.5 ·"]
}
