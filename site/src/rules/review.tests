import ./align { align }
import ./helpers { all_accepted, running, untouched }

const promised = "Ann, A, Oct–Nov 2026, 50\nAnn, B, Oct–Nov 2026, 20"

fn statuses(review: Review) -> Text { review.rows.map(row => row.status.name).join(" ") }

test "a row is open until its correction is accepted, and a range goes by its worst month" {
  charged = "Ann, A, Oct 2026, 50\nAnn, B, Oct 2026, 20\n\nAnn, A, Nov 2026, 70\nTotal"
  expect statuses(untouched(promised, charged, running("B")))
    == "open open matched matched open unreadable"
  expect statuses(all_accepted(promised, charged, running("B")))
    == "corrected corrected matched matched corrected unreadable"
}

test "a near match leaves the rows of its larger side open" {
  expect statuses(all_accepted(promised, "Ann, A, Oct–Nov 2026, 71", running("B")))
    == "open corrected open"
}

test "a promise for months that payroll's list doesn't reach is open" {
  charged = "Ann, A, Oct 2026, 50"
  review = untouched("{charged}\nAnn, A, Jan 2027, 50\nBo, A, Jan 2027, 5", charged, running(""))
  expect statuses(review) == "matched open open matched"
}

test "an acceptance lapses if its figures, its months or its grant's dates change" {
  charged = "Ann, A, Oct 2026, 70"
  correction = untouched(promised, charged, running("B")).statements.values()[0].proposed[0]
  var decisions = Decisions()
  decisions.accept(correction)
  expect Review(align(promised, "Bo, A, Oct 2026, 5\n{charged}"), running("B"), decisions).lapsed
    .is_empty()

  (changed, dated) =
    each(("Ann, A, Oct 2026, 71", "B"), ("Ann, A, Oct–Nov 2026, 70", "B"), (charged, "A"))
  review = Review(align(promised, changed), running(dated), decisions)
  expect review.lapsed == [correction] and statuses(review) == "open open open"
}
