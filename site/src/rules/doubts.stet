// Finds reasons to doubt the promises behind an offer. They're no part of a Correction, so they
// can't reach the memo, or make an acceptance lapse.
import time { YearMonth }
import ./accounting { Row }
import ./correction { Correction }
import ./grant_dates { GrantDates, is_outside }
import ./pasted { PastedLine }

// `added_lines` are the promises that add up for the grant that salary moves onto. The promise that
// `may_be_unreadable` is to the grant that it moves off.
pub data Doubts { added_lines: List<Int>, may_be_unreadable: Bool }

// Gives the doubts about each of one person's offers.
pub fn doubts_about(
  person: Text,
  offers: [Correction],
  rows: [Row],
  dates: GrantDates,
) -> List<Doubts> {
  claim result.size == offers.size
  claim every i, offer in offers {
    every number: Int {
      result[i].added_lines.has(number) == is_added_up(number, person, offer, rows, dates)
    }
  }

  claim every i, offer in offers {
    result[i].may_be_unreadable
      == (lacks_promise(person, offer, rows, dates) and any row in rows {
        row.line.side == :promised and row.line.reading is :unreadable(_)
      })
  }

  own = rows.filter(row => row.line.reading is :entry(entry) and entry.person == person)
  has_unreadable =
    rows.any(row => row.line.side == :promised and row.line.reading is :unreadable(_))
  offers.map(offer => Doubts {
    added_lines: added_lines(person, offer, own, dates),
    may_be_unreadable: has_unreadable and has_unpromised_month(person, offer, own, dates),
  })
}

// Nothing that's promised to a fund affects an offer, on either side.
fn added_lines(person: Text, offer: Correction, rows: [Row], dates: GrantDates) -> List<Int> {
  claim every number: Int {
    result.has(number) == is_added_up(number, person, offer, rows, dates)
  }

  if dates.is_fund(offer.shift.to) { return [] }
  lines = offer.period.months().flat_map(month => several(rows, person, offer.shift.to, month))
  prove every number in lines { is_added_up(number, person, offer, rows, dates) }
  Set.of(lines).keys().sorted()
}

// The lines that promise it, if there's more than one.
fn several(rows: [Row], person: Text, grant: Text, month: YearMonth) -> List<Int> {
  claim every number: Int {
    result.has(number) == is_one_of_several(number, rows, person, grant, month)
  }

  lines = promised_on(rows, person, grant, month)
  if lines.any(number => number != lines[0]) { lines } else { [] }
}

fn has_unpromised_month(person: Text, offer: Correction, rows: [Row], dates: GrantDates) -> Bool {
  claim result == lacks_promise(person, offer, rows, dates)

  grant = offer.shift.from
  if dates.is_fund(grant) { return false }
  term = dates.term(grant)
  offer.period.months().any(month => {
    term?.misses(month) != true and promised_on(rows, person, grant, month).is_empty()
  })
}

// The lines that promise this person's time to the grant in the month.
fn promised_on(rows: [Row], person: Text, grant: Text, month: YearMonth) -> List<Int> {
  claim every number: Int {
    result.has(number) == any row in rows {
      row.line.number == number and is_promise(row.line, person, grant, month)
    }
  }

  rows.filter_map(row => {
    :entry(entry) = row.line.reading else return none
    is_for = entry.period.has(month) and entry.grant == grant and entry.person == person
    if is_for and row.line.side == :promised { row.line.number } else { none }
  })
}

// Whether this line and another both promise the grant that gains, in one of the offer's months.
spec fn is_added_up(
  number: Int,
  person: Text,
  offer: Correction,
  rows: [Row],
  dates: GrantDates,
) -> Bool {
  not dates.is_fund(offer.shift.to) and any month: YearMonth {
    offer.period.has(month) and is_one_of_several(number, rows, person, offer.shift.to, month)
  }
}

spec fn is_one_of_several(
  number: Int,
  rows: [Row],
  person: Text,
  grant: Text,
  month: YearMonth,
) -> Bool {
  (any row in rows {
    row.line.number == number and is_promise(row.line, person, grant, month)
  })
    and any row in rows {
      row.line.number != number and is_promise(row.line, person, grant, month)
    }
}

// Whether the grant that loses has no promise in one of the offer's months that it runs in.
spec fn lacks_promise(person: Text, offer: Correction, rows: [Row], dates: GrantDates) -> Bool {
  grant = offer.shift.from
  not dates.is_fund(grant) and any month: YearMonth {
    offer.period.has(month)
      and not is_outside(dates, grant, month)
      and every row in rows { not is_promise(row.line, person, grant, month) }
  }
}

spec fn is_promise(line: PastedLine, person: Text, grant: Text, month: YearMonth) -> Bool {
  line.side == :promised
    and line.reading is :entry(entry)
    and (entry.person, entry.grant) == (person, grant)
    and entry.period.has(month)
}
