// A slow, plain model of the ledger's figures, worked out from what the drawn rows meant.
import ./drawn_lists { Posting, Row }
import ./pasted { Side }
import ./share { Share }

// The shares of the rows for one person, grant and month. `misses_dates` says that the grant has
// dates, and that no day of the month is within them.
pub data Cell {
  person: Text,
  grant: Text,
  month: Int,
  promises: List<Share>,
  charges: List<Share>,
  misses_dates: Bool = false,
  is_fund: Bool = false,
}

pub fn Cell.is_stray(self) -> Bool { not @is_fund and @misses_dates and @charges.sum() > 0 }

// How far it's over once `moved` has been moved onto it, with rounding counted as nothing.
pub fn Cell.excess(self, moved: Share = 0) -> Share {
  if @is_rounding(moved) { 0 } else { @gap() + moved }
}

pub fn Cell.is_rounding(self, moved: Share) -> Bool {
  if @is_fund or @is_stray() { return false }
  (@gap() + moved).abs().units is 1..=50
}

fn Cell.gap(self) -> Share {
  if @is_fund { return 0 }
  if @is_stray() { @charges.sum() } else { @charges.sum() - @promises.sum() }
}

pub fn Cell.is_in(self, posting: Posting) -> Bool {
  @person == posting.person and @grant == posting.grant and posting.first <= @month <= posting.last
}

// Returns a cell for each place that has a row, from payroll's first month to its last.
pub fn cells_of(rows: [Row]) -> List<Cell> {
  (promises, charges) = (postings(rows, :promised), postings(rows, :charged))
  first = charges.map(it => it.first).min() else return []
  last = charges.map(it => it.last).max() else return []
  var cells = List<Cell>()
  for month in first..=last {
    for (person, grant) in Set.of((promises + charges).map(it => (it.person, it.grant))) {
      var cell = Cell { person, grant, month, promises: [], charges: [] }
      cell.promises = promises.filter(it => cell.is_in(it)).map(it => it.share)
      cell.charges = charges.filter(it => cell.is_in(it)).map(it => it.share)
      if cell.promises.size + cell.charges.size > 0 { cells.push(cell) }
    }
  }

  cells
}

fn postings(rows: [Row], side: Side) -> List<Posting> {
  rows.filter(row => row.side == side).filter_map(row => row.posting)
}
