// Reads what a row says, from the four cells that are read.
import ./columns { ReadCells }
import ./pasted { Side }
import ./period { Period }
import ./read_period { WrittenPeriod, read_period }
import ./reasons { BadCell }
import ./share { Share, read_share }

// A longer range is taken for a slip in its year.
const max_years = 10

// What a row says. The share is for each month of the period.
pub data Entry { person: Text, grant: Text, period: Period, share: Share }

pub fn read_entry(side: Side, cells: ReadCells) -> Entry {
  claim if succeeds { read_share(cells.share) == result.share }

  if cells.person == "" { fail BadCell.no_person }
  if cells.grant == "" { fail BadCell.no_grant }
  Entry {
    person: cells.person,
    grant: cells.grant,
    period: period_in(cells.months, side),
    share: share_in(cells.share, side),
  }
}

fn period_in(written: Str, side: Side) -> Period {
  WrittenPeriod { period, has_part_month } = read_period(written) else fail BadCell.not_a_month
  if period.month_count() > max_years * 12 { fail BadCell.too_long(max_years) }
  if has_part_month and side == :charged { fail BadCell.part_month }
  period
}

// Payroll may reverse an earlier charge, so only there can a share be negative.
fn share_in(cell: Str, side: Side) -> Share {
  share = read_share(cell) else fail BadCell.not_a_percent
  if share > 100 or share < -100 { fail BadCell.over_100 }
  if share < 0 and side == :promised { fail BadCell.negative_promise }
  share
}
