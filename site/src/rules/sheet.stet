import time { YearMonth }
import ./share { Share }

// A grant that's charged in a month wholly `outside_dates` counts as promised nothing there. A fund
// is never over or under, but in a month that isn't whole it's an `open_fund`.
pub type Role = grant | outside_dates | fund | open_fund

// The largest difference in a month that's only rounding, in points.
const rounding_points: Share = 0.5

// One grant's figures for one person in one month, and how many pasted rows were added up for them.
// It `is_touched` once a correction moves salary on or off it, though a fund's moves may cancel
// out.
pub data Line {
  promised: Share = 0,
  charged: Share = 0,
  moved: Share = 0,
  promised_rows: Int = 0,
  charged_rows: Int = 0,
  role: Role = :grant,
  is_touched: Bool = false,
}

pub fn Line.corrected(self) -> Share { @charged + @moved }

// This is positive if the grant is overcharged.
pub fn Line.exact_difference(self) -> Share {
  claim result == exact_excess_in(self)

  match @role {
    :grant => @corrected() - @promised
    :outside_dates => @corrected()
    :fund | :open_fund => 0
  }
}

// A charge outside its grant's dates is never rounding, and nor is what a correction leaves of it.
pub fn Line.is_rounding(self) -> Bool {
  claim result == has_rounding(self)

  0 < @exact_difference().abs() <= rounding_points and @role != :outside_dates
}

// The difference that has to be corrected or explained, which rounding doesn't.
pub fn Line.difference(self) -> Share {
  claim result == excess_in(self)

  if @is_rounding() { 0 } else { @exact_difference() }
}

pub fn Line.is_open(self) -> Bool { @difference() != 0 or @role == :open_fund }

// One person's month, with a line for each grant. `fund` is the one that salary may move to or
// from.
pub data Sheet { month: YearMonth, lines: Map<Text, Line> = Map(), fund: Text? = none }

pub fn Sheet.total_promised(self) -> Share { @lines.values().sum(line => line.promised) }

pub fn Sheet.total_charged(self) -> Share {
  claim result == total_of(self)

  @lines.values().sum(line => line.charged + line.moved)
}

// The sum of the differences leaves out funds, and promises that are set aside. So it's given only
// if it's also the total charged less the total promised.
pub fn Sheet.total_difference(self) -> Share? {
  spec gap = total_of(self) - @lines.values().sum(line => line.promised)
  claim (result is not none) == (@lines.values().sum(line => exact_excess_in(line)) == gap)
  claim if result is some(shown) { shown == gap }

  sum = @lines.values().sum(line => line.exact_difference())
  if sum == @total_charged() - @total_promised() { sum } else { none }
}

// Whether the differences come to nothing once rounding is left out.
pub fn Sheet.nets_to_rounding(self) -> Bool { @lines.values().sum(line => line.difference()) == 0 }

// A charge below zero undoes one that isn't in the list, so the month's figures can't be trusted.
pub fn Sheet.may_be_adjustment(self) -> Bool {
  claim result == has_charge_below_zero(self)

  @lines.any((_, line) => line.charged < 0)
}

// Whether payroll accounts for all of the person's salary, give or take its rounding.
pub fn Sheet.is_whole(self) -> Bool {
  claim result == is_whole_month(self)

  (@total_charged() - 100).abs() <= 0.1 and not @may_be_adjustment()
}

pub fn Sheet.move(edit self, share: Share, from: Str, to: Str) {
  claim @month == old @month and total_of(self) == total_of(old self)
  claim every grant: Text {
    charge_of(self, grant)
      == charge_of(old self, grant)
        + (if grant == to { share } else { 0 })
        - (if grant == from { share } else { 0 })
  }

  claim every grant: Text {
    line_of(self, grant).is_touched
      == (line_of(old self, grant).is_touched or grant == from or grant == to)
  }

  claim if old @lines.has(from) and old @lines.has(to) { keeps_figures(old self, self) }

  @lines.get_or_insert(from, Line {}).add(-share)
  @lines.get_or_insert(to, Line {}).add(share)
}

fn Line.add(edit self, share: Share) {
  @moved += share
  @is_touched = true
}

// All of the person's salary that's charged in the month, after any corrections.
pub spec fn total_of(sheet: Sheet) -> Share {
  sheet.lines.values().sum(line => line.charged + line.moved)
}

pub spec fn charge_of(sheet: Sheet, grant: Text) -> Share {
  if sheet.lines.get(grant) is some(line) { line.charged + line.moved } else { 0 }
}

// How far a grant is over its promise, after any corrections. It's negative if the grant is under,
// and zero if it's only rounding.
pub spec fn excess_of(sheet: Sheet, grant: Text) -> Share {
  if sheet.lines.get(grant) is some(line) { excess_in(line) } else { 0 }
}

pub spec fn excess_in(line: Line) -> Share {
  if has_rounding(line) { 0 } else { exact_excess_in(line) }
}

pub spec fn has_rounding(line: Line) -> Bool {
  -0.5 <= exact_excess_in(line) <= 0.5
    and exact_excess_in(line) != 0
    and line.role != :outside_dates
}

pub spec fn exact_excess_in(line: Line) -> Share {
  if line.role is :fund | :open_fund { return 0 }
  line.charged + line.moved - (if line.role == :outside_dates { 0 } else { line.promised })
}

pub spec fn exact_excess_of(sheet: Sheet, grant: Text) -> Share {
  exact_excess_in(line_of(sheet, grant))
}

// Whether it's a grant that's more than half a point from its promise, after any corrections.
spec fn is_far_off(line: Line) -> Bool {
  due = if line.role == :outside_dates { 0 } else { line.promised }
  line.role is :grant | :outside_dates and not (due - 0.5 <= line.charged + line.moved <= due + 0.5)
}

// Whether it's far off, or still has any salary at all in a month that's outside its dates.
pub spec fn must_be_reported(line: Line) -> Bool {
  is_far_off(line) or (line.role == :outside_dates and line.charged + line.moved > 0)
}

pub spec fn is_settled(line: Line) -> Bool { excess_in(line) == 0 and line.role != :open_fund }

pub spec fn distance_of(sheet: Sheet, grant: Text) -> Share {
  max(excess_of(sheet, grant), -excess_of(sheet, grant))
}

pub spec fn line_of(sheet: Sheet, grant: Text) -> Line { sheet.lines.get(grant) else Line {} }

// Whether some grant's payroll rows add up to less than zero.
pub spec fn has_charge_below_zero(sheet: Sheet) -> Bool {
  any grant: Text { line_of(sheet, grant).charged < 0 }
}

pub spec fn is_whole_month(sheet: Sheet) -> Bool {
  99.9 <= total_of(sheet) <= 100.1 and not has_charge_below_zero(sheet)
}

// Whether the month's fund, if it has one, has a fund's line.
pub spec fn has_its_fund(sheet: Sheet) -> Bool {
  if sheet.fund is some(fund) { line_of(sheet, fund).role == :fund } else { true }
}

// The most that may be taken from the month's fund.
pub spec fn reserve_of(sheet: Sheet) -> Share {
  if sheet.fund is some(fund) { max(line_of(sheet, fund).charged, 0) } else { 0 }
}

// Whether it has the same grants, in the same roles, with the same figures as pasted.
pub spec fn keeps_figures(before: Sheet, after: Sheet) -> Bool {
  every grant: Text {
    after.lines.has(grant) == before.lines.has(grant)
      and line_of(after, grant).promised == line_of(before, grant).promised
      and line_of(after, grant).charged == line_of(before, grant).charged
      and line_of(after, grant).role == line_of(before, grant).role
  }
}

pub spec fn are_in_order(sheets: [Sheet]) -> Bool {
  every i, a in sheets {
    every j, b in sheets { i >= j or a.month < b.month }
  }
}
