// One month's shift of salary from one name to another, which is either a mirror or a move.
import ./share { Share }

// Why salary should shift. The first three are mirrors, between two grants. In a split, one
// difference equals several on the other side together. The last three are moves, which settle one
// grant with a fund, since it's over, is outside its dates or is under.
//
// Every sentence treats `outside_to_fund` as `to_fund`. It's there only so that months outside a
// grant's dates don't fold into one run with months in which it's merely over. These names are all
// in saved work.
pub type Fit = exact | split | near | to_fund | outside_to_fund | from_fund

pub fn Fit.has_fund(self) -> Bool { self is :to_fund | :outside_to_fund | :from_fund }

// `from` is over and `to` is under. A fund is neither, so with one, both figures are the share that
// moves. `has_rival` says that another pair of grants fits just as well.
pub data Shift {
  from: Text,
  to: Text,
  over: Share,
  under: Share,
  fit: Fit,
  has_rival: Bool = false,
} where over > 0 and under > 0

// Only the smaller difference is moved, so that neither grant is pushed past its promise.
pub fn Shift.share(self) -> Share { min(@over, @under) }

pub fn Shift.gap(self) -> Share { (@over - @under).abs() }

// Whether they're the same mistake, flagged or not.
pub spec fn is_alike(a: Shift, b: Shift) -> Bool {
  a.from == b.from and a.to == b.to and a.over == b.over and a.under == b.under and a.fit == b.fit
}

// Whether no two of them are between the same grants.
pub spec fn are_distinct(shifts: [Shift]) -> Bool {
  every i, a in shifts {
    every j, b in shifts { i >= j or a.from != b.from or a.to != b.to }
  }
}

// How much the shift moves off the grant or onto it.
pub spec fn part_for(shift: Shift, grant: Text) -> Share {
  if shift.from == grant or shift.to == grant { min(shift.over, shift.under) } else { 0 }
}

pub spec fn moved_by(shifts: [Shift], grant: Text) -> Share {
  shifts.sum(shift => part_for(shift, grant))
}
