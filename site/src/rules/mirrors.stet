// Finds the differences in one person's month that mirror each other.
import ./grant_dates { GrantDates }
import ./period { Period }
import ./share { Share }
import ./sheet { Sheet }

// How far apart two differences can be, in points, and still be offered as a near match.
pub const near_points: Share = 2

// In a split, one difference equals several on the other side together.
pub type Fit = exact | split | near

// `from` is over and `to` is under. `has_rival` says that another pairing fits just as well.
pub data Mirror {
  from: Text,
  to: Text,
  over: Share,
  under: Share,
  fit: Fit,
  has_rival: Bool = false,
} where over > 0 and under > 0

// Only the smaller difference is moved, so that neither grant is pushed past its promise.
pub fn Mirror.share(self) -> Share { min(@over, @under) }

pub fn Mirror.gap(self) -> Share { (@over - @under).abs() }

// No two of the results move the same charge, so each can be accepted without the others. A mirror
// that the dates forbid is still found, since it explains its differences.
pub fn find_mirrors(sheet: Sheet, dates: GrantDates, month_before: [Mirror]) -> List<Mirror> {
  var unpaired = pairings(sheet)
  unpaired.sort_by(pair => {
    is_forbidden = not dates.allows(pair.to, Period.only(sheet.month))
    is_new = not month_before.any(earlier => earlier.from == pair.from and earlier.to == pair.to)
    (pair.gap(), is_forbidden, is_new, pair.from[..], pair.to[..])
  })

  exact = pick(edit unpaired, pair => pair.fit == :exact)
  splits = splits_in(unpaired)
  if splits.first() is some(parts) {
    return exact + parts.map(pair => Mirror { ..pair, fit: :split, has_rival: splits.size > 1 })
  }

  exact + pick(edit unpaired, pair => pair.gap() <= near_points and pair.gap() < pair.share())
}

// Pairs every grant that's over with every grant that's under.
fn pairings(sheet: Sheet) -> List<Mirror> {
  var pairs = List<Mirror>()
  for from, source in sheet.lines {
    for to, target in sheet.lines {
      (over, under) = (source.difference(), -target.difference())
      if over > 0 and under > 0 {
        pairs.push(Mirror {
          from,
          to,
          over,
          under,
          fit: if over == under { :exact } else { :near },
        })
      }
    }
  }

  pairs
}

// Takes the first pair that fits, drops the others that use either of its grants, and repeats.
fn pick(edit unpaired: List<Mirror>, fits: fn(Mirror) -> Bool) -> List<Mirror> {
  // A rival counts even once it's dropped, since settling one tie can force the next pair.
  fitting = unpaired.filter(fits)
  var picked = List<Mirror>()
  loop {
    best = unpaired.remove(unpaired.find_where(fits) else return picked)
    has_rival = fitting.count(pair => pair.shares_a_grant(best) and pair.gap() == best.gap()) > 1
    unpaired.retain(pair => not pair.shares_a_grant(best))
    picked.push(Mirror { ..best, has_rival })
  }
}

fn Mirror.shares_a_grant(self, other: Mirror) -> Bool { @from == other.from or @to == other.to }

// Each split has all of one grant's pairs. They come in the order of their first pairs.
fn splits_in(unpaired: [Mirror]) -> List<List<Mirror>> {
  grants = Set.of(unpaired.map(pair => pair.from) + unpaired.map(pair => pair.to)).keys()
  grants
    .map(grant => unpaired.filter(pair => pair.from == grant or pair.to == grant))
    .filter(parts => is_split(parts))
}

fn is_split(pairs: [Mirror]) -> Bool {
  first = pairs.first() else return false
  if pairs.all(pair => pair.from == first.from) {
    return pairs.sum(pair => pair.under) == first.over
  }

  pairs.all(pair => pair.to == first.to) and pairs.sum(pair => pair.over) == first.under
}
