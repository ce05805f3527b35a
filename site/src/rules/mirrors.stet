// Finds the differences in one person's month that mirror each other.
import time { YearMonth }
import ./grant_dates { GrantDates }
import ./period { Period }
import ./share { Share }
import ./sheet { Sheet, distance_of, excess_of }

part proofs/mirrors

// How far apart two differences can be, in points, and still be offered as a near match.
pub const near_points: Share = 2

// In a split, one difference equals several on the other side together. The last three settle one
// grant with a fund, since it's over, is outside its dates or is under.
pub type Fit = exact | split | near | to_fund | outside_to_fund | from_fund

pub fn Fit.has_fund(self) -> Bool { self is :to_fund | :outside_to_fund | :from_fund }

// `from` is over and `to` is under. A fund is neither, so with one, both figures are the share that
// moves. `has_rival` says that another pairing fits just as well.
pub data Mirror {
  from: Text,
  to: Text,
  over: Share,
  under: Share,
  fit: Fit,
  has_rival: Bool = false,
} where over > 0 and under > 0

// Only the smaller difference is moved, so that neither grant is pushed past its promise.
pub fn Mirror.share(self) -> Share { min(@over, @under) }

pub fn Mirror.gap(self) -> Share { (@over - @under).abs() }

// No two of the results move the same charge, so each can be accepted without the others. A mirror
// that the dates stop is still found, since it explains its differences. The month before and the
// person's later sheets only settle ties.
pub fn find_mirrors(
  sheet: Sheet,
  dates: GrantDates,
  month_before: [Mirror],
  later: [Sheet],
) -> List<Mirror> {
  claim every mirror in result { is_true_of(mirror, sheet) }

  // Every exact mirror is found, unless it loses a tie to another.
  claim every from: Text {
    every to: Text {
      if mirror_exactly(sheet, from, to) {
        any mirror in result { stands_for(mirror, from, to) }
      }
    }
  }

  // A near match is near, and the parts of a split add up.
  claim every mirror in result {
    if mirror.fit == :near { are_near(mirror.over, mirror.under) }
  }

  claim (every mirror in result { mirror.fit != :split })
    or adds_up(result.filter(mirror => mirror.fit == :split))

  // Together they never move more off a grant, or onto it, than its difference.
  claim are_distinct(result)
  claim every grant: Text { moved_by(result, grant) <= distance_of(sheet, grant) }

  var unpaired = pairings(sheet)
  unpaired.sort_by(pair => {
    is_stopped = not dates.allows(pair.to, Period.only(sheet.month))
    is_new = not month_before.any(earlier => earlier.from == pair.from and earlier.to == pair.to)
    repeats = pair.repeats_after(sheet.month, later)
    (pair.gap(), is_stopped, is_new, -repeats, pair.from[..], pair.to[..])
  })

  prove every from: Text {
    every to: Text { is_paired_if_opposed(unpaired, sheet, from, to) }
  }

  exact = pick(edit unpaired, pair => pair.fit == :exact)
  prove every pair in unpaired { is_true_of(pair, sheet) and pair.fit != :exact }
  prove every pair in exact { is_true_of(pair, sheet) and pair.fit == :exact }
  prove every from: Text {
    every to: Text {
      if mirror_exactly(sheet, from, to) {
        any mirror in exact { stands_for(mirror, from, to) }
      }
    }
  }

  splits = splits_in(unpaired)
  prove every grant: Text { moved_by(exact, grant) <= distance_of(sheet, grant) } by {
    pairs_stay_within(exact, sheet, grant)
  }

  if splits.first() is some(parts) {
    split = parts.map(pair => Mirror { ..pair, fit: :split, has_rival: splits.size > 1 })
    prove adds_up(split)
    prove (exact + split).filter(mirror => mirror.fit == :split) == split
    prove are_distinct(split)
    prove every mirror in split { is_true_of(mirror, sheet) and is_apart(mirror, exact) }
    prove every grant: Text { moved_by(exact + split, grant) <= distance_of(sheet, grant) } by {
      a_split_stays_within(split, sheet, grant)
      no_grant_is_in_both(exact, split, sheet, grant)
    }

    return exact + split
  }

  near = pick(edit unpaired, pair => pair.gap() <= near_points and pair.gap() < pair.share())
  prove every grant: Text { moved_by(exact + near, grant) <= distance_of(sheet, grant) } by {
    // A grant is in one near match at most, and then in no exact mirror.
    pairs_stay_within(near, sheet, grant)
    no_grant_is_in_both(exact, near, sheet, grant)
  }

  exact + near
}

// For how many more months in a row its two grants have the same differences.
fn Mirror.repeats_after(self, month: YearMonth, later: [Sheet]) -> Size {
  for i, sheet in later {
    is_same = month.months_until(sheet.month) == i + 1
      and sheet.lines.get(@from)?.difference() == some(@over)
      and sheet.lines.get(@to)?.difference() == some(-@under)
    if not is_same { return i }
  }

  later.size
}

// Pairs every grant that's over with every grant that's under.
fn pairings(sheet: Sheet) -> List<Mirror> {
  claim every pair in result { is_true_of(pair, sheet) and pair.fit != :split }
  claim are_distinct(result)
  claim every from, _ in sheet.lines {
    every to, _ in sheet.lines { is_paired_if_opposed(result, sheet, from, to) }
  }

  var pairs = List<Mirror>()
  for from, source in sheet.lines {
    invariant are_distinct(pairs)
    invariant every pair in pairs { not _rest.has(pair.from) }
    invariant every done, _ in sheet.lines {
      _rest.has(done) or every to, _ in sheet.lines { is_paired_if_opposed(pairs, sheet, done, to) }
    }

    spec earlier = pairs
    for to, target in sheet.lines {
      invariant are_distinct(pairs)
      invariant every pair in pairs {
        if pair.from == from { not _rest.has(pair.to) } else { earlier.has(pair) }
      }

      invariant every pair in earlier { pairs.has(pair) }
      invariant every done, _ in sheet.lines {
        _rest.has(done) or is_paired_if_opposed(pairs, sheet, from, done)
      }

      (over, under) = (source.difference(), -target.difference())
      if over > 0 and under > 0 {
        pairs.push(Mirror {
          from,
          to,
          over,
          under,
          fit: if over == under { :exact } else { :near },
        })
      }
    }
  }

  pairs
}

// Takes the first pair that fits, drops the others that use either of its grants, and repeats.
fn pick(edit unpaired: List<Mirror>, fits: fn(Mirror) -> Bool) -> List<Mirror> {
  claim every pair in unpaired {
    (old unpaired).has(pair) and not fits(pair) and is_apart(pair, result)
  }

  claim if are_distinct(old unpaired) { are_distinct(unpaired) }
  claim every i, mirror in result { is_apart(mirror, result[..i]) }
  claim every mirror in result {
    any pair in old unpaired { fits(pair) and is_alike(mirror, pair) }
  }

  claim every pair in old unpaired {
    if fits(pair) {
      any mirror in result { displaces(mirror, pair) }
    }
  }

  // A rival counts even once it's dropped, since settling one tie can force the next pair.
  fitting = unpaired.filter(fits)
  var picked = List<Mirror>()
  loop {
    invariant every pair in unpaired { (old unpaired).has(pair) and is_apart(pair, picked) }
    invariant if are_distinct(old unpaired) { are_distinct(unpaired) }
    invariant every pair in fitting {
      unpaired.has(pair) or any mirror in picked { displaces(mirror, pair) }
    }

    best = copy unpaired.first_where(fits) else return picked
    has_rival =
      fitting.any(pair => pair != best and pair.shares_a_grant(best) and pair.gap() == best.gap())
    unpaired.retain(pair => not pair.shares_a_grant(best))
    picked.push(Mirror { ..best, has_rival })
  }
}

fn Mirror.shares_a_grant(self, other: Mirror) -> Bool { @from == other.from or @to == other.to }

// Each split has all of one grant's pairs. They come in the order of their first pairs.
fn splits_in(unpaired: [Mirror]) -> List<List<Mirror>> {
  claim every parts in result {
    adds_up(parts) and every pair in parts { unpaired.has(pair) }
  }

  claim if are_distinct(unpaired) {
    every parts in result { are_distinct(parts) }
  }

  grants = Set.of(unpaired.map(pair => pair.from) + unpaired.map(pair => pair.to)).keys()
  grants.map(grant => pairs_of(grant, unpaired)).filter(parts => is_split(parts))
}

fn pairs_of(grant: Str, pairs: [Mirror]) -> List<Mirror> {
  claim if are_distinct(pairs) { are_distinct(result) }

  pairs.filter(pair => pair.from == grant or pair.to == grant)
}

fn is_split(pairs: [Mirror]) -> Bool {
  claim if result { adds_up(pairs) }

  first = pairs.first() else return false
  if pairs.all(pair => pair.from == first.from) {
    return pairs.sum(pair => pair.under) == first.over
  }

  pairs.all(pair => pair.to == first.to) and pairs.sum(pair => pair.over) == first.under
}

// Whether the mirror has the sheet's own differences, and is called exact just when they're equal.
pub spec fn is_true_of(mirror: Mirror, sheet: Sheet) -> Bool {
  excess_of(sheet, mirror.from) == mirror.over
    and excess_of(sheet, mirror.to) == -mirror.under
    and not mirror.fit.has_fund()
    and (mirror.fit == :exact) == (mirror.over == mirror.under)
}

pub spec fn mirror_exactly(sheet: Sheet, from: Text, to: Text) -> Bool {
  excess_of(sheet, from) > 0 and excess_of(sheet, from) == -excess_of(sheet, to)
}

spec fn are_near(a: Share, b: Share) -> Bool {
  max(a, b) - min(a, b) <= 2 and max(a, b) < min(a, b) + min(a, b)
}

// Whether they all share one grant, whose difference is the sum of the others'.
spec fn adds_up(parts: [Mirror]) -> Bool {
  first = parts.first() else return false
  (parts.sum(it => it.under) == first.over and every it in parts { it.from == first.from })
    or (parts.sum(it => it.over) == first.under and every it in parts { it.to == first.to })
}

// Whether this is the exact mirror of these grants, or a flagged rival that has one of them.
pub spec fn stands_for(mirror: Mirror, from: Text, to: Text) -> Bool {
  mirror.fit == :exact
    and if mirror.has_rival {
      mirror.from == from or mirror.to == to
    } else {
      mirror.from == from and mirror.to == to
    }
}

// Whether they're the same mistake, flagged or not.
pub spec fn is_alike(a: Mirror, b: Mirror) -> Bool {
  a.from == b.from and a.to == b.to and a.over == b.over and a.under == b.under and a.fit == b.fit
}

// Whether no two of them are between the same grants.
pub spec fn are_distinct(mirrors: [Mirror]) -> Bool {
  every i, a in mirrors {
    every j, b in mirrors { i >= j or a.from != b.from or a.to != b.to }
  }
}

// How much the mirror moves off the grant or onto it.
pub spec fn part_for(mirror: Mirror, grant: Text) -> Share {
  if mirror.from == grant or mirror.to == grant { min(mirror.over, mirror.under) } else { 0 }
}

pub spec fn moved_by(mirrors: [Mirror], grant: Text) -> Share {
  mirrors.sum(mirror => part_for(mirror, grant))
}
