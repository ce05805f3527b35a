// Finds the differences in one person's month that mirror each other.
import time { YearMonth }
import ./grant_dates { GrantDates }
import ./period { Period }
import ./share { Share }
import ./sheet { Sheet, distance_of, excess_of }
import ./shift { Shift, are_distinct, is_alike, moved_by }

part proofs/mirrors

// How far apart two differences can be, in points, and still be offered as a near match.
pub const near_points: Share = 2

// No two of the results move the same charge, so each can be accepted without the others. A mirror
// that the dates stop is still found, since it explains its differences. The month before and the
// person's later sheets only settle ties.
pub fn find_mirrors(
  sheet: Sheet,
  dates: GrantDates,
  month_before: [Shift],
  later: [Sheet],
) -> List<Shift> {
  claim every mirror in result { is_true_of(mirror, sheet) }

  // Every exact mirror is found, unless it loses a tie to another.
  claim every from: Text {
    every to: Text {
      if mirror_exactly(sheet, from, to) {
        any mirror in result { stands_for(mirror, from, to) }
      }
    }
  }

  // A near match is near, and the parts of a split add up.
  claim every mirror in result {
    if mirror.fit == :near { are_near(mirror.over, mirror.under) }
  }

  claim (every mirror in result { mirror.fit != :split })
    or adds_up(result.filter(mirror => mirror.fit == :split))

  // Together they never move more off a grant, or onto it, than its difference.
  claim are_distinct(result)
  claim every grant: Text { moved_by(result, grant) <= distance_of(sheet, grant) }

  var unpaired = pairings(sheet)
  unpaired.sort_by(pair => {
    is_stopped = not dates.allows(pair.to, Period.only(sheet.month))
    is_new = not month_before.any(earlier => earlier.from == pair.from and earlier.to == pair.to)
    repeats = repeats_after(pair, sheet.month, later)
    (pair.gap(), is_stopped, is_new, -repeats, pair.from[..], pair.to[..])
  })

  prove every from: Text {
    every to: Text { is_paired_if_opposed(unpaired, sheet, from, to) }
  }

  exact = pick(edit unpaired, pair => pair.fit == :exact)
  prove every pair in unpaired { is_true_of(pair, sheet) and pair.fit != :exact }
  prove every pair in exact { is_true_of(pair, sheet) and pair.fit == :exact }
  prove every from: Text {
    every to: Text {
      if mirror_exactly(sheet, from, to) {
        any mirror in exact { stands_for(mirror, from, to) }
      }
    }
  }

  splits = splits_in(unpaired)
  prove every grant: Text { moved_by(exact, grant) <= distance_of(sheet, grant) } by {
    pairs_stay_within(exact, sheet, grant)
  }

  if splits.first() is some(parts) {
    split = parts.map(pair => Shift { ..pair, fit: :split, has_rival: splits.size > 1 })
    prove adds_up(split)
    prove (exact + split).filter(mirror => mirror.fit == :split) == split
    prove are_distinct(split)
    prove every mirror in split { is_true_of(mirror, sheet) and is_apart(mirror, exact) }
    prove every grant: Text { moved_by(exact + split, grant) <= distance_of(sheet, grant) } by {
      a_split_stays_within(split, sheet, grant)
      no_grant_is_in_both(exact, split, sheet, grant)
    }

    return exact + split
  }

  near = pick(edit unpaired, pair => pair.gap() <= near_points and pair.gap() < pair.share())
  prove every grant: Text { moved_by(exact + near, grant) <= distance_of(sheet, grant) } by {
    // A grant is in one near match at most, and then in no exact mirror.
    pairs_stay_within(near, sheet, grant)
    no_grant_is_in_both(exact, near, sheet, grant)
  }

  exact + near
}

// For how many more months in a row its two grants have the same differences.
fn repeats_after(pair: Shift, month: YearMonth, later: [Sheet]) -> Size {
  for i, sheet in later {
    is_same = month.months_until(sheet.month) == i + 1
      and sheet.lines.get(pair.from)?.difference() == some(pair.over)
      and sheet.lines.get(pair.to)?.difference() == some(-pair.under)
    if not is_same { return i }
  }

  later.size
}

// Pairs every grant that's over with every grant that's under.
fn pairings(sheet: Sheet) -> List<Shift> {
  claim every pair in result { is_true_of(pair, sheet) and pair.fit != :split }
  claim are_distinct(result)
  claim every from, _ in sheet.lines {
    every to, _ in sheet.lines { is_paired_if_opposed(result, sheet, from, to) }
  }

  var pairs = List<Shift>()
  for from, source in sheet.lines {
    invariant are_distinct(pairs)
    invariant every pair in pairs { not _rest.has(pair.from) }
    invariant every done, _ in sheet.lines {
      _rest.has(done) or every to, _ in sheet.lines { is_paired_if_opposed(pairs, sheet, done, to) }
    }

    spec earlier = pairs
    for to, target in sheet.lines {
      invariant are_distinct(pairs)
      invariant every pair in pairs {
        if pair.from == from { not _rest.has(pair.to) } else { earlier.has(pair) }
      }

      invariant every pair in earlier { pairs.has(pair) }
      invariant every done, _ in sheet.lines {
        _rest.has(done) or is_paired_if_opposed(pairs, sheet, from, done)
      }

      (over, under) = (source.difference(), -target.difference())
      if over > 0 and under > 0 {
        pairs.push(Shift { from, to, over, under, fit: if over == under { :exact } else { :near } })
      }
    }
  }

  pairs
}

// Takes the first pair that fits, drops the others that use either of its grants, and repeats.
fn pick(edit unpaired: List<Shift>, fits: fn(Shift) -> Bool) -> List<Shift> {
  claim every pair in unpaired {
    (old unpaired).has(pair) and not fits(pair) and is_apart(pair, result)
  }

  claim if are_distinct(old unpaired) { are_distinct(unpaired) }
  claim every i, mirror in result { is_apart(mirror, result[..i]) }
  claim every mirror in result {
    any pair in old unpaired { fits(pair) and is_alike(mirror, pair) }
  }

  claim every pair in old unpaired {
    if fits(pair) {
      any mirror in result { displaces(mirror, pair) }
    }
  }

  // A rival counts even once it's dropped, since settling one tie can force the next pair.
  fitting = unpaired.filter(fits)
  var picked = List<Shift>()
  loop {
    invariant every pair in unpaired { (old unpaired).has(pair) and is_apart(pair, picked) }
    invariant if are_distinct(old unpaired) { are_distinct(unpaired) }
    invariant every pair in fitting {
      unpaired.has(pair) or any mirror in picked { displaces(mirror, pair) }
    }

    best = copy unpaired.first_where(fits) else return picked
    has_rival =
      fitting.any(pair => pair != best and share_a_grant(pair, best) and pair.gap() == best.gap())
    unpaired.retain(pair => not share_a_grant(pair, best))
    picked.push(Shift { ..best, has_rival })
  }
}

fn share_a_grant(a: Shift, b: Shift) -> Bool { a.from == b.from or a.to == b.to }

// Each split has all of one grant's pairs. They come in the order of their first pairs.
fn splits_in(unpaired: [Shift]) -> List<List<Shift>> {
  claim every parts in result {
    adds_up(parts) and every pair in parts { unpaired.has(pair) }
  }

  claim if are_distinct(unpaired) {
    every parts in result { are_distinct(parts) }
  }

  grants = Set.of(unpaired.map(pair => pair.from) + unpaired.map(pair => pair.to)).keys()
  grants.map(grant => pairs_of(grant, unpaired)).filter(parts => is_split(parts))
}

fn pairs_of(grant: Str, pairs: [Shift]) -> List<Shift> {
  claim if are_distinct(pairs) { are_distinct(result) }

  pairs.filter(pair => pair.from == grant or pair.to == grant)
}

fn is_split(pairs: [Shift]) -> Bool {
  claim if result { adds_up(pairs) }

  first = pairs.first() else return false
  if pairs.all(pair => pair.from == first.from) {
    return pairs.sum(pair => pair.under) == first.over
  }

  pairs.all(pair => pair.to == first.to) and pairs.sum(pair => pair.over) == first.under
}

// Whether it's a mirror of the sheet's own differences, and is called exact just when they're
// equal.
pub spec fn is_true_of(mirror: Shift, sheet: Sheet) -> Bool {
  excess_of(sheet, mirror.from) == mirror.over
    and excess_of(sheet, mirror.to) == -mirror.under
    and not mirror.fit.has_fund()
    and (mirror.fit == :exact) == (mirror.over == mirror.under)
}

pub spec fn mirror_exactly(sheet: Sheet, from: Text, to: Text) -> Bool {
  excess_of(sheet, from) > 0 and excess_of(sheet, from) == -excess_of(sheet, to)
}

spec fn are_near(a: Share, b: Share) -> Bool {
  max(a, b) - min(a, b) <= 2 and max(a, b) < min(a, b) + min(a, b)
}

// Whether they all share one grant, whose difference is the sum of the others'.
spec fn adds_up(parts: [Shift]) -> Bool {
  first = parts.first() else return false
  (parts.sum(it => it.under) == first.over and every it in parts { it.from == first.from })
    or (parts.sum(it => it.over) == first.under and every it in parts { it.to == first.to })
}

// Whether this is the exact mirror of these grants, or a flagged rival that has one of them.
pub spec fn stands_for(mirror: Shift, from: Text, to: Text) -> Bool {
  mirror.fit == :exact
    and if mirror.has_rival {
      mirror.from == from or mirror.to == to
    } else {
      mirror.from == from and mirror.to == to
    }
}
