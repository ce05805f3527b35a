// Finds the differences in one person's month that mirror each other.
import ./grant_dates { GrantDates }
import ./period { Period }
import ./share { Share }
import ./sheet { Sheet, excess_of }

// How far apart two differences can be, in points, and still be offered as a near match.
pub const near_points: Share = 2

// In a split, one difference equals several on the other side together.
pub type Fit = exact | split | near

// `from` is over and `to` is under. `has_rival` says that another pairing fits just as well.
pub data Mirror {
  from: Text,
  to: Text,
  over: Share,
  under: Share,
  fit: Fit,
  has_rival: Bool = false,
} where over > 0 and under > 0

// Only the smaller difference is moved, so that neither grant is pushed past its promise.
pub fn Mirror.share(self) -> Share { min(@over, @under) }

pub fn Mirror.gap(self) -> Share { (@over - @under).abs() }

// No two of the results move the same charge, so each can be accepted without the others. A mirror
// that the dates forbid is still found, since it explains its differences.
pub fn find_mirrors(sheet: Sheet, dates: GrantDates, month_before: [Mirror]) -> List<Mirror> {
  claim every mirror in result { is_true_of(mirror, sheet) }

  // Every exact mirror is found, unless it loses a tie to another.
  claim every from: Text {
    every to: Text {
      if mirror_exactly(sheet, from, to) {
        any mirror in result { stands_for(mirror, from, to) }
      }
    }
  }

  var unpaired = pairings(sheet)
  unpaired.sort_by(pair => {
    is_forbidden = not dates.allows(pair.to, Period.only(sheet.month))
    is_new = not month_before.any(earlier => earlier.from == pair.from and earlier.to == pair.to)
    (pair.gap(), is_forbidden, is_new, pair.from[..], pair.to[..])
  })

  prove every pair in unpaired { is_true_of(pair, sheet) }
  prove every from: Text {
    every to: Text { is_paired_if_opposed(unpaired, sheet, from, to) }
  }

  exact = pick(edit unpaired, pair => pair.fit == :exact)
  prove every pair in unpaired { is_true_of(pair, sheet) and pair.fit != :exact }
  prove every pair in exact { is_true_of(pair, sheet) and pair.fit == :exact }
  prove every from: Text {
    every to: Text {
      if mirror_exactly(sheet, from, to) {
        any mirror in exact { stands_for(mirror, from, to) }
      }
    }
  }

  splits = splits_in(unpaired)
  if splits.first() is some(parts) {
    return exact + parts.map(pair => Mirror { ..pair, fit: :split, has_rival: splits.size > 1 })
  }

  exact + pick(edit unpaired, pair => pair.gap() <= near_points and pair.gap() < pair.share())
}

// Pairs every grant that's over with every grant that's under.
fn pairings(sheet: Sheet) -> List<Mirror> {
  claim every pair in result { is_true_of(pair, sheet) and pair.fit != :split }
  claim every from, _ in sheet.lines {
    every to, _ in sheet.lines { is_paired_if_opposed(result, sheet, from, to) }
  }

  var pairs = List<Mirror>()
  for from, source in sheet.lines {
    invariant every done, _ in sheet.lines {
      _rest.has(done) or every to, _ in sheet.lines { is_paired_if_opposed(pairs, sheet, done, to) }
    }

    spec earlier = pairs
    for to, target in sheet.lines {
      invariant every pair in earlier { pairs.has(pair) }
      invariant every done, _ in sheet.lines {
        _rest.has(done) or is_paired_if_opposed(pairs, sheet, from, done)
      }

      (over, under) = (source.difference(), -target.difference())
      if over > 0 and under > 0 {
        pairs.push(Mirror {
          from,
          to,
          over,
          under,
          fit: if over == under { :exact } else { :near },
        })
      }
    }
  }

  pairs
}

spec fn is_paired_if_opposed(pairs: [Mirror], sheet: Sheet, from: Text, to: Text) -> Bool {
  excess_of(sheet, from) <= 0
    or excess_of(sheet, to) >= 0
    or any pair in pairs { pair.from == from and pair.to == to }
}

// Takes the first pair that fits, drops the others that use either of its grants, and repeats.
fn pick(edit unpaired: List<Mirror>, fits: fn(Mirror) -> Bool) -> List<Mirror> {
  claim every pair in unpaired {
    (old unpaired).has(pair) and not fits(pair) and is_apart(pair, result)
  }

  claim every i, mirror in result { is_apart(mirror, result[..i]) }
  claim every mirror in result {
    any pair in old unpaired { fits(pair) and is_alike(mirror, pair) }
  }

  claim every pair in old unpaired {
    if fits(pair) {
      any mirror in result { displaces(mirror, pair) }
    }
  }

  // A rival counts even once it's dropped, since settling one tie can force the next pair.
  fitting = unpaired.filter(fits)
  var picked = List<Mirror>()
  loop {
    invariant every pair in unpaired { (old unpaired).has(pair) and is_apart(pair, picked) }
    invariant every i, mirror in picked { is_apart(mirror, picked[..i]) }
    invariant every mirror in picked {
      any pair in fitting { is_alike(mirror, pair) }
    }

    invariant every pair in fitting {
      unpaired.has(pair) or any mirror in picked { displaces(mirror, pair) }
    }

    best = copy unpaired.first_where(fits) else return picked
    has_rival =
      fitting.any(pair => pair != best and pair.shares_a_grant(best) and pair.gap() == best.gap())
    unpaired.retain(pair => not pair.shares_a_grant(best))
    picked.push(Mirror { ..best, has_rival })
  }
}

spec fn is_apart(pair: Mirror, mirrors: [Mirror]) -> Bool {
  every mirror in mirrors { mirror.from != pair.from and mirror.to != pair.to }
}

spec fn is_alike(a: Mirror, b: Mirror) -> Bool {
  a.from == b.from and a.to == b.to and a.over == b.over and a.under == b.under and a.fit == b.fit
}

// Whether the mirror has one of the pair's grants, and is flagged if they tie.
spec fn displaces(mirror: Mirror, pair: Mirror) -> Bool {
  (mirror.from == pair.from or mirror.to == pair.to)
    and (mirror.has_rival
      or is_alike(mirror, pair)
      or mirror.over - mirror.under != pair.over - pair.under)
}

fn Mirror.shares_a_grant(self, other: Mirror) -> Bool { @from == other.from or @to == other.to }

// Each split has all of one grant's pairs. They come in the order of their first pairs.
fn splits_in(unpaired: [Mirror]) -> List<List<Mirror>> {
  claim every parts in result {
    adds_up(parts) and every pair in parts { unpaired.has(pair) }
  }

  grants = Set.of(unpaired.map(pair => pair.from) + unpaired.map(pair => pair.to)).keys()
  grants
    .map(grant => unpaired.filter(pair => pair.from == grant or pair.to == grant))
    .filter(parts => is_split(parts))
}

fn is_split(pairs: [Mirror]) -> Bool {
  claim if result { adds_up(pairs) }

  first = pairs.first() else return false
  if pairs.all(pair => pair.from == first.from) {
    return pairs.sum(pair => pair.under) == first.over
  }

  pairs.all(pair => pair.to == first.to) and pairs.sum(pair => pair.over) == first.under
}

spec fn adds_up(parts: [Mirror]) -> Bool {
  first = parts.first() else return false
  (parts.sum(it => it.under) == first.over and every it in parts { it.from == first.from })
    or (parts.sum(it => it.over) == first.under and every it in parts { it.to == first.to })
}

// Whether the mirror has the sheet's own differences, and is called exact just when they're equal.
pub spec fn is_true_of(mirror: Mirror, sheet: Sheet) -> Bool {
  excess_of(sheet, mirror.from) == mirror.over
    and excess_of(sheet, mirror.to) == -mirror.under
    and (mirror.fit == :exact) == (mirror.over == mirror.under)
}

pub spec fn mirror_exactly(sheet: Sheet, from: Text, to: Text) -> Bool {
  excess_of(sheet, from) > 0 and excess_of(sheet, from) == -excess_of(sheet, to)
}

// Whether this is the exact mirror of these grants, or a flagged rival that has one of them.
pub spec fn stands_for(mirror: Mirror, from: Text, to: Text) -> Bool {
  mirror.fit == :exact
    and if mirror.has_rival {
      mirror.from == from or mirror.to == to
    } else {
      mirror.from == from and mirror.to == to
    }
}
