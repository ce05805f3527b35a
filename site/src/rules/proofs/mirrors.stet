part of mirrors

spec fn is_paired_if_opposed(pairs: [Shift], sheet: Sheet, from: Text, to: Text) -> Bool {
  excess_of(sheet, from) <= 0
    or excess_of(sheet, to) >= 0
    or any pair in pairs { pair.from == from and pair.to == to }
}

spec fn is_apart(pair: Shift, mirrors: [Shift]) -> Bool {
  every mirror in mirrors { mirror.from != pair.from and mirror.to != pair.to }
}

// Whether the mirror has one of the pair's grants, and is flagged if they tie.
spec fn displaces(mirror: Shift, pair: Shift) -> Bool {
  (mirror.from == pair.from or mirror.to == pair.to)
    and (mirror.has_rival
      or is_alike(mirror, pair)
      or mirror.over - mirror.under != pair.over - pair.under)
}

proof fn pairs_stay_within(mirrors: [Shift], sheet: Sheet, grant: Text) {
  require every i, mirror in mirrors {
    is_true_of(mirror, sheet) and is_apart(mirror, mirrors[..i])
  }

  claim moved_by(mirrors, grant) <= distance_of(sheet, grant)

  if mirrors.last() is some(last) {
    earlier = mirrors[..mirrors.size - 1]
    pairs_stay_within(earlier, sheet, grant)
  }
}

proof fn no_grant_is_in_both(first: [Shift], second: [Shift], sheet: Sheet, grant: Text) {
  require every mirror in first { is_true_of(mirror, sheet) }
  require every mirror in second { is_true_of(mirror, sheet) and is_apart(mirror, first) }
  claim moved_by(first, grant) == 0 or moved_by(second, grant) == 0
}

proof fn a_split_stays_within(parts: [Shift], sheet: Sheet, grant: Text) {
  require adds_up(parts) and are_distinct(parts)
  require every mirror in parts { is_true_of(mirror, sheet) }
  claim moved_by(parts, grant) <= distance_of(sheet, grant)
}
