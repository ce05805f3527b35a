part of mirrors

spec fn is_paired_if_opposed(pairs: [Mirror], sheet: Sheet, from: Text, to: Text) -> Bool {
  excess_of(sheet, from) <= 0
    or excess_of(sheet, to) >= 0
    or any pair in pairs { pair.from == from and pair.to == to }
}

spec fn is_apart(pair: Mirror, mirrors: [Mirror]) -> Bool {
  every mirror in mirrors { mirror.from != pair.from and mirror.to != pair.to }
}

// Whether the mirror has one of the pair's grants, and is flagged if they tie.
spec fn displaces(mirror: Mirror, pair: Mirror) -> Bool {
  (mirror.from == pair.from or mirror.to == pair.to)
    and (mirror.has_rival
      or is_alike(mirror, pair)
      or mirror.over - mirror.under != pair.over - pair.under)
}

proof fn pairs_stay_within(mirrors: [Mirror], sheet: Sheet, grant: Text) {
  require every i, mirror in mirrors {
    is_true_of(mirror, sheet) and is_apart(mirror, mirrors[..i])
  }

  claim moved_by(mirrors, grant) <= distance_of(sheet, grant)

  if mirrors.last() is some(last) {
    earlier = mirrors[..mirrors.size - 1]
    pairs_stay_within(earlier, sheet, grant)
    no_grant_is_in_both(earlier, [last], sheet, grant)
  }
}

proof fn no_grant_is_in_both(first: [Mirror], second: [Mirror], sheet: Sheet, grant: Text) {
  require every mirror in first { is_true_of(mirror, sheet) }
  require every mirror in second { is_true_of(mirror, sheet) and is_apart(mirror, first) }
  claim moved_by(first, grant) == 0 or moved_by(second, grant) == 0

  if second.first_where(it => part_for(it, grant) != 0) is some(found) {
    prove every mirror in first { part_for(mirror, grant) == 0 }
  }
}

proof fn a_split_stays_within(parts: [Mirror], sheet: Sheet, grant: Text) {
  require adds_up(parts) and are_distinct(parts)
  require every mirror in parts { is_true_of(mirror, sheet) }
  claim moved_by(parts, grant) <= distance_of(sheet, grant)

  prove moved_by(parts, grant) <= parts.sum(it => it.under)
  prove moved_by(parts, grant) <= parts.sum(it => it.over)

  whole = if parts.sum(it => it.under) == parts[0].over
      and parts.all(it => it.from == parts[0].from) {
    parts[0].from
  } else {
    parts[0].to
  }

  if grant != whole { a_part_stays_within(parts, sheet, whole, grant) }
}

proof fn a_part_stays_within(parts: [Mirror], sheet: Sheet, whole: Text, grant: Text) {
  require are_distinct(parts) and grant != whole
  require every mirror in parts {
    is_true_of(mirror, sheet) and (mirror.from == whole or mirror.to == whole)
  }

  claim moved_by(parts, grant) <= distance_of(sheet, grant)

  if parts.last() is some(last) {
    earlier = parts[..parts.size - 1]
    a_part_stays_within(earlier, sheet, whole, grant)
    if part_for(last, grant) != 0 {
      prove every mirror in earlier { part_for(mirror, grant) == 0 }
    }
  }
}
