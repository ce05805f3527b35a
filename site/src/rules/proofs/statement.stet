part of statement

spec fn moved(corrections: [Correction], grant: Text, month: YearMonth) -> Share {
  corrections.sum(it => part_in(it.period, it.shift, grant, month))
}

spec fn drawn(corrections: [Correction], dates: GrantDates, month: YearMonth) -> Share {
  corrections.sum(it => draw_in(it.period, it.shift, it.is_allowed(dates), month))
}

// Whether each charge has changed by just what these corrections do to it.
spec fn has_effects_of(accepted: [Correction], before: Sheet, after: Sheet) -> Bool {
  every grant: Text {
    charge_of(after, grant)
      == charge_of(before, grant) + accepted.sum(it => effect(it, grant, before.month))
  }
}

proof fn the_fund_covers_them(
  accepted: [Correction],
  dates: GrantDates,
  before: Sheet,
  after: Sheet,
) {
  require has_its_fund(before) and are_true_of(accepted, before)
  require every it in accepted { it.is_allowed(dates) }
  require drawn(accepted, dates, before.month) <= reserve_of(before)
  require has_effects_of(accepted, before, after)
  claim never_overdraws(before, after)
}

proof fn they_spare_the_rest(accepted: [Correction], before: Sheet, after: Sheet) {
  require are_true_of(accepted, before) and keeps_figures(before, after)
  require touches_just(accepted, before, after)
  require has_effects_of(accepted, before, after)
  claim spares_the_rest(before, after)
}

proof fn each_moves_toward_the_promise(accepted: [Correction], before: Sheet, after: Sheet) {
  require after.month == before.month
    and are_true_of(accepted, before)
    and keeps_figures(before, after)
  require every grant: Text {
    line_of(before, grant).role == :fund
      or moved(accepted, grant, before.month) <= distance_of(before, grant)
  }

  require has_effects_of(accepted, before, after)
  claim moves_toward_promises(before, after)
  claim is_settled_by(accepted, after)

  // A grant that's over only gives, and one that's under only takes.
  prove every grant: Text {
    line_of(before, grant).role == :fund
      or (exact_excess_of(after, grant)
          == exact_excess_of(before, grant)
            + (if excess_of(before, grant) > 0 {
              -moved(accepted, grant, before.month)
            } else {
              moved(accepted, grant, before.month)
            })
        and moved(accepted, grant, before.month) >= 0
        and every it in accepted {
          part_in(it.period, it.shift, grant, before.month) <= moved(accepted, grant, before.month)
        })
  }
}

proof fn an_untied_mirror_is_proposed(
  found: [Correction],
  proposed: [Correction],
  sheet: Sheet,
  dates: GrantDates,
) {
  require are_true_of(found, sheet) and has_every_exact_mirror(found, sheet)
  require every it in found { is_on_one_side_of(dates, it) }
  require every it in found {
    if it.is_allowed(dates) { proposed.has(it) }
  }

  claim proposes_the_untied(proposed, sheet, dates)

  prove every from: Text {
    every to: Text {
      every it in found {
        if mirror_exactly(sheet, from, to)
            and is_untied(sheet, from, to)
            and it.period.has(sheet.month)
            and stands_for(it.shift, from, to) {
          it.shift.from == from and it.shift.to == to
        }
      }
    }
  }
}

proof fn the_allowed_are_folded(found: [Correction], proposed: [Correction], dates: GrantDates) {
  require are_cut_only_by(dates, found)
  require every it in proposed { found.has(it) and it.is_allowed(dates) }
  claim are_folded(proposed)
}
