// The sentences that the ledger and the memo share.
import ./correction { Correction }
import ./differences { Clue, Difference, Total }
import ./doubts { Doubts }
import ./grant_dates { GrantDates }
import ./period { Period, day_label }
import ./runs { Run }
import ./share { Share, percent, points }
import ./shift { Shift }

pub fn instruction(correction: Correction) -> Text {
  shift = correction.shift
  salary = "{percent(shift.share())} of {correction.person}’s salary"
  "Move {salary} from {shift.from} to {shift.to} {during(correction.period)}."
}

// Why a correction is proposed, and any reason to doubt it.
pub fn evidence(correction: Correction, dates: GrantDates) -> Text {
  shift = correction.shift
  fit = match shift.fit {
    :exact => ""
    :to_fund | :outside_to_fund | :from_fund => fund_note(shift)
    :split => " It’s one part of a split that adds up exactly."
    :near => {
      larger = if shift.over > shift.under { shift.from } else { shift.to }
      " This leaves {larger} {over_or_under(shift.over - shift.under)}."
    }
  }

  "{both_sides(shift)}.{source_date_reason(correction, dates)}{fit}{tie_flag(shift.has_rival)}"
}

// These are for the ledger alone.
pub fn warnings(correction: Correction, doubts: Doubts) -> List<Text> {
  var sentences = List<Text>()
  if not doubts.added_lines.is_empty() {
    lines = listed(doubts.added_lines.map(line => "{line}"))
    sentences.push(
      "Check the promise to {correction.shift.to}. It adds up lines {lines} of the promised list, and one may repeat or renew another."
    )
  }

  if doubts.may_be_unreadable {
    sentences.push(
      "The promise to {correction.shift.from} may be unreadable. None was read for some or all of this time, and the promised list has an unreadable row."
    )
  }

  sentences
}

pub fn stopped_correction(correction: Correction, dates: GrantDates) -> Text {
  shift = correction.shift
  reason = source_date_reason(correction, dates)
  "{both_sides(shift)} {during(correction.period)}.{reason}{fund_note(shift)}{tie_flag(shift.has_rival)}"
}

// For a correction that has lapsed, says if one of its names has been marked or unmarked since.
pub fn changed_mark(shift: Shift, dates: GrantDates) -> Text? {
  was_onto_fund = shift.fit is :to_fund | :outside_to_fund
  for (name, was_fund) in [(shift.from, shift.fit == :from_fund), (shift.to, was_onto_fund)] {
    if dates.is_fund(name) != was_fund {
      return "{name} is {if was_fund { "no longer" } else { "now" }} marked as a department fund."
    }
  }

  none
}

// Why a grant can't take a charge for a period that its dates don't allow.
pub fn obstacle(grant: Str, period: Period, dates: GrantDates) -> Text {
  term = dates.term(grant) else return "Nothing can move onto {grant} until its dates are entered."
  limit = if term.start > period.first.first_day() {
    "first day is {day_label(term.start)}"
  } else {
    "last day is {day_label(term.end)}"
  }

  "The charge can’t move onto {grant}, whose {limit}."
}

pub fn difference(run: Run<Difference>) -> Text {
  Difference { grant, promised, charged, excess, is_corrected, is_outside_dates, .. } = run.what
  aside = if is_outside_dates and promised != 0 { " but not counted" } else { "" }
  when = if is_corrected { " once corrected" } else { "" }
  figures = "{percent(promised)} promised{aside}, {percent(charged)} charged{when}"
  "{grant} is {over_or_under(excess)} {during(run.period)}: {figures}."
}

pub fn clue(run: Run<Difference>, dates: GrantDates) -> Text {
  Difference { grant, is_outside_dates, .. } = run.what
  reason: Text = if is_outside_dates { date_reason(grant, run.period, dates) } else { "" }
  "{clue_alone(run, dates)}{reason}"
}

fn clue_alone(run: Run<Difference>, dates: GrantDates) -> Text {
  match run.what.clue {
    :not_accepted => "A correction was proposed, and has not been accepted."
    :stopped_mirror(grant, has_rival) =>
      "It mirrors another difference. {obstacle(grant, run.period, dates)}{tie_flag(has_rival)}"
    :stopped_move(from, onto) =>
      "A move from {from} to {onto} would settle it. {obstacle(onto, run.period, dates)}"
    :uncovered(fund, grants) => "{fund} can’t cover {listed(grants)} from what payroll charged to it, so nothing is proposed from that fund."
    :adjustment => "This person’s charges to a grant add up to less than zero in that time, so payroll’s list may hold only an adjustment. No correction is proposed."
    :remainder => "This is what remains after a near match."
    :nothing_charged => "No payroll row was read for this name in that time."
    :nothing_promised => "No promise was read for this name in that time."
    :outside_dates => "The charge is outside the grant’s dates."
    :several_charges => "The charge adds up several payroll rows, so one may be a repeat."
    :several_promises => "The promise adds up several rows."
    :unmirrored => "No other difference is left that mirrors it."
  }
}

pub fn total(run: Run<Total>) -> Text {
  "Payroll’s total is {percent(run.what.charged)} {during(run.period)}."
}

pub fn why_not_whole(month: Total) -> Text {
  fault = if month.may_be_adjustment {
    "A grant or fund is charged less than zero"
  } else {
    "That isn’t a whole month’s 100%"
  }

  "{fault}, so nothing moves to or from a fund in that time, and any fund’s rows stay open."
}

// A fund's dates don't limit what moves off it.
fn source_date_reason(correction: Correction, dates: GrantDates) -> Text {
  if correction.shift.fit == :from_fund { return "" }
  date_reason(correction.shift.from, correction.period, dates)
}

// For a grant that's charged throughout the period, gives any date that sets its promise aside.
fn date_reason(grant: Str, period: Period, dates: GrantDates) -> Text {
  term = dates.term(grant) else return ""
  var reason = ""
  if period.first < term.start.year_month() {
    reason += " {grant}, whose first day is {day_label(term.start)}, counts as promised nothing in earlier months."
  }

  if period.last > term.end.year_month() {
    reason += " {grant}, whose last day is {day_label(term.end)}, counts as promised nothing in later months."
  }

  reason
}

fn tie_flag(has_rival: Bool) -> Text {
  if has_rival { " Another pair of grants fits these figures just as well." } else { "" }
}

// A fund is never over or under, so only its grant's side is given.
fn both_sides(shift: Shift) -> Text {
  over = "{shift.from} was {points(shift.over)} over"
  under = "{shift.to} was {points(shift.under)} under"
  match shift.fit {
    :exact | :split | :near => "{over} and {under}"
    :to_fund | :outside_to_fund => over
    :from_fund => under
  }
}

fn fund_note(shift: Shift) -> Text {
  match shift.fit {
    :exact | :split | :near => ""
    :to_fund | :outside_to_fund => " The other side is {shift.to}, a department fund."
    :from_fund => " The other side is {shift.from}, a department fund."
  }
}

// As in "Kelp, Reef and Tide".
fn listed(names: [Text]) -> Text {
  if names.size < 2 { return names.join("") }
  "{names[..names.size - 1].join(", ")} and {names[names.size - 1]}"
}

fn over_or_under(excess: Share) -> Text {
  "{points(excess)} {if excess > 0 { "over" } else { "under" }}"
}

fn during(period: Period) -> Text {
  if period.first == period.last {
    "in {period.label()}"
  } else {
    "in each month from {period.label()}"
  }
}
