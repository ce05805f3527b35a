part of roles

spec fn are_from(dates: GrantDates, names: Names) -> Bool {
  every name, entered in names {
    entered.is_fund == dates.is_fund(name) and entered.term == dates.term(name)
  }
}

spec fn has_same_figures(before: Sheet, after: Sheet) -> Bool {
  after.month == before.month and total_of(after) == total_of(before) and every name: Text {
    (was, now) = (line_of(before, name), line_of(after, name))
    now == Line { ..was, role: now.role }
  }
}

spec fn has_roles_from(names: Names, before: Sheet, after: Sheet) -> Bool {
  every name, line in after.lines {
    has_role_from(names, name, line, before.month, is_whole_month(before))
  }
}

spec fn has_role_from(
  names: Names,
  name: Text,
  line: Line,
  month: YearMonth,
  is_whole: Bool,
) -> Bool {
  names.get(name) is some(entered) and line.role == role_of(line, entered, month, is_whole)
}

proof fn a_sheet_is_prepared(
  lines: [PastedLine],
  dates: GrantDates,
  names: Names,
  person: Text,
  before: Sheet,
  after: Sheet,
) {
  require are_from(dates, names) and is_sum_of(lines, person, before)
  require has_same_figures(before, after) and has_roles_from(names, before, after)
  require has_its_fund(after) and is_most_charged(after)
  require after.fund is none or has_a_promise(lines, person)
  claim is_prepared(lines, dates, person, after)
}
