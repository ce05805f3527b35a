// The memo is built once, so that what's shown and what's copied have the same words.
import time { Date }
import ./accounting { Row, Status, count_with }
import ./correction { Correction }
import ./differences { Difference, Total, are_settled, open_differences, open_totals }
import ./grant_dates { GrantDates }
import ./pasted { PastedLine }
import ./period { day_label }
import ./register { is_left_out, why_left_out }
import ./review { Review, stands }
import ./runs { Run }
import ./sheet { exact_excess_in, has_rounding, must_be_reported }
import ./statement { Statement }
import ./wording

pub data Item { sentence: Text, detail: Text }
pub data Section { title: Text, items: List<Item>, is_numbered: Bool = false }

pub data Memo {
  headings: List<(Text, Text)>,
  opening: Text,
  sections: List<Section>,
  closing: Text,
}

pub data Address { to: Text = "", from: Text = "" }

const opening = "Payroll’s charges were compared with the effort promised to each grant."
const assurance = "No correction changes a person’s total for a month, or moves a charge onto a grant outside its dates."
const on_rounding = "A grant’s difference of half a point or less in a month is treated as rounding and left as it is, unless it’s all or part of a charge outside the grant’s dates."

pub fn write_memo(review: Review, dates: GrantDates, address: Address, today: Date?) -> Memo {
  claim result.sections.size >= 2
  claim instructs_just_the_accepted(result.sections[0], review, dates)
  claim reports_just_what_differs(result.sections[1], review, dates)

  // It says that nothing is unexplained just when every grant is now charged as promised, apart
  // from rounding, and every fund's month is whole.
  claim result.sections[1].items.is_empty()
    == every _, statement in review.statements { are_settled(statement.sheets) }

  // Rounding never hides a grant that's more than half a point from its promise, nor any salary
  // that's left on one outside its dates.
  claim every _, statement in review.statements {
    hides_nothing(result.sections[1].items, statement, dates)
  }

  // It says how rounding is treated just when there's some.
  claim result.opening.ends_with(on_rounding) == has_any_rounding(review)

  // A third section has the rows that weren't compared, if there are any.
  spec uncompared = review.rows.filter(row => is_left_out(row.line, review.period))
  claim result.sections.size == if uncompared.is_empty() { 2 } else { 3 }
  claim if result.sections.get(2) is some(section) {
    section.items.map(item => item.sentence) == uncompared.map(row => place_of(row.line))
  }

  headings: List<(Text, Text)> = [
    ("To", address.to.trim()),
    ("From", address.from.trim()),
    ("Date", today.map(day_label) else ""),
    ("Subject", review.period.map(period => "Salary charges for {period.label()}") else ""),
  ]

  var sections: List<Section> = [corrections(review, dates), unexplained(review, dates)]
  not_compared = left_out(review)
  if not not_compared.items.is_empty() { sections.push(not_compared) }

  Memo {
    headings: headings.filter(((_, text)) => text != ""),
    opening: opening_for(review),
    sections,
    closing: tally(review.rows),
  }
}

fn opening_for(review: Review) -> Text {
  claim result.ends_with(on_rounding) == has_any_rounding(review)

  var text: Text = opening
  if not review.accepted().is_empty() { text += " {assurance}" }
  if review.statements.any((_, statement) => statement.has_rounding()) { text += " {on_rounding}" }
  text
}

fn corrections(review: Review, dates: GrantDates) -> Section {
  claim instructs_just_the_accepted(result, review, dates)

  items = review.accepted().map(correction => correction_item(correction, dates))
  Section { title: "Corrections to make", items, is_numbered: true }
}

fn correction_item(correction: Correction, dates: GrantDates) -> Item {
  Item { sentence: wording.instruction(correction), detail: wording.evidence(correction, dates) }
}

fn unexplained(review: Review, dates: GrantDates) -> Section {
  claim reports_just_what_differs(result, review, dates)
  claim result.items.is_empty()
    == every _, statement in review.statements { are_settled(statement.sheets) }
  claim every _, statement in review.statements { hides_nothing(result.items, statement, dates) }

  items = review.statements.values().flat_map(statement => difference_items(statement, dates))
  Section { title: "Unexplained differences", items }
}

fn difference_items(statement: Statement, dates: GrantDates) -> List<Item> {
  claim every item: Item { result.has(item) == reports_on(statement, item, dates) }
  claim result.is_empty() == are_settled(statement.sheets)
  claim hides_nothing(result, statement, dates)

  open_totals(statement).map(run => total_item(statement.person, run))
    + open_differences(statement).map(run => difference_item(statement.person, run, dates))
}

fn total_item(person: Str, run: Run<Total>) -> Item {
  Item { sentence: "{person}: {wording.total(run)}", detail: wording.why_not_whole(run.what) }
}

fn difference_item(person: Str, run: Run<Difference>, dates: GrantDates) -> Item {
  Item { sentence: "{person}: {wording.difference(run)}", detail: wording.clue(run, dates) }
}

fn left_out(review: Review) -> Section {
  claim result.items.map(item => item.sentence)
    == review.rows
      .filter(row => is_left_out(row.line, review.period))
      .map(row => place_of(row.line))

  items = review.rows.filter_map(row => Item {
    sentence: place_of(row.line),
    detail: try why_left_out(row.line, review.period),
  })

  Section { title: "Rows not compared", items }
}

fn place_of(line: PastedLine) -> Text { "{line.side.label} list, line {line.number}." }

fn tally(rows: [Row]) -> Text {
  counts = Status.all.map(status => "{count_with(rows, status).with_commas()} {status.name}")
  "{rows.size.with_noun("row", "rows")} in all: {counts.join(", ")}."
}

pub fn Memo.plain_text(self) -> Text {
  headings = @headings.map(((name, text)) => "{name}: {text}").join("\n")
  sections = @sections.map(section => section.plain_text()).join("\n\n")
  "MEMORANDUM\n\n{headings}\n\n{@opening}\n\n{sections}\n\n{@closing}\n"
}

fn Section.plain_text(self) -> Text {
  var text = @title.upper_ascii()
  if @items.is_empty() { text += "\n\nNone." }
  for i, item in @items {
    marker = if @is_numbered { "{i + 1}. " } else { "- " }
    text += "\n\n{marker}{item.sentence}\n{" ".repeat(marker.size)}{item.detail}"
  }

  text
}

spec fn instructs_just_the_accepted(section: Section, review: Review, dates: GrantDates) -> Bool {
  section.items.size == review.statements.values().sum(statement => statement.accepted.size)
    and every item: Item {
      section.items.has(item) == any it: Correction {
        stands(it, review.statements) and item == correction_item(it, dates)
      }
    }
}

spec fn reports_just_what_differs(section: Section, review: Review, dates: GrantDates) -> Bool {
  every item: Item {
    section.items.has(item)
      == any _, statement in review.statements { reports_on(statement, item, dates) }
  }
}

spec fn hides_nothing(items: [Item], statement: Statement, dates: GrantDates) -> Bool {
  every sheet in statement.sheets {
    every grant, line in sheet.lines {
      not must_be_reported(line) or any run in open_differences(statement) {
        run.what.grant == grant
          and run.what.excess == exact_excess_in(line)
          and run.period.has(sheet.month)
          and items.has(difference_item(statement.person, run, dates))
      }
    }
  }
}

spec fn has_any_rounding(review: Review) -> Bool {
  any _, statement in review.statements {
    any sheet in statement.sheets {
      any _, line in sheet.lines { has_rounding(line) }
    }
  }
}

spec fn reports_on(statement: Statement, item: Item, dates: GrantDates) -> Bool {
  (any run in open_totals(statement) { item == total_item(statement.person, run) })
    or any run in open_differences(statement) {
      item == difference_item(statement.person, run, dates)
    }
}
