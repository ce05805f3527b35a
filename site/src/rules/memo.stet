// The memo is built once, so that what's shown and what's copied have the same words.
import time { Date }
import ./accounting { Row, Status, count_with }
import ./differences { open_differences }
import ./grant_dates { GrantDates }
import ./period { day_label }
import ./register { why_left_out }
import ./review { Review }
import ./wording

pub data Item { sentence: Text, detail: Text }
pub data Section { title: Text, items: List<Item>, is_numbered: Bool = false }

pub data Memo {
  headings: List<(Text, Text)>,
  opening: Text,
  sections: List<Section>,
  closing: Text,
}

pub data Address { to: Text = "", from: Text = "" }

const opening = "Payroll’s charges were compared with the effort promised to each grant."
const assurance = "No correction changes a person’s total for a month, or moves a charge onto a grant outside its dates."

pub fn write_memo(review: Review, dates: GrantDates, address: Address, today: Date?) -> Memo {
  headings: List<(Text, Text)> = [
    ("To", address.to.trim()),
    ("From", address.from.trim()),
    ("Date", today.map(day_label) else ""),
    ("Subject", review.period.map(period => "Salary charges for {period.label()}") else ""),
  ]

  var sections: List<Section> = [corrections(review), unexplained(review, dates)]
  not_compared = left_out(review)
  if not not_compared.items.is_empty() { sections.push(not_compared) }

  Memo {
    headings: headings.filter(((_, text)) => text != ""),
    opening: if review.accepted().is_empty() { opening } else { "{opening} {assurance}" },
    sections,
    closing: tally(review.rows),
  }
}

fn corrections(review: Review) -> Section {
  items = review.accepted().map(correction => Item {
    sentence: wording.instruction(correction),
    detail: wording.evidence(correction.mirror),
  })

  Section { title: "Corrections to make", items, is_numbered: true }
}

fn unexplained(review: Review, dates: GrantDates) -> Section {
  var items = List<Item>()
  for person, statement in review.statements {
    for run in open_differences(statement, dates) {
      items.push(Item {
        sentence: "{person}: {wording.difference(run)}",
        detail: wording.clue(run, dates),
      })
    }
  }

  Section { title: "Unexplained differences", items }
}

fn left_out(review: Review) -> Section {
  items = review.rows.filter_map(row => Item {
    sentence: "{row.line.side.label} list, line {row.line.number}.",
    detail: try why_left_out(row.line, review.period),
  })

  Section { title: "Rows not compared", items }
}

fn tally(rows: [Row]) -> Text {
  counts = Status.all.map(status => "{count_with(rows, status).with_commas()} {status.name}")
  "{rows.size.with_noun("row", "rows")} in all: {counts.join(", ")}."
}

pub fn Memo.plain_text(self) -> Text {
  headings = @headings.map(((name, text)) => "{name}: {text}").join("\n")
  sections = @sections.map(section => section.plain_text()).join("\n\n")
  "MEMORANDUM\n\n{headings}\n\n{@opening}\n\n{sections}\n\n{@closing}\n"
}

fn Section.plain_text(self) -> Text {
  var text = @title.upper_ascii()
  if @items.is_empty() { text += "\n\nNone." }
  for i, item in @items {
    marker = if @is_numbered { "{i + 1}. " } else { "- " }
    text += "\n\n{marker}{item.sentence}\n{" ".repeat(marker.size)}{item.detail}"
  }

  text
}
