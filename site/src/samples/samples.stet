// A made-up quarter that has one of each thing that the page can find.
import time { Date }
import ../rules/grant_dates { Term }
import ../rules/work { Work }

const promised: Str = embed "promised.csv"
const charged: Str = embed "charged.csv"

const terms: List<(Text, Text, Text)> = [
  ("NSF Coral Reefs", "2025-09-01", "2028-08-31"),
  ("NOAA Tide Gauges", "2026-10-01", "2029-09-30"),
  ("DOE Solar Films", "2024-07-01", "2027-06-30"),
  ("Quill Fellowship", "2024-12-01", "2026-11-30"),
  ("NIH Sleep Study", "2023-04-01", "2028-03-31"),
  ("NIH Memory Trial", "2026-02-01", "2031-01-31"),
  ("USDA Soil Carbon", "2026-01-01", "2027-12-31"),
  ("Mellon Archive", "2023-11-16", "2026-11-15"),
]

const fund = "Department funds"

// Work that was saved before there were funds has the samples without their last two people.
const all_versions: List<(Text, Text)> = [
  (promised, charged),
  (promised.cut_text("Hana Novak").0, charged.cut_text("\"Novak, Hana").0),
]

pub fn are_samples(work: Work) -> Bool {
  all_versions.any(it => it.0 == work.promised and it.1 == work.charged)
}

pub fn is_sample(list: Str) -> Bool { all_versions.any(it => it.0 == list or it.1 == list) }

pub fn with_samples(take work: Work) -> Work {
  work.start_over(promised, charged)
  for (grant, start, end) in terms {
    if work.dates.term(grant) is none { work.dates.set(grant, term(start, end)) }
  }

  if not work.dates.is_fund(fund) {
    work.dates.set_fund(fund, true)
    work.sample_fund = fund
  }

  work
}

// The made-up dates and mark go too, so that they can't be taken for those of a real grant.
pub fn emptied(take work: Work) -> Work {
  work.start_over("", "")
  for (grant, start, end) in terms {
    if work.dates.term(grant) == term(start, end) { work.dates.forget(grant) }
  }

  if copy work.sample_fund is some(name) { work.set_fund(name, false) }
  work
}

fn term(start: Str, end: Str) -> Term { Term { start: day(start), end: day(end) } }

fn day(text: Str) -> Date { Date.parse(text) else panic("a sample's date is wrong") }
