// A made-up quarter that has one of each thing that the page can find.
import time { Date }
import ../rules/grant_dates { Term }
import ../rules/work { Work }

const promised: Str = embed "promised.csv"
const charged: Str = embed "charged.csv"

const terms: List<(Text, Text, Text)> = [
  ("NSF Coral Reefs", "2025-09-01", "2028-08-31"),
  ("NOAA Tide Gauges", "2026-10-01", "2029-09-30"),
  ("DOE Solar Films", "2024-07-01", "2027-06-30"),
  ("Quill Fellowship", "2024-12-01", "2026-11-30"),
  ("NIH Sleep Study", "2023-04-01", "2028-03-31"),
  ("NIH Memory Trial", "2026-02-01", "2031-01-31"),
  ("USDA Soil Carbon", "2026-01-01", "2027-12-31"),
]

pub fn are_samples(work: Work) -> Bool { work.promised == promised and work.charged == charged }

pub fn is_sample(list: Str) -> Bool { list == promised or list == charged }

pub fn with_samples(take work: Work) -> Work {
  work.start_over(promised, charged)
  for (grant, start, end) in terms {
    if work.dates.term(grant) is none { work.dates.set(grant, term(start, end)) }
  }

  work
}

// The made-up dates go too, so that they can't be taken for those of a real grant.
pub fn emptied(take work: Work) -> Work {
  work.start_over("", "")
  for (grant, start, end) in terms {
    if work.dates.term(grant) == term(start, end) { work.dates.forget(grant) }
  }

  work
}

fn term(start: Str, end: Str) -> Term { Term { start: day(start), end: day(end) } }

fn day(text: Str) -> Date { Date.parse(text) else panic("a sample's date is wrong") }
