// Turns drawn stories into two pasted lists, and keeps what each row meant for the plain models.
import random { Rng }
import ./pasted { Side }
import ./share { Share }

// Few values are used, so that stories often overlap. Months count from October 2026.
pub type Month = Int where 0 <= it <= 5
type Person = Int where 0 <= it <= 1
type Grant = Int where 0 <= it <= 3
type Tens = Int where 1 <= it <= 3

// What goes wrong in payroll's list. A `reversed` charge was misplaced, and then put right. Of a
// `transferred` one, the list has only the rows that put it right. An `inexact` one is
// off by about half a point, and a `trace` is as small a charge to another grant.
type Slip =
  | misplaced
  | nearly
  | inexact
  | misplaced_inexact
  | trace
  | split
  | reversed
  | transferred
  | repeated
  | missing
  | extra
  | garbled

// One promise, which payroll charges rightly except in the months of its slip.
pub data Story {
  person: Person,
  grant: Grant,
  tens: Tens,
  months: (Month, Month),
  slip: Slip,
  wrong_grant: Grant,
  slip_months: [Bool; 6],
}

pub type Stories = List<Story> where it.size <= 8

// In a finished Row, the names are spelled as they first were.
pub data Posting { person: Text, grant: Text, first: Int, last: Int, share: Share }
pub data Row { side: Side, number: Int, posting: Posting? }
pub data Lists { promised: Text = "", charged: Text = "", rows: List<Row> = [] }

data Draft { side: Side, person: Int, grant: Int, first: Int, last: Int, share: Share? }

// An accent makes another name, and so does a longer word.
const people: List<List<Text>> = [
  ["Éva Lee", "LEE, ÉVA", "e\u{301}va  lee", "Lee,Éva"],
  ["Eva Lee", "Lee, Eva", "EVA\u{a0}LEE"],
]

pub const grants: List<List<Text>> = [
  ["NSF Reef", "nsf  reef", "NSF\u{a0}REEF"],
  ["NSF Reefs", "nsf reefs"],
  ["Kelp", "KELP"],
  ["Tide, Phase 2", "tide, phase 2"],
  ["Dept", "dept"],
  ["Startup", "STARTUP"],
]

// How payroll charges the rest of a month, mostly to the last two names above. Drawn stories would
// seldom add up to 100 by themselves.
pub type Rest =
  | nowhere
  | to_first
  | to_second
  | evenly
  | mostly_second
  | rounded
  | short
  | to_a_grant

// There's one for each person and month.
pub type Rests = [[Rest; 6]; 2]

pub const calendar: List<(Text, Int, Int)> = [
  ("October", 10, 2026), ("November", 11, 2026), ("December", 12, 2026), ("January", 1, 2027),
  ("February", 2, 2027), ("March", 3, 2027),
]

// The seed chooses the order of the rows, and how each is written.
pub fn write_lists(stories: [Story], seed: u32, rests: Rests? = none) -> Lists {
  var rng = random.new(seed), lists = Lists {}
  var drafts = stories.flat_map(story => story.drafts())
  if rests is some(given) { drafts += rest_of(drafts, given) }
  rng.shuffle(edit drafts)

  var person_names = Map<Int, Text>(), grant_names = Map<Int, Text>()
  for side in Side.all {
    has_heading = rng.chance(0.5)
    var lines = List<Text>()
    if has_heading { lines.push("{side.label} %, Period, Award, Name") }
    for draft in drafts.filter(it => it.side == side) {
      if rng.chance(0.1) { lines.push(" ") }
      person = one_of(people[draft.person], edit rng)
      grant = one_of(grants[draft.grant], edit rng)
      period = draft.period(edit rng)
      var cells: List<Text> = [person, grant, period, draft.percent(edit rng)]
      if has_heading { cells.reverse() }
      lines.push(one_of([cells.join("\t"), cells.map(it => "\"{it}\"").join(", ")], edit rng))
      is_part_month = side == :charged and draft.first != draft.last and period.contains("/15/")
      readable = if is_part_month { none } else { draft.share }
      posting = readable.map(share => Posting {
        person: person_names.get_or_insert(draft.person, person),
        grant: grant_names.get_or_insert(draft.grant, grant),
        first: draft.first,
        last: draft.last,
        share,
      })

      lists.rows.push(Row { side, number: lines.size, posting })
    }

    edit text = if side == :promised { lists.promised } else { lists.charged }
    text = lines.join("\n")
  }

  lists
}

fn rest_of(drafts: [Draft], rests: Rests) -> List<Draft> {
  var added = List<Draft>()
  for person, months in rests {
    for month, rest in months {
      own = drafts.filter(it => it.side == :charged and it.person == person)
      left: Share = 100 - own.filter(it => it.first <= month <= it.last).sum(it => it.share else 0)
      for (grant, share) in rest.charges(left).filter(it => it.1.abs() <= 100) {
        added.push(Draft { side: :charged, person, grant, first: month, last: month, share })
      }
    }
  }

  added
}

fn Rest.charges(self, left: Share) -> List<(Int, Share)> {
  half = Share.units(left.units / 2)
  match self {
    :nowhere => []
    :to_first => [(4, left)]
    :to_second => [(4, 0), (5, left)]
    :evenly => [(4, half), (5, half)]
    :mostly_second => [(4, 5), (5, left - 5)]
    :rounded => [(4, left + 0.1)]
    :short => [(4, left - 0.11)]
    :to_a_grant => [(2, left)]
  }
}

// Payroll has rows for each stretch of months in which it did the same thing.
fn Story.drafts(self) -> List<Draft> {
  (first, last) = (min(@months.0, @months.1), max(@months.0, @months.1))
  promise = Draft { side: :promised, person: @person, grant: @grant, first, last, share: @share() }
  var drafts: List<Draft> = [promise], start: Int = first
  for month in first..=last {
    if month < last and @slip_months[month + 1] == @slip_months[month] { continue }
    for (grant, share) in @charges(@slip_months[month]) {
      drafts.push(Draft { ..promise, side: :charged, grant, first: start, last: month, share })
    }

    start = month + 1
  }

  drafts
}

fn Story.share(self) -> Share { Share.units(@tens * 1000) }

fn Story.charges(self, has_slipped: Bool) -> List<(Int, Share?)> {
  (right, wrong, share) = (Int(@grant), Int(@wrong_grant), @share())
  if not has_slipped { return [(right, share)] }
  little = Share.units([50, -50, 51, -51, 33, -40][(wrong + @tens) % 6])
  match @slip {
    :misplaced => [(wrong, share)]
    :nearly => [(wrong, share + if wrong < 2 { 1.5 } else { -2 })]
    :inexact => [(right, share + little)]
    :misplaced_inexact => [(wrong, share + little)]
    :trace => [(right, share), (wrong, little.abs())]
    :split => [(wrong, share - 3.25), ((wrong + 1) % 4, 3.25)]
    :reversed => [(wrong, share), (wrong, -share), (right, share)]
    :transferred => [(wrong, -share), (right, share)]
    :repeated => [(right, share), (right, share)]
    :missing => []
    :extra => [(right, share), (wrong, 10)]
    :garbled => [(right, none)]
  }
}

fn Draft.period(self, edit rng: Rng) -> Text {
  (start, end) = (month_text(@first, edit rng), month_text(@last, edit rng))
  if @first == @last { start } else { start + one_of([" to ", "–", " - "], edit rng) + end }
}

fn month_text(month: Int, edit rng: Rng) -> Text {
  (name, number, year) = calendar[month]
  one_of(
    ["{name} {year}", "{name[..3]}-{year % 100}", "{year}-{number}", "{number}/15/{year}"],
    edit rng,
  )
}

fn Draft.percent(self, edit rng: Rng) -> Text {
  share = @share else return "#REF!"
  one_of(
    ["{share}", "{share}".replace(".", ","), if share < 0 { "({-share})" } else { "{share}%" }],
    edit rng,
  )
}

pub fn one_of(choices: [Text], edit rng: Rng) -> Text { choices[rng.below(choices.size)] }

// A cell has to be quoted if it has a quote or one of the `special` characters.
pub fn written_cell(cell: Str, special: [Text], edit rng: Rng) -> Text {
  if cell.has('"') or special.any(it => cell.contains(it)) or rng.chance(0.2) {
    "\"{cell.replace("\"", "\"\"")}\""
  } else {
    cell
  }
}
