// A slow, plain model of the corrections, the rows' statuses and the memo's sentences. It calls
// none of the code that it checks.
import ./drawn_lists { Row, calendar }
import ./plain_pairing { Mistake, Pair, Standing, pair_up }
import ./plain_sums { Cell }
import ./share { Share }

// The whole months within each grant's dates. A grant with no dates isn't here.
pub type OpenMonths = Map<Text, List<Int>>

pub data Stretch { first: Int, last: Int }
pub data Fix { person: Text, mistake: Mistake, months: Stretch, is_tied: Bool }

// The funds that the lists name, and the people whom the promises do.
pub data Named { funds: List<Text> = [], people: List<Text> = [] }

pub fn fixes_for(cells: [Cell], open: OpenMonths, named: Named = Named {}) -> List<Fix> {
  var fixes = List<Fix>()
  for person in Set.of(cells.map(cell => cell.person)) {
    var allowed = List<(Int, Pair)>(), pairs = List<Pair>()
    standings = List.filled_by(calendar.size, month => {
      cells.filter(it => it.person == person and it.month == month).map(it => Standing {
        grant: it.grant,
        excess: it.excess(),
        is_within_dates: can_take(it.grant, month, open),
      })
    })

    for month in 0..calendar.size {
      pairs = pair_up(standings[month], pairs, standings[month + 1..])
      if cells.any(it => it.person == person and it.month == month and it.charges.sum() < 0) {
        continue
      }

      allowed += pairs.filter(it => can_take(it.mistake.to, month, open)).map(it => (month, it))
      if not named.people.has(person) { continue }
      own = cells.filter(it => it.person == person and it.month == month)
      for mistake in fund_moves(own, pairs, open, named.funds) {
        allowed.push((month, Pair { mistake, is_tied: false }))
      }
    }

    for (month, pair) in allowed {
      same = allowed.filter(it => it.1.mistake == pair.mistake)
      months = stretch_from(month, same.map(it => it.0)) else continue
      is_tied = same.any(it => months.has(it.0) and it.1.is_tied)
      fixes.push(Fix { person, mistake: pair.mistake, months, is_tied })
    }
  }

  fixes
}

// The moves that are offered in one person's month.
fn fund_moves(month: [Cell], pairs: [Pair], open: OpenMonths, funds: [Text]) -> List<Mistake> {
  if not is_whole(month) { return [] }
  charged = month.filter(it => it.is_fund and it.charges.sum() > 0)
  (fund, charge): (Text, Share) = match charged
      .sorted_by(it => (-it.charges.sum(), it.grant.lower_ascii()))
      .first() {
    some(most) => (most.grant, most.charges.sum())
    none => if funds.size == 1 { (funds[0], 0) } else { return [] }
  }

  left = month.filter(
    it => pairs.all(pair => pair.mistake.from != it.grant and pair.mistake.to != it.grant)
  )
  overs = left.filter(it => it.excess() > 0 and can_take(fund, it.month, open))
  var unders = left.filter(it => it.excess() < 0 and can_take(it.grant, it.month, open))
  if charge + unders.sum(it => it.excess()) < 0 { unders.clear() }
  (overs + unders).map(it => {
    (over, under) = (it.excess().abs(), it.excess().abs())
    if it.excess() < 0 {
      return Mistake { from: fund, to: it.grant, over, under, kind: :shortfall }
    }

    Mistake {
      from: it.grant,
      to: fund,
      over,
      under,
      kind: if it.is_stray() { :stray } else { :excess },
    }
  })
}

fn can_take(grant: Str, month: Int, open: OpenMonths) -> Bool {
  open.get(grant)?.has(month) else false
}

// Returns none if the stretch began in an earlier month.
fn stretch_from(first: Int, months: [Int]) -> Stretch? {
  if months.has(first - 1) { return none }
  var last = first
  while months.has(last + 1) { last += 1 }
  Stretch { first, last }
}

pub fn Stretch.has(self, month: Int) -> Bool { @first <= month <= @last }

fn moved_onto(cell: Cell, accepted: [Fix]) -> Share {
  here = accepted.filter(fix => fix.person == cell.person and fix.months.has(cell.month))
  here.filter(fix => fix.mistake.to == cell.grant).sum(fix => fix.share())
    - here.filter(fix => fix.mistake.from == cell.grant).sum(fix => fix.share())
}

pub fn has_rounding(cells: [Cell], accepted: [Fix]) -> Bool {
  cells.any(cell => cell.is_rounding(moved_onto(cell, accepted)))
}

fn Fix.touches(self, cell: Cell) -> Bool {
  @person == cell.person
    and @months.has(cell.month)
    and (@mistake.from == cell.grant or @mistake.to == cell.grant)
}

fn Fix.share(self) -> Share { min(@mistake.over, @mistake.under) }

fn month_of(cell: Cell, cells: [Cell]) -> List<Cell> {
  cells.filter(it => it.person == cell.person and it.month == cell.month)
}

fn total(month: [Cell]) -> Share { month.sum(it => it.charges.sum()) }

fn is_whole(month: [Cell]) -> Bool {
  9990 <= total(month).units <= 10010 and month.all(it => it.charges.sum() >= 0)
}

// A sentence for each month that isn't whole and has a fund's row, with "…" in place of the month.
pub fn open_totals(cells: [Cell]) -> List<(Int, Text)> {
  open = cells.filter(it => it.is_fund and not is_whole(month_of(it, cells)))
  sentences = open.map(it => {
    (it.month, "{it.person}: Payroll’s total is {number(total(month_of(it, cells)))}% ….")
  })

  Set.of(sentences).keys()
}

pub fn cells_for(row: Row, cells: [Cell]) -> List<Cell> {
  posting = row.posting else return []
  cells.filter(cell => cell.is_in(posting))
}

pub fn status(row: Row, cells: [Cell], accepted: [Fix]) -> Text {
  if row.posting is none { return "unreadable" }
  own = cells_for(row, cells)
  if own.is_empty() { return "open" }
  if own[0].is_fund {
    if not own.all(it => is_whole(month_of(it, cells))) { return "open" }
    return if own.any(it => accepted.any(fix => fix.touches(it))) { "corrected" } else { "matched" }
  }

  if own.all(it => it.excess() == 0) { return "matched" }
  is_settled = own.all(it => it.excess(moved: moved_onto(it, accepted)) == 0)
  if is_settled { "corrected" } else { "open" }
}

pub fn Fix.sentence(self) -> Text {
  salary = "{number(@share())}% of {@person}’s salary"
  "Move {salary} from {@mistake.from} to {@mistake.to} {@months.words()}."
}

// Whether it takes a charge off a grant in a month that's outside the grant's dates.
pub fn Fix.moves_a_stray(self, cells: [Cell]) -> Bool {
  cells.any(it => {
    (it.person, it.grant) == (@person, @mistake.from) and @months.has(it.month) and it.is_stray()
  })
}

// This leaves out the sentences that give a grant's dates.
pub fn Fix.detail(self) -> Text {
  Mistake { from, to, over, under, kind } = @mistake
  if kind is :excess | :stray {
    return "{from} was {excess(over)}. The other side is {to}, a department fund."
  }

  if kind == :shortfall {
    return "{to} was {excess(-under)}. The other side is {from}, a department fund."
  }

  var text = "{from} was {excess(over)} and {to} was {excess(-under)}."
  if kind == :split { text += " It’s one part of a split that adds up exactly." }
  if kind == :near {
    text += " This leaves {if over > under { from } else { to }} {excess(over - under)}."
  }

  if @is_tied {
    text += " Another pair of grants fits these figures just as well."
  }

  text
}

// The sentence for a cell that still differs, with "…" in place of its months.
pub fn unexplained(cell: Cell, accepted: [Fix]) -> Text? {
  (promised, moved) = (cell.promises.sum(), moved_onto(cell, accepted))
  charged = cell.charges.sum() + moved
  if cell.is_fund or cell.excess(moved: moved) == 0 { return none }
  aside = if cell.is_stray() and promised > 0 { " but not counted" } else { "" }
  ending = if moved == 0 { "charged" } else { "charged once corrected" }
  figures = "{number(promised)}% promised{aside}, {number(charged)}% {ending}"
  "{cell.person}: {cell.grant} is {excess(cell.excess(moved: moved))} …: {figures}."
}

pub fn Stretch.words(self) -> Text {
  ((start, _, start_year), (end, _, end_year)) = (calendar[@first], calendar[@last])
  if @first == @last { return "in {end} {end_year}" }
  if start_year == end_year { return "in each month from {start} to {end} {end_year}" }
  "in each month from {start} {start_year} to {end} {end_year}"
}

fn excess(share: Share) -> Text {
  unit = if share.abs() == 1 { "point" } else { "points" }
  "{number(share.abs())} {unit} {if share > 0 { "over" } else { "under" }}"
}

fn number(share: Share) -> Text {
  if share < 0 { return "−{number(-share)}" }
  (whole, hundredths) = (share.units / 100, share.units % 100)
  if hundredths == 0 { return "{whole}" }
  if hundredths % 10 == 0 { "{whole}.{hundredths / 10}" } else { "{share}" }
}
