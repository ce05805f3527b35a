import ./align { align }
import ./differences { open_differences }
import ./helpers { running, term }
import ./roles { with_roles }

// Few values are used, so that differences often mirror each other, exactly or nearly.
table Amount | percent: Int {
  nothing    | 0
  ten        | 10
  nineteen   | 19
  twenty     | 20
  thirty     | 30
}

// Each pair is a promise and a charge. They fill grants A to D for October, and then later months.
fn account_with(cells: [(Amount, Amount); 12]) -> Account {
  var promised = "", charged = ""
  for i, (promise, charge) in cells {
    place = "Ann, {"ABCD"[i % 4..i % 4 + 1]}, 2026-{10 + i / 4}"
    promised += "{place}, {promise.percent}\n"
    charged += "{place}, {charge.percent}\n"
  }

  with_roles(align(promised, charged), some_dates())[0]
}

// C ends in the middle of November, and D has no dates.
fn some_dates() -> GrantDates {
  var dates = running("A B")
  dates.set("C", term("2026-01-01", "2026-11-15"))
  dates
}

// This accepts stopped corrections too, which have to have no effect.
fn reconciled(account: Account, choices: [Bool]) -> Statement {
  var decisions = Decisions()
  for i, correction in find_corrections(account, some_dates()) {
    if choices[i] { decisions.accept(correction) }
  }

  reconcile(account, some_dates(), decisions)
}

test "no choice of corrections pushes a grant past its promise or outside its dates" (
  cells: [(Amount, Amount); 12],
  choices: [Bool; 12],
) {
  for sheet in reconciled(account_with(cells), choices).sheets {
    for grant, line in sheet.lines {
      has_ended = grant == "C" and sheet.month.month == 12
      due: Share = if has_ended and line.charged > 0 { 0 } else { line.promised }
      expect min(due, line.charged) <= line.corrected() <= max(due, line.charged)
      if grant == "D" or (grant == "C" and sheet.month.month > 10) { expect line.moved <= 0 }
    }
  }
}

test "an exact correction settles both of its grants by itself" (cells: [(Amount, Amount); 12]) {
  account = account_with(cells)
  for correction in reconcile(account, some_dates(), Decisions()).proposed {
    if correction.shift.fit != :exact { continue }
    var decisions = Decisions()
    decisions.accept(correction)
    for sheet in reconcile(account, some_dates(), decisions).sheets {
      if not correction.period.has(sheet.month) { continue }
      expect sheet.lines.get(correction.shift.from)?.exact_difference() == some(0)
      expect sheet.lines.get(correction.shift.to)?.exact_difference() == some(0)
    }
  }
}

test "undoing a correction is the same as never accepting it" (cells: [(Amount, Amount); 12]) {
  account = account_with(cells)
  proposed = reconcile(account, some_dates(), Decisions()).proposed
  for regretted in proposed {
    var undone = Decisions(), skipped = Decisions()
    for correction in proposed {
      undone.accept(correction)
      if correction != regretted { skipped.accept(correction) }
    }

    undone.undo(regretted)
    statement = reconcile(account, some_dates(), undone)
    expect statement == reconcile(account, some_dates(), skipped)
    expect statement.proposed == proposed and statement.accepted.size == proposed.size - 1
  }
}

test "each difference that remains is reported once, and nothing else is" (
  cells: [(Amount, Amount); 12],
  choices: [Bool; 12],
) {
  statement = reconciled(account_with(cells), choices)
  reported = open_differences(statement)
  for sheet in statement.sheets {
    for grant, line in sheet.lines {
      runs = reported.filter(run => run.what.grant == grant and run.period.has(sheet.month))
      expect runs.size == if line.difference() == 0 { 0 } else { 1 }
      expect runs.sum(run => run.what.excess) == line.difference()
    }
  }
}
