// Folds consecutive months in which the same thing happened.
import time { YearMonth }
import ./period { Period, are_apart }

pub data Run<T> { what: T, period: Period }

// Records that `what` happened in `month`. Months have to be added in order for runs to be whole.
pub fn add_month<T: Equal + Copy + Owned>(edit runs: List<Run<T>>, what: T, month: YearMonth) {
  // Folding neither loses a month nor invents one.
  claim every thing: T {
    every other: YearMonth {
      covers(runs, thing, other)
        == (covers(old runs, thing, other) or (thing == what and other == month))
    }
  }

  // Each run stays as long as it can be.
  claim if are_whole(old runs) and ends_before(old runs, what, month) { are_whole(runs) }

  match runs.find_where(run => run.what == what and run.period.last.months_until(month) == 1) {
    some(i) => runs[i].period.last = month
    none => runs.push(Run { what, period: Period.only(month) })
  }
}

pub spec fn covers<T: Equal>(runs: [Run<T>], what: T, month: YearMonth) -> Bool {
  any run in runs { run.what == what and run.period.has(month) }
}

// Whether two runs of the same thing always have a month between them.
pub spec fn are_whole<T: Equal>(runs: [Run<T>]) -> Bool {
  every i, a in runs {
    every j, b in runs { i == j or a.what != b.what or are_apart(a.period, b.period) }
  }
}

pub spec fn ends_before<T: Equal>(runs: [Run<T>], what: T, month: YearMonth) -> Bool {
  every run in runs { run.what != what or run.period.last < month }
}
