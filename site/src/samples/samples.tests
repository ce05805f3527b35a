test "someone's own dates outlast the samples and a clearing, even under a sample's name" {
  grant = each("Reef", "NSF Coral Reefs")
  own = term("2020-01-01", "2020-12-31")
  var work = Work {}
  work.dates.set(grant, own)
  expect with_samples(work).dates.term(grant) == own
  expect emptied(with_samples(work)) == work
}

test "the samples' mark goes with them, unless she has made it herself" {
  expect with_samples(Work {}).dates.is_fund(fund)
  expect emptied(with_samples(with_samples(Work {}))) == Work {}

  var work = each(Work {}, with_samples(Work {}))
  work.set_fund(fund.upper_ascii(), true)
  expect emptied(work).dates.is_fund(fund) and emptied(with_samples(work)).dates.is_fund(fund)
}

test "the samples as they were before funds are still samples" {
  older = Work {
    promised: promised.lines()[..12].map(line => "{line}\n").join(""),
    charged: charged.lines()[..29].map(line => "{line}\n").join(""),
  }

  expect are_samples(older) and is_sample(older.promised) and is_sample(older.charged)
}
