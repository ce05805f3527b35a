test "someone's own dates outlast the samples and a clearing, even under a sample's name" {
  grant = each("Reef", "NSF Coral Reefs")
  own = term("2020-01-01", "2020-12-31")
  var work = Work {}
  work.dates.set(grant, own)
  expect with_samples(work).dates.term(grant) == own
  expect emptied(with_samples(work)) == work
}
