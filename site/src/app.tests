import test_tabs { css, open_tab }

with test_tabs

test "the ledger aligns the samples by person and month" {
  tab = open_tab("/")
  expect tab.is_visible("October to December 2026")
  expect tab.texts(css(".person h2")) == [
    "Amara Okafor", "Chen Wei", "Dalia Haddad", "Elias Lindqvist", "Farah Mahmood", "Grace Tanaka",
  ]
  expect tab.texts(css("[aria-label='Dalia Haddad'] .month"))
    == ["October 2026", "November 2026", "December 2026"]
  expect tab.texts(css("[aria-label='Dalia Haddad'] :is(tbody, tfoot) tr")) == [
    "NIH Sleep Study 30 30 · 30 15 −15 30 15 −15",
    "NIH Memory Trial 25 25 · 25 41 +16 25 41 +16",
    "Total 55 55 · 55 56 +1 55 56 +1",
  ]
}
