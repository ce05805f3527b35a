import test_tabs { css, open_tab }
import ../helpers { dalia }

with test_tabs

test "an arrow points at the grant that's under, in just the months of its correction" {
  tab = open_tab("/")
  tab.click("Accept: {dalia}")
  expect tab.texts(css("tr:has(.head.accepted) th")) == ["NIH Sleep Study"]
  expect tab.count(css(".head.accepted.arrow-top")) == 2
  expect tab.texts(css("tr:has(td:last-child .head.stopped) th")) == ["Quill Fellowship"]
  expect tab.count(css(".head")) == 12
}
