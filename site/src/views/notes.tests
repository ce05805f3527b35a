import test_tabs { css, open_tab }
import ../helpers {
  accepted, amara, chen, dalia, elias_reefs, figures, hana, ivan_reefs, ivan_soil, notes,
}

with test_tabs

test "each person's notes say what was found" {
  tab = open_tab("/")
  expect tab.count(css("button", text: "Accept")) == 8
  expect notes(tab, "Chen Wei") == [
    "Exact mirror",
    chen,
    "DOE Solar Films was 25 points over and Quill Fellowship was 25 points under.",
    "Stopped by dates",
    "DOE Solar Films was 25 points over and Quill Fellowship was 25 points under in December 2026.",
    "The charge can’t move onto Quill Fellowship, whose last day is November 30, 2026.",
  ]
  expect notes(tab, "Dalia Haddad")[..2] == ["Near match", dalia]
  expect tab.texts(css("[aria-label='Farah Mahmood'] .notes p")) == [
    "DOE Solar Films is 15 points over in November 2026: 15% promised, 30% charged.",
    "DOE Solar Films is 15 points under in December 2026: 15% promised, 0% charged.",
  ]
  expect notes(tab, "Grace Tanaka") == ["Charged as promised."]
  expect notes(tab, "Elias Lindqvist")[..2] == ["Move from a fund", elias_reefs]
  expect notes(tab, "Hana Novak")[..2] == ["Move to a fund", hana]
  expect notes(tab, "Ivan Petrov")[..2] == ["Split", ivan_reefs]
}

test "undoing half of a split leaves the other half, and everyone else's" {
  tab = open_tab("/")
  for correction in [ivan_reefs, amara, ivan_soil] { tab.click("Accept: {correction}") }
  tab.click("Undo: {ivan_reefs}")
  expect accepted(tab) == [amara, ivan_soil]
  expect figures(tab, "Ivan Petrov")[..3]
    == ["NSF Coral Reefs 35 – −35", "USDA Soil Carbon 15 0 15 ·", "DOE Solar Films – 50 35 +35"]
}

test "a double click accepts a correction, and doesn't undo it again" {
  tab = open_tab("/")
  tab.double_click(css("[aria-label='Amara Okafor'] button"))
  expect accepted(tab) == [amara]
}
