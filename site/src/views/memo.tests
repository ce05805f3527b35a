import test_tabs { css, open_blank_tab, open_tab, role, wait }
import ../helpers {
  amara, chen, dalia, elias_reefs, elias_soil, hana, ivan_reefs, memo_sentences, open_with,
}

with test_tabs

test "the copied memo has the accepted corrections, with all that's unexplained beneath" {
  tab = open_tab("/")
  for correction in [dalia, hana, amara, ivan_reefs, elias_reefs, chen, elias_soil] {
    tab.click("Accept: {correction}")
  }

  tab.click("Undo: {elias_soil}")
  tab.click("Memo")
  tab.type("To", "Payroll Office")
  tab.type("From", "R. Ames")
  tab.click("Copy the memo")
  expect tab.is_visible("The memo is copied.")
  expect tab.copied() == """
    MEMORANDUM

    To: Payroll Office
    From: R. Ames
    Date: March 1, 2027
    Subject: Salary charges for October to December 2026

    Payroll’s charges were compared with the effort promised to each grant. No correction changes a person’s total for a month, or moves a charge onto a grant outside its dates.

    CORRECTIONS TO MAKE

    1. {amara}
       NSF Coral Reefs was 20 points over and NOAA Tide Gauges was 20 points under.

    2. {chen}
       DOE Solar Films was 25 points over and Quill Fellowship was 25 points under.

    3. {dalia}
       NIH Memory Trial was 16 points over and NIH Sleep Study was 15 points under. This leaves NIH Memory Trial 1 point over.

    4. {elias_reefs}
       NSF Coral Reefs was 60 points under. The other side is Department funds, a department fund.

    5. {hana}
       Mellon Archive was 30 points over. Mellon Archive, whose last day is November 15, 2026, counts as promised nothing in later months. The other side is Department funds, a department fund.

    6. {ivan_reefs}
       DOE Solar Films was 50 points over and NSF Coral Reefs was 35 points under. It’s one part of a split that adds up exactly.

    UNEXPLAINED DIFFERENCES

    - Chen Wei: DOE Solar Films is 25 points over in December 2026: 75% promised, 100% charged.
      It mirrors another difference. The charge can’t move onto Quill Fellowship, whose last day is November 30, 2026.

    - Chen Wei: Quill Fellowship is 25 points under in December 2026: 25% promised, 0% charged.
      It mirrors another difference. The charge can’t move onto Quill Fellowship, whose last day is November 30, 2026.

    - Dalia Haddad: NIH Memory Trial is 1 point over in each month from November to December 2026: 25% promised, 26% charged once corrected.
      This is what remains after a near match.

    - Elias Lindqvist: USDA Soil Carbon is 40 points under in October 2026: 40% promised, 0% charged.
      A correction was proposed, and has not been accepted.

    - Farah Mahmood: DOE Solar Films is 15 points over in November 2026: 15% promised, 30% charged.
      The charge adds up several payroll rows, so one may be a repeat.

    - Farah Mahmood: DOE Solar Films is 15 points under in December 2026: 15% promised, 0% charged.
      No payroll row was read for this name in that time.

    - Ivan Petrov: USDA Soil Carbon is 15 points under in October 2026: 15% promised, 0% charged.
      A correction was proposed, and has not been accepted.

    - Ivan Petrov: DOE Solar Films is 15 points over in October 2026: 0% promised, 15% charged once corrected.
      A correction was proposed, and has not been accepted.

    ROWS NOT COMPARED

    - Charged list, line 26.
      “#REF!” isn’t a percentage. The row has person “Mahmood, Farah”, grant “DOE Solar Films”, month “2026-12” and percent “#REF!”.

    50 rows in all: 22 matched, 15 corrected, 12 open, 1 unreadable.

    """
  expect memo_sentences(tab, :corrections) == [amara, chen, dalia, elias_reefs, hana, ivan_reefs]
  expect memo_sentences(tab, :unexplained).size == 8
    and memo_sentences(tab, :not_compared).size == 1
  expect tab.is_visible("2 corrections")
}

test "as two tabs go through every choice of corrections, a third shows and copies what stands" {
  set_time_limit(2m)
  corrections: List<Text> = [amara, chen, dalia, elias_reefs, elias_soil]
  (first, second, reader) = (open_tab("/"), open_tab("/"), open_tab("/"))
  reader.click("Memo")

  var standing = List<Int>()
  for step, i in gray_code(corrections.size) {
    tab = if step % 3 == 0 { first } else { second }
    if standing.find(i) is some(at) {
      tab.click("Undo: {corrections[i]}")
      standing.remove(at)
    } else {
      tab.click("Accept: {corrections[i]}")
      standing.push(i)
    }

    expect memo_sentences(reader, :corrections) == standing.sorted().map(it => corrections[it])

    reader.click("Copy the memo")
    expect reader.copied()?.lines().filter_map(line => item_in(line)) == memo_sentences(reader)
  }
}

// Which switch to flip at each step, so as to pass through every setting once.
fn gray_code(switches: Int) -> List<Int> {
  if switches == 0 { return [] }
  fewer = gray_code(switches - 1)
  fewer + [switches - 1] + fewer
}

// The sentence after a line's number or dash.
fn item_in(line: Str) -> Text? {
  (marker, sentence) = line.cut(' ')
  if marker == "-" or marker.ends_with(".") { Text(try sentence) } else { none }
}

test "a memo for lists that agree says so" {
  tab = open_with("Ann, Reef, Oct 2026, 20", "Ann, Reef, Oct 2026, 20")
  tab.click("Memo")
  expect tab.texts(css("article section"))
    == ["Corrections to make None.", "Unexplained differences None."]
  expect tab.texts(css("article dt")) == ["Date", "Subject"]
  tab.click("Download")
  expect tab.downloads().size == 1
}

test "the printed page has all of the memo, and none of the controls" {
  tab = open_tab("/")
  tab.click("Accept: {amara}")
  tab.click("Memo")
  memo = tab.texts(css("article"))
  controls: List<Text> = [
    role(:button, "50 rows"), "Ledger", "Paste your own", "Copy the memo", "Print",
  ]
  for control in controls { expect tab.is_visible(control) }

  tab.set_printing(true)
  expect tab.texts(css("article")) == memo and tab.is_visible(amara)
  for control in controls { expect not tab.is_visible(control) }
}

test "a memo that's left open overnight has today's date" {
  tab = open_tab("/")
  tab.click("Memo")
  expect tab.is_visible("March 1, 2027")
  wait(24h)
  expect tab.is_visible("March 2, 2027")
}

// A test begins at 09:00 UTC on March 1.
test "the date that's shown, copied and downloaded turns at her own midnight" {
  (zone, until_midnight) = each(("Pacific/Auckland", 2h), ("Australia/Eucla", 6h + 15m))
  tab = open_blank_tab()
  tab.set_time_zone(zone)
  tab.visit("/")
  wait(25s)
  tab.click("Memo")
  for (time, date) in [(until_midnight - 30s, "March 1, 2027"), (10s, "March 2, 2027")] {
    wait(time)
    expect tab.is_visible(date)
    tab.click("Copy the memo")
    tab.click("Download")
    expect tab.copied()?.contains("Date: {date}") == true
    expect tab.downloads().last()?.text() == tab.copied()
  }
}
