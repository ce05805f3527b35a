import ./helpers { months, running }
import ./plain_pairing { Pair, Standing, pair_up }
import ./share { figure }
import ./sheet { Line }

// Grants A, B, C and so on are each promised 25%, and are over by these amounts.
fn sheet_with(differences: [Share]) -> Sheet {
  var sheet = Sheet { month: months("Oct 2026").first }
  for i, difference in differences {
    sheet.lines["ABCDEF"[i..i + 1]] = Line { promised: 25, charged: 25 + difference }
  }

  sheet
}

fn found(
  differences: [Share],
  dated: Str = "A B C D E F",
  month_before: [Shift] = [],
) -> List<Text> {
  find_mirrors(sheet_with(differences), running(dated), month_before, []).map(mirror => {
    doubt = if mirror.has_rival { "?" } else { "" }
    "{mirror.from}→{mirror.to} {figure(mirror.share())} {mirror.fit.name}{doubt}"
  })
}

test "equal and opposite differences are paired" {
  expect found([20, 0, -20]) == ["A→C 20 exact"]
  expect found([-5, 20, -20, 5]) == ["B→C 20 exact", "D→A 5 exact"]
  expect found([20, 20]).is_empty() and found([0, 0]).is_empty() and found([]).is_empty()
}

test "a near match moves the smaller difference" {
  expect found([20, -18]) == ["A→B 18 near"]
  expect found([18, -20]) == ["A→B 18 near"]
  expect found([20, -18, -19]) == ["A→C 19 near"]
}

test "differences aren't near if they're over two points apart, or one is twice the other" {
  expect found([20, -17.99]).is_empty()
  expect found([2, -1]).is_empty()
}

test "an exact mirror comes before a near one, even if its dates stop it" {
  expect found([20, -19, -20], dated: each("B", "B C")) == ["A→C 20 exact"]
}

test "one difference can mirror several together" {
  expect found([30, -10, -20]) == ["A→C 20 split", "A→B 10 split"]
  expect found([5, 5, -10]) == ["A→C 5 split", "B→C 5 split"]
  expect found([30, -10, -15]).is_empty()
}

test "rounding is in no mirror, split or near match, and doesn't hide a split" {
  expect found([0.5, -0.5]).is_empty() and found([0.51, -0.51]) == ["A→B 0.51 exact"]
  expect found([0.6, -0.5]).is_empty() and found([0.8, -0.4, -0.4]).is_empty()
  expect found([20.3, -20, -0.3]) == ["A→B 20 near"]
  expect found([30, -10, -20, -0.5]) == ["A→C 20 split", "A→B 10 split"]
}

test "a tie is flagged, and goes to a grant that can take the charge" {
  expect found([10, -10, -10]) == ["A→B 10 exact?"]
  expect found([10, -10, -10], dated: "C") == ["A→C 10 exact?"]
}

test "a tie goes to the mistake that was made the month before" {
  month_before = find_mirrors(sheet_with([10, 0, -10]), running("C"), [], [])
  expect found([10, -10, -10], month_before: month_before) == ["A→C 10 exact?"]
}

test "two pairs that could change partners are both flagged" {
  expect found([10, 10, -10, -10]) == ["A→C 10 exact?", "B→D 10 exact?"]
  expect found([10, 10, -9, -9]) == ["A→C 9 near?", "B→D 9 near?"]
}

test "a difference that's too small to be a near match isn't a rival" {
  expect found([2, -3, -1]) == ["A→B 2 near"]
}

test "another difference on its own side doesn't hide a split" {
  expect found([30, -10, -20, each(7, 19)]) == ["A→C 20 split", "A→B 10 split"]
  expect found([5, 5, -10, -1]) == ["A→C 5 split", "B→C 5 split"]
}

test "a tie between splits is flagged, and goes to a grant that can take the charge" {
  expect found([5, 5, -10, -10]) == ["A→C 5 split?", "B→C 5 split?"]
  expect found([5, 5, -10, -10], dated: "D") == ["A→D 5 split?", "B→D 5 split?"]
}

// Pairs two months running, so that the first can settle the second's ties.
fn expect_as_modeled(first: [Share], second: [Share], dated: Str) {
  var mirrors = List<Shift>(), pairs = List<Pair>()
  for sheet in [sheet_with(first), sheet_with(second)] {
    mirrors = find_mirrors(sheet, running(dated), mirrors, [])
    standings = sheet.lines.map((grant, line) => Standing {
      grant,
      excess: if (line.charged - line.promised).abs() > 0.5 {
        line.charged - line.promised
      } else {
        0
      },
      is_within_dates: dated.contains(grant),
    })

    pairs = pair_up(standings, pairs, [])
    actual = mirrors.map(it => (it.from, it.to, it.over, it.under, Text(it.fit.name), it.has_rival))
    expected = pairs.map(pair => {
      it = pair.mistake
      (it.from, it.to, it.over, it.under, Text(it.kind.name), pair.is_tied)
    })

    expect (first, second, actual.sorted()) == (first, second, expected.sorted())
  }
}

// With so few sizes, differences often tie, add up to each other, or are just near enough.
type Points = Int where -6 <= it <= 6

test "differences are paired as a plain model pairs them" (
  first: [Points; 6],
  changes: [Points?; 6],
) {
  second = List.filled_by(6, i => changes[i] else first[i])
  hundredths = each(100, 25)
  expect_as_modeled(
    first.map(it => Share.units(it * hundredths)),
    second.map(it => Share.units(it * hundredths)),
    each("A B C D E F", "B D F"),
  )
}

test "every month of four small differences is paired as the model pairs it" {
  for number in 0..9.pow(4) {
    month = List.filled_by(4, i => Share.units((number / 9.pow(i) % 9 - 4) * 100))
    expect_as_modeled([], month, "A C")
  }
}
