import ./helpers { months, running }
import ./share { figure }
import ./sheet { Line }

// Grants A, B, C and so on are each promised 25%, and are over by these amounts.
fn sheet_with(differences: [Share]) -> Sheet {
  var sheet = Sheet { month: months("Oct 2026").first }
  for i, difference in differences {
    sheet.lines["ABCDEF"[i..i + 1]] = Line { promised: 25, charged: 25 + difference }
  }

  sheet
}

fn found(
  differences: [Share],
  dated: Str = "A B C D E F",
  month_before: [Mirror] = [],
) -> List<Text> {
  find_mirrors(sheet_with(differences), running(dated), month_before).map(mirror => {
    doubt = if mirror.has_rival { "?" } else { "" }
    "{mirror.from}→{mirror.to} {figure(mirror.share())} {mirror.fit.name}{doubt}"
  })
}

test "equal and opposite differences are paired" {
  expect found([20, 0, -20]) == ["A→C 20 exact"]
  expect found([-5, 20, -20, 5]) == ["B→C 20 exact", "D→A 5 exact"]
  expect found([20, 20]).is_empty() and found([0, 0]).is_empty() and found([]).is_empty()
}

test "a near match moves the smaller difference" {
  expect found([20, -18]) == ["A→B 18 near"]
  expect found([18, -20]) == ["A→B 18 near"]
  expect found([20, -18, -19]) == ["A→C 19 near"]
}

test "differences aren't near if they're over two points apart, or one is twice the other" {
  expect found([20, -17.99]).is_empty()
  expect found([2, -1]).is_empty()
}

test "an exact mirror comes before a near one, even if its dates forbid it" {
  expect found([20, -19, -20], dated: each("B", "B C")) == ["A→C 20 exact"]
}

test "one difference can mirror several together" {
  expect found([30, -10, -20]) == ["A→C 20 split", "A→B 10 split"]
  expect found([5, 5, -10]) == ["A→C 5 split", "B→C 5 split"]
  expect found([30, -10, -15]).is_empty()
}

test "a tie is flagged, and goes to a grant that can take the charge" {
  expect found([10, -10, -10]) == ["A→B 10 exact?"]
  expect found([10, -10, -10], dated: "C") == ["A→C 10 exact?"]
}

test "a tie goes to the mistake that was made the month before" {
  month_before = find_mirrors(sheet_with([10, 0, -10]), running("C"), [])
  expect found([10, -10, -10], month_before: month_before) == ["A→C 10 exact?"]
}
