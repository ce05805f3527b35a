test "a share is read as people and spreadsheets write it" {
  expect read_share(each("12.5", "12.50%", "12,5", "12.5 %")) == some(12.5)
  expect read_share(each("-25", "(25)", "(25%)")) == some(-25)
  expect read_share("33.3333333333333") == some(33.33)
  expect read_share("66.666") == some(66.67)
}

test "a spreadsheet's sixteen decimals are rounded" {
  expect read_share("8.3333333333333339") == some(8.33)
  expect read_share("29.9999999999999996") == some(30)
}

test "the page's own minus sign is read" { expect read_share("−5") == some(-5) }

type Hundredths = Int where -10_000 <= it <= 10_000
type Digit = Int where 0 <= it <= 9

test "any share that the page writes reads back" (hundredths: Hundredths) {
  share = Share.units(hundredths)
  expect read_share(each(figure(share), signed_figure(share), percent(share))) == share
}

test "any number of decimals rounds to the nearest hundredth" (
  hundredths: Hundredths,
  more: [Digit; 40],
) {
  (sign, size) = (if hundredths < 0 { "-" } else { "" }, hundredths.abs())
  digits = size.zero_pad(5) + more[..each(1, 14, 40)].map(it => "{it}").join("")
  written = each(
    "{digits[..3]}.{digits[3..]}",
    "{digits[..5]}.{digits[5..]}E-2",
    "0.{"0".repeat(17)}{digits}e20",
    "{digits}e-{digits.size - 3}%",
  )
  rounded = Share.units(size + if more[0] >= 5 { 1 } else { 0 })
  expect read_share("{sign}{written}") == if hundredths < 0 { -rounded } else { rounded }
  expect read_share("{digits[..3]}.{digits[3..]}{each("x", ".5", "e")}") is none
}

test "what isn't plainly a share is refused" {
  expect read_share(each("", "%", "2O", "ten", "$25", "1,000", "1.2.3", "(-5)", "(5")) is none
}

test "a share is written without needless zeros" {
  expect figure(100) == "100" and figure(0) == "0"
  expect percent(12.5) == "12.5%" and percent(0.05) == "0.05%"
  expect signed_figure(20) == "+20" and signed_figure(-20) == "−20"
  expect points(-1) == "1 point" and points(1.5) == "1.5 points"
}
