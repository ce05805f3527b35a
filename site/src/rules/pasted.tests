import ./helpers { readings }

test "a CSV's empty row is blank" { expect readings(",,,") == ["blank"] }

test "empty cells make a blank line, however they're written and whatever they're under" {
  cells = List.filled(each(1, 2, 4, 7), Text(each("", " ", "\u{a0}", `""`, `" "`)))
  line = cells.join(each(",", ";", "|", "\t"))
  heading = "Person, Grant, Month, {each("Charged", "Promised", "Hours")}"
  expect readings("{heading}\n{line}\n")[1] == "blank"
}

test "any cells at all can be read without a panic" (cells: List<Text>) {
  text = cells.join(each(",", "\t"))
  expect readings(text).size == text.lines().size
}

test "one small share among others doesn't look like a fraction" {
  small = "Ann, Reef, Oct 2026, 0.5"
  expect looks_like_fractions(read_list(:charged, "{small}\nBo, Reef, Oct 2026, 1"))
  expect not looks_like_fractions(read_list(:charged, "{small}\nBo, Reef, Oct 2026, 20"))
}
