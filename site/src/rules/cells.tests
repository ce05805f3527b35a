import random { Rng }
import ./drawn_lists { one_of, written_cell }
import ./helpers { readings }
import ./pasted { read_list }

test "cells may be separated by tabs, commas or semicolons" {
  line = each(
    "Lee, Ann\tReef\t2026-10\t12.5%\t\t",
    `"Lee, Ann",  Reef, Oct 2026, 12.5`,
    "Lee, Ann;Reef;10/2026;12,5\r\n",
  )
  expect readings(line) == ["Lee, Ann|Reef|October 2026|12.50"]
}

test "tabs around a line don't matter unless tabs separate its cells" {
  (before, after) = ("\t".repeat(each(0, 1, 6)), "\t".repeat(each(0, 1, 6)))
  separator = each(",", ", ", ";", "|")
  lines: List<Text> = ["Name/%/Fund/Month", "\"Lee, Ann\"/20/Reef/\"Oct 2026\""]
  text = lines.map(line => "{before}{line.replace("/", separator)}{after}").join("\n")
  expect readings(text) == ["heading", "Lee, Ann|Reef|October 2026|20.00"]
}

test "a spreadsheet's empty cells keep their places" {
  expect readings("\tReef\tOct 2026\t20\n\t\t\t20")
    == ["It names no person.", "It names no person."]
}

const separators: List<Text> = [",", ";", "|", "\t"]

// Some of these would be a whole row or a heading, if they were split by themselves.
fn drawn_cell(edit rng: Rng) -> Text {
  pieces: List<Text> = ["a", "7", "\"", "_Cy_Reef_2026-11_5_", "_Person_Grant_Month_%_", "_", "_ "]
  var cell = "x"
  for _ in 0..rng.below(4) {
    cell += one_of(pieces, edit rng).replace("_", one_of(separators, edit rng))
  }

  cell + one_of(["x", "1", "\""], edit rng)
}

fn entries(list: Str) -> List<(Text, Text, Text)?> {
  read_list(:promised, list).map(line => {
    line.entry().map(it => (it.person, it.grant, "{it.period.label()}, {it.share}"))
  })
}

// Writes drawn cells as a spreadsheet would, and expects to read back just those cells.
test "a row is read as it was written, whatever its cells hold" (seed: u32) {
  var rng = random.new(seed)
  (separator, has_heading) = (separators[each(0..4)], each(true, false))
  for _ in 0..20 {
    (person, grant) = (drawn_cell(edit rng), drawn_cell(edit rng))
    month = one_of(["Oct 2026", "2026-10", "Q4"], edit rng)
    var columns: List<(Text, Text)> = [
      ("Person", person),
      ("Grant", grant),
      ("Month", month),
      ("%", "20"),
    ]
    if has_heading {
      for _ in 0..rng.below(3) { columns.push(("Note", drawn_cell(edit rng))) }
      rng.shuffle(edit columns)
    }

    // With no heading to go by, any separator in a cell has to be quoted.
    special: List<Text> = if has_heading { [separator] } else { separators }
    between = separator + one_of(["", " "], edit rng)
    row = columns.map(it => written_cell(it.1, special, edit rng)).join(between)
    list = if has_heading { "{columns.map(it => it.0).join(between)}\n{row}" } else { row }

    expected: (Text, Text, Text)? = if month == "Q4" {
      none
    } else {
      (person, grant, "October 2026, 20.00")
    }

    expect (list, entries(list).last()) == (list, some(expected))
  }
}

test "a quoted cell is never split, even where that would give a row its heading's cells" {
  (of_heading, of_row, inside) = (each(0..4), each(0..4), each(0..4))
  heading = "Note_Person_Grant_Month_%_Ref".replace("_", separators[of_heading])
  cell = "\"x_Cy_Reef_2026-11_5_x\"".replace("_", separators[inside])
  row = each("@", "a_@", "@_a", "a_@_b").replace("_", separators[of_row]).replace("@", cell)
  expect entries("{heading}\n{row}") == [none, none]
}

test "a row with another separator is still read, even if its commas come to its heading's" {
  row = "Wu, Bo_Tide, Phase 2_2026-10_12,5".replace("_", each("\t", ";", "|"))
  expect entries("Person,Grant,Month,%\n{row}")[1]
    == ("Wu, Bo", "Tide, Phase 2", "October 2026, 12.50")
}

test "tabs after a row of commas aren't its cells, even under a heading of tabs" {
  expect entries("Person\tGrant\tMonth\t%\nBo, Kelp, Oct 2026, 5\t\t\t")[1]
    == ("Bo", "Kelp", "October 2026, 5.00")
}
