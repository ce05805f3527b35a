// Writes drawn cells as a spreadsheet would, and expects to read back just those cells.
import random { Rng }
import ./drawn_lists { one_of }
import ./pasted { read_list }

const separators: List<Text> = [",", ";", "|", "\t"]

// Some of these would be a whole row or a heading, if they were split by themselves.
fn drawn_cell(edit rng: Rng) -> Text {
  pieces: List<Text> = ["a", "7", "\"", "_Cy_Reef_2026-11_5_", "_Person_Grant_Month_%_", "_", "_ "]
  var cell = "x"
  for _ in 0..rng.below(4) {
    cell += one_of(pieces, edit rng).replace("_", one_of(separators, edit rng))
  }

  cell + one_of(["x", "1", "\""], edit rng)
}

// A cell has to be quoted if it has a quote or one of the `special` characters.
fn written(cell: Str, special: [Text], edit rng: Rng) -> Text {
  if cell.has('"') or special.any(it => cell.contains(it)) or rng.chance(0.2) {
    "\"{cell.replace("\"", "\"\"")}\""
  } else {
    cell
  }
}

fn entries(list: Str) -> List<(Text, Text, Text)?> {
  read_list(:promised, list).map(line => {
    line.entry().map(it => (it.person, it.grant, "{it.period.label()}, {it.share}"))
  })
}

test "a row is read as it was written, whatever its cells hold" (seed: u32) {
  var rng = random.new(seed)
  (separator, has_heading) = (separators[each(0..4)], each(true, false))
  for _ in 0..20 {
    (person, grant) = (drawn_cell(edit rng), drawn_cell(edit rng))
    month = one_of(["Oct 2026", "2026-10", "Q4"], edit rng)
    var columns: List<(Text, Text)> = [
      ("Person", person),
      ("Grant", grant),
      ("Month", month),
      ("%", "20"),
    ]
    if has_heading {
      for _ in 0..rng.below(3) { columns.push(("Note", drawn_cell(edit rng))) }
      rng.shuffle(edit columns)
    }

    // With no heading to go by, any separator in a cell has to be quoted.
    special: List<Text> = if has_heading { [separator] } else { separators }
    between = separator + one_of(["", " "], edit rng)
    row = columns.map(it => written(it.1, special, edit rng)).join(between)
    list = if has_heading { "{columns.map(it => it.0).join(between)}\n{row}" } else { row }

    expected: (Text, Text, Text)? = if month == "Q4" {
      none
    } else {
      (person, grant, "October 2026, 20.00")
    }

    expect (list, entries(list).last()) == (list, some(expected))
  }
}

test "a quoted cell is never split, even where that would give a row its heading's cells" {
  (of_heading, of_row, inside) = (each(0..4), each(0..4), each(0..4))
  heading = "Note_Person_Grant_Month_%_Ref".replace("_", separators[of_heading])
  cell = "\"x_Cy_Reef_2026-11_5_x\"".replace("_", separators[inside])
  row = each("@", "a_@", "@_a", "a_@_b").replace("_", separators[of_row]).replace("@", cell)
  expect entries("{heading}\n{row}") == [none, none]
}

test "a row with another separator is still read, even if its commas come to its heading's" {
  row = "Wu, Bo_Tide, Phase 2_2026-10_12,5".replace("_", each("\t", ";", "|"))
  expect entries("Person,Grant,Month,%\n{row}")[1]
    == ("Wu, Bo", "Tide, Phase 2", "October 2026, 12.50")
}

test "tabs after a row of commas aren't its cells, even under a heading of tabs" {
  expect entries("Person\tGrant\tMonth\t%\nBo, Kelp, Oct 2026, 5\t\t\t")[1]
    == ("Bo", "Kelp", "October 2026, 5.00")
}

// A `stray` row opens a quote that it doesn't close, and an `inches` one ends its note with one.
type Kind = plain | quoted | inches | stray | broken | broken_and_long | broken_and_short
type Kinds = List<Kind> where it.size <= 6

// A cell's lines may look like rows, headings or nothing at all.
fn broken_cell(separator: Str, edit rng: Rng) -> Text {
  looks: List<Text> = [
    "(postdoc)", "", "say \"so\"", "Cy_Reef_2026-11_5_x", "Grant_Person_Month_%_Note",
    "x_x_x_Charged_x",
  ]

  later = List.filled_by(1 + rng.below(3), _ => one_of(looks, edit rng).replace("_", separator))
  written("x\n{later.join("\n")}", ["\n"], edit rng)
}

fn drawn_row(kind: Kind, separator: Str, edit rng: Rng) -> Text {
  var cells: List<Text> = ["Bo", "Kelp", "Oct 2026", "20", "x"]
  match kind {
    :plain => {}
    :quoted => cells = cells.map(cell => "\"{cell}\"")
    :inches => cells[4] = "pipe 12\""

    // In the last column, a stray and the next inch mark would make valid CSV.
    :stray => {
      column = rng.below(4)
      cells[column] = "\"{cells[column]}"
    }
    :broken | :broken_and_long | :broken_and_short => {
      if kind == :broken_and_long { cells.push("extra") }
      if kind == :broken_and_short { cells.truncate(4) }

      // With neither a month nor a figure, it could be a heading, which may stop the rows below.
      spared = 2 + rng.below(2)
      for _ in 0..=rng.below(2) {
        column = (spared + 1 + rng.below(cells.size - 1)) % cells.size
        cells[column] = broken_cell(separator, edit rng)
      }
    }
  }

  cells.join(separator)
}

test "no line of a broken row is read, and every good row around it is" (kinds: Kinds, seed: u32) {
  var rng = random.new(seed)
  separator = each(",", ", ", ";", "|", "\t")
  var list = "Person_Grant_Month_%_Note".replace("_", separator), expected: List<Text> = ["heading"]
  for kind in kinds {
    row = drawn_row(kind, separator, edit rng)
    list += "\n{row}"
    expected += row.lines().map(line => match kind {
      :plain | :quoted | :inches => "Bo on Kelp"
      :stray => "unreadable"
      else => if line == "" { "blank" } else { "broken" }
    })
  }

  found = read_list(:promised, list).map(line => match line.reading {
    :blank => "blank"
    :heading => "heading"
    :entry(entry) => "{entry.person} on {entry.grant}"
    :unreadable(fault) => if fault.why.ends_with("on one line.") { "broken" } else { "unreadable" }
  })

  expect found == expected
}

fn grants(list: Str) -> List<Text?> { entries(list).map(it => it?.1) }

test "two stray quotes that pair up into no row don't cost the good rows between them" {
  (opening, closing) = each(
    ("\"Cy,Reef,Oct 2026,10,x", "Total 12\""),
    ("\"Cy,Reef,Oct 2026,10", "Bo,Tide,Q4,5,pipe 12\""),
    ("Cy,Reef,Oct 2026,10,\"x", "Bo,Tide 12\",Oct 2026,n/a,x"),
  )
  expect grants("Person,Grant,Month,%,Note\n{opening}\nBo,Kelp,Oct 2026,5,\n{closing}")
    == [none, none, "Kelp", none]
}

test "quotes that pair up into a whole row are one cell, however much it looks like rows" {
  list = "Bo,Kelp,Oct 2026,5,\"was\nBo,Reef,Oct 2026,5,\nBo,Tide,Oct 2026,5,pipe 12\""
  heading = each("Person,Grant,Month,%,Note", "Payroll export")
  expect grants("{heading}\n{list}") == [none, none, none, none]
}

test "a heading's last line sets the columns only if its whole titles give the same" {
  row = "Person,Grant,Month,Effort\n5,Bo,Kelp,Oct 2026,20"
  expect grants("\"Employee\nID\",{row}") == [none, none, "Kelp"]
  expect grants("\"Charged less\npromised %\",{row}") == [none, none, none]
}
