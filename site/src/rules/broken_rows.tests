import random { Rng }
import ./drawn_lists { one_of, written_cell }
import ./helpers { misplaced, readings, unread }
import ./pasted { read_list }

test "a stray quote spoils only its own row" {
  expect readings("\"Ann, Reef, Oct 2026, 10\nBo, Reef, Oct 2026, 5")
    == ["Its quotation marks don’t pair up.", "Bo|Reef|October 2026|5.00"]
}

// A `stray` row opens a quote that it doesn't close, and an `inches` one ends its note with one.
type Kind = plain | quoted | inches | stray | broken | broken_and_long | broken_and_short
type Kinds = List<Kind> where it.size <= 6

// A cell's lines may look like rows, headings or nothing at all.
fn broken_cell(separator: Str, edit rng: Rng) -> Text {
  looks: List<Text> = [
    "(postdoc)", "", "say \"so\"", "Cy_Reef_2026-11_5_x", "Grant_Person_Month_%_Note",
    "x_x_x_Charged_x",
  ]

  later = List.filled_by(1 + rng.below(3), _ => one_of(looks, edit rng).replace("_", separator))
  written_cell("x\n{later.join("\n")}", ["\n"], edit rng)
}

fn drawn_row(kind: Kind, separator: Str, edit rng: Rng) -> Text {
  var cells: List<Text> = ["Bo", "Kelp", "Oct 2026", "20", "x"]
  match kind {
    :plain => {}
    :quoted => cells = cells.map(cell => "\"{cell}\"")
    :inches => cells[4] = "pipe 12\""

    // In the last column, a stray and the next inch mark would make valid CSV.
    :stray => {
      column = rng.below(4)
      cells[column] = "\"{cells[column]}"
    }
    :broken | :broken_and_long | :broken_and_short => {
      if kind == :broken_and_long { cells.push("extra") }
      if kind == :broken_and_short { cells.truncate(4) }

      // With neither a month nor a figure, it could be a heading, which may stop the rows below.
      spared = 2 + rng.below(2)
      for _ in 0..=rng.below(2) {
        column = (spared + 1 + rng.below(cells.size - 1)) % cells.size
        cells[column] = broken_cell(separator, edit rng)
      }
    }
  }

  cells.join(separator)
}

test "no line of a broken row is read, and every good row around it is" (kinds: Kinds, seed: u32) {
  var rng = random.new(seed)
  separator = each(",", ", ", ";", "|", "\t")
  var list = "Person_Grant_Month_%_Note".replace("_", separator), expected: List<Text> = ["heading"]
  for kind in kinds {
    row = drawn_row(kind, separator, edit rng)
    list += "\n{row}"
    expected += row.lines().map(line => match kind {
      :plain | :quoted | :inches => "Bo on Kelp"
      :stray => "unreadable"
      else => if line == "" { "blank" } else { "broken" }
    })
  }

  found = read_list(:promised, list).map(line => match line.reading {
    :blank => "blank"
    :heading => "heading"
    :entry(entry) => "{entry.person} on {entry.grant}"
    :unreadable(fault) => if fault.why.ends_with("on one line.") { "broken" } else { "unreadable" }
  })

  expect found == expected
}

fn grants(list: Str) -> List<Text?> { read_list(:promised, list).map(line => line.entry()?.grant) }

test "two stray quotes that pair up into no row don't cost the good rows between them" {
  (opening, closing) = each(
    ("\"Cy,Reef,Oct 2026,10,x", "Total 12\""),
    ("\"Cy,Reef,Oct 2026,10", "Bo,Tide,Q4,5,pipe 12\""),
    ("Cy,Reef,Oct 2026,10,\"x", "Bo,Tide 12\",Oct 2026,n/a,x"),
  )
  expect grants("Person,Grant,Month,%,Note\n{opening}\nBo,Kelp,Oct 2026,5,\n{closing}")
    == [none, none, "Kelp", none]
}

test "quotes that pair up into a whole row are one cell, however much it looks like rows" {
  list = "Bo,Kelp,Oct 2026,5,\"was\nBo,Reef,Oct 2026,5,\nBo,Tide,Oct 2026,5,pipe 12\""
  heading = each("Person,Grant,Month,%,Note", "Payroll export")
  expect grants("{heading}\n{list}") == [none, none, none, none]
}

test "a heading's last line sets the columns only if its whole titles give the same" {
  row = "Person,Grant,Month,Effort\n5,Bo,Kelp,Oct 2026,20"
  expect grants("\"Employee\nID\",{row}") == [none, none, "Kelp"]
  expect grants("\"Charged less\npromised %\",{row}") == [none, none, none]
}

fn broken_title(title: Str) -> Text {
  "The title over its percent column, “{title}”, is broken over lines. Put it on one."
}

test "wherever a heading's titles are broken, the one over the percent column is heeded" {
  (separator, title) = (each(",", ", ", ";", "\t"), each("Hours of work", "Share as promised"))
  is_broken = [each(false, true), each(false, true), each(false, true), each(false, true)]
  titles: List<Text> = ["Staff member", "Award number", "Pay period", title]
  cells = List.filled_by(4, i => {
    if is_broken[i] { "\"{titles[i].replace(" ", "\n")}\"" } else { titles[i] }
  })

  row = "Ann/Reef/Oct 2026/20".replace("/", separator)
  expect readings("{cells.join(separator)}\n{row}").last() == match (title, is_broken[3]) {
    ("Share as promised", _) => misplaced(title)
    (_, true) => broken_title(title)
    (_, false) => unread(title)
  }
}

test "a broken title isn't read even if its words are known, or its quote never closes" {
  row = "\"Lee, Ann\",Reef,Oct 2026,20"
  expect readings("Person,Grant,Month,\"Effort\nCharged\"\n{row}")[2]
    == broken_title("Effort Charged")
  expect readings("Person,Grant,Month,\"Effort\n{row}\n{row}\"")[1] == broken_title("Effort …")
}

test "a broken title counts on the line above a heading" {
  title = each("Promised\ntime", "Time\npromised")
  expect readings(",,,\"{title}\"\nPerson,Grant,Month,%\nAnn,Reef,Oct 2026,20").last()
    == misplaced(title.replace("\n", " "))
}

test "a broken title counts above a heading even if the old columns make strays of its quotes" {
  above = "Person,Grant,Month,%,Note\n,,,\"Promised, in\nall\""
  found = readings("{above}\nPerson,Grant,Month,%\nAnn,Reef,Oct 2026,20")
  expect not found.any(it => it.contains("broken inside"))
  expect found.last() == misplaced("Promised, in all")
}

test "a line that opens a quote after another separator is also heeded as it splits by itself" {
  expect readings("Person,Grant;\"x,Month,Hours\nAnn,Reef,Oct 2026,20")[1] == unread("Hours")
}

test "a list's own title, broken in another column, stops the rows with a one-line reason" {
  list = "Person,Grant,Month,Effort,\"Salary\nCharged %\"\nAnn,Reef,Oct 2026,20,"
  expect readings(list)[2].starts_with("Its heading puts “Salary Charged %” in another column")
}

test "a break in another column's title needn't stop the rows" {
  heading = each("\"Staff\nname\",Grant,Month,Charged", "Person,Grant,\"Pay\nperiod\",Charged")
  expect readings("{heading}\nAnn,Reef,Oct 2026,20").last() == "Ann|Reef|October 2026|20.00"
}
