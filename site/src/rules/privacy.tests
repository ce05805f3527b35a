// Whatever is wrong with an export, the memo is the same whatever its ignored columns hold.
import random
import ./drawn_lists { one_of }
import ./helpers { all_accepted, running }
import ./memo { Address, write_memo }

// `split_name` is a separator that should have been quoted, which moves each later cell along.
type Damage =
  | bad_month
  | bad_percent
  | no_person
  | lost_cell
  | split_name
  | stray_quote
  | broken_cell
  | other_separator

type Damages = List<Damage> where it.size <= 2
type Rows = List<Damages> where it.size <= 5

// A note may have words that a title would, or as many parts as the heading has.
const notes: List<Text> = [
  "", "paid #", "committed #", "# charged at 5%", "Employee", "#;#;#;#;#;#;#",
]

// The seed settles everything but the secret, which takes the place of each #.
fn export(rows: Rows, seed: u32, secret: Str) -> Text {
  var rng = random.new(seed), order: List<Int> = [0, 1, 2, 3, 4, 5, 6]
  rng.shuffle(edit order)
  separator = one_of([",", ", ", ";", "|", "\t"], edit rng)
  percent = one_of(["Percent", "Percent", "Charged", "Promised"], edit rng)
  titles: List<Text> = ["Person", "Grant", "Month", percent, "SSN", "Salary", "Note"]
  heading = order.map(column => titles[column]).join(separator)

  var lines: List<Text> = [heading]
  for damages in rows {
    // Parts that come to the heading's number at the heading's separator would be a row's columns.
    note = one_of(notes, edit rng).replace(";", if separator == ";" { "|" } else { ";" })
    var cells: List<Text> = ["Bo Wu", "Kelp", "Oct 2026", "30", "000-12-#", "$#", note]
    var between = separator
    for damage in damages {
      column = rng.below(cells.size)
      match damage {
        :bad_month => cells[2] = "10/31/26"
        :bad_percent => cells[3] = "n/a"
        :no_person => cells[0] = ""
        :lost_cell => {}
        :split_name => (cells[0], cells[2]) = ("Wu{separator}Bo", "TBD")
        :stray_quote => cells[column] = "\"{cells[column]}"
        :broken_cell => cells[column] = "\"{cells[column]}\n{cells[column]}\""
        :other_separator => between = one_of([",", ";", "\t"], edit rng)
      }
    }

    var placed = order.map(column => cells[column])

    // A row that gains one cell and loses another can't be told from a whole one.
    if damages.has(:lost_cell) and not damages.has(:split_name) {
      placed.remove(rng.below(placed.size))
    }

    lines.push(placed.join(between))
    if rng.chance(0.2) {
      rng.shuffle(edit order)
      lines.push(order.map(column => titles[column]).join(separator))
    }
  }

  lines.join("\n").replace("#", secret)
}

fn memo_for(list: Str) -> Text {
  dates = running("Kelp")
  write_memo(all_accepted(list, list, dates), dates, Address {}, none).plain_text()
}

test "nothing in a column that's ignored can change the memo" (rows: Rows, seed: u32) {
  for layout in 0..20 {
    drawn = seed +% u32(layout)
    (first, second) = (export(rows, drawn, "3456"), export(rows, drawn, "7890"))
    expect (first, memo_for(first)) == (first, memo_for(second))
  }
}

// What the memo says of the list's last row.
fn said_of_last(list: Str) -> Text {
  dates = running("")
  memo = write_memo(all_accepted("", list, dates), dates, Address {}, none)
  memo.sections[2].items.last()?.detail else panic("a row is unreadable")
}

test "both ends of a range are quoted, and so is an empty cell" {
  expect said_of_last("Name, SSN, Fund, From, To, %\n, 000-12-3456, Kelp, 2026-10, 2026-12, 30")
    == "It names no person. The row has person “”, grant “Kelp”, month “2026-10 to 2026-12” and percent “30”."
}

test "an extra empty cell stops the quoting only where a column is ignored" {
  heading = "Person, Salary, Grant, Month, Percent, Note"
  expect said_of_last("{heading}\nWu, Bo, 81234, Kelp, Oct 2026, 30,") == "It has 7 columns, not 6."
  expect said_of_last("Bo Wu, Kelp, Q4, 30,").ends_with("month “Q4” and percent “30”.")
}

test "no cell is quoted from a row that has its heading's number only by another separator" {
  expect said_of_last("Person,SSN,Grant,Month,Percent,Note\nBo Wu,000-12-3456,Kelp,a;b;c;d;e;f")
    == "It doesn’t have its heading’s columns when it’s split as that heading is."
}

const in_doubt =
  "It can’t be read, and isn’t quoted here, since it’s not clear which line is its heading."

test "a row's cell isn't quoted as a title" {
  heading = "Person,SSN,Grant,Month,Percent"
  list = each(
    "{heading},Note\nBo Wu,Kelp,Oct 2026,30,committed 81234",
    "{heading},Note\nBo Wu,,Kelp,TBD,30,committed 81234\nPerson,Grant,Month,A,B,%\nCy Fox",
    "Person,Grant,Month,\"Percent,SSN\nBo Wu,Kelp,TBD,TBD,000-12-3456\"\nCy Fox",
  )
  expect said_of_last(list) == in_doubt
}

test "no cell is quoted once two stray quotes have swallowed a heading" {
  list = """
    Person,Grant,Month,Percent,Note
    Bo Wu,Kelp,Oct 2026,30,"see below
    Person,SSN,Grant,Month,Percent
    Cy Fox,000-65-4321,Kelp,Oct 2026,30"
    Bo Wu,000-12-3456,Kelp,Oct 2026,30
    """
  expect said_of_last(list) == in_doubt
}
