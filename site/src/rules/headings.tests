import random
import ./entries { Entry }
import ./helpers { misplaced, readings, unread }
import ./pasted { read_list }

test "a heading sets the order of the columns below it, and extra ones are passed over" {
  text = """
    Ann, Reef, Oct 2026, 10
    Fund, Employee, Employee name, Effort %, Pay period
    Kelp, 4411, Bo, 20, Nov 2026

    Name, Award, Start, End, %
    Cy, Tide, 2026-07-01, 2027-06-30, 30
    """
  expect readings(text) == [
    "Ann|Reef|October 2026|10.00",
    "heading",
    "Bo|Kelp|November 2026|20.00",
    "blank",
    "heading",
    "Cy|Tide|July 2026 to June 2027|30.00",
  ]
}

test "every row under the other list's heading says so, whatever else is wrong with it" {
  row = each("Ann, Reef, Oct 2026, 10", "Ann, Reef, Q4,", "Total", "\"Ann, Reef, Oct 2026, 10")
  expect readings("Person, Grant, Month, COMMITTED %\n\n{row}")
    == ["heading", "blank", misplaced("COMMITTED %")]
}

test "another percent column neither spoils a row nor stands in for a bad cell" {
  heading = "Person, Grant, Month, Percent, Charged"
  bad = each("", "n/a")
  expect readings("{heading}\nAnn, Reef, Oct 2026, {bad}, 10")[1] == "Ann|Reef|October 2026|10.00"
  expect readings("{heading}\nAnn, Reef, Oct 2026, 10, {bad}")[1] == "“{bad}” isn’t a percentage."
}

test "a list doesn't guess between two columns with the heading that it wants" {
  (heading, title) = each(
    (",,, Promised, Charged\nPerson, Grant, Month, %, %", "%"),
    ("Person, Grant, Month, Charged, Charged %", "Charged"),
  )
  expect readings("{heading}\nAnn, Reef, Oct 2026, 20, 40").last()
    == "More than one column is headed “{title}”, so rename those that shouldn’t be read."
}

// `cell` is finished with a digit, so that no two columns hold the same thing.
table Column      | title: Str  | cell: Str {
  person          | "Person"    | "Ann "
  name            | "Name"      | "Bo "
  grant           | "Grant"     | "Reef "
  month           | "Month"     | "Oct 202"
  start           | "Start"     | "Jan 202"
  end             | "End"       | "Dec 202"
  charged         | "Charged"   | "1"
  charged_percent | "CHARGED %" | "2"
  percent         | "%"         | "3"
  note            | "Note"      | "Note "
}

fn entry_under(columns: [(Column, Int)]) -> Entry? {
  heading = columns.map(((column, _)) => column.title).join(", ")
  row = columns.map(((column, digit)) => "{column.cell}{digit}").join(", ")
  read_list(:charged, "{heading}\n{row}")[1].entry()
}

test "the order of the columns never matters, whichever headings repeat" (
  extra: [Column; 3],
  seed: u32,
) {
  months: List<Column> = if each(true, false) { [:month] } else { [:start, :end] }
  needed: List<Column> = [:person, :grant, :percent]
  drawn = needed + months + extra.map(it => it)
  columns = List.filled_by(drawn.size, i => (drawn[i], i))
  var shuffled = copy columns, rng = random.new(seed)
  rng.shuffle(edit shuffled)
  expect entry_under(shuffled) == entry_under(columns)

  // Columns that aren't read may repeat.
  if extra.all(it => it is :name | :note) { expect entry_under(shuffled) is not none }
}

test "of any set of month columns, a list never guesses between Date and a range" {
  side = each(Side.promised, Side.charged)
  (month, start, end) = each(
    ("Month", "Start", "End"),
    ("Months", "From", "To"),
    ("Period", "Start date", "End date"),
    ("Pay period", "First month", "Last month"),
  )
  (has_month, has_date) = (each(false, true), each(false, true))
  (has_start, has_end) = (each(false, true), each(false, true))
  var columns: List<(Text, Text)> = [("Person", "Ann"), ("Grant", "Reef"), ("%", "20")]
  if has_date { columns.push(("DATE", "12/5/2026")) }
  if has_start { columns.push((start, "10/1/2026")) }
  if has_end { columns.push((end, "11/30/2026")) }
  if has_month { columns.push((month, "Sep 2026")) }

  list = "{columns.map(it => it.0).join(", ")}\n{columns.map(it => it.1).join(", ")}"
  found = read_list(side, list)[1].entry()?.period.label() else "unreadable"
  expect found == match (has_month, has_date, has_start and has_end) {
    (true, _, _) => "September 2026"
    (false, true, false) if start == "First month" or not (has_start or has_end) => "December 2026"
    (false, false, true) => "October to November 2026"
    else => "unreadable"
  }
}

test "Date is never the month beside a title for either end of a period, however it's worded" {
  side = each(Side.promised, Side.charged)
  word = each("Start", "BEGIN", "end", "From", "TO", "Vendor", "Total", "Restart", "Ends")
  (wording, is_first) = each(
    ("@", true),
    ("@ date", true),
    ("(@)", true),
    ("@_DT", true),
    ("Pay period @", false),
    ("Year-@-date", false),
    ("2026 @ date", false),
  )
  (title, month) = (wording.replace("@", word), each("Date", "Month"))

  // The second heading has a word that isn't known, so it leaves the columns where they were.
  heading = each(
    "{title}, Person, Grant, {month}, %",
    "Ref, Person, Grant, Date, %\n{title}, Staff, Grant, {month}, %",
  )
  is_an_end = word is "Start" | "BEGIN" | "end" or (is_first and word is "From" | "TO")
  found = read_list(side, "{heading}\n10/1/2026, Ann, Reef, 11/5/2026, 20").last()
  expect found?.entry()?.period.label()
    == if is_an_end and month == "Date" { none } else { some("November 2026") }
}

test "a heading with a word that isn't known still keeps out the other list's figures" {
  expect readings("Staff, Grant, Month, Promised\nAnn, Reef, Oct 2026, 20")[1]
    == misplaced("Promised")
}

test "the other list's word counts in a longer title, or on the line above a heading" {
  (heading, title) = each(
    ("Person, Grant, Month, Committed Effort", "Committed Effort"),
    (",,, Promised\nPerson, Grant, Month, %", "Promised"),
  )
  expect readings("{heading}\nAnn, Reef, Oct 2026, 20").last() == misplaced(title)
}

test "the other list's word is passed over if it doesn't give the column to that list" {
  heading = each(
    ",,, Promised\nPerson, Grant, Month, Charged",
    ",,, Promised and charged\nPerson, Grant, Month, %",
    "Committed funds\nPerson, Grant, Month, %",
    "Person, Grant, Month, Promised\nPerson, Grant, Month, %",
    "Bo, Reef, Oct 2026, as promised\nPerson, Grant, Month, %",
    "Month, Person, Grant, Note, %\nOct 2026, Bo, Reef, as promised, 5\nPerson, Grant, Month, %",
    ",,, Uncommitted\nPerson, Grant, Month, %",
  )
  expect readings("{heading}\nAnn, Reef, Oct 2026, 20").last() == "Ann|Reef|October 2026|20.00"
}

test "a dated row with the other list's title for a figure spoils only itself" {
  expect readings("Ann, Reef, Oct 2026, committed\nBo, Reef, Oct 2026, 5")
    == ["“committed” isn’t a percentage.", "Bo|Reef|October 2026|5.00"]
}

test "a heading that's only partly known can't turn a grant into a person" {
  expect readings("Fund, Staff, Month, Percent\nReef, Ann, Oct 2026, 20")[1]
    == "Its heading puts “Fund” in another column, but has a word that isn’t known. Use Person, Grant, Month and Percent."
}

test "a row is never read against a known title, whatever the others are called" (
  is_known: [Bool; 4],
  seed: u32,
) {
  var columns: List<(Text, Text)> = [
    (if is_known[0] { "Person" } else { "Staff" }, "Ann"),
    (if is_known[1] { "Grant" } else { "Sponsor" }, "Reef"),
    (if is_known[2] { "Month" } else { "When" }, "Oct 2026"),
    (if is_known[3] { "Charged" } else { "FTE" }, "20"),
    ("Hours", "35"),
  ]
  var rng = random.new(seed)
  (a, b) = (rng.below(5), rng.below(5))
  columns.swap(a, b)
  lines = "{columns.map(it => it.0).join(", ")}\n{columns.map(it => it.1).join(", ")}"
  found = read_list(:charged, "Person, Grant, Month, Charged, Hours\n{lines}")[2].entry()

  if a == b {
    expect (found is not none) == (is_known[3] or not is_known.has(true))
  }

  entry = found else return
  if is_known[0] { expect entry.person == "Ann" }
  if is_known[1] { expect entry.grant == "Reef" }
  if is_known.has(true) { expect entry.share == 20 }
}

test "beside any known title, one that isn't read stops the rows until the next heading" {
  side = each(Side.promised, Side.charged)
  known = each("NAME", "Award number", "Date", "From", "End", "%", "Committed", "Share charged")
  title = each("Hours", "FTE", "Uncommitted", "Budgeted %", "Promised and charged %", "Month")
  others = each("{known}, Sponsor, When", "Staff, , {known}")
  lines = each(
    "{others}, {title}\nAnn, Reef, Oct 2026, 20",
    "%, Person, Grant, Month\n{title}, {others}\n20, Ann, Reef, Oct 2026",
  )
  rest = "Total\nPerson, Grant, Month, %\nBo, Reef, Oct 2026, 5"
  found = readings("{lines}\n{rest}", side)
  expect found[found.size - 4..]
    == [unread(title), unread(title), "heading", "Bo|Reef|October 2026|5.00"]
}

test "a subtotal, or a bad row for someone called Grant, isn't taken for a heading" {
  line =
    each("Grant, Total, ,", "Project, Reef", "Grant, Reef, Q4, 10", "Fund, Reef, Date, 1/5/2027")
  expect readings("{line}\nBo, Reef, Oct 2026, 5")[1] == "Bo|Reef|October 2026|5.00"
}
