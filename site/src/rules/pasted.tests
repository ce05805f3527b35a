import random

fn readings(text: Str, side: Side = :charged) -> List<Text> {
  read_list(side, text).map(line => match line.reading {
    :blank => "blank"
    :heading => "heading"
    :entry(entry) => "{entry.person}|{entry.grant}|{entry.period.label()}|{entry.share}"
    :unreadable(fault) => fault.why
  })
}

test "cells may be separated by tabs, commas or semicolons" {
  line = each(
    "Lee, Ann\tReef\t2026-10\t12.5%\t\t",
    `"Lee, Ann",  Reef, Oct 2026, 12.5`,
    "Lee, Ann;Reef;10/2026;12,5\r\n",
  )
  expect readings(line) == ["Lee, Ann|Reef|October 2026|12.50"]
}

test "tabs around a line don't matter unless tabs separate its cells" {
  (before, after) = ("\t".repeat(each(0, 1, 6)), "\t".repeat(each(0, 1, 6)))
  separator = each(",", ", ", ";", "|")
  lines: List<Text> = ["Name/%/Fund/Month", "\"Lee, Ann\"/20/Reef/\"Oct 2026\""]
  text = lines.map(line => "{before}{line.replace("/", separator)}{after}").join("\n")
  expect readings(text) == ["heading", "Lee, Ann|Reef|October 2026|20.00"]
}

test "a spreadsheet's empty cells keep their places" {
  expect readings("\tReef\tOct 2026\t20\n\t\t\t20")
    == ["It names no person.", "It names no person."]
}

test "a CSV's empty row is blank" { expect readings(",,,") == ["blank"] }

test "empty cells make a blank line, however they're written and whatever they're under" {
  cells = List.filled(each(1, 2, 4, 7), Text(each("", " ", "\u{a0}", `""`, `" "`)))
  line = cells.join(each(",", ";", "|", "\t"))
  heading = "Person, Grant, Month, {each("Charged", "Promised", "Hours")}"
  expect readings("{heading}\n{line}\n")[1] == "blank"
}

test "a heading sets the order of the columns below it, and extra ones are passed over" {
  text = """
    Ann, Reef, Oct 2026, 10
    Fund, Employee, Employee name, Effort %, Pay period
    Kelp, 4411, Bo, 20, Nov 2026

    Name, Award, Start, End, %
    Cy, Tide, 2026-07-01, 2027-06-30, 30
    """
  expect readings(text) == [
    "Ann|Reef|October 2026|10.00",
    "heading",
    "Bo|Kelp|November 2026|20.00",
    "blank",
    "heading",
    "Cy|Tide|July 2026 to June 2027|30.00",
  ]
}

// A list takes the column with its lowest rank, and never one that it doesn't rank.
table Title | word: Str   | promised_rank: Int? | charged_rank: Int? {
  promised  | "Promised"  | 1                   | none
  committed | "Committed" | 2                   | none
  charged   | "Charged"   | none                | 1
  percent   | "Percent"   | 3                   | 2
  sign      | "%"         | 4                   | 3
  share     | "Share"     | 5                   | 4
  effort    | "Effort"    | 6                   | 5
}

fn Title.rank(self, side: Side) -> Int? {
  if side == :promised { @promised_rank } else { @charged_rank }
}

fn Title.spellings(self) -> List<Text> {
  signs: List<Text> = ["%", "(%)", "( % )", "[%]"]
  if self == :sign { return signs }

  var spellings = List<Text>()
  for word in [Text(@word), @word.upper_ascii(), @word.lower_ascii()] {
    for sign in signs {
      spellings.push(word)
      for gap in ["", " ", " - ", "_"] { spellings += ["{word}{gap}{sign}", "{sign}{gap}{word}"] }
    }

    if self is :promised | :committed | :charged { spellings += longer_titles(word) }
  }

  spellings
}

fn longer_titles(word: Str) -> List<Text> {
  ["%", "Percent", "Percentage", "pct", "share", "EFFORT"].flat_map(unit => {
    ["{word} {unit}", "{unit}_{word}", "Salary {word} ({unit})", "{unit} of time {word} in FY27"]
  })
}

// A heading and one row, shuffled. Each percent column has its title's number as its figure.
fn drawn_columns(titles: [Title], edit rng: random.Rng) -> List<(Text, Text)> {
  var columns: List<(Text, Text)> = [("Person", "Ann"), ("Grant", "Reef"), ("Month", "Oct 2026")]
  for title in titles {
    spellings = title.spellings()
    columns.push((spellings[rng.below(spellings.size)], "{Int(title)}"))
  }

  rng.shuffle(edit columns)
  columns
}

test "of any set of percent columns, a list takes its first choice or none" (seed: u32) {
  var rng = random.new(seed), text = "", expected = List<Text>()
  side = each(Side.promised, Side.charged)
  for set in 1..1 << Title.all.size {
    titles = Title.all.filter(title => (set >> Int(title)) & 1 == 1)
    columns = drawn_columns(titles, edit rng)
    text += "{columns.map(it => it.0).join(", ")}\n{columns.map(it => it.1).join(", ")}\n"
    choice = titles.filter_map(title => (try title.rank(side), Int(title))).min()
    expected += ["heading", choice.map(it => "Ann|Reef|October 2026|{it.1}.00") else "other list"]
  }

  found =
    readings(text, side).map(it => if it.ends_with("other list.") { "other list" } else { it })
  for i, line in text.lines() { expect (line, found[i]) == (line, expected[i]) }
}

test "a longer title counts as its word alone, wherever it stands" {
  (side, word) = (each(Side.promised, Side.charged), each("Promised", "Committed", "Charged"))
  heading = each(
    "Person, Grant, Month, @, Note",
    "Person, Grant, Month, Percent, @",
    "Person, Grant, Month, @, {word}",
    "Person, Grant, Month, Committed, @",
    "Person, Grant, Month, %, Note\nStaff, Grant, Month, @, Note",
    "Person, Grant, Month, %, Note\nStaff, Grant, Month, Effort, @",
    ",,, @\nPerson, Grant, Month, %, Note",
    ",,, {side.other().label}\nPerson, Grant, Month, @, Note",
  )
  list = "{heading}\nAnn, Reef, Oct 2026, 20, 40"
  for title in longer_titles(word) {
    expect readings(list.replace("@", title), side).map(it => it.replace(title, word))
      == readings(list.replace("@", word), side)
  }
}

test "Percentage and Pct count as Percent, wherever it stands" {
  (side, word) = (each(Side.promised, Side.charged), each("Percentage", "PCT"))
  heading = each(
    "Person, Grant, Month, @, Note",
    "Person, Grant, Month, Effort, @ (%)",
    "Person, Grant, Month, %, @",
    "Person, Grant, Month, @, Charged",
    "Person, Grant, Month, @, Percent",
    "Person, Grant, Month, Effort, @ committed",
    "Person, Grant, Month, %, Note\nStaff, Grant, Month, @, Note",
    "Person, Grant, Month, %, Note\nStaff, Grant, Month, Effort, @",
    "Person, Grant, Month, %, Note\nStaff, Sponsor, When, Hours, @",
    ",,, {side.other().label}\nPerson, Grant, Month, @, Note",
  )
  list = "{heading}\nAnn, Reef, Oct 2026, 20, 40"
  expect readings(list.replace("@", word), side).last()?.replace(word, "Percent")
    == readings(list.replace("@", "Percent"), side).last()
}

test "a title with no word for a percent, or with both lists' words, doesn't beat Effort" {
  title = each(
    "Amount Charged",
    "Hours promised",
    "Shared costs charged",
    "Uncommitted effort",
    "Promised less charged %",
    "Share charged of committed",
  )
  list = "Person, Grant, Month, Effort, {title}\nAnn, Reef, Oct 2026, 20, 40"
  expect readings(list, each(Side.promised, Side.charged))
    == ["heading", "Ann|Reef|October 2026|20.00"]
}

fn misplaced(heading: Str) -> Text {
  "Its percent column is headed “{heading}”, so the rows under that heading may belong in the other list."
}

fn unread(title: Str) -> Text {
  "Its percent would come from a column headed “{title}”, which this list doesn’t read. A heading needs Person, Grant, Month and Percent."
}

test "every row under the other list's heading says so, whatever else is wrong with it" {
  row = each("Ann, Reef, Oct 2026, 10", "Ann, Reef, Q4,", "Total", "\"Ann, Reef, Oct 2026, 10")
  expect readings("Person, Grant, Month, COMMITTED %\n\n{row}")
    == ["heading", "blank", misplaced("COMMITTED %")]
}

test "another percent column neither spoils a row nor stands in for a bad cell" {
  heading = "Person, Grant, Month, Percent, Charged"
  bad = each("", "n/a")
  expect readings("{heading}\nAnn, Reef, Oct 2026, {bad}, 10")[1] == "Ann|Reef|October 2026|10.00"
  expect readings("{heading}\nAnn, Reef, Oct 2026, 10, {bad}")[1] == "“{bad}” isn’t a percentage."
}

test "a no-break space may come between a heading and its percent sign" {
  expect readings("Person, Grant, Month, Effort, Charged\u{a0}%\nAnn, Reef, Oct 2026, 20, 40")
    == ["heading", "Ann|Reef|October 2026|40.00"]
}

test "a percent sign in brackets doesn't hide a list's own column" {
  expect readings("Person, Grant, Month, Effort %, Charged [%]\nAnn, Reef, Oct 2026, 20, 40")
    == ["heading", "Ann|Reef|October 2026|40.00"]
}

test "a list doesn't guess between two columns with the heading that it wants" {
  (heading, title) = each(
    (",,, Promised, Charged\nPerson, Grant, Month, %, %", "%"),
    ("Person, Grant, Month, Charged, Charged %", "Charged"),
  )
  expect readings("{heading}\nAnn, Reef, Oct 2026, 20, 40").last()
    == "More than one column is headed “{title}”, so rename those that shouldn’t be read."
}

// `cell` is finished with a digit, so that no two columns hold the same thing.
table Column      | title: Str  | cell: Str {
  person          | "Person"    | "Ann "
  name            | "Name"      | "Bo "
  grant           | "Grant"     | "Reef "
  month           | "Month"     | "Oct 202"
  start           | "Start"     | "Jan 202"
  end             | "End"       | "Dec 202"
  charged         | "Charged"   | "1"
  charged_percent | "CHARGED %" | "2"
  percent         | "%"         | "3"
  note            | "Note"      | "Note "
}

fn entry_under(columns: [(Column, Int)]) -> Entry? {
  heading = columns.map(((column, _)) => column.title).join(", ")
  row = columns.map(((column, digit)) => "{column.cell}{digit}").join(", ")
  read_list(:charged, "{heading}\n{row}")[1].entry()
}

test "the order of the columns never matters, whichever headings repeat" (
  extra: [Column; 3],
  seed: u32,
) {
  months: List<Column> = if each(true, false) { [:month] } else { [:start, :end] }
  needed: List<Column> = [:person, :grant, :percent]
  drawn = needed + months + extra.map(it => it)
  columns = List.filled_by(drawn.size, i => (drawn[i], i))
  var shuffled = copy columns, rng = random.new(seed)
  rng.shuffle(edit shuffled)
  expect entry_under(shuffled) == entry_under(columns)

  // Columns that aren't read may repeat.
  if extra.all(it => it is :name | :note) { expect entry_under(shuffled) is not none }
}

test "of any set of month columns, a list never guesses between Date and a range" {
  side = each(Side.promised, Side.charged)
  (month, start, end) = each(
    ("Month", "Start", "End"),
    ("Months", "From", "To"),
    ("Period", "Start date", "End date"),
    ("Pay period", "First month", "Last month"),
  )
  (has_month, has_date) = (each(false, true), each(false, true))
  (has_start, has_end) = (each(false, true), each(false, true))
  var columns: List<(Text, Text)> = [("Person", "Ann"), ("Grant", "Reef"), ("%", "20")]
  if has_date { columns.push(("DATE", "12/5/2026")) }
  if has_start { columns.push((start, "10/1/2026")) }
  if has_end { columns.push((end, "11/30/2026")) }
  if has_month { columns.push((month, "Sep 2026")) }

  list = "{columns.map(it => it.0).join(", ")}\n{columns.map(it => it.1).join(", ")}"
  found = read_list(side, list)[1].entry()?.period.label() else "unreadable"
  expect found == match (has_month, has_date, has_start and has_end) {
    (true, _, _) => "September 2026"
    (false, true, false) if start == "First month" or not (has_start or has_end) => "December 2026"
    (false, false, true) => "October to November 2026"
    else => "unreadable"
  }
}

test "Date is never the month beside a title for either end of a period, however it's worded" {
  side = each(Side.promised, Side.charged)
  word = each("Start", "BEGIN", "end", "From", "TO", "Vendor", "Total", "Restart", "Ends")
  (wording, is_first) = each(
    ("@", true),
    ("@ date", true),
    ("(@)", true),
    ("@_DT", true),
    ("Pay period @", false),
    ("Year-@-date", false),
    ("2026 @ date", false),
  )
  (title, month) = (wording.replace("@", word), each("Date", "Month"))

  // The second heading has a word that isn't known, so it leaves the columns where they were.
  heading = each(
    "{title}, Person, Grant, {month}, %",
    "Ref, Person, Grant, Date, %\n{title}, Staff, Grant, {month}, %",
  )
  is_an_end = word is "Start" | "BEGIN" | "end" or (is_first and word is "From" | "TO")
  found = read_list(side, "{heading}\n10/1/2026, Ann, Reef, 11/5/2026, 20").last()
  expect found?.entry()?.period.label()
    == if is_an_end and month == "Date" { none } else { some("November 2026") }
}

test "a heading with a word that isn't known still keeps out the other list's figures" {
  expect readings("Staff, Grant, Month, Promised\nAnn, Reef, Oct 2026, 20")[1]
    == misplaced("Promised")
}

test "whatever the other columns are called, only the other list's title stops a figure" {
  (side, title) = (each(Side.promised, Side.charged), Title.all[each(0..Title.all.size)])
  names = "{each("Person", "Staff")}, {each("Grant", "Sponsor")}, {each("Month", "When")}"
  text = each(
    "{names}, {title.word}\nAnn, Reef, Oct 2026, 20",
    "%, Person, Grant, Month\n{title.word}, {names}\n20, Ann, Reef, Oct 2026",
  )
  expect readings(text, side).last()
    == if title.rank(side) is none { misplaced(title.word) } else { "Ann|Reef|October 2026|20.00" }
}

test "the other list's word counts in a longer title, or on the line above a heading" {
  (heading, title) = each(
    ("Person, Grant, Month, Committed Effort", "Committed Effort"),
    (",,, Promised\nPerson, Grant, Month, %", "Promised"),
  )
  expect readings("{heading}\nAnn, Reef, Oct 2026, 20").last() == misplaced(title)
}

test "however a title is worded and placed, the other list's word stops a figure" {
  (side, title) = (each(Side.promised, Side.charged), Title.all[each(0..Title.all.size)])
  word = title.word
  worded = each(Text(word), "{word} time", "% of salary {word.lower_ascii()}", "FTE_{word}*")
  in_heading = "Person, Grant, Month, {worded}\nAnn, Reef, Oct 2026, 20"
  text = each(
    in_heading,
    ",,, {worded}\nPerson, Grant, Month, %\nAnn, Reef, Oct 2026, 20",
    "{worded}\nEffort, Person, Grant, Month\n20, Ann, Reef, Oct 2026",
    "Person, Grant, Month, %\n,,, {worded}\nAnn, Reef, Oct 2026, 20",
  )
  is_known = worded == word or (worded.has('%') and title is :promised | :committed | :charged)
  expect readings(text, side).last()
    == if title.rank(side) is none {
      misplaced(worded)
    } else if text == in_heading and not is_known {
      unread(worded)
    } else {
      "Ann|Reef|October 2026|20.00"
    }
}

test "the other list's word is passed over if it doesn't give the column to that list" {
  heading = each(
    ",,, Promised\nPerson, Grant, Month, Charged",
    ",,, Promised and charged\nPerson, Grant, Month, %",
    "Committed funds\nPerson, Grant, Month, %",
    "Person, Grant, Month, Promised\nPerson, Grant, Month, %",
    "Bo, Reef, Oct 2026, as promised\nPerson, Grant, Month, %",
    "Month, Person, Grant, Note, %\nOct 2026, Bo, Reef, as promised, 5\nPerson, Grant, Month, %",
    ",,, Uncommitted\nPerson, Grant, Month, %",
  )
  expect readings("{heading}\nAnn, Reef, Oct 2026, 20").last() == "Ann|Reef|October 2026|20.00"
}

test "a dated row with the other list's title for a figure spoils only itself" {
  expect readings("Ann, Reef, Oct 2026, committed\nBo, Reef, Oct 2026, 5")
    == ["“committed” isn’t a percentage.", "Bo|Reef|October 2026|5.00"]
}

test "a heading that's only partly known can't turn a grant into a person" {
  expect readings("Fund, Staff, Month, Percent\nReef, Ann, Oct 2026, 20")[1]
    == "Its heading puts “Fund” in another column, but has a word that isn’t known. Use Person, Grant, Month and Percent."
}

test "a row is never read against a known title, whatever the others are called" (
  is_known: [Bool; 4],
  seed: u32,
) {
  var columns: List<(Text, Text)> = [
    (if is_known[0] { "Person" } else { "Staff" }, "Ann"),
    (if is_known[1] { "Grant" } else { "Sponsor" }, "Reef"),
    (if is_known[2] { "Month" } else { "When" }, "Oct 2026"),
    (if is_known[3] { "Charged" } else { "FTE" }, "20"),
    ("Hours", "35"),
  ]
  var rng = random.new(seed)
  (a, b) = (rng.below(5), rng.below(5))
  columns.swap(a, b)
  lines = "{columns.map(it => it.0).join(", ")}\n{columns.map(it => it.1).join(", ")}"
  found = read_list(:charged, "Person, Grant, Month, Charged, Hours\n{lines}")[2].entry()

  if a == b {
    expect (found is not none) == (is_known[3] or not is_known.has(true))
  }

  entry = found else return
  if is_known[0] { expect entry.person == "Ann" }
  if is_known[1] { expect entry.grant == "Reef" }
  if is_known.has(true) { expect entry.share == 20 }
}

test "beside any known title, one that isn't read stops the rows until the next heading" {
  side = each(Side.promised, Side.charged)
  known = each("NAME", "Award number", "Date", "From", "End", "%", "Committed", "Share charged")
  title = each("Hours", "FTE", "Uncommitted", "Budgeted %", "Promised and charged %", "Month")
  others = each("{known}, Sponsor, When", "Staff, , {known}")
  lines = each(
    "{others}, {title}\nAnn, Reef, Oct 2026, 20",
    "%, Person, Grant, Month\n{title}, {others}\n20, Ann, Reef, Oct 2026",
  )
  rest = "Total\nPerson, Grant, Month, %\nBo, Reef, Oct 2026, 5"
  found = readings("{lines}\n{rest}", side)
  expect found[found.size - 4..]
    == [unread(title), unread(title), "heading", "Bo|Reef|October 2026|5.00"]
}

fn broken(title: Str) -> Text {
  "The title over its percent column, “{title}”, is broken over lines. Put it on one."
}

test "wherever a heading's titles are broken, the one over the percent column is heeded" {
  (separator, title) = (each(",", ", ", ";", "\t"), each("Hours of work", "Share as promised"))
  is_broken = [each(false, true), each(false, true), each(false, true), each(false, true)]
  titles: List<Text> = ["Staff member", "Award number", "Pay period", title]
  cells = List.filled_by(4, i => {
    if is_broken[i] { "\"{titles[i].replace(" ", "\n")}\"" } else { titles[i] }
  })

  row = "Ann/Reef/Oct 2026/20".replace("/", separator)
  expect readings("{cells.join(separator)}\n{row}").last() == match (title, is_broken[3]) {
    ("Share as promised", _) => misplaced(title)
    (_, true) => broken(title)
    (_, false) => unread(title)
  }
}

test "a broken title isn't read even if its words are known, or its quote never closes" {
  row = "\"Lee, Ann\",Reef,Oct 2026,20"
  expect readings("Person,Grant,Month,\"Effort\nCharged\"\n{row}")[2] == broken("Effort Charged")
  expect readings("Person,Grant,Month,\"Effort\n{row}\n{row}\"")[1] == broken("Effort …")
}

test "a broken title counts on the line above a heading" {
  title = each("Promised\ntime", "Time\npromised")
  expect readings(",,,\"{title}\"\nPerson,Grant,Month,%\nAnn,Reef,Oct 2026,20").last()
    == misplaced(title.replace("\n", " "))
}

test "a list's own title, broken in another column, stops the rows with a one-line reason" {
  list = "Person,Grant,Month,Effort,\"Salary\nCharged %\"\nAnn,Reef,Oct 2026,20,"
  expect readings(list)[2].starts_with("Its heading puts “Salary Charged %” in another column")
}

test "a break in another column's title needn't stop the rows" {
  heading = each("\"Staff\nname\",Grant,Month,Charged", "Person,Grant,\"Pay\nperiod\",Charged")
  expect readings("{heading}\nAnn,Reef,Oct 2026,20").last() == "Ann|Reef|October 2026|20.00"
}

test "a subtotal, or a bad row for someone called Grant, isn't taken for a heading" {
  line =
    each("Grant, Total, ,", "Project, Reef", "Grant, Reef, Q4, 10", "Fund, Reef, Date, 1/5/2027")
  expect readings("{line}\nBo, Reef, Oct 2026, 5")[1] == "Bo|Reef|October 2026|5.00"
}

test "an unreadable row says why" {
  expect readings("Payroll export") == ["It has 1 column, not 4."]
  expect readings("Ann, Reef, Oct 2026, 12,5") == ["It has 5 columns, not 4."]
  expect readings(", Reef, Oct 2026, 10") == ["It names no person."]
  expect readings("Ann, , Oct 2026, 10") == ["It names no grant."]
  expect readings("Ann, Reef, Q4, 10")
    == ["“Q4” isn’t a month, such as Oct 2026, or a range of them."]
  expect readings("Ann, Reef, 1/2026-1/2036, 10") == ["“1/2026-1/2036” is longer than 10 years."]
  expect readings("Ann, Reef, Oct 2026, 1O") == ["“1O” isn’t a percentage."]
  expect readings("Ann, Reef, Oct 2026, 100.01") == ["“100.01” is more than 100%."]
}

test "payroll reads a range only if the days that it names make whole months" {
  (month, year, length) = each((2, 2027, 28), (2, 2028, 29), (4, 2027, 30), (12, 2027, 31))
  layout = each("Ann, Reef, < - >, 20", "Name, Fund, From, To, %\nAnn, Reef, <, >, 20")

  // Day 0 stands for a month that's written without a day.
  for first in 0..=31 {
    for last in 0..=length {
      start = if first == 0 { "Jan 2027" } else { "1/{first}/2027" }
      end = if last == 0 { "{year}-{month}" } else { "{year}-{month}-{last}" }
      list = layout.replace("<", start).replace(">", end)
      whole = readings("Ann, Reef, Jan 2027 to {year}-{month}, 20")[0]
      expect readings(list, :promised).last() == whole

      found = readings(list).last() else panic("there's a row")
      if first <= 1 and (last == 0 or last == length) {
        expect found == whole and found.starts_with("Ann|")
      } else {
        expect found.ends_with("shares are for whole months.")
      }
    }
  }
}

test "payroll can reverse a charge, but a promise can't be negative" {
  expect readings("Ann, Reef, Oct 2026, -10") == ["Ann|Reef|October 2026|-10.00"]
  expect readings("Ann, Reef, Oct 2026, -10", side: :promised) == ["A promise can’t be negative."]
}

test "a stray quote spoils only its own row" {
  expect readings("\"Ann, Reef, Oct 2026, 10\nBo, Reef, Oct 2026, 5")
    == ["Its quotation marks don’t pair up.", "Bo|Reef|October 2026|5.00"]
}

test "any cells at all can be read without a panic" (cells: List<Text>) {
  text = cells.join(each(",", "\t"))
  expect readings(text).size == text.lines().size
}

test "one small share among others doesn't look like a fraction" {
  small = "Ann, Reef, Oct 2026, 0.5"
  expect looks_like_fractions(read_list(:charged, "{small}\nBo, Reef, Oct 2026, 1"))
  expect not looks_like_fractions(read_list(:charged, "{small}\nBo, Reef, Oct 2026, 20"))
}
