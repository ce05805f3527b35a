// Which titles count, however they're written, and which of several a list takes.
import random
import ./helpers { misplaced, readings, unread }

// A list takes the column with its lowest rank, and never one that it doesn't rank.
table Title | word: Str   | promised_rank: Int? | charged_rank: Int? {
  promised  | "Promised"  | 1                   | none
  committed | "Committed" | 2                   | none
  charged   | "Charged"   | none                | 1
  percent   | "Percent"   | 3                   | 2
  sign      | "%"         | 4                   | 3
  share     | "Share"     | 5                   | 4
  effort    | "Effort"    | 6                   | 5
}

fn Title.rank(self, side: Side) -> Int? {
  if side == :promised { @promised_rank } else { @charged_rank }
}

fn Title.spellings(self) -> List<Text> {
  signs: List<Text> = ["%", "(%)", "( % )", "[%]"]
  if self == :sign { return signs }

  var spellings = List<Text>()
  for word in [Text(@word), @word.upper_ascii(), @word.lower_ascii()] {
    for sign in signs {
      spellings.push(word)
      for gap in ["", " ", " - ", "_"] { spellings += ["{word}{gap}{sign}", "{sign}{gap}{word}"] }
    }

    if self is :promised | :committed | :charged { spellings += longer_titles(word) }
  }

  spellings
}

fn longer_titles(word: Str) -> List<Text> {
  ["%", "Percent", "Percentage", "pct", "share", "EFFORT"].flat_map(unit => {
    ["{word} {unit}", "{unit}_{word}", "Salary {word} ({unit})", "{unit} of time {word} in FY27"]
  })
}

// A heading and one row, shuffled. Each percent column has its title's number as its figure.
fn drawn_columns(titles: [Title], edit rng: random.Rng) -> List<(Text, Text)> {
  var columns: List<(Text, Text)> = [("Person", "Ann"), ("Grant", "Reef"), ("Month", "Oct 2026")]
  for title in titles {
    spellings = title.spellings()
    columns.push((spellings[rng.below(spellings.size)], "{Int(title)}"))
  }

  rng.shuffle(edit columns)
  columns
}

test "of any set of percent columns, a list takes its first choice or none" (seed: u32) {
  var rng = random.new(seed), text = "", expected = List<Text>()
  side = each(Side.promised, Side.charged)
  for set in 1..1 << Title.all.size {
    titles = Title.all.filter(title => (set >> Int(title)) & 1 == 1)
    columns = drawn_columns(titles, edit rng)
    text += "{columns.map(it => it.0).join(", ")}\n{columns.map(it => it.1).join(", ")}\n"
    choice = titles.filter_map(title => (try title.rank(side), Int(title))).min()
    expected += ["heading", choice.map(it => "Ann|Reef|October 2026|{it.1}.00") else "other list"]
  }

  found =
    readings(text, side).map(it => if it.ends_with("other list.") { "other list" } else { it })
  for i, line in text.lines() { expect (line, found[i]) == (line, expected[i]) }
}

test "a longer title counts as its word alone, wherever it stands" {
  (side, word) = (each(Side.promised, Side.charged), each("Promised", "Committed", "Charged"))
  heading = each(
    "Person, Grant, Month, @, Note",
    "Person, Grant, Month, Percent, @",
    "Person, Grant, Month, @, {word}",
    "Person, Grant, Month, Committed, @",
    "Person, Grant, Month, %, Note\nStaff, Grant, Month, @, Note",
    "Person, Grant, Month, %, Note\nStaff, Grant, Month, Effort, @",
    ",,, @\nPerson, Grant, Month, %, Note",
    ",,, {side.other().label}\nPerson, Grant, Month, @, Note",
  )
  list = "{heading}\nAnn, Reef, Oct 2026, 20, 40"
  for title in longer_titles(word) {
    expect readings(list.replace("@", title), side).map(it => it.replace(title, word))
      == readings(list.replace("@", word), side)
  }
}

test "Percentage and Pct count as Percent, wherever it stands" {
  (side, word) = (each(Side.promised, Side.charged), each("Percentage", "PCT"))
  heading = each(
    "Person, Grant, Month, @, Note",
    "Person, Grant, Month, Effort, @ (%)",
    "Person, Grant, Month, %, @",
    "Person, Grant, Month, @, Charged",
    "Person, Grant, Month, @, Percent",
    "Person, Grant, Month, Effort, @ committed",
    "Person, Grant, Month, %, Note\nStaff, Grant, Month, @, Note",
    "Person, Grant, Month, %, Note\nStaff, Grant, Month, Effort, @",
    "Person, Grant, Month, %, Note\nStaff, Sponsor, When, Hours, @",
    ",,, {side.other().label}\nPerson, Grant, Month, @, Note",
  )
  list = "{heading}\nAnn, Reef, Oct 2026, 20, 40"
  expect readings(list.replace("@", word), side).last()?.replace(word, "Percent")
    == readings(list.replace("@", "Percent"), side).last()
}

test "a title with no word for a percent, or with both lists' words, doesn't beat Effort" {
  title = each(
    "Amount Charged",
    "Hours promised",
    "Shared costs charged",
    "Uncommitted effort",
    "Promised less charged %",
    "Share charged of committed",
  )
  list = "Person, Grant, Month, Effort, {title}\nAnn, Reef, Oct 2026, 20, 40"
  expect readings(list, each(Side.promised, Side.charged))
    == ["heading", "Ann|Reef|October 2026|20.00"]
}

test "a no-break space may come between a heading and its percent sign" {
  expect readings("Person, Grant, Month, Effort, Charged\u{a0}%\nAnn, Reef, Oct 2026, 20, 40")
    == ["heading", "Ann|Reef|October 2026|40.00"]
}

test "a percent sign in brackets doesn't hide a list's own column" {
  expect readings("Person, Grant, Month, Effort %, Charged [%]\nAnn, Reef, Oct 2026, 20, 40")
    == ["heading", "Ann|Reef|October 2026|40.00"]
}

test "whatever the other columns are called, only the other list's title stops a figure" {
  (side, title) = (each(Side.promised, Side.charged), Title.all[each(0..Title.all.size)])
  names = "{each("Person", "Staff")}, {each("Grant", "Sponsor")}, {each("Month", "When")}"
  text = each(
    "{names}, {title.word}\nAnn, Reef, Oct 2026, 20",
    "%, Person, Grant, Month\n{title.word}, {names}\n20, Ann, Reef, Oct 2026",
  )
  expect readings(text, side).last()
    == if title.rank(side) is none { misplaced(title.word) } else { "Ann|Reef|October 2026|20.00" }
}

test "however a title is worded and placed, the other list's word stops a figure" {
  (side, title) = (each(Side.promised, Side.charged), Title.all[each(0..Title.all.size)])
  word = title.word
  worded = each(Text(word), "{word} time", "% of salary {word.lower_ascii()}", "FTE_{word}*")
  in_heading = "Person, Grant, Month, {worded}\nAnn, Reef, Oct 2026, 20"
  text = each(
    in_heading,
    ",,, {worded}\nPerson, Grant, Month, %\nAnn, Reef, Oct 2026, 20",
    "{worded}\nEffort, Person, Grant, Month\n20, Ann, Reef, Oct 2026",
    "Person, Grant, Month, %\n,,, {worded}\nAnn, Reef, Oct 2026, 20",
  )
  is_known = worded == word or (worded.has('%') and title is :promised | :committed | :charged)
  expect readings(text, side).last()
    == if title.rank(side) is none {
      misplaced(worded)
    } else if text == in_heading and not is_known {
      unread(worded)
    } else {
      "Ann|Reef|October 2026|20.00"
    }
}
