fn readings(text: Str, side: Side = :charged) -> List<Text> {
  read_list(side, text).map(line => match line.reading {
    :blank => "blank"
    :heading => "heading"
    :entry(entry) => "{entry.person}|{entry.grant}|{entry.period.label()}|{entry.share}"
    :unreadable(why) => why
  })
}

test "cells may be separated by tabs, commas or semicolons" {
  line = each(
    "Lee, Ann\tReef\t2026-10\t12.5%\t\t",
    `"Lee, Ann",  Reef, Oct 2026, 12.5`,
    "Lee, Ann;Reef;10/2026;12,5\r\n",
  )
  expect readings(line) == ["Lee, Ann|Reef|October 2026|12.50"]
}

test "a heading sets the order of the columns below it, and extra ones are passed over" {
  text = """
    Ann, Reef, Oct 2026, 10
    Fund, Employee, Employee name, Effort %, Pay period
    Kelp, 4411, Bo, 20, Nov 2026

    Name, Award, Start, End, %
    Cy, Tide, 2026-07-01, 2027-06-30, 30
    """
  expect readings(text) == [
    "Ann|Reef|October 2026|10.00",
    "heading",
    "Bo|Kelp|November 2026|20.00",
    "blank",
    "heading",
    "Cy|Tide|July 2026 to June 2027|30.00",
  ]
}

test "an unreadable row says why" {
  expect readings("Payroll export") == ["It has 1 column, not 4."]
  expect readings("Ann, Reef, Oct 2026, 12,5") == ["It has 5 columns, not 4."]
  expect readings(", Reef, Oct 2026, 10") == ["It names no person."]
  expect readings("Ann, , Oct 2026, 10") == ["It names no grant."]
  expect readings("Ann, Reef, Q4, 10")
    == ["“Q4” isn’t a month, such as Oct 2026, or a range of them."]
  expect readings("Ann, Reef, 1/2026-1/2036, 10") == ["“1/2026-1/2036” is longer than 10 years."]
  expect readings("Ann, Reef, Oct 2026, 1O") == ["“1O” isn’t a percentage."]
  expect readings("Ann, Reef, Oct 2026, 100.01") == ["“100.01” is more than 100%."]
}

test "payroll can reverse a charge, but a promise can't be negative" {
  expect readings("Ann, Reef, Oct 2026, -10") == ["Ann|Reef|October 2026|-10.00"]
  expect readings("Ann, Reef, Oct 2026, -10", side: :promised) == ["A promise can’t be negative."]
}

test "a stray quote spoils only its own row" {
  expect readings("\"Ann, Reef, Oct 2026, 10\nBo, Reef, Oct 2026, 5")
    == ["Its quotation marks don’t pair up.", "Bo|Reef|October 2026|5.00"]
}

test "any cells at all can be read without a panic" (cells: List<Text>) {
  text = cells.join(each(",", "\t"))
  expect readings(text).size == text.lines().size
}

test "one small share among others doesn't look like a fraction" {
  small = "Ann, Reef, Oct 2026, 0.5"
  expect looks_like_fractions(read_list(:charged, "{small}\nBo, Reef, Oct 2026, 1"))
  expect not looks_like_fractions(read_list(:charged, "{small}\nBo, Reef, Oct 2026, 20"))
}
