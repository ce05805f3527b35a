import time { YearMonth }
import ./share { Share }

// One grant's figures for one person in one month. The lists hold the numbers of the pasted lines
// that were added up.
pub data Line {
  promised: Share = 0,
  charged: Share = 0,
  moved: Share = 0,
  promised_on: List<Int> = [],
  charged_on: List<Int> = [],
}

pub fn Line.corrected(self) -> Share { @charged + @moved }

// This is positive if the grant is overcharged.
pub fn Line.difference(self) -> Share { @corrected() - @promised }

// One person's month, with a line for each grant.
pub data Sheet { person: Text, month: YearMonth, lines: Map<Text, Line> = Map() }

pub fn Sheet.total_promised(self) -> Share { @lines.values().sum(line => line.promised) }

pub fn Sheet.total_charged(self) -> Share { @lines.values().sum(line => line.corrected()) }
