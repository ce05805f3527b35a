import json { Json }
import ./decisions { Decisions }
import ./grant_dates { GrantDates }
import ./memo { Address }
import ./names { grant_key }
import ./pasted { Side }

// All that has been pasted, entered or decided. Everything else is worked out from this.
// `sample_fund` is a name that the samples have marked as a fund, and she hasn't.
pub data Work {
  promised: Text = "",
  charged: Text = "",
  dates: GrantDates = GrantDates(),
  decisions: Decisions = Decisions(),
  address: Address = Address {},
  sample_fund: Text? = none,
}

pub Work is Json

// Line endings are stored as a text field would give them, since a file's may be a lone CR.
pub fn Work.set_list(edit self, side: Side, text: Str) {
  edit list = if side == :promised { @promised } else { @charged }
  list = text.replace("\r\n", "\n").replace("\r", "\n")
}

pub fn Work.set_fund(edit self, name: Str, is_fund: Bool) {
  @dates.set_fund(name, is_fund)
  if @sample_fund.map(it => grant_key(it)) == grant_key(name) { @sample_fund = none }
}

// Grants last for years, so their dates and marks are kept from one quarter to the next.
pub fn Work.start_over(edit self, promised: Str, charged: Str) {
  (@promised, @charged, @decisions) = (promised, charged, Decisions())
}
