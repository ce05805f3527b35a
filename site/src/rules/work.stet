import json { Json }
import ./decisions { Decisions }
import ./grant_dates { GrantDates }
import ./memo { Address }
import ./pasted { Side }

// All that has been pasted, entered or decided. Everything else is worked out from this.
pub data Work {
  promised: Text = "",
  charged: Text = "",
  dates: GrantDates = GrantDates(),
  decisions: Decisions = Decisions(),
  address: Address = Address {},
}

pub Work is Json

// Line endings are stored as a text field would give them, since a file's may be a lone CR.
pub fn Work.set_list(edit self, side: Side, text: Str) {
  edit list = if side == :promised { @promised } else { @charged }
  list = text.replace("\r\n", "\n").replace("\r", "\n")
}

// Grants last for years, so their dates are kept from one quarter to the next.
pub fn Work.start_over(edit self, promised: Str, charged: Str) {
  (@promised, @charged, @decisions) = (promised, charged, Decisions())
}
