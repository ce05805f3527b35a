import json { Json }
import ./decisions { Decisions }
import ./grant_dates { GrantDates }

// All that has been pasted, entered or decided. Everything else is worked out from this.
pub data Work {
  promised: Text = "",
  charged: Text = "",
  dates: GrantDates = GrantDates(),
  decisions: Decisions = Decisions(),
}

pub Work is Json
