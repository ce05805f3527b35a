// The page's state, which is kept in this browser.
import storage
import ./rules/align { align }
import ./rules/correction { Correction }
import ./rules/grant_dates { Term }
import ./rules/memo { Address }
import ./rules/pasted { Side }
import ./rules/review { Review }
import ./rules/work { Work }
import ./samples/samples { are_samples, emptied, with_samples }

live saved = storage.slot("work", with_samples(Work {}))

live promised = @saved.value.promised
live charged = @saved.value.charged
pub live dates = @saved.value.dates
pub live address = @saved.value.address

live aligned = align(@promised, @charged)
pub live review = Review(@aligned, @dates, @saved.value.decisions)

// A tab that's already open keeps the work that it last read, so there nothing has been lost.
pub live has_unread_work = @saved.is_unreadable and @saved.found is none

pub live has_samples = are_samples(@saved.value)
pub live is_blank = @promised.is_blank() and @charged.is_blank()

pub fn list(side: Side) -> Text {
  if side == :promised { @promised } else { @charged }
}

pub fn set_list(side: Side, text: Str) { @saved.change(work => work.set_list(side, text)) }

pub fn clear_lists() { @saved.change(work => work = emptied(work)) }

pub fn use_samples() { @saved.change(work => work = with_samples(work)) }

pub fn set_dates(grant: Str, term: Term) { @saved.change(work => work.dates.set(grant, term)) }

pub fn set_fund(name: Str, is_fund: Bool) { @saved.change(work => work.set_fund(name, is_fund)) }

pub fn set_address(changed: Address) { @saved.change(work => work.address = changed) }

pub fn accept(correction: Correction) { @saved.change(work => work.decisions.accept(correction)) }

pub fn undo(correction: Correction) { @saved.change(work => work.decisions.undo(correction)) }

pub fn forget_lapsed() {
  lapsed = copy @review.lapsed
  @saved.change(work => {
    for correction in lapsed { work.decisions.undo(correction) }
  })
}
