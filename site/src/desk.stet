// The page's state, which is kept in this browser.
import storage
import ./rules/align { align }
import ./rules/correction { Correction }
import ./rules/review { Review }
import ./samples/samples { sample_work }

live saved = storage.slot("work", sample_work())

pub live promised = @saved.value.promised
pub live charged = @saved.value.charged
pub live dates = @saved.value.dates

live aligned = align(@promised, @charged)
pub live review = Review(@aligned, @dates, @saved.value.decisions)

pub fn accept(correction: Correction) { @saved.change(work => work.decisions.accept(correction)) }

pub fn undo(correction: Correction) { @saved.change(work => work.decisions.undo(correction)) }
