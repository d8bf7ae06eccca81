// Stopping a press because what it's for has changed. A page redraws whenever that happens, but its
// reader may still be going by what it showed earlier.
//
// `calls.deciding_on` stops most such presses. But it's forgotten along with its view, and it takes
// whatever comes with a save's answer or a sign-in for the person's own change. So the two presses
// that can't be allowed to slip through also send what was shown earlier, and their mutations
// refuse a difference with `Stop.changed`:
// - `sale.claim_cutting` takes `seen_before`, the listing before its price or its space changed.
// - `shipping.mark_shipped` takes `first_seen`, the box as its Ship dialog first listed it.
//
// A call carries those two names, so renaming either would break the pages that are already open.
import calls { CallError }

// The first code is also the one that `calls.deciding_on` and `Seen.check_unchanged` give.
pub table Stop | code: Str {
  changed      | "changed_elsewhere"
  postage_rose | "postage_rose"
}

pub fn Stop.refusal(self, message: Str) -> CallError { calls.invalid(message).with_code(@code) }

// This is none if the call was refused for some other reason.
pub fn stop_in(refusal: CallError) -> Stop? { Stop.all.first_where(it => refusal.code == it.code) }
