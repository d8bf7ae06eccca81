// Proves that nothing that a buyer does changes what a box owes, once it's being packed or has
// shipped. Money reaches those boxes first, so the others make no difference to them. Nothing calls
// this code.
import server/backend { User }
import ./balance { Bill, is_in_turn }
import ./state { State }
import ./statements { are_their_bills, balance_of }
import ./valid { keeps_debts }

pub proof fn locked_boxes_owe_the_same(before: State, after: State, user: User, buyer_id: Text) {
  require keeps_debts(before, after)
  require balance_of(before, user, buyer_id) returns _, balance_of(after, user, buyer_id) returns _
  claim every share in balance_of(before, user, buyer_id).shares {
    if is_locked(share.bill) { balance_of(after, user, buyer_id).shares.has(share) }
  }

  was = balance_of(before, user, buyer_id).shares
  now = balance_of(after, user, buyer_id).shares
  (was_billed, now_billed) = (was.map(it => it.bill), now.map(it => it.bill))
  locked_bills_stay(before, after, buyer_id, was_billed, now_billed)
  locked_bills_stay(after, before, buyer_id, now_billed, was_billed)
  prove every i in 0..was.size {
    if is_locked(was[i].bill) { i < now.size and now[i] == was[i] }
  } by {
    if is_locked(was[i].bill) { begin_alike(was_billed, now_billed, i) }
  }
}

spec fn is_locked(bill: Bill) -> Bool { bill.stage is :packing(_) | :shipped(_) }

spec fn has_locked_bills(bills: [Bill], of: [Bill]) -> Bool {
  every it in of {
    if is_locked(it) { bills.has(it) }
  }
}

proof fn locked_bills_stay(before: State, after: State, buyer_id: Text, was: [Bill], now: [Bill]) {
  require keeps_debts(before, after)
  require are_their_bills(before, buyer_id, was), are_their_bills(after, buyer_id, now)
  claim has_locked_bills(now, was)
}

// Two lists that are in turn, and have the same locked bills, agree as far as those go.
proof fn begin_alike(a: [Bill], b: [Bill], at: Int) {
  require is_in_turn(a), a.all_distinct(it => it.box_id), has_locked_bills(a, b)
  require is_in_turn(b), b.all_distinct(it => it.box_id), has_locked_bills(b, a)
  require 0 <= at < a.size, is_locked(a[at])
  claim at < b.size and a[at] == b[at] and a[..at] == b[..at]

  if at > 0 { begin_alike(a, b, at - 1) }
}
