// Which of a buyer's boxes their money covers. This is never saved, but worked out each time, so it
// can't fall behind a box that grows or shrinks.
import ../share/money { Money }
import ./state { Stage }

pub data Bill { box_id: Text, stage: Stage, total: Money } where @total >= 0

// A box, and how much of it the money doesn't cover.
pub data Share { bill: Bill, owed: Money }

// `billed` is the sum of the boxes that count.
pub data Balance { billed: Money, money: Money, owed: Money, credit: Money, shares: List<Share> }

// Puts boxes in the order that money covers them.
pub fn in_turn(bills: [Bill]) -> List<Bill> {
  claim is_permutation(result, bills)
  claim if bills.all_distinct(it => it.box_id) { result.all_distinct(it => it.box_id) }
  claim is_in_turn(result)

  bills.sorted_by(it => (turn(it.stage), it.box_id[..]))
}

pub spec fn is_in_turn(bills: [Bill]) -> Bool {
  every i in 0..bills.size {
    every j in i..bills.size { comes_no_later(bills[i], bills[j]) }
  }
}

// Of two boxes' ids, the older's is the lesser.
spec fn comes_no_later(first: Bill, next: Bill) -> Bool {
  is_older = first.box_id <= next.box_id
  match (first.stage, next.stage) {
    (:shipped(day), :shipped(next_day)) => day < next_day or (day == next_day and is_older)
    (:packing(_), :packing(_)) | (:closed, :closed) | (:open, :open) => is_older
    (:shipped(_), _) | (:packing(_), :closed | :open) | (:closed, :open) => true
    else => false
  }
}

fn turn(stage: Stage) -> (Int, Int) {
  match stage {
    :shipped(day) => (0, day.day_number())
    :packing(_) => (1, 0)
    :closed => (2, 0)
    :open => (3, 0)
  }
}

// Covers each bill in full before the next.
pub fn settle(money: Money, bills: [Bill]) -> Balance {
  require money >= 0

  // No money is lost or counted twice.
  claim result.shares.sum(it => it.bill.total - it.owed) + result.credit == money
  claim result.credit >= 0 and every it in result.shares { 0 <= it.owed <= it.bill.total }

  // Nobody has credit while a box of theirs owes.
  claim result.credit == 0 or every it in result.shares { it.owed == 0 }

  // A box gets what's left after those before it, up to its total.
  claim result.shares.size == bills.size and every i, it in result.shares {
    it.bill == bills[i] and it.owed == owed_for(money, bills, i)
  }

  claim result.owed == result.shares.sum(it => it.owed)
  claim result.credit - result.owed == money - bills.sum(it => it.total)
  claim result.money == money and result.billed == result.shares.sum(it => it.bill.total)

  var shares = List<Share>(), left = money
  for at, bill in bills {
    invariant left == max(money - bills[..at].sum(it => it.total), 0)
    invariant shares.size == at and every i, it in shares {
      it.bill == bills[i] and it.owed == owed_for(money, bills, i) and (left == 0 or it.owed == 0)
    }

    invariant shares.sum(it => it.bill.total - it.owed) + left == money
    invariant left - shares.sum(it => it.owed) == money - bills[..at].sum(it => it.total)

    covered = min(left, bill.total)
    shares.push(Share { bill, owed: bill.total - covered })
    left -= covered
  }

  billed = shares.sum(it => it.bill.total)
  Balance { billed, money, owed: shares.sum(it => it.owed), credit: left, shares }
}

pub spec fn owed_for(money: Money, bills: [Bill], at: Int) -> Money {
  left = money - bills[..at].sum(it => it.total)
  bills[at].total - min(max(left, 0), bills[at].total)
}
