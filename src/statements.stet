// Where a buyer stands, worked out from their entries and their boxes as they are now.
import server/backend { User }
import ../share/ledger { Entry }
import ../share/money { Money }
import ./access
import ./balance { Balance, Bill, in_turn, is_in_turn, owed_for, settle }
import ./state { SavedBox, State }

pub data Statement { reference: Text, balance: Balance, entries: List<Entry> }

export query mine(user: User, db: State) -> Statement {
  claim succeeds and result.reference == access.reference(db, user, user.id)
  claim succeeds and result.entries == access.ledger(db, user, user.id).entries
  claim succeeds and result.balance == balance_of(db, user, user.id)

  statement(db, user, user.id)
}

pub fn statement(db: State, user: User, buyer_id: Str) -> Statement {
  Statement {
    reference: access.reference(db, user, buyer_id),
    balance: balance_of(db, user, buyer_id),
    entries: access.ledger(db, user, buyer_id).entries,
  }
}

pub fn balance_of(db: State, user: User, buyer_id: Str) -> Balance {
  spec money = access.ledger(db, user, buyer_id).money()

  // No money is lost or counted twice, and nobody has credit while a box of theirs owes.
  claim result.shares.sum(it => it.bill.total - it.owed) + result.credit == money
  claim result.credit == 0 or every it in result.shares { it.owed == 0 }
  claim result.credit >= 0 and result.owed == result.shares.sum(it => it.owed)

  // Whoever checks the balance against the two sums finds that they agree.
  claim result.money == money and result.billed == result.shares.sum(it => it.bill.total)
  claim result.owed - result.credit == result.billed - result.money

  claim are_their_bills(db, buyer_id, result.shares.map(it => it.bill))
  claim every i, it in result.shares {
    it.owed == owed_for(money, result.shares.map(other => other.bill), i)
  }

  settle(access.ledger(db, user, buyer_id).money(), bills_of(db, user, buyer_id))
}

// By box id, for each box in these buyers' balances.
pub fn owed_by_box(db: State, user: User, buyer_ids: [Text]) -> Map<Text, Money> {
  var owed = Map<Text, Money>()
  for buyer_id in Set.of(buyer_ids) {
    for share in balance_of(db, user, buyer_id).shares { owed[share.bill.box_id] = share.owed }
  }

  owed
}

fn bills_of(db: State, user: User, buyer_id: Str) -> List<Bill> {
  claim are_their_bills(db, buyer_id, result)

  billed = access.boxes_of(db, user, buyer_id).filter(((_, box)) => box.is_in_balance())
  in_turn(billed.map(((id, box)) => bill_for(id, box)))
}

fn bill_for(box_id: Str, box: SavedBox) -> Bill {
  Bill { box_id, stage: box.stage, total: box.parcel.total() }
}

// Each of their boxes is there once, at its present total, unless it shipped before there were
// balances. Nothing else is.
pub spec fn are_their_bills(db: State, buyer_id: Str, bills: [Bill]) -> Bool {
  has_all = every id: Text {
    if db.boxes.row(id) is some(box)
        and box.buyer_id == buyer_id
        and (box.stage is not :shipped(_) or box.is_billed) {
      any it in bills { it.box_id == id }
    }
  }

  has_no_other = every it in bills {
    db.boxes.row(it.box_id) is some(box)
      and box.buyer_id == buyer_id
      and (box.stage is not :shipped(_) or box.is_billed)
      and it.stage == box.stage
      and it.total == box.parcel.total()
  }

  has_all and has_no_other and bills.all_distinct(it => it.box_id) and is_in_turn(bills)
}
