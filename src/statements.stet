// Where a buyer stands, worked out from their entries and their boxes as they are now.
import server/backend { User }
import ../share/ledger { Entry }
import ../share/money { Money }
import ./access
import ./balance { Balance, Bill, in_turn, settle }
import ./state { SavedBox, State }

pub data Statement { reference: Text, balance: Balance, entries: List<Entry> }

export query mine(user: User, db: State) -> Statement { statement(db, user, user.id) }

pub fn statement(db: State, user: User, buyer_id: Str) -> Statement {
  Statement {
    reference: access.reference(db, user, buyer_id),
    balance: balance_of(db, user, buyer_id),
    entries: access.ledger(db, user, buyer_id).entries,
  }
}

pub fn balance_of(db: State, user: User, buyer_id: Str) -> Balance {
  settle(access.ledger(db, user, buyer_id).money(), bills_of(db, user, buyer_id))
}

// By box id, for each box in these buyers' balances.
pub fn owed_by_box(db: State, user: User, buyer_ids: [Text]) -> Map<Text, Money> {
  var owed = Map<Text, Money>()
  for buyer_id in Set.of(buyer_ids) {
    for share in balance_of(db, user, buyer_id).shares { owed[share.bill.box_id] = share.owed }
  }

  owed
}

fn bills_of(db: State, user: User, buyer_id: Str) -> List<Bill> {
  billed = access.boxes_of(db, user, buyer_id).filter(((_, box)) => box.is_in_balance())
  in_turn(billed.map(((id, box)) => bill_for(id, box)))
}

fn bill_for(box_id: Str, box: SavedBox) -> Bill {
  Bill { box_id, stage: box.stage, total: box.parcel.total() }
}
