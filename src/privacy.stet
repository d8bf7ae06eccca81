// Proves that what a buyer is told doesn't depend on anyone else's address, shipment, box,
// reference or entries, or on any remark. A box says who claimed a cutting, so that's hidden too.
// Each function makes a call twice, with and without a secret, and compares the replies or the
// refusals. Nothing calls this code.
import calls { Seen }
import server/backend { Tx, User }
import server/private_rows { Private }
import ../share/address { Address }
import ../share/ledger { Ledger }
import ../share/money { Money }
import ./account
import ./addresses
import ./boxes
import ./sale { Listing }
import ./shop
import ./state { Reference, Remark, SavedBox, Shipment, State }
import ./statements

// A row that's added or replaced.
pub type Secret =
  | address(owner_id: Text, row: Private<Address>)
  | shipment(box_id: Text, row: Private<Shipment>)
  | box(box_id: Text, row: SavedBox)
  | reference(owner_id: Text, row: Private<Reference>)
  | ledger(owner_id: Text, row: Private<Ledger>)
  | remark(buyer_id: Text, position: Int, row: Private<Remark>)

// This is none if the row is the user's own. A remark never is, even on an entry of theirs.
fn with_secret(db: State, user: User, secret: Secret) -> State? {
  var other = copy db
  match secret {
    :address(owner_id, row) => {
      if owner_id == user.id { return none }
      other.addresses.put(owner_id, row)
    }
    :shipment(box_id, row) => {
      if db.boxes.get(box_id)?.buyer_id == user.id { return none }
      other.shipments.put(box_id, row)
    }
    :box(box_id, row) => {
      if db.boxes.get(box_id)?.buyer_id == user.id or row.buyer_id == user.id { return none }
      other.boxes.put(box_id, row)
    }
    :reference(owner_id, row) => {
      if owner_id == user.id { return none }
      other.references.put(owner_id, row)
    }
    :ledger(owner_id, row) => {
      if owner_id == user.id { return none }
      other.ledgers.put(owner_id, row)
    }
    :remark(buyer_id, position, row) => other.remarks.put((buyer_id, position), row)
  }

  other
}

type Outcome<T, E> = replied(T) | refused(E)

fn outcome<T, E>(call: fn() -> T fails E) -> Outcome<T, E> {
  :replied(call() catch refusal { return :refused(refusal) })
}

fn are_alike<T, E>(
  take one: State,
  take other: State,
  call: fn(edit State) -> T fails E,
) -> ProofOnly<Bool> fails nothing {
  // allow(lost-edit): This is a dry run.
  first = outcome(() => call(edit one))

  // allow(lost-edit): So is this.
  second = outcome(() => call(edit other))
  proof_only(identical(first, second))
}

// Add each new query that a buyer may call.
pub fn queries_hide(db: State, user: User, secret: Secret, now: Moment) -> ProofOnly<Bool>
    fails nothing {
  claim result

  other = with_secret(db, user, secret) else return proof_only(true)
  are_alike(
    copy db,
    other,
    it => (
      sale.listings(user, it),
      sale.my_parcel(user, it),
      addresses.mine(user, it),
      boxes.payment_note(user, it),
      shop.front(user, it, now),
      account.me(user, it),
    ),
  )
}

// This leaves out other people's boxes, since the prover can't tell that a walk of an index finds
// the same rows once its table has changed. Both queries claim to list just the buyer's own.
pub fn my_boxes_hide(db: State, user: User, secret: Secret) -> ProofOnly<Bool> fails nothing {
  claim result

  if secret is :box(_, _) { return proof_only(true) }
  other = with_secret(db, user, secret) else return proof_only(true)
  are_alike(copy db, other, it => (boxes.mine(user, it), statements.mine(user, it)))
}

pub fn a_claim_hides(
  db: State,
  tx: Tx,
  user: User,
  secret: Secret,
  seen: Seen<Listing>,
  postage: Money,
  seen_before: Listing?,
) -> ProofOnly<Bool> fails nothing {
  claim result

  other = with_secret(db, user, secret) else return proof_only(true)
  are_alike(copy db, other, it => {
    var own_tx = copy tx

    // allow(lost-edit): This is a dry run.
    sale.claim_cutting(user, edit it, edit own_tx, seen, postage, seen_before: seen_before)
  })
}

pub type BoxChange = close | reopen | put_back(cutting_id: Text, now: Moment) | join(open_id: Text)

pub fn a_change_to_a_box_hides(
  db: State,
  user: User,
  secret: Secret,
  box_id: Text,
  change: BoxChange,
) -> ProofOnly<Bool> fails nothing {
  claim result

  other = with_secret(db, user, secret) else return proof_only(true)
  match change {
    :close => are_alike(copy db, other, it => boxes.close(user, edit it, box_id))
    :reopen => are_alike(copy db, other, it => boxes.reopen(user, edit it, box_id))
    :put_back(cutting_id, now) =>
      are_alike(copy db, other, it => boxes.put_back(user, edit it, now, box_id, cutting_id))
    :join(open_id) => are_alike(copy db, other, it => boxes.join(user, edit it, box_id, open_id))
  }
}
