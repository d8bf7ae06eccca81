// The staff's side of the boxes: which have to go first, packing them and marking them shipped.
import calls { Edit, Seen }
import server/backend { Request, Staff, Tx, User }
import server/private_rows { Private }
import server/saved_state
import ../share/money { Money }
import ../share/stops { Stop }
import ./access
import ./account
import ./boxes { ShownBox, item_in, remove_from, unshipped }
import ./letters
import ./outbox
import ./roles { Role }
import ./state { database, SavedBox, Shipment, State }
import ./statements
import ./valid { keeps_packed_boxes }

pub type Tracking = state.Tracking

// A box as staff see it, with whose it is. `owed` is none if the box is outside its buyer's
// balance. It isn't part of `box`, so that a payment doesn't stop the box from being shipped as it
// was seen.
pub data Order {
  buyer_id: Text,
  buyer: Text,
  email: Text = "",
  reference: Text,
  is_buyer_disabled: Bool = false,
  box: ShownBox,
  owed: Money?,
}

// This leaves out what's in the accounts, since the State doesn't have them.
fn orders_for(db: State, staff: Staff, rows: [(Text, SavedBox)]) -> List<Order> {
  user = User.of_staff(staff)
  owed = statements.owed_by_box(db, user, rows.map(((_, box)) => box.buyer_id))
  rows.map(((id, box)) => Order {
    buyer_id: box.buyer_id,
    buyer: account.name_of(db, box.buyer_id),
    reference: access.reference(db, user, box.buyer_id),
    box: boxes.shown(db, user, id, box),
    owed: owed.get(id),
  })
}

// The accounts are read after the boxes, so that every buyer is among them.
fn with_accounts(staff: Staff, orders: [Order]) -> List<Order> {
  claim result.map(it => it.box) == orders.map(it => it.box)

  accounts = database.members()
  orders.map(it => {
    member = access.buyer_account(accounts, staff, it.buyer_id)
    Order { ..it, email: member.name, is_buyer_disabled: member.disabled }
  })
}

// `db` is the State that the call read. A query that took it couldn't read the accounts.
export query waiting(staff: Staff, request: Request) -> List<Order> {
  claim if succeeds {
    any in_queue(db, _) returned _ { is_the_queue(db, result.map(it => it.box)) }
  }

  claim if fails { saved_state.Database.read failed _ }

  with_accounts(staff, database.read(request, db => in_queue(db, staff)))
}

fn in_queue(db: State, staff: Staff) -> List<Order> {
  claim succeeds and is_the_queue(db, result.map(it => it.box))
  claim succeeds and every it in result { db.boxes.row(it.box.id)?.buyer_id == it.buyer_id }

  by_urgency(orders_for(db, staff, access.unshipped_boxes(db, staff)))
}

// On the same day, boxes that are being packed come first, and open ones last, since they may still
// grow. A sort keeps the order of equals, and the oldest are passed first.
fn by_urgency(orders: List<Order>) -> List<Order> {
  claim is_permutation(result, orders)
  claim if orders.all_distinct(it => it.box.id) { result.all_distinct(it => it.box.id) }
  claim is_by_urgency(result.map(it => it.box))

  orders.sorted_by(
    it => (it.box.parcel.deadline(), it.box.stage is not :packing(_), it.box.stage is :open)
  )
}

spec fn is_the_queue(db: State, queue: [ShownBox]) -> Bool {
  // Every box that hasn't shipped is in the queue.
  has_all = every id: Text {
    if db.boxes.row(id) is some(box) and box.stage is not :shipped(_) {
      any it in queue { it.id == id }
    }
  }

  // Nothing else is, and each is shown as it's saved.
  has_no_other = every it in queue {
    db.boxes.row(it.id) is some(box)
      and box.stage is not :shipped(_)
      and it.parcel == box.parcel
      and it.stage == box.stage
  }

  has_all and has_no_other and queue.all_distinct(it => it.id) and is_by_urgency(queue)
}

spec fn is_by_urgency(queue: [ShownBox]) -> Bool {
  every i in 1..queue.size {
    (first, next) = (queue[i - 1], queue[i])
    first.parcel.deadline() < next.parcel.deadline()
      or (first.parcel.deadline() == next.parcel.deadline()
        and (first.stage is not :open or next.stage is :open)
        and (next.stage is not :packing(_) or first.stage is :packing(_)))
  }
}

export query shipped(staff: Staff, request: Request) -> List<Order> {
  found = database.read(request, db => orders_for(db, staff, access.shipped_boxes(db, staff)))
  with_accounts(staff, found)
}

export query one(staff: Staff, request: Request, id: Text) -> Order {
  found = database.read(request, db => orders_for(db, staff, [(id, access.box(db, staff, id))]))
  copy with_accounts(staff, found)[0]
}

// Locks a box against its buyer, and fixes where it goes, so that its slip stays true.
export mutation start_packing(staff: Staff, edit db: State, id: Text) {
  spec was = old db
  claim succeeds == (was.boxes.row(id)?.stage is some(:open | :closed | :packing(_)))
  claim if was.boxes.row(id) is some(box) and box.stage is :open | :closed {
    db.boxes.row(id) == SavedBox { ..box, stage: :packing(was_open: box.stage is :open) }
  }

  // Starting again changes nothing.
  claim keeps_packed_boxes(was, db)
  claim db.boxes.differs_only_at(was.boxes, id)

  box = unshipped(access.box(db, staff, id))
  if box.stage is :packing(_) { return }
  address = boxes.shown(db, User.of_staff(staff), id, box).address
  db.boxes.put(id, SavedBox { ..box, stage: :packing(was_open: box.stage is :open) })
  db.shipments.insert(id, Private(box.buyer_id, Shipment { address, tracking: "" }))
}

// The box goes back to how it was, unless that would give its buyer two open boxes.
export mutation stop_packing(staff: Staff, edit db: State, id: Text) {
  spec was = old db
  claim succeeds == (was.boxes.row(id)?.stage is some(:open | :closed | :packing(_)))
  claim if was.boxes.row(id) is some(box) and box.stage is :packing(was_open) {
    has_another = any other: Text {
      was.boxes.row(other)?.buyer_id == box.buyer_id and was.boxes.row(other)?.stage == :open
    }

    db.shipments.row(id) is none
      and db.boxes.row(id)
        == SavedBox { ..box, stage: if was_open and not has_another { :open } else { :closed } }
  } else {
    db.boxes.row(id) == was.boxes.row(id)
  }

  claim db.boxes.differs_only_at(was.boxes, id)

  box = unshipped(access.box(db, staff, id))
  :packing(was_open) = box.stage else return
  reopens = was_open and not access.has_open_box(db, staff, box.buyer_id)
  db.boxes.put(id, SavedBox { ..box, stage: if reopens { :open } else { :closed } })
  db.shipments.remove(id)
}

// `seen` has the contents and the address that staff confirmed. If the buyer has changed either
// since, the box isn't shipped. The same goes for `first_seen`, which is the box as the dialog
// showed it earlier, since they may have packed from that (see share/stops.stet).
// allow(mass-assignment): The addresses in those two are only compared.
export mutation mark_shipped(
  staff: Staff,
  edit db: State,
  edit tx: Tx,
  seen: Seen<ShownBox>,
  tracking: Tracking,
  first_seen: ShownBox? = none,
) {
  // What's shipped is what staff confirmed, and it goes to the address that they confirmed.
  claim if succeeds {
    db.boxes.row(seen.value.id) is some(box)
      and box.stage is :shipped(_)
      and box.parcel == seen.value.parcel
      and db.shipments.row(seen.value.id)
        == Private(box.buyer_id, Shipment { address: seen.value.address, tracking })
  }

  // Their dialog showed the same earlier.
  claim if succeeds and first_seen is some(earlier) {
    earlier.parcel == seen.value.parcel and earlier.address == seen.value.address
  }

  // That address is the one on its slip if it was being packed, and else where its buyer lives now.
  claim if succeeds {
    match access.shipment(old db, User.of_staff(staff), seen.value.id) {
      some(kept) => kept.address == seen.value.address
      none => db.boxes.row(seen.value.id) is some(box)
        and db.addresses.row(box.buyer_id) is some(home)
        and home == Private(home.owner, seen.value.address)
    }
  }

  // No other box changes.
  claim db.boxes.differs_only_at(old db.boxes, seen.value.id)
  claim db.shipments.differs_only_at(old db.shipments, seen.value.id)

  id = seen.value.id
  box = unshipped(access.box(db, staff, id))
  current = boxes.shown(db, User.of_staff(staff), id, box)
  seen.check_unchanged(current, message: changed_box)
  if first_seen is some(earlier)
      and (earlier.parcel != current.parcel or earlier.address != current.address) {
    fail Stop.changed.refusal(changed_box)
  }

  db.boxes.put(id, SavedBox { ..box, stage: :shipped(db.today(tx.now)), is_billed: true })
  db.shipments.put(id, Private(box.buyer_id, Shipment { address: current.address, tracking }))
  letter = letters.shipped(db, tx, staff, box, tracking)
  outbox.post(edit db.outbox, edit tx, box.buyer_id, letter)
}

const changed_box =
  "This box has changed since you looked at it. Check its contents and its address again."

export mutation set_tracking(
  staff: Staff,
  edit db: State,
  id: Text,
  change: Edit<Tracking>,
) -> Tracking {
  box = access.box(db, staff, id)
  if box.stage is not :shipped(_) { fail calls.invalid("That box hasn't shipped yet.") }
  var shipment =
    access.shipment(db, User.of_staff(staff), id) else panic("a shipped box has a shipment")
  shipment.tracking = change.over(shipment.tracking)
  db.shipments.put(id, Private(box.buyer_id, shipment))
  shipment.tracking
}

// For a cutting that has wilted, or that its buyer no longer wants. It's left off sale. Returns
// whether the box is still being packed, and so needs a new slip.
export mutation take_out(
  staff: Staff,
  edit db: State,
  edit tx: Tx,
  box_id: Text,
  cutting_id: Text,
) -> Bool {
  // Any staff can take a cutting out of any box that hasn't shipped, but a helper not of their own.
  claim succeeds
    == ((old db).boxes.row(box_id) is some(it)
      and it.stage is not :shipped(_)
      and it.parcel.holds(cutting_id)
      and (it.buyer_id != tx.user_id or staff.role >= Role.admin.rank()))

  box = unshipped(access.box(db, staff, box_id))
  access.check_may_take_out(staff, tx.user_id, box)
  item = item_in(box, cutting_id)
  remove_from(edit db, box_id, box, cutting_id)
  letter = letters.taken_out(db, tx, staff, box, item)
  outbox.post(edit db.outbox, edit tx, box.buyer_id, letter)
  box.stage is :packing(_) and db.boxes.has(box_id)
}
