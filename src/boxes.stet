// A buyer's own boxes, and what they can do to one besides adding to it.
import calls
import server/backend { Now, User }
import server/private_rows { Private }
import ../share/address { Address }
import ../share/money { Money }
import ../share/parcel { Item, Parcel }
import ./access
import ./state { Cutting, SavedBox, Shipment, State }
import ./valid { keeps_debts, keeps_packed_boxes }

pub type Stage = state.Stage

pub data ShownBox { key id: Text, parcel: Parcel, stage: Stage, address: Address, tracking: Text }

// Until a box is being packed or has shipped, it goes to wherever its buyer lives now.
pub fn shown(db: State, user: User, id: Str, box: SavedBox) -> ShownBox {
  claim result.id == id and result.parcel == box.parcel and result.stage == box.stage
  claim if db.shipments.row(id) is some(sent) {
    if sent.owner == user.id or access.is_staff(user) {
      sent == Private(sent.owner, Shipment { address: result.address, tracking: result.tracking })
    }
  }

  // With no shipment that this user can open, it has the buyer's present address.
  claim if db.shipments.row(id) is none or access.shipment(db, user, id) is none {
    db.addresses.row(box.buyer_id) is some(home) and home == Private(home.owner, result.address)
  }

  shipment = access.shipment(db, user, id)
  address = shipment?.address
    else access.address(db, user, box.buyer_id)
    else panic("a buyer gives an address before their first claim")
  ShownBox {
    id,
    parcel: box.parcel,
    stage: box.stage,
    address,
    tracking: shipment?.tracking else "",
  }
}

// The newest comes first.
export query mine(user: User, db: State) -> List<ShownBox> {
  claim succeeds and every it in result {
    db.boxes.row(it.id) is some(box) and box.buyer_id == user.id and box.parcel == it.parcel
  }

  claim succeeds and every id: Text {
    if db.boxes.row(id)?.buyer_id == user.id {
      any it in result { it.id == id }
    }
  }

  access.own_boxes(db, user).map(((id, box)) => shown(db, user, id, box))
}

export query payment_note(_user: User, db: State) -> Text { db.settings.payment_note }

// Tells staff that the box can go now. The buyer's next claim starts a new one.
export mutation close(user: User, edit db: State, id: Text) {
  claim keeps_packed_boxes(old db, db)
  claim keeps_debts(old db, db)

  box = unlocked(access.own_box(db, user, id))
  db.boxes.put(id, SavedBox { ..box, stage: :closed })
}

export mutation reopen(user: User, edit db: State, id: Text) {
  claim keeps_packed_boxes(old db, db)
  claim keeps_debts(old db, db)

  box = unlocked(access.own_box(db, user, id))
  if box.stage is :open { return }
  if access.open_box(db, user) is not none {
    fail calls.invalid("You have another box open. Close that one first.")
  }

  db.boxes.put(id, SavedBox { ..box, stage: :open })
}

export mutation put_back(user: User, edit db: State, now: Now, box_id: Text, cutting_id: Text) {
  claim keeps_packed_boxes(old db, db)
  claim keeps_debts(old db, db)

  box = unlocked(access.own_box(db, user, box_id))
  item = item_in(box, cutting_id)
  if box.stage is :closed { fail calls.invalid("That box is closed. Reopen it first.") }
  today = db.today(now)
  if box.parcel.items.any(it => it.cutting_id == cutting_id and it.claimed_on != today) {
    fail calls.invalid(
      "A cutting can only be put back on the day that it's claimed. Ask the shop about {item.name}."
    )
  }

  // The sizes may have shrunk since this box was opened.
  remove_from(edit db, box_id, box, cutting_id, goes_on_sale: db.can_ship(item.space))
}

// Moves all of a closed box's cuttings into the open one, and returns the postage that's saved. The
// page names both, so that a late press can't reach a box that has been opened since.
export mutation join(user: User, edit db: State, closed_id: Text, open_id: Text) -> Money {
  spec was = old db

  // It's accepted whenever both boxes are theirs and it's fair, and only then.
  claim succeeds
    == (was.boxes.row(closed_id) is some(from)
      and was.boxes.row(open_id) is some(to)
      and from.buyer_id == user.id
      and from.stage is :closed
      and to.buyer_id == user.id
      and to.stage is :open
      and any size in to.parcel.sizes {
        to.parcel.space_used() + from.parcel.space_used() <= size.capacity
          and size.postage <= to.parcel.postage() + from.parcel.postage()
      })

  // Each cutting arrives once and as it was, and the buyer owes less by just what they're told.
  claim if succeeds {
    was.boxes.row(closed_id) is some(from)
      and was.boxes.row(open_id) is some(to)
      and db.boxes.row(closed_id) is none
      and db.boxes.row(open_id) is some(joined)
      and joined == SavedBox { ..to, parcel: joined.parcel }
      and joined.parcel.sizes == to.parcel.sizes
      and joined.parcel.items == to.parcel.items + from.parcel.items
      and joined.parcel.total() == to.parcel.total() + from.parcel.total() - result
      and result >= 0
  }

  claim every id: Text {
    db.boxes.row(id) == was.boxes.row(id) or (succeeds and (id == closed_id or id == open_id))
  }

  // No cutting goes on sale, or changes in any other way.
  claim every id: Text { is_same_or_moved(was, db, id, closed_id, open_id) }
  claim if succeeds and was.boxes.row(closed_id) is some(from) {
    every item in from.parcel.items {
      was.cuttings.row(item.cutting_id)?.status == :claimed(closed_id)
        and db.cuttings.row(item.cutting_id)?.status == :claimed(open_id)
    }
  }

  claim keeps_packed_boxes(was, db)
  claim keeps_debts(was, db)

  closed = unlocked(access.own_box(db, user, closed_id))
  if closed.stage is :open { fail calls.invalid("That box has been reopened.") }
  open = still_open(db, user, open_id)
  parcel = open.parcel.plus_all(closed.parcel) else fail calls.invalid(
    "Those cuttings won't all fit in your open box, even at its largest size."
  )

  // The open box may have newer rates, and a large size may cost more than two small ones.
  saved = open.parcel.postage() + closed.parcel.postage() - parcel.postage()
  if saved < 0 {
    fail calls.invalid(
      "One box would cost {-saved} {db.settings.currency.code} more in postage than these two, so they weren't joined."
    )
  }

  for item in closed.parcel.items {
    var cutting = db.cuttings.get(item.cutting_id) else panic("a claimed cutting is never deleted")
    if cutting.status != :claimed(closed_id) { panic("what's in a box is claimed for it") }
    cutting.status = :claimed(open_id)
    db.cuttings.put(item.cutting_id, cutting)
  }

  db.boxes.remove(closed_id)
  db.boxes.put(open_id, SavedBox { ..open, parcel })
  saved
}

spec fn is_same_or_moved(
  before: State,
  after: State,
  id: Text,
  from_id: Text,
  to_id: Text,
) -> Bool {
  after.cuttings.row(id) == before.cuttings.row(id)
    or (before.cuttings.row(id) is some(cutting)
      and cutting.status == :claimed(from_id)
      and after.cuttings.row(id) == Cutting { ..cutting, status: :claimed(to_id) })
}

fn still_open(db: State, user: User, id: Str) -> SavedBox {
  box = access.own_box(db, user, id) catch _ {
    fail calls.not_found("The box that you had open is no longer there.")
  }

  news = match box.stage {
    :open => return box
    :closed => "has been closed"
    :packing(_) => "is being packed"
    :shipped(_) => "has already shipped"
  }

  fail calls.invalid("The box that you had open {news}, so nothing can be joined to it.")
}

// A box that its buyer can still change.
fn unlocked(take box: SavedBox) -> SavedBox {
  if box.stage is :packing(_) {
    fail calls.invalid("That box is being packed, so it can't be changed.")
  }

  unshipped(box)
}

pub fn unshipped(take box: SavedBox) -> SavedBox {
  if box.stage is :shipped(_) { fail calls.invalid("That box has already shipped.") }
  box
}

pub fn item_in(box: SavedBox, cutting_id: Str) -> Item {
  box.parcel.items.first_where(item => item.cutting_id == cutting_id)
    else fail calls.not_found("That cutting is no longer in the box.")
}

// A box that loses its last cutting is removed.
pub fn remove_from(
  edit db: State,
  box_id: Str,
  box: SavedBox,
  cutting_id: Str,
  goes_on_sale: Bool = false,
) {
  claim db.boxes.row(box_id)?.parcel == box.parcel.minus(cutting_id)
  claim db.boxes.differs_only_at(old db.boxes, box_id)
  claim db.cuttings.differs_only_at(old db.cuttings, cutting_id)

  var cutting = db.cuttings.get(cutting_id) else panic("a claimed cutting is never deleted")
  if cutting.status != :claimed(box_id) { panic("what's in a box is claimed for it") }
  cutting.status = if goes_on_sale { :on_sale } else { :off_sale }
  db.cuttings.put(cutting_id, cutting)

  match box.parcel.minus(cutting_id) {
    some(rest) => db.boxes.put(box_id, SavedBox { ..box, parcel: rest })
    none => {
      db.boxes.remove(box_id)
      if box.stage is :packing(_) { db.shipments.remove(box_id) }
    }
  }
}
