// What's true of all the saved rows together. state.stet proves that every mutation keeps it true,
// and checks it on the rows that a new release starts with.
import server/private_rows
import ../share/ledger { Entry }
import ./state { Outbox, SavedBox, State }

pub spec fn is_valid(db: State) -> Bool {
  (every id: Text { has_valid_box(db, id) })
    and (every id: Text { has_valid_cutting(db, id) })
    and every id: Text { fits_if_on_sale(db, id) }
}

// Each cutting in the box is there once, is claimed for that box, and is as it was listed.
pub spec fn has_valid_box(db: State, box_id: Text) -> Bool {
  box = db.boxes.row(box_id) else return true
  box.parcel.items.all_distinct(item => item.cutting_id) and every item in box.parcel.items {
    db.cuttings.row(item.cutting_id) is some(cutting)
      and cutting.status == :claimed(box_id)
      and cutting.details.price == item.price
      and cutting.details.space == item.space
  }
}

// If the cutting is claimed, it's in the box that it's claimed for.
pub spec fn has_valid_cutting(db: State, id: Text) -> Bool {
  some(:claimed(box_id)) = db.cuttings.row(id)?.status else return true
  db.boxes.row(box_id) is some(box) and any item in box.parcel.items { item.cutting_id == id }
}

spec fn fits_if_on_sale(db: State, id: Text) -> Bool {
  if db.cuttings.row(id) is some(cutting) and cutting.status is :on_sale {
    any size in db.settings.sizes { cutting.details.space <= size.capacity }
  }
}

// Each box that was being packed still is, with the same contents and postage, and the same
// address. The rules hold buyers to this, but not staff, who can buy too. So a buyer's mutations
// each claim it.
pub spec fn keeps_packed_boxes(before: State, after: State) -> Bool {
  every id: Text {
    if before.boxes.row(id) is some(box) and box.stage is :packing(_) {
      after.boxes.row(id) == box and after.shipments.row(id) == before.shipments.row(id)
    }
  }
}

pub spec fn entries_of(db: State, buyer_id: Text) -> [Entry] {
  row = db.ledgers.row(buyer_id) else return []
  row.read(private_rows.read_as(row.owner))?.entries else []
}

// No entry has changed, and nor has which boxes are being packed or have shipped, or what's in
// them. debts.stet proves that each of those then owes what it did. A buyer's mutations each claim
// this.
pub spec fn keeps_debts(before: State, after: State) -> Bool {
  (every id: Text { after.ledgers.row(id) == before.ledgers.row(id) }) and every id: Text {
    if is_locked(before.boxes.row(id)) or is_locked(after.boxes.row(id)) {
      after.boxes.row(id) == before.boxes.row(id)
    }
  }
}

spec fn is_locked(box: SavedBox?) -> Bool { box?.stage is some(:packing(_) | :shipped(_)) }

// Any letter that has been added is its buyer's, and the others are as they were. Whatever claims
// this does so as a step toward the rule in rules/letter_rules.stet.
pub spec fn only_adds_letters(before: Outbox, after: Outbox) -> Bool {
  every key: (Text, Int) {
    after.row(key) == before.row(key)
      or (before.row(key) is none and after.row(key)?.owner == key.0)
  }
}

pub proof fn a_new_shop_is_valid() { claim is_valid(State {}) }

// The brief's rule: a cutting that's in one box is in no other, and nobody else is offered it.
pub proof fn each_cutting_goes_to_one_buyer(db: State, cutting_id: Text, box_id: Text) {
  require is_valid(db) and db.boxes.row(box_id) is some(box) and box.parcel.holds(cutting_id)
  claim every other_id: Text {
    if db.boxes.row(other_id) is some(other) and other.parcel.holds(cutting_id) {
      other_id == box_id
    }
  }

  claim db.cuttings.row(cutting_id)?.status != :on_sale
}
