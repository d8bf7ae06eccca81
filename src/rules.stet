// The rules about boxes, entries and cuttings, each as a test of one change. state.stet applies
// them to every change, whichever mutation made it.
import time { Date }
import server/private_rows { Private }
import ../share/ledger { Entry, Ledger }
import ../share/parcel { Item }
import ./state { Cutting, SavedBox, Shipment, State }
import ./valid

// ## Boxes

pub fn shipped_boxes_stay(before: State, after: State) -> Bool {
  after.boxes.all_old_rows(before.boxes, box => box.stage is not :shipped(_))
}

pub fn leaves_packing_alone(before: State, after: State) -> Bool {
  after.boxes.all_changes(before.boxes, (_, old_box, new_box) => {
    not is_being_packed(old_box) and not is_being_packed(new_box)
  })
}

pub fn is_being_packed(box: SavedBox?) -> Bool { box?.stage is some(:packing(_)) }

pub fn boxes_keep_their_terms(before: State, after: State) -> Bool {
  after.boxes.all_changes(before.boxes, (_, old_box, new_box) => {
    box = new_box else return true
    earlier = old_box else return box.parcel.sizes == before.settings.sizes
    box.buyer_id == earlier.buyer_id and box.parcel.sizes == earlier.parcel.sizes
  })
}

pub fn one_open_box_each(before: State, after: State) -> Bool {
  after.boxes.all_changes(before.boxes, (_, old_box, new_box) => {
    box = new_box else return true
    was_open = old_box?.stage == :open and old_box?.buyer_id == box.buyer_id
    box.stage is not :open or was_open or after.boxes.count_by(it => it.open_for, box.buyer_id) <= 1
  })
}

pub fn only_buyers_add(before: State, after: State, user_id: Str) -> Bool {
  after.boxes.all_changes(before.boxes, (_, old_box, new_box) => {
    box = new_box else return true
    may_add = box.buyer_id == user_id and (old_box is none or old_box?.stage == :open)
    may_add or box.parcel.items.all(item => has_item(old_box, item))
  })
}

pub fn only_changes_own_box(before: State, after: State, user_id: Str, today: Date) -> Bool {
  after.boxes.all_changes(before.boxes, (_, old_box, new_box) => {
    if new_box?.stage is some(:shipped(_)) { return false }
    earlier = old_box else return new_box?.buyer_id == user_id
    earlier.buyer_id == user_id and keeps_or_puts_back(before, after, earlier, new_box, today)
  })
}

// Whatever leaves a box of theirs is put back on the day of its claim, or moved by joining.
pub fn only_removes_as_a_buyer(before: State, after: State, user_id: Str, today: Date) -> Bool {
  after.boxes.all_changes(before.boxes, (_, old_box, new_box) => {
    earlier = old_box else return true
    earlier.buyer_id != user_id or keeps_or_puts_back(before, after, earlier, new_box, today)
  })
}

fn keeps_or_puts_back(
  before: State,
  after: State,
  earlier: SavedBox,
  box: SavedBox?,
  today: Date,
) -> Bool {
  earlier.parcel.items.all(item => {
    has_item(box, item)
      or (earlier.stage is :open and item.claimed_on == today)
      or is_moved_by_joining(before, after, item)
  })
}

pub fn claims_are_as_listed(before: State, after: State, today: Date) -> Bool {
  after.boxes.all_changes(before.boxes, (box_id, old_box, new_box) => {
    box = new_box else return true
    box.parcel.items.all(item => {
      has_item(old_box, item)
        or (is_claimed_for(after, item.cutting_id, box_id)
          and (was_on_offer(before, item, today) or is_moved_by_joining(before, after, item)))
    })
  })
}

// Whether the item went, as it was, from a closed box that's now gone to that buyer's open one,
// along with everything else that was in there.
fn is_moved_by_joining(before: State, after: State, item: Item) -> Bool {
  some(:claimed(from_id)) = before.cuttings.get(item.cutting_id)?.status else return false
  some(:claimed(to_id)) = after.cuttings.get(item.cutting_id)?.status else return false
  closed = before.boxes.get(from_id) else return false
  open = before.boxes.get(to_id) else return false
  closed.stage is :closed
    and open.stage is :open
    and closed.buyer_id == open.buyer_id
    and closed.parcel.items.has(item)
    and not after.boxes.has(from_id)
    and after.boxes.get(to_id)?.parcel.items == open.parcel.items + closed.parcel.items
}

fn has_item(box: SavedBox?, item: Item) -> Bool {
  box is some(found) and found.parcel.items.has(item)
}

fn was_on_offer(before: State, item: Item, today: Date) -> Bool {
  cutting = before.cuttings.get(item.cutting_id) else return false
  cutting.status is :on_sale
    and item.price == cutting.details.price
    and item.space == cutting.details.space
    and item.claimed_on == today
    and today.plus_days(cutting.details.wait_days) == item.deadline
}

// ## Shipments

// Without its shipment, a box would show wherever its buyer lives now.
pub fn shipments_match_boxes(before: State, after: State) -> Bool {
  boxes_match = after.boxes.all_changes(before.boxes, (id, old_box, new_box) => {
    needs_shipment(old_box) == needs_shipment(new_box)
      or needs_shipment(new_box) == after.shipments.has(id)
  })

  boxes_match and after.shipments.all_changes(before.shipments, (id, old_row, new_row) => {
    (old_row is none) == (new_row is none)
      or needs_shipment(after.boxes.get(id)) == (new_row is not none)
  })
}

pub fn shipments_keep_their_address(before: State, after: State) -> Bool {
  after.shipments.all_changes(before.shipments, (box_id, old_row, new_row) => {
    shipment = inside(new_row) else return is_being_packed(before.boxes.get(box_id))
    if inside(old_row) is some(was) {
      return shipment == Shipment { ..was, tracking: shipment.tracking }
    }

    box = after.boxes.get(box_id) else return false
    inside(before.addresses.get(box.buyer_id)) == shipment.address
  })
}

fn needs_shipment(box: SavedBox?) -> Bool { box?.stage is some(:packing(_) | :shipped(_)) }

// main.stet claims that only the rules can reach this.
fn inside<T: Copy + Owned>(row: Private<T>?) -> T? {
  stored = try row
  copy stored.read(private_rows.read_as(stored.owner))
}

// ## Entries

pub fn entries_stay(before: State, after: State) -> Bool {
  after.ledgers.all_changes(before.ledgers, (buyer_id, old_row, new_row) => {
    new_row?.owner == buyer_id and are_kept(entries_in(old_row), entries_in(new_row))
  })
}

fn are_kept(was: [Entry], now: [Entry]) -> Bool {
  claim result
    == (was.size <= now.size and every i, entry in was {
      now[i] == Entry { ..entry, is_struck_out: entry.is_struck_out or now[i].is_struck_out }
    })

  if now.size < was.size { return false }
  for i, entry in was {
    if now[i] != entry and now[i] != Entry { ..entry, is_struck_out: true } { return false }
  }

  true
}

pub fn only_adds_payments_and_refunds(before: State, after: State) -> Bool {
  after.ledgers.all_changes(before.ledgers, (_, old_row, new_row) => {
    (was, now) = (entries_in(old_row), entries_in(new_row))
    was.size <= now.size
      and now[..was.size] == was
      and now[was.size..].all(it => it.kind is :payment | :refund)
  })
}

pub fn new_entries_are_signed(before: State, after: State, user_id: Str, today: Date) -> Bool {
  after.ledgers.all_changes(before.ledgers, (buyer_id, old_row, new_row) => {
    are_signed(after, buyer_id, entries_in(new_row), entries_in(old_row).size, user_id, today)
  })
}

fn are_signed(
  db: State,
  buyer_id: Text,
  entries: [Entry],
  first: Size,
  user_id: Str,
  today: Date,
) -> Bool {
  claim result == every i in first..entries.size {
    entries[i].day == today
      and not entries[i].is_struck_out
      and inside(db.remarks.row((buyer_id, i)))?.made_by == user_id
  }

  for i in first..entries.size {
    made_by = inside(db.remarks.get((buyer_id, i)))?.made_by
    if entries[i].day != today or entries[i].is_struck_out or made_by != user_id { return false }
  }

  true
}

fn entries_in(row: Private<Ledger>?) -> List<Entry> { inside(row)?.entries else [] }

// ## Cuttings

pub fn claimed_cuttings_stay(before: State, after: State) -> Bool {
  after.cuttings.all_changes(before.cuttings, (id, old_cutting, _) => {
    some(:claimed(box_id)) = old_cutting?.status else return true
    not is_in_box(after, id, box_id)
  })
}

pub fn sale_can_ship(before: State, after: State) -> Bool {
  if after.settings.sizes != before.settings.sizes {
    on_sale = after.cuttings.all_by(it => it.on_sale).values()
    return on_sale.all(cutting => after.can_ship(cutting.details.space))
  }

  after.cuttings.all_changes(before.cuttings, (_, _, new_cutting) => {
    cutting = new_cutting else return true
    fits_if_on_sale(after, cutting)
  })
}

fn fits_if_on_sale(db: State, cutting: Cutting) -> Bool {
  cutting.status is not :on_sale or db.can_ship(cutting.details.space)
}

// All that a buyer can do to a cutting is move it between the sale and their own boxes.
pub fn only_moves_own_cuttings(before: State, after: State, user_id: Str) -> Bool {
  after.cuttings.all_changes(before.cuttings, (_, old_cutting, new_cutting) => {
    (some(was), some(now)) = (old_cutting, new_cutting) else return false
    was == Cutting { ..now, status: was.status } and match (was.status, now.status) {
      (:on_sale, :claimed(box_id)) => after.boxes.get(box_id)?.buyer_id == user_id
      (:claimed(box_id), :on_sale | :off_sale) => before.boxes.get(box_id)?.buyer_id == user_id
      (:claimed(from_id), :claimed(to_id)) => before.boxes.get(from_id)?.buyer_id == user_id
        and after.boxes.get(to_id)?.buyer_id == user_id
      else => false
    }
  })
}

// ## Boxes and cuttings agree

// A cutting's row names just one box, so a cutting that passes this is in no other.
pub fn contents_are_claimed(before: State, after: State) -> Bool {
  after.boxes.all_changes(before.boxes, (id, _, _) => box_agrees(after, id))
}

// The other way round: no cutting is left claimed for a box that doesn't hold it.
pub fn no_cutting_is_lost(before: State, after: State) -> Bool {
  claims_arrived =
    after.cuttings.all_changes(before.cuttings, (id, _, _) => cutting_agrees(after, id))

  claims_arrived and after.boxes.all_changes(before.boxes, (_, old_box, _) => {
    items = old_box?.parcel.items else return true
    items.all(item => cutting_agrees(after, item.cutting_id))
  })
}

// This reads every row, so it's for a start.
pub fn all_rows_agree(db: State) -> Bool {
  claim result == valid.is_valid(db)

  db.boxes.all().keys().all(id => box_agrees(db, id))
    and db.cuttings.all().keys().all(id => cutting_agrees(db, id))
    and db.cuttings.all().values().all(cutting => fits_if_on_sale(db, cutting))
}

fn box_agrees(db: State, id: Text) -> Bool {
  claim result == valid.has_valid_box(db, id)

  items = db.boxes.get(id)?.parcel.items else return true
  are_distinct(items)
    and items.all(item => is_claimed_for(db, item.cutting_id, id) and is_as_listed(db, item))
}

fn cutting_agrees(db: State, id: Text) -> Bool {
  claim result == valid.has_valid_cutting(db, id)

  some(:claimed(box_id)) = db.cuttings.get(id)?.status else return true
  is_in_box(db, id, box_id)
}

fn is_as_listed(db: State, item: Item) -> Bool {
  db.cuttings.get(item.cutting_id) is some(cutting)
    and cutting.details.price == item.price
    and cutting.details.space == item.space
}

fn are_distinct(items: [Item]) -> Bool {
  claim result == items.all_distinct(item => item.cutting_id)

  Set.of(items.map(item => item.cutting_id)).size == items.size
}

fn is_claimed_for(db: State, cutting_id: Str, box_id: Str) -> Bool {
  db.cuttings.get(cutting_id)?.status == :claimed(box_id)
}

fn is_in_box(db: State, cutting_id: Str, box_id: Str) -> Bool {
  db.boxes.get(box_id) is some(box) and box.parcel.holds(cutting_id)
}
