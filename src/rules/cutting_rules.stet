// The rules about cuttings: who lists them, and that each is in just the box that it's claimed for.
// Those that use `guard_rule` are proved as part of `is_valid`, in state.stet.
import server/saved_state { Checks, Tx }
import ../../share/parcel { Item }
import ../state { Cutting, State }
import ../valid
import ./common { is_staff }

pub fn check_change(before: State, after: State, edit tx: Tx) {
  only_staff_list = tx.keeps_rule(
    "only staff can list or edit a cutting",
    is_staff(tx) or only_moves_own_cuttings(before, after, tx.user_id),
  )
  proved require only_staff_list

  tx.guard_rule("whatever is on sale fits in the largest box", sale_can_ship(before, after))
}

pub fn check_rows(before: State, after: State, edit checks: Checks) {
  checks.guard_rule(
    "a cutting is in only one box, only once, and as it's listed",
    contents_are_claimed(before, after),
  )
  checks.guard_rule("a claimed cutting is in its box", no_cutting_is_lost(before, after))

  claimed_cutting_is_fixed = checks.keeps_rule(
    "a cutting doesn't change while it's in a box",
    claimed_cuttings_stay(before, after),
  )
  proved require claimed_cutting_is_fixed

  // At a start `before` is empty. This gives the proof of `is_valid` a valid state to begin from.
  checks.guard_rule("the stored rows agree", before.cuttings.size() > 0 or all_rows_agree(after))
}

// All that a buyer can do to a cutting is move it between the sale and their own boxes.
fn only_moves_own_cuttings(before: State, after: State, user_id: Str) -> Bool {
  after.cuttings.all_changes(before.cuttings, (_, old_cutting, new_cutting) => {
    (some(was), some(now)) = (old_cutting, new_cutting) else return false
    was == Cutting { ..now, status: was.status } and match (was.status, now.status) {
      (:on_sale, :claimed(box_id)) => after.boxes.get(box_id)?.buyer_id == user_id
      (:claimed(box_id), :on_sale | :off_sale) => before.boxes.get(box_id)?.buyer_id == user_id
      (:claimed(from_id), :claimed(to_id)) => before.boxes.get(from_id)?.buyer_id == user_id
        and after.boxes.get(to_id)?.buyer_id == user_id
      else => false
    }
  })
}

fn sale_can_ship(before: State, after: State) -> Bool {
  if after.settings.sizes != before.settings.sizes {
    on_sale = after.cuttings.all_by(it => it.on_sale).values()
    return on_sale.all(cutting => after.can_ship(cutting.details.space))
  }

  after.cuttings.all_changes(before.cuttings, (_, _, new_cutting) => {
    cutting = new_cutting else return true
    fits_if_on_sale(after, cutting)
  })
}

fn fits_if_on_sale(db: State, cutting: Cutting) -> Bool {
  cutting.status is not :on_sale or db.can_ship(cutting.details.space)
}

// A cutting's row names just one box, so a cutting that passes this is in no other.
fn contents_are_claimed(before: State, after: State) -> Bool {
  after.boxes.all_changes(before.boxes, (id, _, _) => box_agrees(after, id))
}

// The other way round: no cutting is left claimed for a box that doesn't hold it.
fn no_cutting_is_lost(before: State, after: State) -> Bool {
  claims_arrived =
    after.cuttings.all_changes(before.cuttings, (id, _, _) => cutting_agrees(after, id))

  claims_arrived and after.boxes.all_changes(before.boxes, (_, old_box, _) => {
    items = old_box?.parcel.items else return true
    items.all(item => cutting_agrees(after, item.cutting_id))
  })
}

fn claimed_cuttings_stay(before: State, after: State) -> Bool {
  after.cuttings.all_changes(before.cuttings, (id, old_cutting, _) => {
    some(:claimed(box_id)) = old_cutting?.status else return true
    not is_in_box(after, id, box_id)
  })
}

// This reads every row, so it's for a start.
pub fn all_rows_agree(db: State) -> Bool {
  claim result == valid.is_valid(db)

  db.boxes.all().keys().all(id => box_agrees(db, id))
    and db.cuttings.all().keys().all(id => cutting_agrees(db, id))
    and db.cuttings.all().values().all(cutting => fits_if_on_sale(db, cutting))
}

fn box_agrees(db: State, id: Text) -> Bool {
  claim result == valid.has_valid_box(db, id)

  items = db.boxes.get(id)?.parcel.items else return true
  are_distinct(items)
    and items.all(item => is_claimed_for(db, item.cutting_id, id) and is_as_listed(db, item))
}

fn cutting_agrees(db: State, id: Text) -> Bool {
  claim result == valid.has_valid_cutting(db, id)

  some(:claimed(box_id)) = db.cuttings.get(id)?.status else return true
  is_in_box(db, id, box_id)
}

fn is_as_listed(db: State, item: Item) -> Bool {
  db.cuttings.get(item.cutting_id) is some(cutting)
    and cutting.details.price == item.price
    and cutting.details.space == item.space
}

fn are_distinct(items: [Item]) -> Bool {
  claim result == items.all_distinct(item => item.cutting_id)

  Set.of(items.map(item => item.cutting_id)).size == items.size
}

pub fn is_claimed_for(db: State, cutting_id: Str, box_id: Str) -> Bool {
  db.cuttings.get(cutting_id)?.status == :claimed(box_id)
}

fn is_in_box(db: State, cutting_id: Str, box_id: Str) -> Bool {
  db.boxes.get(box_id) is some(box) and box.parcel.holds(cutting_id)
}
