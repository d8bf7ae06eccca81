// The rules about boxes: who may change one at each stage, and how a cutting enters or leaves it.
import time { Date }
import server/saved_state { Tx }
import ../../share/parcel { Item }
import ../state { SavedBox, State }
import ./common { is_being_packed, is_maker, is_staff }
import ./cutting_rules { is_claimed_for }

pub fn check_change(before: State, after: State, edit tx: Tx, today: Date) {
  shipped_box_is_fixed =
    tx.keeps_rule("a shipped box never changes", shipped_boxes_stay(before, after))
  proved require shipped_box_is_fixed

  only_staff_pack = tx.keeps_rule(
    "only staff can start or stop packing a box, or change one that's being packed",
    is_staff(tx) or leaves_packing_alone(before, after),
  )
  proved require only_staff_pack

  buyer_and_sizes_are_fixed =
    tx.keeps_rule("a box keeps its buyer and its sizes", boxes_keep_their_terms(before, after))
  proved require buyer_and_sizes_are_fixed

  only_its_buyer_adds = tx.keeps_rule(
    "only its buyer can add to a box, and only while it's open",
    only_buyers_add(before, after, tx.user_id),
  )
  proved require only_its_buyer_adds

  buyer_keeps_to_own_box = tx.keeps_rule(
    "a buyer only changes their own box, and only puts back what they claimed today",
    is_staff(tx) or only_changes_own_box(before, after, tx.user_id, today),
  )
  proved require buyer_keeps_to_own_box

  helper_removes_as_a_buyer = tx.keeps_rule(
    "a helper only removes a cutting from their own box as any buyer can",
    is_maker(tx) or only_removes_as_a_buyer(before, after, tx.user_id, today),
  )
  proved require helper_removes_as_a_buyer

  cutting_enters_as_listed = tx.keeps_rule(
    "a cutting only enters a box from the sale, as it's listed, or by joining, as it was",
    claims_are_as_listed(before, after, today),
  )
  proved require cutting_enters_as_listed
}

// "A buyer has at most one open box". `State.invariants` applies this one itself, and says why.
pub fn one_open_box_each(before: State, after: State) -> Bool {
  after.boxes.all_changes(before.boxes, (_, old_box, new_box) => {
    box = new_box else return true
    was_open = old_box?.stage == :open and old_box?.buyer_id == box.buyer_id
    box.stage is not :open or was_open or after.boxes.count_by(it => it.open_for, box.buyer_id) <= 1
  })
}

fn shipped_boxes_stay(before: State, after: State) -> Bool {
  after.boxes.all_old_rows(before.boxes, box => box.stage is not :shipped(_))
}

fn leaves_packing_alone(before: State, after: State) -> Bool {
  after.boxes.all_changes(before.boxes, (_, old_box, new_box) => {
    not is_being_packed(old_box) and not is_being_packed(new_box)
  })
}

fn boxes_keep_their_terms(before: State, after: State) -> Bool {
  after.boxes.all_changes(before.boxes, (_, old_box, new_box) => {
    box = new_box else return true
    earlier = old_box else return box.parcel.sizes == before.settings.sizes
    box.buyer_id == earlier.buyer_id and box.parcel.sizes == earlier.parcel.sizes
  })
}

fn only_buyers_add(before: State, after: State, user_id: Str) -> Bool {
  after.boxes.all_changes(before.boxes, (_, old_box, new_box) => {
    box = new_box else return true
    may_add = box.buyer_id == user_id and (old_box is none or old_box?.stage == :open)
    may_add or box.parcel.items.all(item => has_item(old_box, item))
  })
}

fn only_changes_own_box(before: State, after: State, user_id: Str, today: Date) -> Bool {
  after.boxes.all_changes(before.boxes, (_, old_box, new_box) => {
    if new_box?.stage is some(:shipped(_)) { return false }
    earlier = old_box else return new_box?.buyer_id == user_id
    earlier.buyer_id == user_id and keeps_or_puts_back(before, after, earlier, new_box, today)
  })
}

// Whatever leaves a box of theirs is put back on the day of its claim, or moved by joining.
fn only_removes_as_a_buyer(before: State, after: State, user_id: Str, today: Date) -> Bool {
  after.boxes.all_changes(before.boxes, (_, old_box, new_box) => {
    earlier = old_box else return true
    earlier.buyer_id != user_id or keeps_or_puts_back(before, after, earlier, new_box, today)
  })
}

fn keeps_or_puts_back(
  before: State,
  after: State,
  earlier: SavedBox,
  box: SavedBox?,
  today: Date,
) -> Bool {
  earlier.parcel.items.all(item => {
    has_item(box, item)
      or (earlier.stage is :open and item.claimed_on == today)
      or is_moved_by_joining(before, after, item)
  })
}

pub fn claims_are_as_listed(before: State, after: State, today: Date) -> Bool {
  after.boxes.all_changes(before.boxes, (box_id, old_box, new_box) => {
    box = new_box else return true
    box.parcel.items.all(item => {
      has_item(old_box, item)
        or (is_claimed_for(after, item.cutting_id, box_id)
          and (was_on_offer(before, item, today) or is_moved_by_joining(before, after, item)))
    })
  })
}

// Whether the item went, as it was, from a closed box that's now gone to that buyer's open one,
// along with everything else that was in there.
fn is_moved_by_joining(before: State, after: State, item: Item) -> Bool {
  some(:claimed(from_id)) = before.cuttings.get(item.cutting_id)?.status else return false
  some(:claimed(to_id)) = after.cuttings.get(item.cutting_id)?.status else return false
  closed = before.boxes.get(from_id) else return false
  open = before.boxes.get(to_id) else return false
  closed.stage is :closed
    and open.stage is :open
    and closed.buyer_id == open.buyer_id
    and closed.parcel.items.has(item)
    and not after.boxes.has(from_id)
    and after.boxes.get(to_id)?.parcel.items == open.parcel.items + closed.parcel.items
}

fn has_item(box: SavedBox?, item: Item) -> Bool {
  box is some(found) and found.parcel.items.has(item)
}

fn was_on_offer(before: State, item: Item, today: Date) -> Bool {
  cutting = before.cuttings.get(item.cutting_id) else return false
  cutting.status is :on_sale
    and item.price == cutting.details.price
    and item.space == cutting.details.space
    and item.claimed_on == today
    and today.plus_days(cutting.details.wait_days) == item.deadline
}
