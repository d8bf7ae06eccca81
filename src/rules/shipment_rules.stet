// The rules about where a box goes.
import server/saved_state { Checks, Tx }
import ../state { SavedBox, Shipment, State }
import ./common { inside, is_being_packed, is_staff }

pub fn check_change(before: State, after: State, edit tx: Tx) {
  only_staff_record_shipments = tx.keeps_rule(
    "only staff can record a shipment, and it's the buyer's to read",
    shipments_are_by_staff(before, after, is_staff(tx)),
  )
  proved require only_staff_record_shipments

  box_goes_to_its_buyer = tx.keeps_rule(
    "a box goes to its buyer's address, and then only its tracking number can change",
    shipments_keep_their_address(before, after),
  )
  proved require box_goes_to_its_buyer
}

pub fn check_rows(before: State, after: State, edit checks: Checks) {
  box_has_address =
    checks.keeps_rule("every box has an address to go to", buyers_have_addresses(before, after))
  proved require box_has_address

  shipment_follows_stage = checks.keeps_rule(
    "a box has a shipment if it's being packed or has shipped, and only then",
    shipments_match_boxes(before, after),
  )
  proved require shipment_follows_stage
}

fn shipments_are_by_staff(before: State, after: State, is_by_staff: Bool) -> Bool {
  after.shipments.all_changes(before.shipments, (box_id, _, shipment) => {
    row = shipment else return is_by_staff and is_being_packed(before.boxes.get(box_id))
    is_by_staff and after.boxes.get(box_id) is some(box) and row.owner == box.buyer_id
  })
}

fn shipments_keep_their_address(before: State, after: State) -> Bool {
  after.shipments.all_changes(before.shipments, (box_id, old_row, new_row) => {
    shipment = inside(new_row) else return is_being_packed(before.boxes.get(box_id))
    if inside(old_row) is some(was) {
      return shipment == Shipment { ..was, tracking: shipment.tracking }
    }

    box = after.boxes.get(box_id) else return false
    inside(before.addresses.get(box.buyer_id)) == shipment.address
  })
}

fn buyers_have_addresses(before: State, after: State) -> Bool {
  after.boxes.all_new_values(before.boxes, box => box.buyer_id, id => after.addresses.has(id))
}

// Without its shipment, a box would show wherever its buyer lives now.
fn shipments_match_boxes(before: State, after: State) -> Bool {
  boxes_match = after.boxes.all_changes(before.boxes, (id, old_box, new_box) => {
    needs_shipment(old_box) == needs_shipment(new_box)
      or needs_shipment(new_box) == after.shipments.has(id)
  })

  boxes_match and after.shipments.all_changes(before.shipments, (id, old_row, new_row) => {
    (old_row is none) == (new_row is none)
      or needs_shipment(after.boxes.get(id)) == (new_row is not none)
  })
}

fn needs_shipment(box: SavedBox?) -> Bool { box?.stage is some(:packing(_) | :shipped(_)) }
