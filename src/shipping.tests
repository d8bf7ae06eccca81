import calls { ExportCall }
import server/scenarios { TestClient, wait }
import ./account { signed_in }
import ./addresses { buyer, move_to }
import ./boxes { newest_box }
import ./main { play }
import ./packing { start_packing_for }
import ./people { invited }
import ./sale { claiming, open_box_of }
import ./stock { as_stocked, listed, names_on_sale }

with scenarios

pub fn shipping(box: ShownBox, tracking: Tracking = "") -> ExportCall<()> {
  Server.shipping.mark_shipped(Seen.of(box), tracking)
}

// Someone who has a box with one cutting in it, which is named after them.
pub fn buyer_with_box(name: Str, wait_days: Int = 7) -> TestClient {
  person = buyer(name)
  person.send(claiming(listed("{name}'s fern", wait_days: wait_days)))
  person
}

fn queue() -> List<Text> {
  signed_in("admin").send(Server.shipping.waiting()).map(it => it.buyer)
}

test "boxes are in order of deadline, then closed before open, and then oldest first" {
  play(() => {
    (ann, _) = (buyer_with_box("ann", wait_days: 9), buyer_with_box("bo", wait_days: 4))
    wait(24h)
    (_, di) = (buyer_with_box("cy", wait_days: 3), buyer_with_box("di", wait_days: 3))
    expect queue() == ["bo", "cy", "di", "ann"]
    di.send(Server.boxes.close(newest_box(di).id))
    ann.send(claiming(listed("Orchid", wait_days: 2)))
    expect queue() == ["ann", "di", "bo", "cy"]
    signed_in("admin").send(shipping(newest_box(ann)))
    expect queue() == ["di", "bo", "cy"]
  })
}

test "within a day, boxes that are being packed come first, then closed ones, and then open ones" {
  play(() => {
    (_, bo, cy) = (buyer_with_box("ann"), buyer_with_box("bo"), buyer_with_box("cy"))
    bo.send(Server.boxes.close(newest_box(bo).id))
    _ = start_packing_for(cy)
    _ = buyer_with_box("di", wait_days: 2)
    expect queue() == ["di", "cy", "bo", "ann"]

    // Among those being packed, only their age counts.
    _ = start_packing_for(bo)
    expect queue() == ["di", "bo", "cy", "ann"]
  })
}

test "nothing changes a shipped box, and the next claim starts a new one" {
  play(() => {
    (ann, (helper, _)) = (buyer_with_box("ann"), invited("sam", :staff))
    box = newest_box(ann)
    helper.send(shipping(box))
    as_shipped = newest_box(ann)

    (id, fern_id, reason) =
      (box.id, box.parcel.items[0].cutting_id, "That box has already shipped.")
    for call in [
      Server.boxes.close(id),
      Server.boxes.reopen(id),
      Server.boxes.put_back(id, fern_id),
    ] {
      expect ann.send(call) fails e and e.message == reason
    }

    for call in [shipping(box), shipping(as_shipped)] {
      expect helper.send(call) fails e and e.message == reason
    }

    expect helper.send(Server.shipping.take_out(id, fern_id)) fails e and e.message == reason

    // Her page may still say that the moss fits for nothing.
    moss = listed("Moss")
    expect ann.send(claiming(moss, postage_shown: 0)) fails e and e.message.contains("gone up")
    ann.send(claiming(moss, postage_shown: 5))
    expect open_box_of(ann) == "Moss: Small 5.00 by 2027-03-08"
    expect ann.send(Server.boxes.mine())[1] == as_shipped
  })
}

test "a box isn't shipped if its contents or its address have changed since the maker saw it" {
  play(() => {
    ann = buyer_with_box("ann")
    packed = newest_box(ann)
    _ = if each(true, false) {
      ann.post_call(claiming(listed("Moss")))
    } else {
      move_to(ann, "2 New Road")
    }

    expect signed_in("admin").send(shipping(packed)) fails e and e.message == changed_box
    expect queue() == ["ann"]
  })
}

test "an overdue box can still be added to and shipped, and keeps the address that it went to" {
  play(() => {
    ann = buyer_with_box("ann", wait_days: 1)
    wait(72h)
    ann.send(claiming(listed("Moss"), postage_shown: 0))
    expect open_box_of(ann) == "ann's fern, Moss: Small 5.00 by 2027-03-02"
    signed_in("admin").send(shipping(newest_box(ann), tracking: "AB123"))
    _ = move_to(ann, "2 New Road")
    box = newest_box(ann)
    expect box.stage is :shipped(day) and "{day}" == "2027-03-04"
    expect box.address.lines == "1 ann Street" and box.tracking == "AB123"
  })
}

test "a cutting that the maker takes out is off sale until they list it again" {
  play(() => {
    (ann, maker) = (buyer_with_box("ann"), signed_in("admin"))
    orchid = listed("Orchid", space: 6, wait_days: 2)
    ann.send(claiming(orchid))
    wait(24h)
    _ = maker.send(Server.shipping.take_out(newest_box(ann).id, orchid.id))
    expect open_box_of(ann) == "ann's fern: Small 5.00 by 2027-03-08" and names_on_sale().is_empty()
    maker.send(Server.stock.set_on_sale(as_stocked(orchid), true))
    expect names_on_sale() == ["Orchid"]
  })
}

test "a buyer can't ship a box or take from it, even their own, or see the queue" {
  play(() => {
    ann = buyer_with_box("ann")
    box = newest_box(ann)
    expect ann.send(shipping(box)) fails e and e.kind is :forbidden
    expect ann.send(Server.shipping.take_out(box.id, box.parcel.items[0].cutting_id)) fails e
      and e.kind is :forbidden
    expect ann.send(Server.shipping.waiting()) fails e and e.kind is :forbidden
  })
}
