import server/scenarios { wait }
import ./boxes
import ./fixtures {
  as_stocked, buyer_with_box, claiming, invited, listed, marking_shipped, move_to, names_on_sale,
  newest_box, open_box_of, signed_in, start_packing_for,
}
import ./main { play }
import ./stock

with scenarios

fn queue() -> List<Text> {
  signed_in("admin").send(Server.shipping.waiting()).map(it => it.buyer)
}

test "boxes are in order of deadline, then closed before open, and then oldest first" {
  play(() => {
    (ann, _) = (buyer_with_box("ann", wait_days: 9), buyer_with_box("bo", wait_days: 4))
    wait(24h)
    (_, di) = (buyer_with_box("cy", wait_days: 3), buyer_with_box("di", wait_days: 3))
    expect queue() == ["bo", "cy", "di", "ann"]
    di.send(Server.boxes.close(newest_box(di).id))
    ann.send(claiming(listed("Orchid", wait_days: 2)))
    expect queue() == ["ann", "di", "bo", "cy"]
    signed_in("admin").send(marking_shipped(newest_box(ann)))
    expect queue() == ["di", "bo", "cy"]
  })
}

test "within a day, boxes that are being packed come first, then closed ones, and then open ones" {
  play(() => {
    (_, bo, cy) = (buyer_with_box("ann"), buyer_with_box("bo"), buyer_with_box("cy"))
    bo.send(Server.boxes.close(newest_box(bo).id))
    _ = start_packing_for(cy)
    _ = buyer_with_box("di", wait_days: 2)
    expect queue() == ["di", "cy", "bo", "ann"]

    // Among those being packed, only their age counts.
    _ = start_packing_for(bo)
    expect queue() == ["di", "bo", "cy", "ann"]
  })
}

test "nothing changes a shipped box, and the next claim starts a new one" {
  play(() => {
    (ann, (helper, _)) = (buyer_with_box("ann"), invited("sam", :staff))
    box = newest_box(ann)
    helper.send(marking_shipped(box))
    as_shipped = newest_box(ann)

    (id, fern_id, reason) =
      (box.id, box.parcel.items[0].cutting_id, "That box has already shipped.")
    for call in [
      Server.boxes.close(id),
      Server.boxes.reopen(id),
      Server.boxes.put_back(id, fern_id),
    ] {
      expect ann.send(call) fails e and e.message == reason
    }

    for call in [marking_shipped(box), marking_shipped(as_shipped)] {
      expect helper.send(call) fails e and e.message == reason
    }

    expect helper.send(Server.shipping.take_out(id, fern_id)) fails e and e.message == reason

    // Her page may still say that the moss fits for nothing.
    moss = listed("Moss")
    expect ann.send(claiming(moss, postage_shown: 0)) fails e and e.message.contains("gone up")
    ann.send(claiming(moss, postage_shown: 5))
    expect open_box_of(ann) == "Moss: Small 5.00 by 2027-03-08"
    expect ann.send(Server.boxes.mine())[1] == as_shipped
  })
}

test "a box isn't shipped if its contents or its address have changed since the maker saw it" {
  play(() => {
    ann = buyer_with_box("ann")
    packed = newest_box(ann)
    _ = if each(true, false) {
      ann.post_call(claiming(listed("Moss")))
    } else {
      move_to(ann, "2 New Road")
    }

    expect signed_in("admin").send(marking_shipped(packed)) fails e and e.message == changed_box
    expect queue() == ["ann"]
  })
}

test "an overdue box can still be added to and shipped, and keeps the address that it went to" {
  play(() => {
    ann = buyer_with_box("ann", wait_days: 1)
    wait(72h)
    ann.send(claiming(listed("Moss"), postage_shown: 0))
    expect open_box_of(ann) == "ann's fern, Moss: Small 5.00 by 2027-03-02"
    signed_in("admin").send(marking_shipped(newest_box(ann), tracking: "AB123"))
    _ = move_to(ann, "2 New Road")
    box = newest_box(ann)
    expect box.stage is :shipped(day) and "{day}" == "2027-03-04"
    expect box.address.lines == "1 ann Street" and box.tracking == "AB123"
  })
}

test "a cutting that the maker takes out is off sale until they list it again" {
  play(() => {
    (ann, maker) = (buyer_with_box("ann"), signed_in("admin"))
    orchid = listed("Orchid", space: 6, wait_days: 2)
    ann.send(claiming(orchid))
    wait(24h)
    _ = maker.send(Server.shipping.take_out(newest_box(ann).id, orchid.id))
    expect open_box_of(ann) == "ann's fern: Small 5.00 by 2027-03-08" and names_on_sale().is_empty()
    maker.send(Server.stock.set_on_sale(as_stocked(orchid), true))
    expect names_on_sale() == ["Orchid"]
  })
}

test "a buyer can't ship a box or take from it, even their own, or see the queue" {
  play(() => {
    ann = buyer_with_box("ann")
    box = newest_box(ann)
    expect ann.send(marking_shipped(box)) fails e and e.kind is :forbidden
    expect ann.send(Server.shipping.take_out(box.id, box.parcel.items[0].cutting_id)) fails e
      and e.kind is :forbidden
    expect ann.send(Server.shipping.waiting()) fails e and e.kind is :forbidden
  })
}
