// Locking a box while it's packed.
import calls { Edit }
import server/scenarios { kill, start }
import ./boxes { Stage }
import ./fixtures {
  buyer, buyer_with_box, claiming, invited, listed, marking_shipped, move_to, newest_box,
  open_box_of, signed_in, start_packing_for,
}
import ./main { play }
import ./shipping

with scenarios

test "a buyer can't add to a box that's being packed, put anything back, close it or reopen it" {
  play(() => {
    (ann, moss) = (buyer_with_box("ann"), listed("Moss"))
    id = start_packing_for(ann)
    packed = newest_box(ann)
    expect ann.send(claiming(moss, postage_shown: 0)) fails e and e.message.contains("gone up")
    ann.send(claiming(moss, postage_shown: 5))
    for call in [
      Server.boxes.put_back(id, packed.parcel.items[0].cutting_id),
      Server.boxes.close(id),
      Server.boxes.reopen(id),
    ] {
      expect ann.send(call) fails e
        and e.message == "That box is being packed, so it can't be changed."
    }

    expect open_box_of(ann) == "Moss: Small 5.00 by 2027-03-08"
    expect ann.send(Server.boxes.mine())[1] == packed
  })
}

test "a box keeps the address that it had when packing began, and other boxes follow a move" {
  play(() => {
    (ann, (helper, _)) = (buyer_with_box("ann"), invited("sam", :staff))
    id = start_packing_for(ann)
    packed = newest_box(ann)
    ann.send(claiming(listed("Moss")))
    _ = move_to(ann, "2 New Road")
    helper.send(Server.shipping.start_packing(id))
    kill()
    start([])
    expect helper.send(Server.shipping.one(id)).box == packed

    helper.send(marking_shipped(packed))
    expect ann.send(Server.boxes.mine()).map(box => box.address.lines)
      == ["2 New Road", "1 ann Street"]
  })
}

test "a box stays locked as staff take cuttings out, until it's gone" {
  play(() => {
    (ann, maker, orchid) = (buyer_with_box("ann"), signed_in("admin"), listed("Orchid"))
    ann.send(claiming(orchid))
    id = start_packing_for(ann)
    needs_new_slip = maker.send(Server.shipping.take_out(id, orchid.id))
    box = newest_box(ann)
    expect needs_new_slip and box.stage is :packing(_) and box.parcel.total() == 9
    expect not maker.send(Server.shipping.take_out(id, box.parcel.items[0].cutting_id))
    expect ann.send(Server.boxes.mine()).is_empty()
    expect maker.send(Server.shipping.start_packing(id)) fails e and e.kind is :not_found
  })
}

test "a box that's no longer being packed is as it was, unless its buyer has opened another" {
  play(() => {
    (ann, moss, was_open, has_another) =
      (buyer_with_box("ann"), listed("Moss"), each(true, false), each(true, false))
    if not was_open { ann.send(Server.boxes.close(newest_box(ann).id)) }
    id = start_packing_for(ann)
    _ = move_to(ann, "2 New Road")
    if has_another { ann.send(claiming(moss)) }

    // The second stop changes nothing.
    maker = signed_in("admin")
    for _ in 0..2 {
      maker.send(Server.shipping.stop_packing(id))
      box = maker.send(Server.shipping.one(id)).box
      expect box.stage == (if was_open and not has_another { Stage.open } else { :closed })
      expect box.address.lines == "2 New Road"
    }

    if has_another {
      expect open_box_of(ann) == "Moss: Small 5.00 by 2027-03-08"
    } else if was_open {
      ann.send(claiming(moss, postage_shown: 0))
      expect open_box_of(ann) == "ann's fern, Moss: Small 5.00 by 2027-03-08"
    }
  })
}

test "a box has no tracking number to edit until it has shipped" {
  play(() => {
    ann = buyer_with_box("ann")
    id = if each(true, false) { start_packing_for(ann) } else { newest_box(ann).id }
    expect signed_in("admin").send(Server.shipping.set_tracking(id, Edit.of("", "AB123"))) fails e
      and e.message == "That box hasn't shipped yet."
  })
}

test "a buyer can't start or stop packing any box, and nobody can once it has shipped" {
  play(() => {
    (ann, bo, maker) = (buyer_with_box("ann"), buyer("bo"), signed_in("admin"))
    if each(true, false) { _ = start_packing_for(ann) }
    box = newest_box(ann)
    call = each(Server.shipping.start_packing(box.id), Server.shipping.stop_packing(box.id))
    for person in [copy ann, bo] { expect person.send(call) fails e and e.kind is :forbidden }
    maker.send(marking_shipped(box))
    as_shipped = newest_box(ann)
    expect maker.send(call) fails e and e.message == "That box has already shipped."
    expect newest_box(ann) == as_shipped
  })
}
