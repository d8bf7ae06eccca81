// What happens between people: races, screens that are out of date, lost replies and crashes.
import calls { Edit }
import tasks
import test_tabs
import server/scenarios { becomes_true, kill, start, wait }
import ./addresses
import ./boxes
import ./fixtures {
  account_for, ann_with_two_boxes, buyer, buyer_with_box, claiming, close_with, invited, listed,
  marking_shipped, names_on_sale, newest_box, open_box_of, open_with, pay, recording, signed_in,
  balance_line_of, start_packing_for, striking_out,
}
import ./main { play }
import ./shipping
import ../share/address { Address }

with scenarios

test "five buyers race for one cutting, and exactly one gets it" {
  set_time_limit(2m)
  play(() => {
    simulate(only: [], () => {
      (fern, buyers) = (listed("Fern"), ["ann", "bo", "cy", "di", "ed"].map(name => buyer(name)))
      replies = tasks.map_index(buyers.size, i => buyers[i].post_call(claiming(fern)))
      expect replies.count(reply => reply.status() == 200) == 1
      for i, person in buyers {
        expect (open_box_of(person) != "no box") == (replies[i].status() == 200)
      }
    })
  })
}

test "claims from three devices at once share one box, and don't overfill it" {
  set_time_limit(2m)
  play(() => {
    simulate(only: [], () => {
      (ann, palms) = (buyer("ann"), ["A", "B", "C"].map(name => listed(name, space: 10)))
      _ = tasks.map_index(palms.size, i => ann.post_call(claiming(palms[i])))
      expect ann.send(Server.boxes.mine()).map(box => box.parcel.space_used()) == [20]
      expect names_on_sale().size == 1
    })
  })
}

test "if a claim races with shipping, just one succeeds, and no box leaves without its cutting" {
  set_time_limit(2m)
  play(() => {
    simulate(only: [], () => {
      (ann, maker, moss) = (buyer_with_box("ann"), signed_in("admin"), listed("Moss"))
      attempts = [
        (copy ann, claiming(moss, postage_shown: 0)),
        (maker, marking_shipped(newest_box(ann))),
      ]
      worked = tasks.map_index(2, i => attempts[i].0.post_call(attempts[i].1).status() == 200)
      box = newest_box(ann)
      expect worked[0] != worked[1]
      expect box.parcel.holds(moss.id) == worked[0] and (box.stage is :shipped(_)) == worked[1]
    })
  })
}

test "if a claim and a move race with packing, the box is locked either before or after each" {
  set_time_limit(2m)
  play(() => {
    (ann, maker, moss) = (buyer_with_box("ann"), signed_in("admin"), listed("Moss"))
    (box, new_home) = (newest_box(ann), Address { recipient: "ann", lines: "2 New Road" })
    simulate(only: [], () => {
      calls = [
        ann.new_call(claiming(moss, postage_shown: 0)),
        ann.new_call(Server.addresses.save(Edit.of(some(copy box.address), some(copy new_home)))),
        maker.new_call(Server.shipping.start_packing(box.id)),
      ]

      // The last task is the maker's, who reads the slip as soon as the box is locked.
      results = tasks.map_index(3, i => {
        (calls[i].send().status() == 200, maker.send(Server.shipping.one(box.id)).box)
      })

      slip = results[2].1
      expect results[1].0 and results[2].0 and slip.parcel.holds(moss.id) == results[0].0
      expect ann.send(Server.boxes.mine()) == [slip]
    })
  })
}

test "if a claim races with stopping packing, its buyer ends up with one open box" {
  set_time_limit(2m)
  play(() => {
    (ann, maker, moss) = (buyer_with_box("ann"), signed_in("admin"), listed("Moss"))
    stopping = Server.shipping.stop_packing(start_packing_for(ann))
    simulate(only: [], () => {
      attempts = [(copy ann, claiming(moss)), (copy maker, copy stopping)]
      _ = tasks.map_index(2, i => attempts[i].0.send(attempts[i].1))
      boxes = ann.send(Server.boxes.mine()).map(box => (box.stage, box.parcel.items.size))
      expect boxes == [(:open, 2)] or boxes == [(:open, 1), (:closed, 1)]
    })
  })
}

test "if joining races with shipping either box, just one succeeds, and each cutting is in one box" {
  set_time_limit(2m)
  at = each(0, 1)
  play(() => {
    ((ann, closed_id, open_id), maker) = (ann_with_two_boxes(), signed_in("admin"))
    box = copy ann.send(Server.boxes.mine())[at]
    simulate(only: [], () => {
      calls = [
        ann.new_call(Server.boxes.join(closed_id, open_id)),
        maker.new_call(marking_shipped(box)),
      ]
      worked = tasks.map_index(2, i => calls[i].send().status() == 200)
      boxes = ann.send(Server.boxes.mine())
      expect worked[0] != worked[1] and boxes.size == (if worked[0] { 1 } else { 2 })
      expect boxes.any(it => it.stage is :shipped(_)) == worked[1]
      expect boxes.flat_map(it => it.parcel.items).map(it => it.name) == ["Moss", "Fern"]
    })
  })
}

test "if two devices join the same boxes while another buyer tries for a cutting, one succeeds" {
  set_time_limit(2m)
  play(() => {
    (ann, bo, fern) = (buyer("ann"), buyer("bo"), listed("Fern"))
    closed_id = close_with(ann, fern)
    joining = Server.boxes.join(closed_id, open_with(ann, listed("Moss")))
    simulate(only: [], () => {
      calls = [ann.new_call(joining), bo.new_call(claiming(fern)), ann.new_call(joining)]
      worked = tasks.map_index(3, i => calls[i].send().status() == 200)
      expect worked[0] != worked[2] and not worked[1]
      expect open_box_of(ann) == "Moss, Fern: Small 5.00 by 2027-03-08"
    })
  })
}

test "boxes are joined once, even if the server crashes or its disk fails" {
  set_time_limit(2m)
  play(() => {
    (ann, closed_id, open_id) = ann_with_two_boxes()
    (same_call, joining) =
      (ann.with_header("idempotency-key", "first-join"), Server.boxes.join(closed_id, open_id))
    _ = simulate(() => same_call.post_call(joining))
    expect same_call.send(joining) == 5
    expect ann.send(Server.boxes.mine()).size == 1 and names_on_sale().is_empty()
    expect open_box_of(ann) == "Moss, Fern: Small 5.00 by 2027-03-08"
  })
}

test "the maker and two helpers all enter one transfer at once, and it's recorded once" {
  set_time_limit(2m)
  play(() => {
    ann = buyer_with_box("ann")
    staff = [signed_in("admin"), invited("sam", :staff).0, invited("hal", :staff).0]
    call = recording("ann", :payment, 9)
    simulate(only: [], () => {
      replies = tasks.map_index(staff.size, i => staff[i].post_call(call))
      expect replies.count(reply => reply.status() == 200) == 1
      expect replies.count(reply => reply.contains("entries have changed")) == 2
      expect balance_line_of(ann) == "owes 0.00, credit 0.00 [0.00 of 9.00]"
    })
  })
}

test "if a refund races with striking out the payment behind it, just one succeeds" {
  set_time_limit(2m)
  play(() => {
    (ann, maker, (helper, _)) = (buyer("ann"), signed_in("admin"), invited("sam", :staff))
    pay("ann", 9)
    attempts = [(helper, recording("ann", :refund, 9)), (maker, striking_out("ann", 0))]
    simulate(only: [], () => {
      statuses = tasks.map_index(2, i => attempts[i].0.post_call(attempts[i].1).status())
      expect statuses.count(it => it == 200) == 1 and statuses.all(it => it < 500)
      expect balance_line_of(ann) == "owes 0.00, credit 0.00 []"
    })
  })
}

test "a payment is saved once, even if the server crashes or its disk fails" {
  set_time_limit(2m)
  play(() => {
    (ann, call) = (buyer_with_box("ann"), recording("ann", :payment, 9, note: "seen on statement"))
    same_call = signed_in("admin").with_header("idempotency-key", "first-payment")
    _ = simulate(() => same_call.post_call(call))
    same_call.send(call)
    expect balance_line_of(ann) == "owes 0.00, credit 0.00 [0.00 of 9.00]"
    expect account_for("ann").remarks.map(it => it.note) == ["seen on statement"]
  })
}

test "of two buyers who both see a cutting, the slower is told that it's gone" with test_tabs {
  play(() => {
    _ = listed("Fern")
    (ann, bo) = (buyer("ann").open_tab("/"), buyer("bo").open_tab("/"))
    bo.set_network(:late_request(2s))
    bo.click("Add Fern to my box")
    ann.click("Add Fern to my box")
    expect becomes_true(10s, () => bo.is_visible("Someone else has just claimed Fern."))
    expect ann.is_visible("Your open box") and not bo.is_visible("Your open box")
  })
}

test "a claim is made once, and reported as made, whatever the network does" with test_tabs {
  play(() => {
    (ann, _) = (buyer("ann"), listed("Fern"))
    tab = ann.open_tab("/")
    tab.set_network(each(:lost_request(1), :lost_reply(1), :repeat(5s)))
    tab.click("Add Fern to my box")
    expect becomes_true(45s, () => tab.is_visible("Fern is in your box."))
    wait(10s)
    expect open_box_of(ann) == "Fern: Small 5.00 by 2027-03-08"
  })
}

test "a claim is saved once, even if the server crashes or its disk fails" {
  set_time_limit(2m)
  play(() => {
    (ann, bo, fern) = (buyer("ann"), buyer("bo"), listed("Fern"))
    same_call = ann.with_header("idempotency-key", "first-claim")
    _ = simulate(() => same_call.post_call(claiming(fern)))
    same_call.send(claiming(fern))
    expect open_box_of(ann) == "Fern: Small 5.00 by 2027-03-08"
    expect bo.send(claiming(fern)) fails e and e.message == "Someone else has just claimed Fern."
  })
}

test "open and shipped boxes are as they were after a restart" {
  play(() => {
    (ann, maker) = (buyer_with_box("ann"), signed_in("admin"))
    maker.send(marking_shipped(newest_box(ann), tracking: "AB123"))
    ann.send(claiming(listed("Moss")))
    before = ann.send(Server.boxes.mine())
    kill()
    start([])
    expect ann.send(Server.boxes.mine()) == before
    expect maker.send(Server.shipping.waiting()).map(order => order.box.id) == [before[0].id]
  })
}
