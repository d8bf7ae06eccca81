import server/scenarios { wait }
import ./fixtures {
  buyer, change_settings, claiming, listed, names_on_sale, newest_box, open_box_of,
}
import ./main { play }

with scenarios

test "a cutting that's put back is on sale again, and the box forgets it" {
  play(() => {
    (ann, bo) = (buyer("ann"), buyer("bo"))
    (moss, fern) = (listed("Moss", space: 6), listed("Fern", wait_days: 1))
    for cutting in [copy moss, copy fern] { ann.send(claiming(cutting)) }
    box_id = newest_box(ann).id
    ann.send(Server.boxes.put_back(box_id, fern.id))
    expect open_box_of(ann) == "Moss: Small 5.00 by 2027-03-08"

    bo.send(claiming(fern))
    expect ann.send(Server.boxes.put_back(box_id, fern.id)) fails e
      and e.message == "That cutting is no longer in the box."
    ann.send(Server.boxes.put_back(box_id, moss.id))
    expect ann.send(Server.boxes.mine()).is_empty() and names_on_sale() == ["Moss"]
    expect open_box_of(bo) == "Fern: Small 5.00 by 2027-03-02"
  })
}

test "a cutting can't be put back after the day of its claim" {
  play(() => {
    (ann, fern) = (buyer("ann"), listed("Fern"))
    ann.send(claiming(fern))
    wait(15h)
    expect ann.send(Server.boxes.put_back(newest_box(ann).id, fern.id)) fails e
      and e.message.contains("on the day that it's claimed")
  })
}

test "a cutting that no longer fits any size is put back off sale" {
  play(() => {
    (ann, palm) = (buyer("ann"), listed("Palm", space: 20))
    ann.send(claiming(palm))
    change_settings(it => it.sizes[2].capacity = 19)
    ann.send(Server.boxes.put_back(newest_box(ann).id, palm.id))
    expect names_on_sale().is_empty() and open_box_of(ann) == "no box"
  })
}

test "a closed box is left alone, and only reopens if no other is open" {
  play(() => {
    (ann, moss) = (buyer("ann"), listed("Moss"))
    ann.send(claiming(moss))
    first_id = newest_box(ann).id
    ann.send(Server.boxes.close(first_id))
    expect ann.send(Server.boxes.put_back(first_id, moss.id)) fails e
      and e.message == "That box is closed. Reopen it first."

    ann.send(claiming(listed("Fern")))
    expect open_box_of(ann) == "Fern: Small 5.00 by 2027-03-08"
    expect ann.send(Server.boxes.reopen(first_id)) fails e
      and e.message == "You have another box open. Close that one first."
    ann.send(Server.boxes.close(newest_box(ann).id))
    ann.send(Server.boxes.reopen(first_id))
    expect open_box_of(ann) == "Moss: Small 5.00 by 2027-03-08"
  })
}

test "another buyer can't see, close, reopen or empty a box" {
  play(() => {
    (ann, bo, fern) = (buyer("ann"), buyer("bo"), listed("Fern"))
    ann.send(claiming(fern))
    id = newest_box(ann).id
    expect bo.send(Server.boxes.mine()).is_empty()
    for call in [
      Server.boxes.close(id),
      Server.boxes.reopen(id),
      Server.boxes.put_back(id, fern.id),
    ] {
      expect bo.send(call) fails e and e.kind is :not_found
    }
  })
}
