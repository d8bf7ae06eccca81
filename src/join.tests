// Joining a closed box to its buyer's open one.
import calls { ExportCall }
import server/scenarios { TestClient, checkpoint, wait }
import ../share/money { Money }
import ./boxes { ShownBox }
import ./fixtures {
  ann_with_two_boxes, buyer, change_settings, claiming, close_with, invited, listed,
  marking_shipped, move_to, names_on_sale, newest_box, open_box_of, open_with, signed_in,
}
import ./main { play }
import ./shipping
import ./stock

with scenarios

// Returns the reason that's given, once it has checked that their boxes are as they were.
fn refusal(person: TestClient, call: ExportCall<Money>) -> Text {
  before = person.send(Server.boxes.mine())
  _ = person.send(call) catch e {
    expect person.send(Server.boxes.mine()) == before
    return e.message
  }

  panic("the boxes were joined")
}

test "joined cuttings keep their terms and go last, none is on sale, and nobody is mailed" {
  play(() => {
    (ann, maker) = (buyer("ann"), signed_in("admin"))
    ann.send(claiming(listed("Vine", price: 7, wait_days: 3)))
    closed_id = close_with(ann, listed("Fern"))
    wait(24h)
    open_id = open_with(ann, listed("Moss"))
    (items, since) = (ann.send(Server.boxes.mine()).flat_map(it => it.parcel.items), checkpoint())
    expect ann.send(Server.boxes.join(closed_id, open_id)) == 5
    expect ann.send(Server.boxes.mine()).map(it => (it.id, it.parcel.items)) == [(open_id, items)]
    expect open_box_of(ann) == "Moss, Vine, Fern: Small 5.00 by 2027-03-04"
    expect names_on_sale().is_empty()
    expect maker.send(Server.stock.all()).all(it => it.holder?.box_id == open_id)
    wait(20s)
    expect since.outgoing_calls("MAIL").is_empty()
  })
}

test "a joined box keeps the open one's rates and its place in the queue" {
  play(() => {
    (ann, maker) = (buyer("ann"), signed_in("admin"))
    closed_id = close_with(ann, listed("Fern"))
    bo_id = open_with(buyer("bo"), listed("Moss"))
    change_settings(it => it.sizes[0].postage = 6)
    open_id = open_with(ann, listed("Moss"))
    expect maker.send(Server.shipping.waiting()).map(it => it.box.id) == [closed_id, bo_id, open_id]
    expect ann.send(Server.boxes.join(closed_id, open_id)) == 5
    expect newest_box(ann).parcel.total() == 14 and newest_box(ann).parcel.postage() == 6
    expect maker.send(Server.shipping.waiting()).map(it => it.box.id) == [bo_id, open_id]
  })
}

test "boxes can be joined up to the open one's largest size, and no further" {
  play(() => {
    ann = buyer("ann")
    too_large = close_with(ann, listed("Palm", space: 13))
    just_fits = close_with(ann, listed("Vine", space: 12))
    open_id = open_with(ann, listed("Fern", space: 12))
    change_settings(it => it.sizes[2].capacity = 99)  // This is only for new boxes.
    expect refusal(ann, Server.boxes.join(too_large, open_id))
      == "Those cuttings won't all fit in your open box, even at its largest size."
    expect ann.send(Server.boxes.join(just_fits, open_id)) == 4
  })
}

test "boxes are joined if that saves nothing, but not if it would cost more postage" {
  play(() => {
    ann = buyer("ann")
    at_five = close_with(ann, listed("Fern"))
    change_settings(it => (it.sizes[0].postage, it.sizes[1].postage) = (6, 12))
    at_six = close_with(ann, listed("Vine"))
    open_id = open_with(ann, listed("Moss", space: 6))
    expect refusal(ann, Server.boxes.join(at_five, open_id))
      == "One box would cost 1.00 USD more in postage than these two, so they weren't joined."
    expect ann.send(Server.boxes.join(at_six, open_id)) == 0
  })
}

test "a box can't be joined while either is being packed, and can once that stops" {
  play(() => {
    ((ann, closed_id, open_id), (helper, _)) = (ann_with_two_boxes(), invited("sam", :staff))
    for (id, reason) in [
      (copy closed_id, "That box is being packed, so it can't be changed."),
      (copy open_id, "The box that you had open is being packed, so nothing can be joined to it."),
    ] {
      helper.send(Server.shipping.start_packing(id))
      expect refusal(ann, Server.boxes.join(closed_id, open_id)) == reason
      helper.send(Server.shipping.stop_packing(id))
    }

    expect ann.send(Server.boxes.join(closed_id, open_id)) == 5
  })
}

table Meanwhile     | reason: Str {
  closed_ships      | "That box has already shipped."
  closed_reopens    | "That box has been reopened."
  closed_is_emptied | "That box is no longer there."
  open_ships        | "The box that you had open has already shipped, so nothing can be joined to it."
  open_closes       | "The box that you had open has been closed, so nothing can be joined to it."
  open_is_emptied   | "The box that you had open is no longer there."
}

fn empty_out(box: ShownBox) {
  _ = signed_in("admin").send(Server.shipping.take_out(box.id, box.parcel.items[0].cutting_id))
}

test "a press that comes too late says why, and doesn't reach a box that has been opened since" {
  meanwhile = each(Meanwhile.all)
  play(() => {
    ((ann, closed_id, open_id), maker) = (ann_with_two_boxes(), signed_in("admin"))
    [open, closed] = ann.send(Server.boxes.mine()) else never
    match meanwhile {
      :closed_ships => maker.send(marking_shipped(closed))
      :closed_reopens => {
        ann.send(Server.boxes.close(open_id))
        ann.send(Server.boxes.reopen(closed_id))
      }
      :closed_is_emptied => empty_out(closed)
      :open_ships => maker.send(marking_shipped(open))
      :open_closes => ann.send(Server.boxes.close(open_id))
      :open_is_emptied => empty_out(open)
    }

    ann.send(claiming(listed("Vine")))
    expect refusal(ann, Server.boxes.join(closed_id, open_id)) == meanwhile.reason
  })
}

test "a box can't be joined to itself" {
  play(() => {
    (ann, closed_id, open_id) = ann_with_two_boxes()
    for id in [closed_id, open_id] { _ = refusal(ann, Server.boxes.join(id, id)) }
  })
}

test "neither another buyer nor the maker can join someone's boxes, to each other or to their own" {
  play(() => {
    ((ann, closed_id, open_id), other) = (ann_with_two_boxes(), each("bo", "admin"))
    person = if other == "bo" { buyer("bo") } else { signed_in("admin") }
    _ = move_to(person, "2 Moss Lane")
    own_closed_id = close_with(person, listed("Vine"))
    own_open_id = open_with(person, listed("Palm"))
    before = ann.send(Server.boxes.mine())
    for (from, to) in [(closed_id, open_id), (closed_id, own_open_id), (own_closed_id, open_id)] {
      expect refusal(person, Server.boxes.join(from, to)).ends_with("is no longer there.")
    }

    expect ann.send(Server.boxes.mine()) == before
  })
}

test "a cutting that's left alone in a joined box is posted at the open one's rates" {
  play(() => {
    (ann, moss) = (buyer("ann"), listed("Moss"))
    change_settings(it => it.sizes[0].postage = 3)
    closed_id = close_with(ann, listed("Fern"))
    change_settings(it => it.sizes[0].postage = 6)
    open_id = open_with(ann, moss)
    _ = ann.send(Server.boxes.join(closed_id, open_id))
    ann.send(Server.boxes.put_back(open_id, moss.id))
    expect ann.send(Server.boxes.mine()).map(it => it.parcel.total()) == [10]
    expect open_box_of(ann) == "Fern: Small 6.00 by 2027-03-08"
  })
}
