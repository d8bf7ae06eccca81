// Staff can buy too, but a helper only removes a cutting from their own box as any buyer can.
import test_tabs { css }
import server/scenarios { TestClient, checkpoint, wait }
import ./boxes
import ./fixtures {
  claiming, close_with, invited, listed, marking_shipped, move_to, newest_box, open_box_of,
  open_with, orchid, owed_by, signed_in,
}
import ./main { play }
import ./sale { Listing }
import ./shipping

with scenarios

// A helper, who claimed Fern and Orchid yesterday.
fn sam_and_orchid() -> (TestClient, Listing) {
  (sam, dear) = (invited("sam", :staff).0, orchid())
  expect move_to(sam, "1 Sam Street").status() == 200
  for listing in [listed("Fern"), copy dear] { sam.send(claiming(listing)) }
  wait(24h)
  (sam, dear)
}

const refusal = "You can't take a cutting out of your own box. Ask someone else to."

test "a helper can't take a cutting out of their own box, but another helper can" {
  stage = each("open", "closed", "being packed")
  play(() => {
    ((sam, dear), (tess, _)) = (sam_and_orchid(), invited("tess", :staff))
    id = newest_box(sam).id
    if stage == "closed" { sam.send(Server.boxes.close(id)) }
    if stage == "being packed" { _ = sam.send(Server.shipping.start_packing(id)) }
    since = checkpoint()
    expect sam.send(Server.shipping.take_out(id, dear.id)) fails e and e.message == refusal
    wait(20s)
    expect owed_by(sam) == 32 and since.outgoing_calls("MAIL").is_empty()

    _ = tess.send(Server.shipping.take_out(id, dear.id))
    expect owed_by(sam) == 9
    sam.send(marking_shipped(newest_box(sam)))
    moss = listed("Moss")
    sam.send(claiming(moss))
    expect sam.send(Server.shipping.take_out(newest_box(sam).id, moss.id)) fails _
    sam.send(Server.boxes.put_back(newest_box(sam).id, moss.id))
    expect open_box_of(sam) == "no box" and owed_by(sam) == 9
  })
}

test "the page tells a helper to ask someone else" with test_tabs {
  play(() => {
    (sam, _) = sam_and_orchid()
    tab = sam.open_tab("/shipping/{newest_box(sam).id}")
    tab.click("Take out Orchid")
    tab.click("Take it out")
    expect owed_by(sam) == 32 and tab.has_text(css("body"), refusal)
  })
}

test "the maker can take a cutting out of their own box on a later day" {
  play(() => {
    (maker, vine) = (signed_in("admin"), listed("Vine"))
    expect move_to(maker, "1 Shop Street").status() == 200
    maker.send(claiming(vine))
    wait(24h)
    _ = maker.send(Server.shipping.take_out(newest_box(maker).id, vine.id))
    expect open_box_of(maker) == "no box"
  })
}

test "joining doesn't let a helper remove yesterday's cutting, and they can ship their own box" {
  play(() => {
    ((sam, _), fern, moss) = (invited("sam", :staff), listed("Fern"), listed("Moss"))
    expect move_to(sam, "1 Sam Street").status() == 200
    closed_id = close_with(sam, fern)
    wait(24h)
    id = open_with(sam, moss)
    _ = sam.send(Server.boxes.join(closed_id, id))
    expect owed_by(sam) == 13
    expect sam.send(Server.boxes.put_back(id, fern.id)) fails e
      and e.message.contains("on the day that it's claimed")
    expect sam.send(Server.shipping.take_out(id, fern.id)) fails e and e.message == refusal
    sam.send(Server.boxes.put_back(id, moss.id))
    expect owed_by(sam) == 9
    sam.send(marking_shipped(newest_box(sam)))
    expect sam.send(Server.shipping.take_out(id, fern.id)) fails e
      and e.message == "That box has already shipped."
  })
}
