import server/scenarios { Checkpoint, checkpoint, last_as_reply, wait }
import ./account { signed_in }
import ./boxes { newest_box }
import ./main { play }
import ./packing { start_packing_for }
import ./people { id_of }
import ./sale { claiming }
import ./shipping { buyer_with_box, shipping }
import ./stock { listed }

with scenarios

// Returns the lines of the only mail to them since then, less the blank ones.
fn only_mail(name: Str, since: Checkpoint) -> List<Text> {
  wait(20s)
  sent = since.outgoing_calls("MAIL {name}@example.com")
  expect sent.size == 1
  last_as_reply(sent).body.lines().filter(it => not it.is_blank()).map(it => Text(it))
}

test "a buyer is mailed a receipt when their box ships" {
  play(() => {
    (ann, _) = (buyer_with_box("ann"), buyer_with_box("bo"))
    ann.send(claiming(listed("Moss", price: 2.5, space: 6)))
    since = checkpoint()
    signed_in("admin").send(shipping(newest_box(ann), tracking: "AB123"))
    expect only_mail("ann", since) == [
      "Your box is on its way.",
      "ann's fern: 4.00 USD",
      "Moss: 2.50 USD",
      "Postage, Medium: 8.00 USD",
      "Total: 14.50 USD",
      "Tracking number: AB123",
      "Your boxes: https://app.example/boxes",
    ]
    expect since.outgoing_calls("MAIL bo@example.com").is_empty()
  })
}

test "a buyer is told what's left when the maker takes a cutting out" {
  play(() => {
    (ann, maker, moss) =
      (buyer_with_box("ann"), signed_in("admin"), listed("Moss", space: 6, wait_days: 1))
    ann.send(claiming(moss))
    if each(false, true) { _ = start_packing_for(ann) }
    (box, since) = (newest_box(ann), checkpoint())
    _ = maker.send(Server.shipping.take_out(box.id, moss.id))
    lines = only_mail("ann", since)
    expect lines[0].starts_with("We've taken Moss out")
      and lines[0].ends_with("ships by 2027-03-08.")
    expect lines[3] == "Total: 9.00 USD"

    later = checkpoint()
    _ = maker.send(Server.shipping.take_out(box.id, box.parcel.items[0].cutting_id))
    expect only_mail("ann", later)[0].ends_with("there's no postage to pay either.")
  })
}

test "a buyer's account can't be removed, and they're mailed even once it's disabled" {
  play(() => {
    (box, maker) = (newest_box(buyer_with_box("ann")), signed_in("admin"))
    id = id_of(maker, "ann")
    expect maker.post_call(Server.people.withdraw(id)).status() == 409
    maker.send(Server.people.set_disabled(id, true))
    since = checkpoint()
    maker.send(shipping(box))
    expect only_mail("ann", since)[0] == "Your box is on its way."
  })
}
