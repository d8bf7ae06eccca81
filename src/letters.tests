import calls { ExportCall }
import server/scenarios { Checkpoint, checkpoint, last_as_reply, wait }
import ./fixtures {
  buyer_with_box, change_settings, claiming, id_of, listed, marking_shipped, newest_box, orchid,
  pay, recording, reference_of, signed_in, start_packing_for, striking_out,
}
import ./main { play }
import ./people
import ./shipping

with scenarios

// Returns the lines of the only mail to them since then, less the blank ones.
fn only_mail(name: Str, since: Checkpoint) -> List<Text> {
  wait(20s)
  sent = since.outgoing_calls("MAIL {name}@example.com")
  expect sent.size == 1
  last_as_reply(sent).body.lines().filter(it => not it.is_blank()).map(it => Text(it))
}

test "a buyer is mailed a receipt when their box ships" {
  play(() => {
    (ann, _) = (buyer_with_box("ann"), buyer_with_box("bo"))
    ann.send(claiming(listed("Moss", price: 2.5, space: 6)))
    change_settings(it => it.payment_note = "Pay in acorns.")
    since = checkpoint()
    signed_in("admin").send(marking_shipped(newest_box(ann), tracking: "AB123"))
    expect only_mail("ann", since) == [
      "Your box is on its way.",
      "ann's fern: 4.00 USD",
      "Moss: 2.50 USD",
      "Postage, Medium: 8.00 USD",
      "Total: 14.50 USD",
      "Tracking number: AB123",
      "You owe 14.50 USD in all.",
      "Your reference: {reference_of("ann")}",
      "How to pay: Pay in acorns.",
      "Your boxes: https://app.example/boxes",
    ]
    expect since.outgoing_calls("MAIL bo@example.com").is_empty()
  })
}

test "a buyer is told what's left when the maker takes a cutting out" {
  play(() => {
    (ann, maker, moss) =
      (buyer_with_box("ann"), signed_in("admin"), listed("Moss", space: 6, wait_days: 1))
    ann.send(claiming(moss))
    if each(false, true) { _ = start_packing_for(ann) }
    (box, since) = (newest_box(ann), checkpoint())
    _ = maker.send(Server.shipping.take_out(box.id, moss.id))
    lines = only_mail("ann", since)
    expect lines[0].starts_with("We've taken Moss out")
      and lines[0].ends_with("ships by 2027-03-08.")
    expect lines[3] == "Total: 9.00 USD" and lines[4] == "You owe 9.00 USD in all."

    later = checkpoint()
    _ = maker.send(Server.shipping.take_out(box.id, box.parcel.items[0].cutting_id))
    expect only_mail("ann", later)[0].ends_with("there's no postage to pay either.")
  })
}

test "a buyer's account can't be removed, and they're mailed even once it's disabled" {
  play(() => {
    (box, maker) = (newest_box(buyer_with_box("ann")), signed_in("admin"))
    id = id_of(maker, "ann")
    expect maker.post_call(Server.people.withdraw(id)).status() == 409
    maker.send(Server.people.set_disabled(id, true))
    since = checkpoint()
    maker.send(marking_shipped(box))
    expect only_mail("ann", since)[0] == "Your box is on its way."
  })
}

// Returns the only mail that this call sends to Ann, less its closing link.
fn mail_for<T: Owned>(call: ExportCall<T>) -> List<Text> {
  wait(20s)
  since = checkpoint()
  _ = signed_in("admin").send(call)
  only_mail("ann", since).filter(it => not it.starts_with("Your boxes:"))
}

test "each entry and each striking out mails the balance, and never the note or who made it" {
  play(() => {
    _ = buyer_with_box("ann")
    reference = "Your reference: {reference_of("ann")}"
    expect mail_for(recording("ann", :payment, 4, note: "seen on statement"))
      == ["We've recorded a payment of 4.00 USD.", "You owe 5.00 USD in all.", reference]
    expect mail_for(recording("ann", :allowance, 7))
      == ["We've recorded an allowance of 7.00 USD.", "You're 2.00 USD in credit."]
    expect mail_for(recording("ann", :refund, 2))
      == ["We've recorded a refund of 2.00 USD.", "You're paid up."]
    wait(24h)
    expect mail_for(striking_out("ann", 0)) == [
      "We've struck out a payment of 4.00 USD, which was recorded by mistake on 2027-03-01.",
      "You owe 4.00 USD in all.",
      reference,
    ]

    // Striking it out again sends nothing, and nor does what's refused.
    (maker, since) = (signed_in("admin"), checkpoint())
    maker.send(striking_out("ann", 0))
    expect maker.send(striking_out("ann", 1)) fails _
    expect maker.send(recording("ann", :refund, 1)) fails _
    wait(20s)
    expect since.outgoing_calls("MAIL").is_empty()
  })
}

test "the mails about taking out and shipping give the balance as it is afterward" {
  play(() => {
    (ann, dear) = (buyer_with_box("ann"), orchid())
    ann.send(claiming(dear))
    pay("ann", 32)
    taking_out = Server.shipping.take_out(start_packing_for(ann), dear.id)
    expect mail_for(taking_out).last() == "You're 23.00 USD in credit."
    packed = newest_box(ann)
    ann.send(claiming(listed("Moss", price: 18)))
    expect mail_for(marking_shipped(packed)).last() == "You're paid up."
  })
}
