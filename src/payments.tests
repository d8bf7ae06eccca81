import server/scenarios { checkpoint, kill, start, wait }
import ./boxes
import ./fixtures {
  account_for, buyer, buyer_with_box, change_settings, claiming, id_of, invited, joined, listed,
  marking_shipped, move_to, newest_box, orchid, pay, recording, signed_in, balance_line_of,
  start_packing_for, striking_out,
}
import ./main { play, play_from_before_payments }
import ./people
import ./shipping
import ./statements

with scenarios

test "a paid box owes again as it grows, and credit outlives it and goes toward the next" {
  play(() => {
    (ann, (helper, _), fern, dear) =
      (buyer("ann"), invited("sam", :staff), listed("Fern"), orchid())
    expect balance_line_of(ann) == "owes 0.00, credit 0.00 []"
    ann.send(claiming(fern))
    expect balance_line_of(ann) == "owes 9.00, credit 0.00 [9.00 of 9.00]"
    helper.send(recording("ann", :payment, 9))
    expect balance_line_of(ann) == "owes 0.00, credit 0.00 [0.00 of 9.00]"
    ann.send(claiming(dear))
    expect balance_line_of(ann) == "owes 23.00, credit 0.00 [23.00 of 32.00]"
    ann.send(Server.boxes.put_back(newest_box(ann).id, dear.id))
    expect balance_line_of(ann) == "owes 0.00, credit 0.00 [0.00 of 9.00]"
    ann.send(Server.boxes.put_back(newest_box(ann).id, fern.id))
    expect balance_line_of(ann) == "owes 0.00, credit 9.00 []"
    expect change_settings(it => it.currency = :eur) fails e
      and e.message == "The currency can't change now that money has been recorded in it."
    ann.send(claiming(listed("Moss")))
    expect balance_line_of(ann) == "owes 0.00, credit 0.00 [0.00 of 9.00]"
  })
}

test "a refund can't exceed the credit that there is when it arrives" {
  play(() => {
    (ann, (helper, _), dear) = (buyer_with_box("ann"), invited("sam", :staff), orchid())
    ann.send(claiming(dear))
    pay("ann", 32)
    _ = helper.send(Server.shipping.take_out(start_packing_for(ann), dear.id))
    expect balance_line_of(ann) == "owes 0.00, credit 23.00 [0.00 of 9.00]"
    expect helper.send(recording("ann", :refund, 23.01)) fails e
      and e.message == "A refund can't be more than their credit, which is 23.00 USD."

    filled_in = recording("ann", :refund, 23)
    ann.send(claiming(listed("Moss")))
    expect helper.send(filled_in) fails e and e.message.ends_with("which is 14.00 USD.")
    helper.send(recording("ann", :refund, 14))
    expect balance_line_of(ann) == "owes 0.00, credit 0.00 [0.00 of 9.00, 0.00 of 9.00]"
  })
}

test "a dead cutting is refunded once the maker has given an allowance, which a helper can't" {
  play(() => {
    (ann, maker, (helper, _)) = (buyer_with_box("ann"), signed_in("admin"), invited("sam", :staff))
    pay("ann", 9)
    maker.send(marking_shipped(newest_box(ann)))
    expect helper.send(recording("ann", :refund, 4)) fails e and e.kind is :invalid
    expect helper.send(recording("ann", :allowance, 4)) fails e and e.kind is :forbidden
    maker.send(recording("ann", :allowance, 4))
    helper.send(recording("ann", :refund, 4))
    expect balance_line_of(ann) == "owes 0.00, credit 0.00 [0.00 of 9.00]"
  })
}

test "an entry keeps its day in the shop's time zone, who made it and its note" {
  play(() => {
    (_, (helper, _)) = (joined("ann"), invited("sam", :staff))
    change_settings(it => it.time_zone = "Pacific/Auckland")  // where it's 22:00
    pay("ann", 0.01)
    wait(2h)
    helper.send(recording("ann", :payment, 100_000, note: "seen on statement"))
    account = account_for("ann")
    expect account.statement.entries.map(it => "{it.day} {it.amount}")
      == ["2027-03-01 0.01", "2027-03-02 100000.00"]
    expect account.remarks.map(it => "{it.made_by}: {it.note}")
      == ["Admin: ", "sam: seen on statement"]
  })
}

test "an amount that's out of range or has too many places is refused, whatever sends it" {
  play(() => {
    (_, maker) = (joined("ann"), signed_in("admin"))
    var call = maker.new_call(recording("ann", :payment, 77.77))
    expect call.body.contains("77.77")
    call.body = call.body.replace("77.77", each("0", "-1", "1.005", "100000.01"))
    expect call.send().status() == 400 and account_for("ann").remarks.is_empty()
  })
}

test "nothing is recorded for someone who isn't there, and an invitee who has paid can't be deleted" {
  play(() => {
    maker = signed_in("admin")
    for name in ["ann", "bo"] {
      maker.send(Server.people.invite(name, "{name}@example.com", :member))
    }

    (for_bo, bo_id) = (recording("bo", :payment, 5), id_of(maker, "bo"))
    maker.send(Server.people.withdraw(bo_id))
    expect maker.send(for_bo) fails e and e.kind is :not_found
    expect maker.send(Server.payments.one(bo_id)) fails e and e.kind is :not_found

    pay("ann", 5)
    expect maker.send(Server.people.withdraw(id_of(maker, "ann"))) fails e
      and e.message == "Money has been recorded for them, so disable them instead."
    expect account_for("ann").statement.balance.credit == 5
  })
}

test "a box that shipped before there were balances is outside them, and a waiting one is unpaid" {
  play_from_before_payments(() => {
    (ann, bo) = (signed_in("ann"), signed_in("bo"))
    expect ann.send(Server.boxes.mine()).map(it => it.parcel.total()) == [25, 9]
    expect balance_line_of(ann) == "owes 25.00, credit 0.00 [25.00 of 25.00]"
    signed_in("admin").send(marking_shipped(newest_box(bo)))
    expect balance_line_of(bo) == "owes 32.00, credit 0.00 [32.00 of 32.00]"
  })
}

test "the maker strikes out mistakes, which stay listed, unless refunds would then be too much" {
  play(() => {
    (ann, maker, (helper, _)) = (buyer_with_box("ann"), signed_in("admin"), invited("sam", :staff))
    pay("ann", 90)
    helper.send(recording("ann", :refund, 81))
    for position in 0..2 {
      expect helper.send(striking_out("ann", position)) fails e and e.kind is :forbidden
    }

    expect maker.send(striking_out("ann", 0)) fails e and e.message.contains("refunds would then")
    maker.send(striking_out("ann", 1))
    expect balance_line_of(ann) == "owes 0.00, credit 81.00 [0.00 of 9.00]"
    for _ in 0..2 { maker.send(striking_out("ann", 0)) }
    for position in [-1, 2] {
      expect maker.send(striking_out("ann", position)) fails e and e.kind is :not_found
    }

    kill()
    start([])
    expect balance_line_of(ann) == "owes 9.00, credit 0.00 [9.00 of 9.00]"
    expect ann.send(Server.statements.mine()).entries.map(it => (it.amount, it.is_struck_out))
      == [(90, true), (81, true)]
  })
}

test "a form is refused if that buyer's entries have changed, and not if another's have" {
  play(() => {
    (_, _, maker) = (joined("ann"), joined("bo"), signed_in("admin"))
    pay("ann", 5)
    (for_ann, for_bo) = (recording("ann", :payment, 9), recording("bo", :payment, 9))
    if each(true, false) { pay("ann", 9) } else { maker.send(striking_out("ann", 0)) }
    before = account_for("ann")
    expect maker.send(for_ann) fails e and e.message.contains("entries have changed")
    maker.send(for_bo)
    expect account_for("ann") == before and account_for("bo").statement.balance.credit == 9
  })
}

test "a buyer can't record or strike out an entry, their own or another's" {
  play(() => {
    (ann, bo) = (joined("ann"), joined("bo"))
    pay("ann", 5)
    for call in EntryKind.all.map(it => recording("ann", it, 1)) + [striking_out("ann", 0)] {
      for person in [copy ann, copy bo] {
        expect person.send(call) fails e and e.kind is :forbidden
      }
    }
  })
}

test "a helper can't record a payment or a refund for themselves, but the maker can" {
  play(() => {
    (maker, (sam, _), (hal, _)) =
      (signed_in("admin"), invited("sam", :staff), invited("hal", :staff))
    for person in [copy sam, copy maker] { _ = move_to(person, "1 Shop Street") }
    sam.send(claiming(listed("Fern")))
    since = checkpoint()
    expect sam.send(recording("sam", :payment, 9)) fails e
      and e.message == "You can't record a payment for yourself. Ask someone else to."
    wait(20s)
    expect since.outgoing_calls("MAIL sam@example.com").is_empty()
    expect balance_line_of(sam) == "owes 9.00, credit 0.00 [9.00 of 9.00]"

    hal.send(recording("sam", :payment, 10))
    expect sam.send(recording("sam", :refund, 1)) fails e
      and e.message == "You can't record a refund for yourself. Ask someone else to."
    expect balance_line_of(sam) == "owes 0.00, credit 1.00 [0.00 of 9.00]"
    maker.send(recording("sam", :refund, 1))
    expect balance_line_of(sam) == "owes 0.00, credit 0.00 [0.00 of 9.00]"

    maker.send(claiming(listed("Moss")))
    maker.send(recording("admin", :payment, 9))
    expect balance_line_of(maker) == "owes 0.00, credit 0.00 [0.00 of 9.00]"
  })
}

test "an entry that a helper has already made for themselves still counts after a restart" {
  play(() => {
    (sam, sam_id) = invited("sam", :admin)
    sam.send(recording("sam", :payment, 9))
    signed_in("admin").send(Server.people.set_role(sam_id, :staff))
    kill()
    start([])
    account = account_for("sam")
    expect account.statement.balance.credit == 9
      and account.remarks.map(it => it.made_by) == ["sam"]
  })
}
