import test_tabs { css }
import server/saved_state
import server/scenarios { kill, start }
import ./fixtures { buyer_with_box, invited, joined, move_to, newest_box, reference_of, signed_in }
import ./main { play, play_from_before_payments }
import ./people

fn all_references() -> List<Text> {
  signed_in("admin").send(Server.people.list()).map(it => it.reference)
}

test "a reference is six characters that can't be mistaken for others" (number: u32) {
  reference = spelled(Int(number))
  expect reference.size == 6 and reference.bytes.all(it => not "0O1IL2Z5S6G8BUV".has(it))
}

test "a reference that's taken isn't given again" {
  var db = State {}, tx = saved_state.fake_tx("ann", Moment.epoch())
  var same_tx = copy tx
  first = unused(db, edit same_tx)
  db.references.insert("ann", Private("ann", first))
  expect unused(db, edit tx) != first
}

test "whoever joins or is invited gets a reference of their own, and keeps it" with scenarios {
  play(() => {
    (_, _, maker) = (joined("ann"), invited("sam", :staff), signed_in("admin"))
    maker.send(Server.people.invite("bo", "bo@example.com", :member))
    given = all_references()
    expect Set.of(given).size == 4
    maker.send(Server.people.invite("Bo", "bo@example.com", :member))
    expect all_references() == given
  })
}

test "those who joined before there were references get one, which outlasts a restart and a move"
    with scenarios {
  play_from_before_payments(() => {
    given = all_references()
    expect Set.of(given).size == 4
    kill()
    start([])
    expect move_to(signed_in("ann"), "2 New Road").status() == 200
    expect all_references() == given
  })
}

test "staff see a reference beside its email address" with scenarios, test_tabs {
  play(() => {
    (ann, _) = (buyer_with_box("ann"), buyer_with_box("bo"))
    (reference, tab) = (reference_of("ann"), signed_in("admin").open_tab("/people"))
    expect tab.has_text(css("main"), "ann (ann@example.com, {reference})")
    for address in [Text("/shipping"), "/shipping/{newest_box(ann).id}"] {
      tab.visit(address)
      expect tab.texts(css(".buyer-account"))[0] == "ann@example.com {reference} Entries"
    }

    tab.click("Ship ann's box")
    expect tab.texts(css("dialog .buyer-account")) == ["ann@example.com {reference} Entries"]
  })
}
