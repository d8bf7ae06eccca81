// What ships is what's on the slip.
import test_tabs { BrowserTab, css }
import server/scenarios { TestClient, wait }
import ./account { signed_in }
import ./addresses { buyer, move_to }
import ./boxes { ShownBox, newest_box }
import ./main { play }
import ./sale { claiming }
import ./shipping { shipping }
import ./stock { listed }

with scenarios, test_tabs

// The address, the cuttings and the total, as they're printed.
fn slip(tab: BrowserTab) -> List<Text> {
  tab.set_printing(true)
  lines = tab.texts(css("address, .what strong, .total"))
  tab.set_printing(false)
  lines
}

test "a box ships as its slip was printed, though its buyer then claims more or moves" {
  play(() => {
    (ann, maker, moss) = (buyer("ann"), signed_in("admin"), listed("Moss"))
    ann.send(claiming(listed("Fern")))
    id = newest_box(ann).id
    tab = maker.open_tab("/shipping/{id}")
    if not tab.is_visible("Print slip") {
      tab.click("Start packing ann's box")
      tab.click("Start packing")
    }

    printed = slip(tab)
    expect tab.is_visible("Print slip") and printed == ["ann 1 ann Street", "Fern", "Total $9.00"]

    reply = if each(true, false) {
      ann.post_call(claiming(moss))
    } else {
      move_to(ann, "2 New Road")
    }

    expect reply.status() == 200
    maker.send(shipping(maker.send(Server.shipping.one(id)).box))
    wait(3s)
    expect tab.is_visible("Shipped Mon, Mar 1") and slip(tab) == printed
  })
}

type Act = claim_more | put_back | close | reopen | move_house

// It doesn't matter here whether that's accepted.
fn Act.attempt(self, ann: TestClient, box: ShownBox, turn: Int) {
  reply = match self {
    :claim_more => ann.post_call(claiming(listed("Moss {turn}")))
    :put_back => ann.post_call(Server.boxes.put_back(box.id, box.parcel.items[0].cutting_id))
    :close => ann.post_call(Server.boxes.close(box.id))
    :reopen => ann.post_call(Server.boxes.reopen(box.id))
    :move_house => move_to(ann, "{turn} New Road")
  }

  expect reply.status() < 500
}

fn sheet_says(tab: BrowserTab, words: Str) -> Bool {
  tab.set_printing(true)
  is_there = tab.screen().contains(words)
  tab.set_printing(false)
  is_there
}

test "a sheet says that its box can still change, or else nothing that its buyer does changes it" (
  is_closed: Bool,
  is_packed: Bool,
  is_shipped: Bool,
  acts: [Act; 5],
) {
  set_time_limit(5m)
  play(() => {
    (ann, maker) = (buyer("ann"), signed_in("admin"))
    for name in ["Fern", "Vine"] { ann.send(claiming(listed(name))) }
    box = newest_box(ann)
    if is_closed { ann.send(Server.boxes.close(box.id)) }
    tab = maker.open_tab("/shipping/{box.id}")
    if is_packed and tab.is_visible("Start packing ann's box") {
      tab.click("Start packing ann's box")
      if not is_closed { tab.click("Start packing") }
    }

    if is_shipped { maker.send(shipping(newest_box(ann))) }
    wait(3s)
    can_change = sheet_says(tab, "This box can still change")
    expect tab.is_visible("Print slip") == not can_change
    if can_change { return }

    printed = slip(tab)
    for turn, act in acts {
      act.attempt(ann, box, turn)
      wait(3s)
      expect slip(tab) == printed
    }
  })
}
