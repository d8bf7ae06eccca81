// The printed slip. What ships is what's on it.
import test_tabs { BrowserTab, css }
import server/scenarios { TestClient, wait }
import ./boxes { ShownBox }
import ./fixtures {
  buyer, buyer_with_box, claiming, invited, listed, marking_shipped, move_to, newest_box, on_paper,
  printed, signed_in, start_packing_for,
}
import ./main { play }
import ./shipping

with scenarios, test_tabs

// The address, the cuttings and the total, as they're printed.
fn slip(tab: BrowserTab) -> List<Text> {
  on_paper(tab, () => tab.texts(css("address, .what strong, .total")))
}

test "a printed slip has the box's address, contents and total, and none of the controls" {
  play(() => {
    (ann, _, maker) = (buyer_with_box("ann"), buyer_with_box("bo"), signed_in("admin"))
    ann.send(claiming(listed("Orchid", price: 20, space: 6, wait_days: 2)))
    (is_packed, is_shipped) = (each(false, true), each(false, true))
    if is_packed { _ = start_packing_for(ann) }
    if is_shipped { maker.send(marking_shipped(newest_box(ann))) }
    _ = move_to(ann, "2 New Road", recipient: "Ann Ames")
    tab = maker.open_tab("/shipping/{newest_box(ann).id}")
    tab.resize(720, 1000)  // about the width of a sheet of paper
    controls: [Str] = if is_shipped {
      ["To ship", "Print slip", "Tracking number", "Save"]
    } else if is_packed {
      ["To ship", "Print slip", "Stop packing ann's box", "Ship ann's box", "Take out Orchid"]
    } else {
      ["To ship", "Start packing ann's box", "Ship ann's box", "Take out Orchid"]
    }

    expect controls.all(control => tab.is_visible(control))
    tab.set_printing(true)
    expect not controls.any(control => tab.is_visible(control))

    expect tab.is_visible("Keep My Box Open") and tab.is_visible("ann's box")
    expect tab.texts(css("address"))
      == [if is_packed or is_shipped { "ann 1 ann Street" } else { "Ann Ames 2 New Road" }]
    expect tab.texts(css(".what strong, .contents-list .price"))
      == ["Orchid", "$20.00", "ann's fern", "$4.00"]
    expect tab.texts(css(".receipt > div"))
      == ["2 cuttings $24.00", "Postage, Medium $8.00", "Total $32.00"]
    expect tab.is_visible("Wed, Mar 3") == not is_shipped
    expect not tab.overflows_horizontally(css("html"))
  })
}

test "a box ships as its slip was printed, though its buyer then claims more or moves" {
  play(() => {
    (ann, maker, moss) = (buyer("ann"), signed_in("admin"), listed("Moss"))
    ann.send(claiming(listed("Fern")))
    id = newest_box(ann).id
    tab = maker.open_tab("/shipping/{id}")
    expect not tab.is_visible("Print slip")
    tab.click("Start packing ann's box")
    expect tab.has_text(css("dialog"), "This box is still open, and could wait until Mon, Mar 8.")
    tab.click(css("dialog button", text: "Start packing"))
    first_slip = slip(tab)
    expect tab.is_visible("Print slip")
      and first_slip == ["ann 1 ann Street", "Fern", "Total $9.00"]

    reply = if each(true, false) {
      ann.post_call(claiming(moss))
    } else {
      move_to(ann, "2 New Road")
    }

    expect reply.status() == 200
    maker.send(marking_shipped(maker.send(Server.shipping.one(id)).box))
    wait(3s)
    expect tab.is_visible("Shipped Mon, Mar 1") and slip(tab) == first_slip
  })
}

type Act = claim_more | put_back | close | reopen | move_house

// It doesn't matter here whether that's accepted.
fn Act.attempt(self, ann: TestClient, box: ShownBox, turn: Int) {
  reply = match self {
    :claim_more => ann.post_call(claiming(listed("Moss {turn}")))
    :put_back => ann.post_call(Server.boxes.put_back(box.id, box.parcel.items[0].cutting_id))
    :close => ann.post_call(Server.boxes.close(box.id))
    :reopen => ann.post_call(Server.boxes.reopen(box.id))
    :move_house => move_to(ann, "{turn} New Road")
  }

  expect reply.status() < 500
}

test "a sheet says that its box can still change, or else nothing that its buyer does changes it" (
  is_closed: Bool,
  is_packed: Bool,
  is_shipped: Bool,
  acts: [Act; 5],
) {
  set_time_limit(5m)
  play(() => {
    (ann, maker) = (buyer("ann"), signed_in("admin"))
    for name in ["Fern", "Vine"] { ann.send(claiming(listed(name))) }
    box = newest_box(ann)
    if is_closed { ann.send(Server.boxes.close(box.id)) }
    tab = maker.open_tab("/shipping/{box.id}")
    if is_packed {
      tab.click("Start packing ann's box")
      tab.click(css("dialog button", text: "Start packing"))
    }

    if is_shipped { maker.send(marking_shipped(newest_box(ann))) }
    wait(3s)
    can_change = printed(tab).contains("This box can still change")
    expect can_change == not (is_packed or is_shipped)
    expect tab.is_visible("Print slip") == not can_change
    if can_change { return }

    first_slip = slip(tab)
    for turn, act in acts {
      act.attempt(ann, box, turn)
      wait(3s)
      expect slip(tab) == first_slip
    }
  })
}

test "a box that can still change says so on paper alone, even from its Ship dialog" {
  play(() => {
    ann = buyer_with_box("ann")
    tab = signed_in("admin").open_tab(each("/shipping", "/shipping/{newest_box(ann).id}"))
    tab.click("Ship ann's box")
    expect not tab.screen().contains("can still change")
    expect printed(tab).contains("This box can still change")
  })
}

test "whoever stops packing a box is told to throw its slip away" {
  play(() => {
    ann = buyer_with_box("ann")
    tab = invited("sam", :staff).0.open_tab("/shipping/{start_packing_for(ann)}")
    _ = move_to(ann, "2 New Road")
    wait(3s)
    tab.click("Stop packing ann's box")
    tab.click("Keep packing")
    expect tab.is_visible("Being packed") and tab.texts(css("address")) == ["ann 1 ann Street"]

    tab.click("Stop packing ann's box")
    expect tab.has_text(css("dialog"), "Throw the slip away")
    tab.click(css("dialog button", text: "Stop packing"))
    expect tab.is_visible("Open") and not tab.is_visible("Print slip")
    expect tab.texts(css("address")) == ["The Owner 2 New Road"]
  })
}

test "whoever takes a cutting out of a box that's being packed is told to print the slip again" {
  play(() => {
    ann = buyer_with_box("ann")
    ann.send(claiming(listed("Orchid", price: 20, space: 6, wait_days: 2)))
    tab = invited("sam", :staff).0.open_tab("/shipping/{start_packing_for(ann)}")
    figures = css(".deadline strong, .receipt > div:not(:first-child)")
    expect tab.texts(figures) == ["Wed, Mar 3", "Postage, Medium $8.00", "Total $32.00"]
    tab.click("Take out Orchid")
    expect tab.has_text(css("dialog"), "Print the slip again.")
    tab.click("Take it out")
    expect tab.texts(figures) == ["Mon, Mar 8", "Postage, Small $5.00", "Total $9.00"]
    expect tab.is_visible("Orchid is out. Print the slip again.")
    expect tab.is_visible("Being packed") and not printed(tab).contains("Print the slip again")

    tab.click("Take out ann's fern")
    expect tab.has_text(css("dialog"), "throw its slip away")
    tab.click("Take it out")
    expect tab.is_visible("No boxes are waiting")
  })
}

test "they're told so too if packing began while they were being asked" {
  play(() => {
    ann = buyer_with_box("ann")
    ann.send(claiming(listed("Orchid")))
    tab = invited("sam", :staff).0.open_tab("/shipping/{newest_box(ann).id}")
    tab.click("Take out Orchid")
    expect not tab.has_text(css("dialog"), "slip")
    _ = start_packing_for(ann)
    wait(3s)
    tab.click("Take it out")
    expect tab.is_visible("Orchid is out. Print the slip again.")
  })
}

test "a slip keeps its dates, and has no avatar and no countdown" {
  play(() => {
    tab = signed_in("admin").open_tab("/shipping/{start_packing_for(buyer_with_box("ann"))}")
    for is_printing in [false, true] {
      tab.set_printing(is_printing)
      expect tab.is_visible("Mon, Mar 8") and tab.is_visible("Ship by Mon, Mar 8")
      for target in [Text("Your account"), "In 7 days", css(".track")] {
        expect tab.is_visible(target) == not is_printing
      }
    }
  })
}

test "the caption is centred under a slip's drawing at every width, on screen and on paper" {
  play(() => {
    tab = signed_in("admin").open_tab("/shipping/{start_packing_for(buyer_with_box("ann"))}")
    for is_printing in [false, true] {
      tab.set_printing(is_printing)
      for width in [360, 720, 794, 832, 833, 1280] {
        tab.resize(width, 1123)
        (drawing, caption) = (tab.bounding_box(css(".carton")), tab.bounding_box(css(".room")))
        expect (drawing.x + drawing.width / 2.0 - caption.x - caption.width / 2.0).abs() < 1.0
      }
    }
  })
}
