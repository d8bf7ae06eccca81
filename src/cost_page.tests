// Whatever else a buyer's page is doing, they're stopped once if a listing's cost has changed.
import test_tabs { BrowserTab, css, in_row }
import server/scenarios { TestClient, wait }
import ../share/money { Money }
import ./boxes
import ./fixtures {
  as_stocked, buyer, buyer_with_box, change_settings, claiming, edit_listing, listed,
  marking_shipped, names_on_sale, newest_box, open_box_of, owed_by, set_price, signed_in,
  start_packing_for,
}
import ./main { play }
import ./sale { Listing }
import ./shipping
import ./stock

with scenarios, test_tabs

// She has an open box with Fern. Moss and Vine are on sale.
fn ann_moss_and_vine() -> (TestClient, Listing, Listing) {
  ann = buyer("ann")
  ann.send(claiming(listed("Fern")))
  (ann, listed("Moss"), listed("Vine"))
}

fn search_and_clear(tab: BrowserTab) {
  tab.type("Search", "z")
  tab.type("Search", "")
}

// Presses a listing's button, and returns what she then owes.
fn owed_after_press(tab: BrowserTab, ann: TestClient, name: Str) -> Money {
  wait(2s)
  tab.click("Add {name} to my box")
  owed_by(ann)
}

fn says_postage_rose(tab: BrowserTab, name: Str) -> Bool {
  tab.has_text(css("body"), "The postage for {name} has gone up")
}

// ## A new price

test "a price that changed on the screen just before a press isn't charged unasked" {
  play(() => {
    (ann, moss) = (buyer("ann"), listed("Moss"))
    tab = ann.open_tab("/")
    set_price(moss, 9)
    wait(1s)
    expect tab.is_visible("$9.00")
    tab.click("Add Moss to my box")
    expect open_box_of(ann) == "no box" and tab.has_text(css("body"), "this has changed since")
    wait(1s)
    tab.click("Add Moss to my box")
    expect newest_box(ann).parcel.total() == 14
  })
}

test "a price that changes while a putting back is unanswered stops the first press" {
  play(() => {
    (ann, moss, vine) = ann_moss_and_vine()
    ann.send(claiming(vine))
    tab = ann.open_tab("/boxes")
    tab.set_network(:late_request(5s))
    tab.click("Put back Vine")
    set_price(moss, 40)
    wait(30s)
    expect owed_after_press(tab, ann, "Moss") == 9
    expect tab.has_text(css("body"), "has changed since")
    expect owed_after_press(tab, ann, "Moss") == 49
  })
}

test "a price that changes before a search stops the first press" {
  play(() => {
    (ann, moss, _) = ann_moss_and_vine()
    tab = ann.open_tab("/")
    set_price(moss, 40)
    wait(2s)
    search_and_clear(tab)
    expect owed_after_press(tab, ann, "Moss") == 9
    expect owed_after_press(tab, ann, "Moss") == 49
  })
}

test "a currency that changes before a search stops the first press" {
  play(() => {
    (ann, _) = (buyer("ann"), listed("Moss"))
    tab = ann.open_tab("/")
    change_settings(it => it.currency = :gbp)
    wait(2s)
    search_and_clear(tab)
    expect owed_after_press(tab, ann, "Moss") == 0 and open_box_of(ann) == "no box"
    expect tab.is_visible("Not added, as this has changed since you first saw it.")
    expect owed_after_press(tab, ann, "Moss") == 9
    expect tab.texts(css(".total")) == ["Total £9.00"]
  })
}

test "a price stops one press even if it was changed back, or she had no open box meanwhile" {
  play(() => {
    (ann, moss, _) = ann_moss_and_vine()
    tab = ann.open_tab("/boxes")
    tab.click("I'm done, close my box")
    set_price(moss, 40)
    wait(2s)
    is_changed_back = each(false, true)
    if is_changed_back { set_price(moss, 4) }
    wait(2s)
    tab.click("Reopen")
    expect owed_after_press(tab, ann, "Moss") == 9
    expect owed_after_press(tab, ann, "Moss") == (if is_changed_back { 13 } else { 49 })
  })
}

test "a price that changes while its cutting is too big stops a press, even a double one" {
  play(() => {
    (ann, _, _) = ann_moss_and_vine()
    palm = listed("Palm", space: 24)
    tab = ann.open_tab("/")
    set_price(palm, 40)
    wait(2s)
    search_and_clear(tab)
    _ = start_packing_for(ann)
    wait(2s)
    tab.double_click("Add Palm to my box")
    expect open_box_of(ann) == "no box"
    wait(2s)
    tab.click("Add Palm to my box")
    expect newest_box(ann).parcel.items.map(it => it.price) == [40]
  })
}

test "a price that changes after her press stops just that press" {
  play(() => {
    (ann, moss, _) = ann_moss_and_vine()
    tab = ann.open_tab("/")
    tab.set_network(:late_request(1s))
    tab.click("Add Moss to my box")
    set_price(moss, 40)
    wait(5s)
    expect open_box_of(ann) == "Fern: Small 5.00 by 2027-03-08"
    expect owed_after_press(tab, ann, "Moss") == 49
  })
}

// ## More postage

test "a press that was meant for a box that's now being packed is refused once, and says why" {
  play(() => {
    (ann, _) = (buyer("ann"), listed("Moss"))
    ann.send(claiming(listed("Fern")))
    tab = ann.open_tab("/")
    expect tab.is_visible("Fits, with no extra postage")
    _ = start_packing_for(ann)
    wait(1s)
    tab.click("Add Moss to my box")
    expect tab.has_text(css("body"), "Your box is being packed, so this would start a new one.")
    expect open_box_of(ann) == "no box"
    wait(1s)
    tab.click("Add Moss to my box")
    expect open_box_of(ann) == "Moss: Small 5.00 by 2027-03-08"
  })
}

test "postage that rose on the screen just before a press isn't charged unasked" {
  play(() => {
    (ann, maker, _) = (buyer_with_box("ann"), signed_in("admin"), listed("Moss"))
    tab = ann.open_tab("/")
    expect tab.is_visible("Fits, with no extra postage")
    maker.send(marking_shipped(newest_box(ann)))
    wait(1s)
    tab.click("Add Moss to my box")
    expect open_box_of(ann) == "no box"
    expect tab.has_text(css("body"), "The postage for Moss has gone up since you saw it")
    wait(1s)
    tab.click("Add Moss to my box")
    expect open_box_of(ann) == "Moss: Small 5.00 by 2027-03-08"
  })
}

test "a buyer whose box has just shipped isn't surprised by new postage" {
  play(() => {
    (ann, maker, _) = (buyer_with_box("ann"), signed_in("admin"), listed("Moss"))
    tab = ann.open_tab("/")
    tab.set_network(:late_request(2s))
    tab.click("Add Moss to my box")
    maker.send(marking_shipped(newest_box(ann)))
    tab.set_network(:ok)
    wait(10s)
    expect tab.has_text(css("body"), "The postage for Moss has gone up since you saw it")
    expect tab.is_visible("New Small box, $5.00 postage") and open_box_of(ann) == "no box"
    tab.click("Add Moss to my box")
    expect open_box_of(ann) == "Moss: Small 5.00 by 2027-03-08"
  })
}

test "packing that starts before a search stops one press, which covers every listing" {
  next = each("Vine", "Moss")
  play(() => {
    (ann, _, _) = ann_moss_and_vine()
    tab = ann.open_tab("/")
    _ = start_packing_for(ann)
    wait(2s)
    search_and_clear(tab)
    expect owed_after_press(tab, ann, "Vine") == 9 and says_postage_rose(tab, "Vine")
    expect owed_after_press(tab, ann, next) == 18
  })
}

test "a refusal for one rise in postage doesn't cover another, whether it's earlier or later" {
  is_earlier = each(true, false)
  play(() => {
    (ann, _, _) = (buyer("ann"), listed("Vine"), listed("Palm", space: 7))
    tab = ann.open_tab("/")
    if is_earlier { change_settings(it => it.sizes[1].postage = 9) }
    wait(2s)
    change_settings(it => it.sizes[0].postage = 6)
    expect owed_after_press(tab, ann, "Vine") == 0
    if not is_earlier { change_settings(it => it.sizes[1].postage = 9) }
    expect owed_after_press(tab, ann, "Palm") == 0
    expect owed_after_press(tab, ann, "Palm") == 13
  })
}

// What the maker does, or the buyer does on another device.
type Elsewhere = nothing | start_packing | ship | take_out | raise_postage | close | claim_another

fn Elsewhere.happen_to(self, ann: TestClient) {
  (maker, box) = (signed_in("admin"), newest_box(ann))
  match self {
    :nothing => {}
    :start_packing => maker.send(Server.shipping.start_packing(box.id))
    :ship => maker.send(marking_shipped(box))
    :take_out => _ = maker.send(Server.shipping.take_out(box.id, box.parcel.items[0].cutting_id))
    :raise_postage => change_settings(it => it.sizes[0].postage = 7)
    :close => ann.send(Server.boxes.close(box.id))
    :claim_another => ann.send(claiming(listed("Vine", space: 2)))
  }
}

fn postage_owed(person: TestClient) -> Money {
  person.send(Server.boxes.mine()).sum(box => box.parcel.postage())
}

// The moss fits for nothing beside a cutting of 3 spaces, and the palm moves the box up for $3.
test "a press costs no more postage than was first shown, and the next press is accepted" {
  set_time_limit(5m)
  (change, is_open) = (each(Elsewhere.all), each(true, false))
  (name, space) = each(("Moss", 2), ("Palm", 4))
  if not is_open and change is :close { return }
  play(() => {
    ann = buyer("ann")
    ann.send(claiming(listed("Fern", space: 3)))
    if not is_open { ann.send(Server.boxes.close(newest_box(ann).id)) }
    _ = listed(name, space: space)
    first_shown: Money = if not is_open { 5 } else if name == "Moss" { 0 } else { 3 }
    tab = ann.open_tab("/")
    change.happen_to(ann)
    wait(3s)

    before = postage_owed(ann)
    tab.click("Add {name} to my box")
    expect postage_owed(ann) - before <= first_shown

    // They're only stopped for a rise.
    if names_on_sale().has(name) {
      wait(1s)
      tab.click("Add {name} to my box")
      expect postage_owed(ann) - before > first_shown
    }
  })
}

test "a rise stops a press even if it only undoes a fall" {
  play(() => {
    (ann, _) = (buyer("ann"), listed("Moss"))
    tab = ann.open_tab("/")
    ann.send(claiming(listed("Fern")))
    wait(3s)
    expect tab.is_visible("Fits, with no extra postage")
    Elsewhere.ship.happen_to(ann)
    wait(3s)
    tab.click("Add Moss to my box")
    expect names_on_sale() == ["Moss"]
  })
}

// ## A buyer's own claims

test "a rise that follows from the buyer's own claim doesn't stop their next" {
  play(() => {
    for name in ["Moss", "Fern", "Vine"] { _ = listed(name, space: 3) }
    ann = buyer("ann")
    tab = ann.open_tab("/")
    for name in ["Moss", "Fern"] { tab.click("Add {name} to my box") }
    expect tab.texts(in_row("Vine", css(".effect"))) == ["Moves up to Medium, $3.00 more postage"]
    tab.click("Add Vine to my box")
    expect names_on_sale().is_empty() and postage_owed(ann) == 8
  })
}

test "her own claims don't stop her, even if they overlap or the listing is out of sight" {
  play(() => {
    (ann, _, _) = ann_moss_and_vine()
    _ = listed("Big moss", space: 4)
    tab = ann.open_tab("/")
    tab.type("Search", "moss")
    tab.set_network(each(:ok, :late_request(5s), :lost_reply(1)))
    tab.click("Add Moss to my box")
    wait(1s)
    tab.click("Add Big moss to my box")
    wait(10s)
    tab.type("Search", "")
    expect owed_after_press(tab, ann, "Vine") == 24
  })
}

test "her own claim doesn't cover a rise that came before it" {
  play(() => {
    (ann, _, _) = ann_moss_and_vine()
    _ = listed("Palm", space: 4)
    tab = ann.open_tab("/")
    ann.send(claiming(listed("Ivy", space: 2)))
    expect owed_after_press(tab, ann, "Moss") == 17
    expect owed_after_press(tab, ann, "Palm") == 17
    expect owed_after_press(tab, ann, "Palm") == 24
  })
}

test "packing that starts while a claim is unanswered stops the next, and the claim alone doesn't" {
  is_packed = each(true, false)
  play(() => {
    (ann, _, _) = ann_moss_and_vine()
    tab = ann.open_tab("/")
    tab.set_network(:lost_reply(1))
    tab.click("Add Moss to my box")
    if is_packed { _ = start_packing_for(ann) }
    wait(30s)
    if is_packed {
      expect owed_after_press(tab, ann, "Vine") == 13 and says_postage_rose(tab, "Vine")
    }

    expect owed_after_press(tab, ann, "Vine") == (if is_packed { 22 } else { 17 })
  })
}

test "she's stopped if her first box is being packed before she hears that she has it" {
  play(() => {
    (ann, _, _) = (buyer("ann"), listed("Moss"), listed("Vine"))
    tab = ann.open_tab("/")
    tab.set_network(:lost_reply(1))
    tab.click("Add Moss to my box")
    _ = start_packing_for(ann)
    wait(10s)
    expect owed_after_press(tab, ann, "Vine") == 9
    expect owed_after_press(tab, ann, "Vine") == 18
  })
}

// ## Either kind of change, or both

test "one stop names both a new space and more postage, and her claim then stops no other" {
  play(() => {
    (ann, _, vine) = ann_moss_and_vine()
    tab = ann.open_tab("/")
    edit_listing(vine, it => it.space = 6)
    expect owed_after_press(tab, ann, "Vine") == 9
    expect tab.is_visible(
      "That wasn't saved, because this has changed since you opened it. Please check it and try again. The postage for Vine has gone up too."
    )
    expect owed_after_press(tab, ann, "Vine") == 16
    expect owed_after_press(tab, ann, "Moss") == 20
  })
}

test "a press that's stopped for a changed listing only covers a rise in postage if it says so" {
  is_dearer = each(true, false)
  play(() => {
    (ann, moss, _) = ann_moss_and_vine()
    tab = ann.open_tab("/")
    if is_dearer { set_price(moss, 5) } else { edit_listing(moss, it => it.description = "Rooted") }
    _ = start_packing_for(ann)
    expect owed_after_press(tab, ann, "Moss") == 9 and says_postage_rose(tab, "Moss") == is_dearer
    if not is_dearer {
      expect owed_after_press(tab, ann, "Vine") == 9 and says_postage_rose(tab, "Vine")
    }

    expect owed_after_press(tab, ann, "Vine") == 18
    expect owed_after_press(tab, ann, "Moss") == (if is_dearer { 23 } else { 22 })
  })
}

test "what changed before the screen first showed a listing stops nothing" {
  play(() => {
    (ann, moss, _) = ann_moss_and_vine()
    tab = ann.open_tab("/?search=vine")
    set_price(moss, 40)
    _ = start_packing_for(ann)
    wait(2s)
    tab.type("Search", "")
    expect owed_after_press(tab, ann, "Moss") == 54
  })
}

// What she's doing on the sale, while or just after something changes.
type Busy =
  | idle
  | searching
  | searches_after
  | claim_is_late
  | reply_is_lost
  | refused_after
  | offline_press_after
  | hidden

// Anything that she claims meanwhile is Moss, which costs nothing and leaves room for Vine.
fn Busy.during(self, tab: BrowserTab, moss: Listing, change: fn()) {
  match self {
    :searching => tab.type("Search", "z")
    :claim_is_late => tab.set_network(:late_reply(5s))
    :reply_is_lost => tab.set_network(:lost_reply(1))
    :hidden => tab.hide()
    else => {}
  }

  if self is :claim_is_late | :reply_is_lost { tab.click("Add Moss to my box") }
  change()
  wait(3s)
  match self {
    :searching => tab.type("Search", "")
    :searches_after => search_and_clear(tab)
    :refused_after => {
      edit_listing(moss, it => it.description = "It has rooted.")
      wait(2s)
      tab.click("Add Moss to my box")
    }
    :offline_press_after => {
      tab.set_network(:offline)
      tab.click("Add Moss to my box")
      wait(40s)
      tab.set_network(:ok)
    }
    :hidden => tab.show()
    else => {}
  }

  wait(5s)
}

// What the maker does, or she does on another device.
type Change = nothing | dearer | cheaper | relisted_dearer | bulkier | packing | box_filled

// Returns what Vine then adds to her balance.
fn Change.happen_to(self, ann: TestClient, vine: Listing) -> Money {
  maker = signed_in("admin")
  match self {
    :nothing => 4
    :dearer => {
      set_price(vine, 40)
      40
    }
    :cheaper => {
      set_price(vine, 3)
      3
    }
    :relisted_dearer => {
      maker.send(Server.stock.set_on_sale(as_stocked(vine), false))
      set_price(vine, 40)
      maker.send(Server.stock.set_on_sale(as_stocked(vine), true))
      40
    }
    :bulkier => {
      edit_listing(vine, it => it.space = 6)
      7
    }
    :packing => {
      _ = start_packing_for(ann)
      9
    }
    :box_filled => {
      ann.send(claiming(listed("Palm", space: 6 - newest_box(ann).parcel.space_used())))
      7
    }
  }
}

test "whatever she's doing, a new price or more postage stops her first press, and only that does" {
  set_time_limit(5m)
  (busy, change) = (each(Busy.all), each(Change.all))
  play(() => {
    (ann, moss, vine) = ann_moss_and_vine()
    tab = ann.open_tab("/")
    var cost: Money = 0
    busy.during(tab, moss, () => cost = change.happen_to(ann, vine))
    before = owed_by(ann)
    if change is not :nothing { expect owed_after_press(tab, ann, "Vine") == before }

    // Reading the screen moves a run to Chromium, so the server's refusals are read as they came.
    expect tab.received_text().contains("The postage for Vine has gone up")
      == (change is :packing | :box_filled)
    if change is :bulkier { expect says_postage_rose(tab, "Vine") }
    expect owed_after_press(tab, ann, "Vine") == before + cost
  })
}
