// A page follows other people's changes, so it may have a new postage that its buyer hasn't read.
import test_tabs { css, in_row }
import server/scenarios { TestClient, wait }
import ../share/money { Money }
import ./boxes
import ./fixtures {
  buyer, change_settings, claiming, listed, marking_shipped, names_on_sale, newest_box, signed_in,
}
import ./main { play }
import ./shipping

with scenarios, test_tabs

// What the maker does, or the buyer does on another device.
type Elsewhere = nothing | start_packing | ship | take_out | raise_postage | close | claim_another

fn Elsewhere.happen_to(self, ann: TestClient) {
  (maker, box) = (signed_in("admin"), newest_box(ann))
  match self {
    :nothing => {}
    :start_packing => maker.send(Server.shipping.start_packing(box.id))
    :ship => maker.send(marking_shipped(box))
    :take_out => _ = maker.send(Server.shipping.take_out(box.id, box.parcel.items[0].cutting_id))
    :raise_postage => change_settings(it => it.sizes[0].postage = 7)
    :close => ann.send(Server.boxes.close(box.id))
    :claim_another => ann.send(claiming(listed("Vine", space: 2)))
  }
}

fn postage_owed(person: TestClient) -> Money {
  person.send(Server.boxes.mine()).sum(box => box.parcel.postage())
}

// The moss fits for nothing beside a cutting of 3 spaces, and the palm moves the box up for $3.
test "a press costs no more postage than was first shown, and the next press is accepted" {
  set_time_limit(5m)
  (change, is_open) = (each(Elsewhere.all), each(true, false))
  (name, space) = each(("Moss", 2), ("Palm", 4))
  if not is_open and change is :close { return }
  play(() => {
    ann = buyer("ann")
    ann.send(claiming(listed("Fern", space: 3)))
    if not is_open { ann.send(Server.boxes.close(newest_box(ann).id)) }
    _ = listed(name, space: space)
    first_shown: Money = if not is_open { 5 } else if name == "Moss" { 0 } else { 3 }
    tab = ann.open_tab("/")
    change.happen_to(ann)
    wait(3s)

    before = postage_owed(ann)
    tab.click("Add {name} to my box")
    expect postage_owed(ann) - before <= first_shown

    // They're only stopped for a rise.
    if names_on_sale().has(name) {
      wait(1s)
      tab.click("Add {name} to my box")
      expect postage_owed(ann) - before > first_shown
    }
  })
}

test "a rise that follows from the buyer's own claim doesn't stop their next" {
  play(() => {
    for name in ["Moss", "Fern", "Vine"] { _ = listed(name, space: 3) }
    ann = buyer("ann")
    tab = ann.open_tab("/")
    for name in ["Moss", "Fern"] { tab.click("Add {name} to my box") }
    expect tab.texts(in_row("Vine", css(".effect"))) == ["Moves up to Medium, $3.00 more postage"]
    tab.click("Add Vine to my box")
    expect names_on_sale().is_empty() and postage_owed(ann) == 8
  })
}

test "a rise stops a press even if it only undoes a fall" {
  play(() => {
    (ann, _) = (buyer("ann"), listed("Moss"))
    tab = ann.open_tab("/")
    ann.send(claiming(listed("Fern")))
    wait(3s)
    expect tab.is_visible("Fits, with no extra postage")
    Elsewhere.ship.happen_to(ann)
    wait(3s)
    tab.click("Add Moss to my box")
    expect names_on_sale() == ["Moss"]
  })
}
