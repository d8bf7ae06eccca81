// Whatever else a buyer's page is doing, they're stopped once if a listing's cost has changed.
import calls { Edit }
import test_tabs { BrowserTab, css }
import server/scenarios { TestClient, wait }
import ../share/cutting { Details }
import ../share/money { Money, Price }
import ./account { signed_in }
import ./addresses { buyer }
import ./main { play }
import ./packing { start_packing_for }
import ./sale { Listing, claiming }
import ./statements
import ./stock { listed }

with scenarios, test_tabs

// She has an open box with Fern. Moss and Vine are on sale.
fn ann_moss_and_vine() -> (TestClient, Listing, Listing) {
  ann = buyer("ann")
  ann.send(claiming(listed("Fern")))
  (ann, listed("Moss"), listed("Vine"))
}

fn edit_listing(listing: Listing, change: fn(edit Details)) {
  maker = signed_in("admin")
  saved = maker.send(Server.stock.one(listing.id)).details
  var wanted = copy saved
  change(edit wanted)
  _ = maker.send(Server.stock.update(listing.id, Edit.of(saved, wanted)))
}

fn set_price(listing: Listing, price: Price) { edit_listing(listing, it => it.price = price) }

fn search_and_clear(tab: BrowserTab) {
  tab.type("Search", "z")
  tab.type("Search", "")
}

// Presses a listing's button, and returns what she then owes.
fn owed_after_press(tab: BrowserTab, ann: TestClient, name: Str) -> Money {
  wait(2s)
  tab.click("Add {name} to my box")
  ann.send(Server.statements.mine()).balance.owed
}

fn says_postage_rose(tab: BrowserTab, name: Str) -> Bool {
  tab.has_text(css("body"), "The postage for {name} has gone up")
}

test "a price that changes while a putting back is unanswered stops the first press" {
  play(() => {
    (ann, moss, vine) = ann_moss_and_vine()
    ann.send(claiming(vine))
    tab = ann.open_tab("/boxes")
    tab.set_network(:late_request(5s))
    tab.click("Put back Vine")
    set_price(moss, 40)
    wait(30s)
    expect owed_after_press(tab, ann, "Moss") == 9
    expect tab.has_text(css("body"), "has changed since")
    expect owed_after_press(tab, ann, "Moss") == 49
  })
}

test "a price that changes before a search stops the first press" {
  play(() => {
    (ann, moss, _) = ann_moss_and_vine()
    tab = ann.open_tab("/")
    set_price(moss, 40)
    wait(2s)
    search_and_clear(tab)
    expect owed_after_press(tab, ann, "Moss") == 9
    expect owed_after_press(tab, ann, "Moss") == 49
  })
}

test "packing that starts while a claim is unanswered stops the next, and the claim alone doesn't" {
  is_packed = each(true, false)
  play(() => {
    (ann, _, _) = ann_moss_and_vine()
    tab = ann.open_tab("/")
    tab.set_network(:lost_reply(1))
    tab.click("Add Moss to my box")
    if is_packed { _ = start_packing_for(ann) }
    wait(30s)
    if is_packed {
      expect owed_after_press(tab, ann, "Vine") == 13 and says_postage_rose(tab, "Vine")
    }

    expect owed_after_press(tab, ann, "Vine") == (if is_packed { 22 } else { 17 })
  })
}

test "packing that starts before a search stops one press, which covers every listing" {
  next = each("Vine", "Moss")
  play(() => {
    (ann, _, _) = ann_moss_and_vine()
    tab = ann.open_tab("/")
    _ = start_packing_for(ann)
    wait(2s)
    search_and_clear(tab)
    expect owed_after_press(tab, ann, "Vine") == 9 and says_postage_rose(tab, "Vine")
    expect owed_after_press(tab, ann, next) == 18
  })
}

test "a press that's stopped for its price doesn't cover a rise in postage" {
  play(() => {
    (ann, moss, _) = ann_moss_and_vine()
    tab = ann.open_tab("/")
    set_price(moss, 5)
    _ = start_packing_for(ann)
    expect owed_after_press(tab, ann, "Moss") == 9 and not says_postage_rose(tab, "Moss")
    expect owed_after_press(tab, ann, "Vine") == 9 and says_postage_rose(tab, "Vine")
    expect owed_after_press(tab, ann, "Moss") == 19
  })
}
