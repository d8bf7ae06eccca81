// What holds for every form that edits a saved value. Add each new one here.
import calls { Edit }
import test_tabs { BrowserTab }
import server/scenarios { anonymous, wait }
import ./addresses
import ./fixtures {
  buyer, buyer_with_box, change_settings, edit_listing, joined, listed, marking_shipped, move_to,
  names_on_sale, newest_box, open_box_of, signed_in,
}
import ./main { play }
import ./shipping
import ./shop

with scenarios, test_tabs

// Types "Mine" in a field while `change` saves something else there. The form has to stop, and then
// let the person keep what they typed.
fn overrule(tab: BrowserTab, field: Str, button: Str, change: fn()) {
  tab.type(field, "Mine")
  change()
  wait(3s)
  tab.click(button)
  expect tab.is_visible("Use theirs")
  tab.click("Keep mine")
  tab.click(button)
}

test "the question at a first claim can overrule an address that was saved meanwhile" {
  play(() => {
    (_, ann) = (listed("Fern"), joined("ann"))
    tab = ann.open_tab("/")
    tab.click("Add Fern to my box")
    tab.type("Name on the parcel", "ann")
    overrule(tab, "Address", "Save and claim", () => _ = move_to(ann, "Theirs", recipient: "ann"))
    expect open_box_of(ann) == "Fern: Small 5.00 by 2027-03-08"
    expect newest_box(ann).address.lines == "Mine"
  })
}

test "the account's form can overrule an address that was saved meanwhile" {
  play(() => {
    ann = buyer("ann")
    tab = ann.open_tab("/account")
    overrule(tab, "Address", "Save address", () => _ = move_to(ann, "Theirs", recipient: "ann"))
    expect ann.send(Server.addresses.mine())?.lines == "Mine"
  })
}

test "a cutting's form can overrule a name that was saved meanwhile" {
  play(() => {
    fern = listed("Fern")
    tab = signed_in("admin").open_tab("/cuttings/{fern.id}")
    overrule(tab, "Name", "Save", () => edit_listing(fern, it => it.name = "Theirs"))
    expect names_on_sale() == ["Mine"]
  })
}

test "the settings' form can overrule a name that was saved meanwhile" {
  play(() => {
    tab = signed_in("admin").open_tab("/settings")
    overrule(tab, "Shop name", "Save settings", () => change_settings(it => it.name = "Theirs"))
    expect anonymous().send(Server.shop.front()).name == "Mine"
  })
}

test "a shipped box's form can overrule a tracking number that was saved meanwhile" {
  play(() => {
    (ann, maker) = (buyer_with_box("ann"), signed_in("admin"))
    box = newest_box(ann)
    maker.send(marking_shipped(box))
    tracking = Server.shipping.set_tracking(box.id, Edit.of("", "Theirs"))
    tab = maker.open_tab("/shipping/{box.id}")
    overrule(tab, "Tracking number", "Save", () => _ = maker.send(tracking))
    expect newest_box(ann).tracking == "Mine"
  })
}
