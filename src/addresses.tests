import test_tabs
import server/scenarios
import ./fixtures { buyer, joined }
import ./main { play }

with scenarios

test "a buyer saves an address, and changes it" with test_tabs {
  play(() => {
    ann = joined("ann")
    tab = ann.open_tab("/account")
    tab.type("Name on the parcel", "Ann Ames")
    for lines in ["1 Fern Way", "2 Moss Lane"] {
      tab.type("Address", lines)
      tab.click("Save address")
      expect ann.send(Server.addresses.mine()) == Address { recipient: "Ann Ames", lines }
    }

    expect joined("bo").send(Server.addresses.mine()) is none
  })
}

test "an address can't be removed, since a box may need it" {
  play(() => {
    ann = buyer("ann")
    removal = Edit.of(ann.send(Server.addresses.mine()), none)
    expect ann.send(Server.addresses.save(removal)) fails e and e.kind is :invalid
  })
}
