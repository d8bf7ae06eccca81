import test_tabs
import server/scenarios { Reply, TestClient }
import ./account { joined }
import ./main { play }

with scenarios

pub fn move_to(person: TestClient, lines: Str, recipient: Str = "The Owner") -> Reply {
  saved = person.send(Server.addresses.mine())
  person.post_call(Server.addresses.save(Edit.of(saved, some(Address { recipient, lines }))))
}

// Someone who has joined and given their address.
pub fn buyer(name: Str) -> TestClient {
  person = joined(name)
  expect move_to(person, "1 {name} Street", recipient: name).status() == 200
  person
}

test "a buyer saves an address, and changes it" with test_tabs {
  play(() => {
    ann = joined("ann")
    tab = ann.open_tab("/account")
    tab.type("Name on the parcel", "Ann Ames")
    for lines in ["1 Fern Way", "2 Moss Lane"] {
      tab.type("Address", lines)
      tab.click("Save address")
      expect ann.send(Server.addresses.mine()) == Address { recipient: "Ann Ames", lines }
    }

    expect joined("bo").send(Server.addresses.mine()) is none
  })
}

test "an address can't be removed, since a box may need it" {
  play(() => {
    ann = buyer("ann")
    removal = Edit.of(ann.send(Server.addresses.mine()), none)
    expect ann.send(Server.addresses.save(removal)) fails e and e.kind is :invalid
  })
}
