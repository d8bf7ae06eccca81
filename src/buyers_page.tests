// Staff can tell whose each box is, and whether that account is disabled.
import test_tabs { css }
import server/scenarios { TestClient, wait }
import ./account { signed_in }
import ./addresses { move_to }
import ./boxes { newest_box }
import ./main { play }
import ./people { invited }
import ./sale { claiming }
import ./stock { listed }

with scenarios, test_tabs

data Sam { client: TestClient, id: Text, email: Text }

// They differ only in their email addresses, and each has a box.
fn two_sams() -> List<Sam> {
  ["sam1", "sam2"].map(account => {
    (client, id) = invited(account, called: "Sam")
    _ = move_to(client, "1 Fern Way")
    client.send(claiming(listed("Fern")))
    Sam { client, id, email: "{account}@example.com" }
  })
}

test "two buyers of one name are told apart, and a disabled one's box is marked until they're enabled" {
  play(() => {
    (sams, maker) = (two_sams(), signed_in("admin"))
    box_ids = sams.map(sam => newest_box(sam.client).id)
    tab = maker.open_tab("/shipping")
    rows = tab.texts(css(".queued"))
    expect rows[0].contains("sam1@example.com") and rows[1].contains("sam2@example.com")

    for is_disabled in [true, false] {
      maker.send(Server.people.set_disabled(sams[1].id, is_disabled))
      wait(3s)
      expect tab.texts(css(".queued")).map(row => row.contains("Buyer disabled"))
        == [false, is_disabled]
    }

    for i, id in box_ids {
      tab.visit("/shipping/{id}")
      expect tab.is_visible(sams[i].email) and not tab.is_visible(sams[1 - i].email)
      tab.set_printing(true)
      expect not tab.screen().contains("@")
      tab.set_printing(false)
    }
  })
}
