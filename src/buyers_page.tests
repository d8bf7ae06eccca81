// Staff can tell whose each box is, and whether that account is disabled.
import test_tabs { css }
import server/scenarios { TestClient, wait }
import ./fixtures {
  claiming, invited, listed, marking_shipped, move_to, newest_box, printed, signed_in,
}
import ./main { play }
import ./people
import ./shipping

with scenarios, test_tabs

data Sam { client: TestClient, id: Text, email: Text }

// They differ only in their email addresses, and each has a box.
fn two_sams() -> List<Sam> {
  ["sam1", "sam2"].map(account => {
    (client, id) = invited(account, called: "Sam")
    _ = move_to(client, "1 Fern Way")
    client.send(claiming(listed("Fern")))
    Sam { client, id, email: "{account}@example.com" }
  })
}

test "two buyers of one name are told apart, and a disabled one's box is marked until they're enabled" {
  play(() => {
    (sams, maker) = (two_sams(), signed_in("admin"))
    box_ids = sams.map(sam => newest_box(sam.client).id)
    tab = maker.open_tab("/shipping")
    rows = tab.texts(css(".queued"))
    expect rows[0].contains("sam1@example.com") and rows[1].contains("sam2@example.com")

    for is_disabled in [true, false] {
      maker.send(Server.people.set_disabled(sams[1].id, is_disabled))
      wait(3s)
      expect tab.texts(css(".queued")).map(row => row.contains("Buyer disabled"))
        == [false, is_disabled]
    }

    for i, id in box_ids {
      tab.visit("/shipping/{id}")
      expect tab.is_visible(sams[i].email) and not tab.is_visible(sams[1 - i].email)
      expect not printed(tab).contains("@")
    }
  })
}

type Who = Int where 0 <= it < 2
type Step = set_disabled(Who, Bool) | start_packing(Who) | ship(Who)

test "whatever staff do, a box shows its own buyer's email, and a mark if it waits for a disabled one" (
  steps: [Step; 5],
) {
  set_time_limit(5m)
  play(() => {
    (sams, maker, (helper, _)) = (two_sams(), signed_in("admin"), invited("hal", :staff))
    box_ids = sams.map(sam => newest_box(sam.client).id)
    tab = helper.open_tab("/shipping")
    var is_disabled = [false, false], is_waiting = [true, true]
    for step in steps {
      match step {
        :set_disabled(who, wanted) => {
          maker.send(Server.people.set_disabled(sams[who].id, wanted))
          is_disabled[who] = wanted
        }
        :start_packing(who) if is_waiting[who] =>
          helper.send(Server.shipping.start_packing(box_ids[who]))
        :ship(who) if is_waiting[who] => {
          helper.send(marking_shipped(helper.send(Server.shipping.one(box_ids[who])).box))
          is_waiting[who] = false
        }
        else => {}
      }

      wait(3s)
      for who in 0..2 {
        if not is_waiting[who] { continue }
        row = css(".queued:has(a[href='/shipping/{box_ids[who]}'])")
        expect tab.has_text(row, sams[who].email)
        expect tab.has_text(row, "Buyer disabled") == is_disabled[who]
      }
    }

    for who in 0..2 {
      tab.visit("/shipping/{box_ids[who]}")
      expect tab.is_visible(sams[who].email)
      expect tab.is_visible("Buyer disabled") == (is_disabled[who] and is_waiting[who])
      if is_waiting[who] {
        tab.click("Ship Sam's box")
        expect tab.has_text(css("dialog"), "Buyer disabled") == is_disabled[who]
        tab.click("Not yet")
      }

      // The slip goes in the parcel.
      sheet = printed(tab)
      expect not sheet.contains("@") and not sheet.contains("disabled")
    }
  })
}

test "a buyer is never sent another's email address" {
  play(() => {
    sams = two_sams()
    id = newest_box(sams[1].client).id
    tab = sams[0].client.open_tab("/")
    for address in ["/boxes", "/account", "/shipping", "/shipping/{id}"] {
      tab.visit(address)
      expect not tab.received_text().contains("sam2")
    }

    expect sams[0].client.send(Server.shipping.one(id)) fails e and e.kind is :forbidden
  })
}
