// What ships is what's on the slip.
import test_tabs { BrowserTab, css }
import server/scenarios { wait }
import ./account { signed_in }
import ./addresses { buyer, move_to }
import ./boxes { newest_box }
import ./main { play }
import ./sale { claiming }
import ./shipping { shipping }
import ./stock { listed }

with scenarios, test_tabs

// The address, the cuttings and the total, as they're printed.
fn slip(tab: BrowserTab) -> List<Text> {
  tab.set_printing(true)
  lines = tab.texts(css("address, .what strong, .total"))
  tab.set_printing(false)
  lines
}

test "a box ships as its slip was printed, though its buyer then claims more or moves" {
  play(() => {
    (ann, maker, moss) = (buyer("ann"), signed_in("admin"), listed("Moss"))
    ann.send(claiming(listed("Fern")))
    id = newest_box(ann).id
    tab = maker.open_tab("/shipping/{id}")
    if not tab.is_visible("Print slip") {
      tab.click("Start packing ann's box")
      tab.click("Start packing")
    }

    printed = slip(tab)
    expect tab.is_visible("Print slip") and printed == ["ann 1 ann Street", "Fern", "Total $9.00"]

    reply = if each(true, false) {
      ann.post_call(claiming(moss))
    } else {
      move_to(ann, "2 New Road")
    }

    expect reply.status() == 200
    maker.send(shipping(maker.send(Server.shipping.one(id)).box))
    wait(3s)
    expect tab.is_visible("Shipped Mon, Mar 1") and slip(tab) == printed
  })
}
