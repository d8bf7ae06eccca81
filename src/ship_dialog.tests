// Shipping can't be undone, so a press is stopped if the box isn't what its dialog first listed.
import test_tabs { BrowserTab, css }
import server/scenarios { TestClient, wait }
import ./account { sign_in_by_form, signed_in }
import ./addresses { buyer, move_to }
import ./boxes { newest_box }
import ./join { ann_with_two_boxes }
import ./main { play }
import ./payments { recording }
import ./people { invited }
import ./sale { claiming }
import ./shipping { buyer_with_box }
import ./stock { listed }

with scenarios, test_tabs

fn has_shipped(person: TestClient) -> Bool { newest_box(person).stage is :shipped(_) }

fn expect_to_be_stopped(tab: BrowserTab, ann: TestClient) {
  tab.click("Mark shipped")
  wait(1s)
  expect not has_shipped(ann) and tab.has_text(css("dialog"), "has changed since")
}

// Leaves the maker's page waiting for a save that's about another box.
fn start_packing_bos(tab: BrowserTab) {
  tab.click("Start packing bo's box")
  tab.click(css("dialog button", text: "Start packing"))
}

fn end_session(maker: TestClient, tab: BrowserTab) {
  maker.send(Server.account.change_password("a-password", "another-password"))
  wait(5s)
  expect tab.is_visible("Your session has ended.")
}

test "boxes that are joined while another save is unanswered aren't shipped by the first press" {
  play(() => {
    ((ann, closed_id, open_id), _) = (ann_with_two_boxes(), buyer_with_box("bo"))
    tab = signed_in("admin").open_tab("/shipping")
    tab.set_network(:late_request(5s))
    start_packing_bos(tab)
    tab.click(css(".queued:has([href='/shipping/{open_id}']) button", text: "Ship"))
    expect tab.texts(css(".packed li")) == ["Moss"]
    _ = ann.send(Server.boxes.join(closed_id, open_id))
    wait(2m)
    expect_to_be_stopped(tab, ann)
    expect newest_box(ann).stage is :open and tab.texts(css(".packed li")) == ["Moss", "Fern"]
    tab.click("Mark shipped")
    expect has_shipped(ann) and newest_box(ann).parcel.total() == 13
  })
}

type WhileSignedOut = claims | moves | pays

test "a box that changes while the maker signs in again isn't shipped by the first press" {
  what = each(WhileSignedOut.all)
  play(() => {
    (ann, (helper, _), moss) = (buyer_with_box("ann"), invited("sam", :staff), listed("Moss"))
    (payment, tab) = (recording("ann", :payment, 9), signed_in("admin").open_tab("/shipping"))
    tab.click("Ship ann's box")
    end_session(signed_in("admin"), tab)
    match what {
      :claims => ann.send(claiming(moss))
      :moves => _ = move_to(ann, "2 New Road")
      :pays => helper.send(payment)
    }

    sign_in_by_form(tab, "admin", "another-password")
    wait(3s)
    if what is not :pays { expect_to_be_stopped(tab, ann) }
    tab.click("Mark shipped")
    box = newest_box(ann)
    expect has_shipped(ann) and box.parcel.items.size == (if what is :claims { 2 } else { 1 })
    expect box.address.lines == (if what is :moves { "2 New Road" } else { "1 ann Street" })
  })
}
