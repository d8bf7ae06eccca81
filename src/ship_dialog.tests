// Shipping can't be undone, so a press is stopped if the box isn't what its dialog first listed.
import test_tabs { BrowserTab, css }
import server/scenarios { TestClient, wait }
import ./account
import ./boxes
import ./fixtures {
  ann_with_two_boxes, buyer_with_box, claiming, invited, listed, move_to, newest_box, recording,
  sign_in_by_form, signed_in,
}
import ./main { play }

with scenarios, test_tabs

fn has_shipped(person: TestClient) -> Bool { newest_box(person).stage is :shipped(_) }

fn expect_to_be_stopped(tab: BrowserTab, ann: TestClient) {
  tab.click("Mark shipped")
  wait(1s)
  expect not has_shipped(ann) and tab.has_text(css("dialog"), "has changed since")
}

// Leaves the maker's page waiting for a save that's about another box.
fn start_packing_bos(tab: BrowserTab) {
  tab.click("Start packing bo's box")
  tab.click(css("dialog button", text: "Start packing"))
}

fn end_session(tab: BrowserTab) {
  signed_in("admin").send(Server.account.change_password("a-password", "another-password"))
  wait(5s)
}

test "boxes that are joined while another save is unanswered aren't shipped by the first press" {
  play(() => {
    ((ann, closed_id, open_id), _) = (ann_with_two_boxes(), buyer_with_box("bo"))
    tab = signed_in("admin").open_tab("/shipping")
    tab.set_network(:late_request(5s))
    start_packing_bos(tab)
    tab.click(css(".queued:has([href='/shipping/{open_id}']) button", text: "Ship"))
    expect tab.texts(css(".packed li")) == ["Moss"]
    _ = ann.send(Server.boxes.join(closed_id, open_id))
    wait(2m)
    expect_to_be_stopped(tab, ann)
    expect newest_box(ann).stage is :open and tab.texts(css(".packed li")) == ["Moss", "Fern"]
    tab.click("Mark shipped")
    expect has_shipped(ann) and newest_box(ann).parcel.total() == 13
  })
}

type WhileSignedOut = claims | moves | pays

test "a box that changes while the maker signs in again isn't shipped by the first press" {
  what = each(WhileSignedOut.all)
  play(() => {
    (ann, (helper, _), moss) = (buyer_with_box("ann"), invited("sam", :staff), listed("Moss"))
    (payment, tab) = (recording("ann", :payment, 9), signed_in("admin").open_tab("/shipping"))
    tab.click("Ship ann's box")
    end_session(tab)
    match what {
      :claims => ann.send(claiming(moss))
      :moves => _ = move_to(ann, "2 New Road")
      :pays => helper.send(payment)
    }

    sign_in_by_form(tab, "admin", "another-password")
    wait(3s)
    if what is not :pays { expect_to_be_stopped(tab, ann) }
    tab.click("Mark shipped")
    box = newest_box(ann)
    expect has_shipped(ann) and box.parcel.items.size == (if what is :claims { 2 } else { 1 })
    expect box.address.lines == (if what is :moves { "2 New Road" } else { "1 ann Street" })
  })
}

// What the maker's page is doing when the box changes.
type Page =
  | idle
  | request_is_late
  | reply_is_late
  | reply_is_lost
  | signed_out
  | press_was_signed_out
  | offline
  | hidden
  | press_is_late

// Runs `change` while the page is doing this, with the Ship dialog open.
fn Page.open_dialog_during(self, tab: BrowserTab, ship: Str, change: fn()) {
  match self {
    :request_is_late => tab.set_network(:late_request(5s))
    :reply_is_late => tab.set_network(:late_reply(5s))
    :reply_is_lost => tab.set_network(:lost_reply(2))
    :press_is_late | :press_was_signed_out => tab.set_network(:late_request(1s))
    else => {}
  }

  if self is :request_is_late | :reply_is_late | :reply_is_lost { start_packing_bos(tab) }
  tab.click(ship)
  if self is :press_is_late | :press_was_signed_out { tab.click("Mark shipped") }
  match self {
    :signed_out | :press_was_signed_out => end_session(tab)
    :offline => tab.set_network(:offline)
    :hidden => tab.hide()
    else => {}
  }

  change()
  match self {
    :signed_out | :press_was_signed_out => sign_in_by_form(tab, "admin", "another-password")
    :offline => tab.set_network(:ok)
    :hidden => tab.show()
    else => {}
  }

  wait(10s)
}

type Change = payment | new_cutting | putting_back | joining | move

// This doesn't read the refusal, which would move each of its runs to Chromium.
test "whatever the page is doing, just the first press after a change to the box is stopped" {
  set_time_limit(5m)
  (page, change) = (each(Page.all), each(Change.all))
  play(() => {
    ((ann, closed_id, open_id), _) = (ann_with_two_boxes(), buyer_with_box("bo"))
    ((helper, _), vine, palm) = (invited("sam", :staff), listed("Vine"), listed("Palm"))
    ann.send(claiming(vine))
    (payment, tab) = (recording("ann", :payment, 9), signed_in("admin").open_tab("/shipping"))
    ship = css(".queued:has([href='/shipping/{open_id}']) button", text: "Ship")
    page.open_dialog_during(tab, ship, () => match change {
      :payment => helper.send(payment)
      :new_cutting => ann.send(claiming(palm))
      :putting_back => ann.send(Server.boxes.put_back(open_id, vine.id))
      :joining => _ = ann.send(Server.boxes.join(closed_id, open_id))
      :move => _ = move_to(ann, "2 New Road")
    })

    if page is not :press_is_late { tab.click("Mark shipped") }
    if change is not :payment {
      wait(1s)
      expect not has_shipped(ann)
      tab.click("Mark shipped")
    }

    expect has_shipped(ann)
  })
}

type When = before_opening | while_open | before_opening_again | after_a_stopped_press

test "a change that the page draws stops one press, whenever it comes, and even if it's undone" {
  set_time_limit(5m)
  (when, is_undone) = (each(When.all), each(false, true))
  play(() => {
    (ann, moss) = (buyer_with_box("ann"), listed("Moss"))
    tab = signed_in("admin").open_tab("/shipping/{newest_box(ann).id}")
    if when is not :before_opening { tab.click("Ship ann's box") }
    if when is :after_a_stopped_press {
      _ = move_to(ann, "2 New Road")
      wait(3s)
      expect_to_be_stopped(tab, ann)
    }

    ann.send(claiming(moss))
    wait(3s)
    if is_undone { ann.send(Server.boxes.put_back(newest_box(ann).id, moss.id)) }
    wait(3s)
    if when is :before_opening_again { tab.click("Not yet") }
    if when is :before_opening | :before_opening_again { tab.click("Ship ann's box") }
    expect_to_be_stopped(tab, ann)
    tab.click("Mark shipped")
    expect has_shipped(ann)
  })
}

test "what staff have just done to a box themselves doesn't stop them from shipping it" {
  play(() => {
    ann = buyer_with_box("ann")
    ann.send(claiming(listed("Moss")))
    tab = signed_in("admin").open_tab("/shipping/{newest_box(ann).id}")
    tab.click("Ship ann's box")
    if each(false, true) {
      _ = move_to(ann, "2 New Road")
      wait(3s)
      expect_to_be_stopped(tab, ann)
    }

    tab.click("Not yet")
    tab.click("Take out Moss")
    tab.click("Take it out")
    tab.click("Start packing ann's box")
    tab.click(css("dialog button", text: "Start packing"))
    tab.click("Ship ann's box")
    tab.click("Mark shipped")
    expect has_shipped(ann)
  })
}
