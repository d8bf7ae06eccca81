// The Ship dialog. Shipping can't be undone, so a press is stopped if the box isn't what the dialog
// first listed.
import test_tabs { BrowserTab, css }
import server/scenarios { TestClient, wait }
import ./account
import ./boxes
import ./fixtures {
  ann_with_two_boxes, buyer_with_box, claiming, invited, listed, move_to, newest_box, pay,
  recording, sign_in_by_form, signed_in,
}
import ./main { play }

with scenarios, test_tabs

// In the queue, where two boxes may have one buyer's name.
fn ship_button_for(box_id: Str) -> Text {
  css(".queued:has([href='/shipping/{box_id}']) button", text: "Ship")
}

// Opens the dialog for one of Ann's boxes, from the queue or from the box's own screen.
fn ship_dialog(staff: TestClient, box_id: Str, is_in_queue: Bool = true) -> BrowserTab {
  tab = staff.open_tab(if is_in_queue { "/shipping" } else { "/shipping/{box_id}" })
  tab.click(if is_in_queue { ship_button_for(box_id) } else { "Ship ann's box" })
  tab
}

fn has_shipped(person: TestClient) -> Bool { newest_box(person).stage is :shipped(_) }

fn expect_to_be_stopped(tab: BrowserTab, ann: TestClient) {
  tab.click("Mark shipped")
  wait(1s)
  expect not has_shipped(ann) and tab.has_text(css("dialog"), "has changed since")
}

// Leaves the maker's page waiting for a save that's about another box.
fn start_packing_bos(tab: BrowserTab) {
  tab.click("Start packing bo's box")
  tab.click(css("dialog button", text: "Start packing"))
}

fn end_session(tab: BrowserTab) {
  signed_in("admin").send(Server.account.change_password("a-password", "another-password"))
  wait(5s)
}

// ## What it says

test "the maker is warned about shipping an open box early, and ships it" {
  play(() => {
    ann = buyer_with_box("ann")
    tab = signed_in("admin").open_tab("/")
    tab.click("To ship")
    tab.click("Ship ann's box")
    expect tab.has_text(css("dialog"), "This box is still open, and could wait until Mon, Mar 8.")
    expect tab.texts(css("dialog address")) == ["ann 1 ann Street"]
    tab.type("Tracking number, if there is one", "AB123")
    tab.click("Mark shipped")
    expect tab.is_visible("No boxes are waiting") and newest_box(ann).tracking == "AB123"

    tab.visit("/shipping/{newest_box(ann).id}")
    expect tab.is_visible("Shipped Mon, Mar 1") and not tab.is_visible("Take out ann's fern")
    tab.type("Tracking number", "AB124")
    tab.click("Save")
    expect newest_box(ann).tracking == "AB124"
  })
}

test "a payment that comes while the Ship dialog is open ends its warning, and doesn't stop it" {
  play(() => {
    (ann, tab) = (buyer_with_box("ann"), signed_in("admin").open_tab("/shipping"))
    tab.click("Ship ann's box")
    pay("ann", 9)
    wait(3s)
    expect not tab.has_text(css("dialog"), "owes")
    tab.click("Mark shipped")
    expect newest_box(ann).stage is :shipped(_)
  })
}

// ## A box that changes

test "if a cutting is added while the maker is confirming, they have to look again" {
  play(() => {
    ann = buyer_with_box("ann")
    tab = signed_in("admin").open_tab("/shipping")
    tab.click("Ship ann's box")
    ann.send(claiming(listed("Moss")))
    wait(5s)
    tab.click("Mark shipped")
    expect tab.has_text(css("dialog"), "has changed since") and newest_box(ann).stage is :open
    expect tab.texts(css(".packed li")) == ["ann's fern", "Moss"]
    tab.click("Mark shipped")
    expect newest_box(ann).stage is :shipped(_)
  })
}

test "boxes that are joined while another save is unanswered aren't shipped by the first press" {
  play(() => {
    ((ann, closed_id, open_id), _) = (ann_with_two_boxes(), buyer_with_box("bo"))
    tab = signed_in("admin").open_tab("/shipping")
    tab.set_network(:late_request(5s))
    start_packing_bos(tab)
    tab.click(ship_button_for(open_id))
    expect tab.texts(css(".packed li")) == ["Moss"]
    _ = ann.send(Server.boxes.join(closed_id, open_id))
    wait(2m)
    expect_to_be_stopped(tab, ann)
    expect newest_box(ann).stage is :open and tab.texts(css(".packed li")) == ["Moss", "Fern"]
    tab.click("Mark shipped")
    expect has_shipped(ann) and newest_box(ann).parcel.total() == 13
  })
}

type WhileSignedOut = claims | moves | pays

test "a box that changes while the maker signs in again isn't shipped by the first press" {
  what = each(WhileSignedOut.all)
  play(() => {
    (ann, (helper, _), moss) = (buyer_with_box("ann"), invited("sam", :staff), listed("Moss"))
    (payment, tab) = (recording("ann", :payment, 9), signed_in("admin").open_tab("/shipping"))
    tab.click("Ship ann's box")
    end_session(tab)
    match what {
      :claims => ann.send(claiming(moss))
      :moves => _ = move_to(ann, "2 New Road")
      :pays => helper.send(payment)
    }

    sign_in_by_form(tab, "admin", "another-password")
    wait(3s)
    if what is not :pays { expect_to_be_stopped(tab, ann) }
    tab.click("Mark shipped")
    box = newest_box(ann)
    expect has_shipped(ann) and box.parcel.items.size == (if what is :claims { 2 } else { 1 })
    expect box.address.lines == (if what is :moves { "2 New Road" } else { "1 ann Street" })
  })
}

// What the maker's page is doing when the box changes.
type Page =
  | idle
  | request_is_late
  | reply_is_late
  | reply_is_lost
  | signed_out
  | press_was_signed_out
  | offline
  | hidden
  | press_is_late

// Runs `change` while the page is doing this, with the Ship dialog open.
fn Page.open_dialog_during(self, tab: BrowserTab, ship: Str, change: fn()) {
  match self {
    :request_is_late => tab.set_network(:late_request(5s))
    :reply_is_late => tab.set_network(:late_reply(5s))
    :reply_is_lost => tab.set_network(:lost_reply(2))
    :press_is_late | :press_was_signed_out => tab.set_network(:late_request(1s))
    else => {}
  }

  if self is :request_is_late | :reply_is_late | :reply_is_lost { start_packing_bos(tab) }
  tab.click(ship)
  if self is :press_is_late | :press_was_signed_out { tab.click("Mark shipped") }
  match self {
    :signed_out | :press_was_signed_out => end_session(tab)
    :offline => tab.set_network(:offline)
    :hidden => tab.hide()
    else => {}
  }

  change()
  match self {
    :signed_out | :press_was_signed_out => sign_in_by_form(tab, "admin", "another-password")
    :offline => tab.set_network(:ok)
    :hidden => tab.show()
    else => {}
  }

  wait(10s)
}

type Change = payment | new_cutting | putting_back | joining | move

// This doesn't read the refusal, which would move each of its runs to Chromium.
test "whatever the page is doing, just the first press after a change to the box is stopped" {
  set_time_limit(5m)
  (page, change) = (each(Page.all), each(Change.all))
  play(() => {
    ((ann, closed_id, open_id), _) = (ann_with_two_boxes(), buyer_with_box("bo"))
    ((helper, _), vine, palm) = (invited("sam", :staff), listed("Vine"), listed("Palm"))
    ann.send(claiming(vine))
    (payment, tab) = (recording("ann", :payment, 9), signed_in("admin").open_tab("/shipping"))
    ship = ship_button_for(open_id)
    page.open_dialog_during(tab, ship, () => match change {
      :payment => helper.send(payment)
      :new_cutting => ann.send(claiming(palm))
      :putting_back => ann.send(Server.boxes.put_back(open_id, vine.id))
      :joining => _ = ann.send(Server.boxes.join(closed_id, open_id))
      :move => _ = move_to(ann, "2 New Road")
    })

    if page is not :press_is_late { tab.click("Mark shipped") }
    if change is not :payment {
      wait(1s)
      expect not has_shipped(ann)
      tab.click("Mark shipped")
    }

    expect has_shipped(ann)
  })
}

type When = before_opening | while_open | before_opening_again | after_a_stopped_press

test "a change that the page draws stops one press, whenever it comes, and even if it's undone" {
  set_time_limit(5m)
  (when, is_undone) = (each(When.all), each(false, true))
  play(() => {
    (ann, moss) = (buyer_with_box("ann"), listed("Moss"))
    tab = signed_in("admin").open_tab("/shipping/{newest_box(ann).id}")
    if when is not :before_opening { tab.click("Ship ann's box") }
    if when is :after_a_stopped_press {
      _ = move_to(ann, "2 New Road")
      wait(3s)
      expect_to_be_stopped(tab, ann)
    }

    ann.send(claiming(moss))
    wait(3s)
    if is_undone { ann.send(Server.boxes.put_back(newest_box(ann).id, moss.id)) }
    wait(3s)
    if when is :before_opening_again { tab.click("Not yet") }
    if when is :before_opening | :before_opening_again { tab.click("Ship ann's box") }
    expect_to_be_stopped(tab, ann)
    tab.click("Mark shipped")
    expect has_shipped(ann)
  })
}

test "what staff have just done to a box themselves doesn't stop them from shipping it" {
  play(() => {
    ann = buyer_with_box("ann")
    ann.send(claiming(listed("Moss")))
    tab = signed_in("admin").open_tab("/shipping/{newest_box(ann).id}")
    tab.click("Ship ann's box")
    if each(false, true) {
      _ = move_to(ann, "2 New Road")
      wait(3s)
      expect_to_be_stopped(tab, ann)
    }

    tab.click("Not yet")
    tab.click("Take out Moss")
    tab.click("Take it out")
    tab.click("Start packing ann's box")
    tab.click(css("dialog button", text: "Start packing"))
    tab.click("Ship ann's box")
    tab.click("Mark shipped")
    expect has_shipped(ann)
  })
}

// ## Boxes that are joined

const gone = "That box has been joined to another or emptied, so it's gone."

test "staff who have a Ship dialog open for either box are told, and nothing ships" {
  is_in_queue = each(true, false)
  play(() => {
    (ann, closed_id, open_id) = ann_with_two_boxes()
    makers = ship_dialog(signed_in("admin"), open_id, is_in_queue: is_in_queue)
    helpers = ship_dialog(invited("sam", :staff).0, closed_id, is_in_queue: is_in_queue)
    _ = ann.send(Server.boxes.join(closed_id, open_id))
    wait(1m)
    expect not helpers.is_visible("Mark shipped")
    expect helpers.is_visible(if is_in_queue { "ann's box wasn't shipped. {gone}" } else { gone })
    makers.click("Mark shipped")
    expect makers.has_text(css("dialog"), "has changed since")
    expect makers.texts(css(".packed li")) == ["Moss", "Fern"]
    expect ann.send(Server.boxes.mine()).map(it => it.stage) == [:open]
  })
}

test "they're told too if they had pressed before their page heard of the joining" {
  play(() => {
    ((ann, closed_id, open_id), is_open) = (ann_with_two_boxes(), each(true, false))
    tab = ship_dialog(signed_in("admin"), if is_open { open_id } else { closed_id })
    tab.set_network(:late_request(2s))
    tab.click("Mark shipped")
    _ = ann.send(Server.boxes.join(closed_id, open_id))
    tab.set_network(:ok)
    wait(4s)
    expect tab.has_text(css("body"), if is_open { "This box has changed since" } else { gone })
    expect ann.send(Server.boxes.mine()).map(it => it.stage) == [:open]
  })
}

test "the queue doesn't say that a box is gone once its dialog is dismissed, or if it has shipped" {
  play(() => {
    (ann, closed_id, open_id) = ann_with_two_boxes()
    tab = ship_dialog(signed_in("admin"), closed_id)
    if each(true, false) { tab.click("Not yet") } else { tab.press("escape") }
    _ = ann.send(Server.boxes.join(closed_id, open_id))
    wait(3s)
    expect tab.count(css(".queued")) == 1 and not tab.screen().contains(gone)

    tab.reload()  // Otherwise the first press would be stopped, since the open box has changed.
    tab.click("Ship ann's box")
    tab.click("Mark shipped")
    wait(3s)
    expect tab.is_visible("ann's box is marked as shipped.") and not tab.screen().contains(gone)
  })
}
