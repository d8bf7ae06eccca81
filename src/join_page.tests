// Joining two boxes, as their buyer sees it. ship_dialog.tests has what staff are told.
import test_tabs { BrowserTab, css }
import server/scenarios { becomes_true, kill, start, wait }
import ./boxes
import ./fixtures {
  ann_with_two_boxes, buyer, claiming, close_with, invited, listed, newest_box, open_box_of, orchid,
  pay, signed_in,
}
import ./main { play }
import ./shipping

with scenarios, test_tabs

const button = "Join to my open box"

fn saving(amount: Str) -> Text { "Your boxes are joined. That saved {amount} in postage." }

// The balance, and then each box's last shipping day, what it owes, its size and its total.
fn figures(tab: BrowserTab) -> Text {
  wait(3s)
  tab.texts(css("main > header a, .deadline strong, .paid, .room, .total")).join(" | ")
}

test "a buyer joins yesterday's box to today's, and can only put back today's cutting" {
  play(() => {
    (ann, fern) = (buyer("ann"), listed("Fern"))
    _ = close_with(ann, fern)
    monday = ann.open_tab("/boxes")
    expect monday.is_visible("Reopen") and not monday.is_visible(button)
    monday.close()
    wait(24h)
    ann.send(claiming(listed("Moss")))
    tab = ann.open_tab("/boxes")
    expect figures(tab).starts_with("Your balance: Owes $18.00")
    tab.click(button)
    expect tab.is_visible(saving("$5.00"))

    if each(false, true) {
      kill()
      start([])
      tab.reload()
    }

    expect figures(tab)
      == "Your balance: Owes $13.00 | Mon, Mar 8 | Owes $13.00 | Small box, 2 of 6 spaces | Total $13.00"
    expect tab.texts(css(".box h2")) == ["Your open box"]
    expect signed_in("admin").open_tab("/shipping").texts(css(".queued small, .when strong"))
      == ["Small box, 2 of 6 spaces · $13.00", "Mon, Mar 8", "Set by Fern"]
    expect not tab.is_visible("Put back Fern")
    expect ann.send(Server.boxes.put_back(newest_box(ann).id, fern.id)) fails e
      and e.message.contains("on the day that it's claimed")
    tab.click("Put back Moss")
    expect open_box_of(ann) == "Fern: Small 5.00 by 2027-03-08"
  })
}

test "joining paid boxes leaves the saving as credit, and a cutting that moved today can go back" {
  play(() => {
    ann = buyer("ann")
    _ = close_with(ann, orchid())
    ann.send(claiming(listed("Fern")))
    pay("ann", 34)
    tab = ann.open_tab("/boxes")
    expect tab.is_visible("Your balance: Paid up")
    tab.click(button)
    expect tab.is_visible(saving("$2.00"))
    expect figures(tab)
      == "Your balance: In credit $2.00 | Wed, Mar 3 | Paid | Medium box, 7 of 12 spaces | Total $32.00"
    tab.click("Put back Orchid")
    expect figures(tab)
      == "Your balance: In credit $25.00 | Mon, Mar 8 | Paid | Small box, 1 of 6 spaces | Total $9.00"
  })
}

test "each closed box has its own button, which joins just that one" {
  play(() => {
    ann = buyer("ann")
    for name in ["Fern", "Moss"] { _ = close_with(ann, listed(name)) }
    ann.send(claiming(orchid()))
    (tab, boxes) = (ann.open_tab("/boxes"), css(".box h2, .what strong, .total"))
    expect tab.is_visible("Your balance: Owes $43.00") and tab.count(button) == 2
    tab.click(css(".closed:has([data-tip=Moss]) button", text: button))
    expect tab.is_visible(saving("$2.00"))
    expect tab.texts(boxes).join(", ")
      == "Your open box, Orchid, Moss, Total $32.00, Closed and ready to ship, Fern, Total $9.00"
    tab.click(button)
    expect tab.is_visible(saving("$5.00"))
    expect figures(tab)
      == "Your balance: Owes $36.00 | Wed, Mar 3 | Owes $36.00 | Medium box, 8 of 12 spaces | Total $36.00"
  })
}

test "a buyer is told if packing began on either box just before their press arrived" {
  play(() => {
    ((ann, closed_id, open_id), (helper, _)) = (ann_with_two_boxes(), invited("sam", :staff))
    (tab, before) = (ann.open_tab("/boxes"), ann.send(Server.boxes.mine()))
    for (id, reason) in [
      (closed_id, "That box is being packed, so it can't be changed."),
      (open_id, "The box that you had open is being packed, so nothing can be joined to it."),
    ] {
      tab.set_network(:late_request(2s))
      tab.click(button)
      helper.send(Server.shipping.start_packing(id))
      tab.set_network(:ok)
      expect becomes_true(10s, () => tab.is_visible(reason))
      expect not tab.is_visible(button)
      helper.send(Server.shipping.stop_packing(id))
      wait(3s)
      expect ann.send(Server.boxes.mine()) == before
    }

    tab.click(button)
    expect tab.is_visible(saving("$5.00"))
  })
}

test "boxes are joined once, and the saving is told, whatever the network does" {
  play(() => {
    (ann, _, _) = ann_with_two_boxes()
    tab = ann.open_tab("/boxes")
    tab.set_network(each(:lost_request(1), :lost_reply(1), :repeat(5s)))
    tab.click(button)
    expect becomes_true(45s, () => tab.is_visible(saving("$5.00")))
    wait(10s)
    expect ann.send(Server.boxes.mine()).size == 1
    expect open_box_of(ann) == "Moss, Fern: Small 5.00 by 2027-03-08"
  })
}
