// Each box reads "Paid" or what it owes.
import test_tabs { BrowserTab, css }
import server/scenarios { wait }
import ./boxes
import ./fixtures {
  ann_with_two_boxes, buyer, buyer_with_box, claiming, listed, marking_shipped, newest_box, orchid,
  owed_by, pay, printed, signed_in,
}
import ./main { play, play_from_before_payments }
import ./shipping
import ./statements

with scenarios, test_tabs

// Each box's contents, and then whether it's paid.
fn queue(tab: BrowserTab) -> List<Text> {
  wait(3s)
  tab.texts(css(".who > p:not([class]), .who .paid"))
}

test "money moves to a box that's being packed, after a warning, and the queue keeps its order" {
  play(() => {
    ann = buyer("ann")
    ann.send(claiming(listed("Fern")))
    fern_box = newest_box(ann).id
    ann.send(Server.boxes.close(fern_box))
    ann.send(claiming(orchid()))
    pay("ann", 30)
    tab = signed_in("admin").open_tab("/shipping")
    expect queue(tab) == ["Orchid", "Owes $4.00", "Fern", "Paid"]

    tab.click(css(".queue li:first-child button", text: "Start packing"))
    expect tab.has_text(css("dialog"), "This box still owes $4.00.")
    tab.click(css("dialog button", text: "Start packing"))
    expect queue(tab) == ["Orchid", "Paid", "Fern", "Owes $4.00"]

    ann.send(Server.boxes.reopen(fern_box))
    ann.send(claiming(listed("Moss")))
    expect queue(tab) == ["Orchid", "Paid", "Fern, Moss", "Owes $8.00"]
    tab.visit("/shipping/{fern_box}")
    expect tab.texts(css(".paid")) == ["Owes $8.00"]
  })
}

test "a closed box that owes is warned of too, and can wait" {
  play(() => {
    ann = buyer_with_box("ann")
    ann.send(Server.boxes.close(newest_box(ann).id))
    pay("ann", 8.99)
    tab = signed_in("admin").open_tab("/shipping")
    tab.click("Start packing ann's box")
    expect tab.is_visible("This box still owes $0.01.")
    tab.click("Not yet")
    expect newest_box(ann).stage is :closed
  })
}

test "an unpaid box ships after a warning, is paid first, and its slip says nothing of that" {
  play(() => {
    ann = buyer_with_box("ann")
    (id, tab) = (newest_box(ann).id, signed_in("admin").open_tab("/shipping"))
    tab.click("Ship ann's box")
    expect tab.is_visible("This box still owes $9.00.") and not printed(tab).contains("owes")
    tab.click("Mark shipped")
    tab.click("Shipped")
    expect tab.texts(css("tbody .paid")) == ["Owes $9.00"]
    tab.visit("/shipping/{id}")
    slip = printed(tab)
    expect tab.is_visible("Owes $9.00") and slip.contains("Total")

    ann.send(claiming(listed("Moss")))
    expect owed_by(ann) == 18
    pay("ann", 10)
    wait(3s)
    expect tab.is_visible("Paid") and printed(tab) == slip
    for word in ["paid", "owe", "pay", "credit"] { expect not slip.lower_ascii().contains(word) }
    expect not slip.contains(ann.send(Server.statements.mine()).reference)
    tab.visit("/shipping")
    expect queue(tab) == ["Moss", "Owes $8.00"]
    tab.click("Shipped")
    expect tab.texts(css("tbody .paid")) == ["Paid"]
  })
}

test "a box that shipped before there were balances reads neither way" {
  play_from_before_payments(() => {
    tab = signed_in("admin").open_tab("/shipping")
    expect queue(tab) == ["Fern, Orchid", "Owes $32.00", "Orchid", "Owes $25.00"]
    tab.click("Shipped")
    expect tab.texts(css("tbody tr")) == ["ann Mar 1, 2027 Fern $9.00"]
    tab.click("ann")
    expect tab.is_visible("Print slip") and tab.count(css(".paid")) == 0
  })
}

test "a paid box that's being packed owes again once its buyer's other box has shipped" {
  play(() => {
    ((ann, closed_id, _), maker) = (ann_with_two_boxes(), signed_in("admin"))
    maker.send(Server.shipping.start_packing(closed_id))
    pay("ann", 9)
    tab = maker.open_tab("/shipping/{closed_id}")
    expect tab.texts(css(".paid")) == ["Paid"]
    maker.send(marking_shipped(newest_box(ann)))
    wait(3s)
    expect tab.texts(css(".paid")) == ["Owes $9.00"]
  })
}
