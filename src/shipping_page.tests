// The queue, a box's own screen and the shipped list, as staff see them.
import test_tabs { css, open_tab, wait }
import server/scenarios
import ./boxes
import ./fixtures {
  buyer_with_box, claiming, listed, marking_shipped, move_to, newest_box, open_box_of, pay,
  reference_of, sign_in_by_form, signed_in,
}
import ./main { play }

with scenarios, test_tabs

test "the maker starts at the queue, which a buyer isn't offered and can't open" {
  play(() => {
    office = open_tab("/sign-in")
    sign_in_by_form(office, "admin", "a-password")
    expect office.is_visible("No boxes are waiting")
    office.click("Sale")
    expect office.is_visible("List a cutting")

    home = buyer_with_box("ann").open_tab("/shipping")
    expect home.texts(css("nav a")) == ["Sale", "My boxes"] and home.is_visible("Go to the sale")
  })
}

test "the queue counts and groups the boxes by how soon they're due" {
  play(() => {
    for (name, days) in [("ann", 5), ("bo", 1), ("cy", 3), ("di", 2), ("ed", 0)] {
      _ = buyer_with_box(name, wait_days: days)
    }

    flo = buyer_with_box("flo", wait_days: 9)
    flo.send(claiming(listed("Orchid", price: 20, space: 6, wait_days: 4)))
    flo.send(Server.boxes.close(newest_box(flo).id))
    wait(48h)
    tab = signed_in("admin").open_tab("/shipping")
    expect tab.texts(css(".stats > div"))
      == ["Overdue 2", "Due today 1", "Due tomorrow 1", "Later 2", "Value waiting $77.00"]
    expect tab.texts(css(".queue h2, .queue h3 a"))
      == ["Overdue", "ed", "bo", "Due today", "di", "Due tomorrow", "cy", "Later", "flo", "ann"]
    expect tab.texts(css(".queued .when"))[0] == "Mon, Mar 1 2 days overdue Set by ed's fern"
    expect tab.texts(css(".queued .who"))[4]
      == "flo Closed flo@example.com {reference_of("flo")} Entries flo's fern, Orchid Medium box, 7 of 12 spaces · $32.00 Owes $32.00"
  })
}

test "the maker starts packing paid boxes from the queue, with a warning only for an open one that can wait" {
  play(() => {
    (ann, bo, _) = (buyer_with_box("ann"), buyer_with_box("bo"), buyer_with_box("cy", wait_days: 0))
    bo.send(Server.boxes.close(newest_box(bo).id))
    for name in ["ann", "bo", "cy"] { pay(name, 9) }
    tab = signed_in("admin").open_tab("/shipping")
    tab.click("Start packing ann's box")
    tab.click("Not yet")
    for name in ["bo", "cy"] { tab.click("Start packing {name}'s box") }
    expect tab.texts(css(".queued h3")) == ["cy Being packed", "bo Being packed", "ann Open"]
    expect tab.texts(css(".when strong")) == ["Mon, Mar 1", "Mon, Mar 8", "Mon, Mar 8"]

    tab.click("Start packing ann's box")
    tab.click(css("dialog button", text: "Start packing"))
    _ = move_to(ann, "2 New Road")
    wait(3s)
    tab.click("Ship ann's box")
    expect tab.texts(css("dialog address")) == ["ann 1 ann Street"]
    expect not tab.has_text(css("dialog"), "still open")
    tab.click("Mark shipped")
    expect newest_box(ann).stage is :shipped(_) and newest_box(ann).address.lines == "1 ann Street"
  })
}

test "the maker takes cuttings out of a box, until it's gone" {
  play(() => {
    ann = buyer_with_box("ann")
    ann.send(claiming(listed("Orchid", price: 20, space: 6, wait_days: 2)))
    tab = signed_in("admin").open_tab("/shipping")
    tab.click("ann")
    expect tab.texts(css(".total")) == ["Total $32.00"]
    tab.click("Take out Orchid")
    tab.click("Take it out")
    expect tab.texts(css(".total")) == ["Total $9.00"]
    expect tab.texts(css(".deadline strong")) == ["Mon, Mar 8"]
    tab.click("Take out ann's fern")
    tab.click("Take it out")
    expect tab.is_visible("No boxes are waiting") and open_box_of(ann) == "no box"
  })
}

test "shipped boxes are listed for the maker and for their buyer, and so are their cuttings" {
  play(() => {
    (ann, bo, maker) = (buyer_with_box("ann"), buyer_with_box("bo"), signed_in("admin"))
    tab = maker.open_tab("/shipping")
    tab.click("Shipped")
    expect tab.is_visible("Nothing has shipped yet.")
    tab.close()

    maker.send(marking_shipped(newest_box(bo)))
    wait(24h)
    ann.send(claiming(listed("Moss", price: 2.5)))
    maker.send(marking_shipped(newest_box(ann), tracking: "AB123"))
    ann.send(claiming(listed("Vine")))
    office = maker.open_tab("/shipping?tab=shipped")
    expect office.texts(css("tbody tr")) == [
      "ann Mar 2, 2027 ann's fern, Moss AB123 $11.50 Owes $11.50",
      "bo Mar 1, 2027 bo's fern $9.00 Owes $9.00",
    ]
    office.click("Cuttings")
    rows = office.texts(css("tbody tr"))
    expect rows[0] == "Vine $4.00 1 7 days Claimed ann"
      and rows[1] == "Moss $2.50 1 7 days Shipped ann"
    office.click("Vine")
    expect office.is_visible("ann's box") and not office.is_visible("Take off sale")

    home = ann.open_tab("/boxes")
    expect home.texts(css("summary")) == ["Shipped Tue, Mar 2 ann's fern, Moss $11.50 Owes $11.50"]
    home.click(css("summary"))
    expect home.is_visible("AB123")
  })
}

test "a box is as urgent as its most delicate cutting, and stands out from its last day" {
  play(() => {
    (ann, _) = (buyer_with_box("ann", wait_days: 9), buyer_with_box("bo", wait_days: 2))
    ann.send(claiming(listed("Orchid", wait_days: 0)))
    tab = signed_in("admin").open_tab("/shipping")
    expect tab.texts(css(".queue h2, .queue h3 a")) == ["Due today", "ann", "Later", "bo"]
    expect tab.texts(css(".badge.danger")) == ["Today"]
    expect tab.texts(css(".badge.warning")) == ["In 2 days"]
    expect tab.name_of(css(".queued .primary")) == "Ship ann's box"
    tab.click("Ship ann's box")
    expect tab.is_visible("Mark shipped") and not tab.has_text(css("dialog"), "still open")
  })
}
