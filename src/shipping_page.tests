// The boxes, as the maker sees them.
import test_tabs { css, open_tab, wait }
import server/scenarios
import ./boxes
import ./fixtures {
  buyer_with_box, claiming, listed, marking_shipped, move_to, newest_box, open_box_of, reference_of,
  sign_in_by_form, signed_in, start_packing_for,
}
import ./main { play }

with scenarios, test_tabs

test "the maker starts at the queue, which a buyer isn't offered and can't open" {
  play(() => {
    office = open_tab("/sign-in")
    sign_in_by_form(office, "admin", "a-password")
    expect office.is_visible("No boxes are waiting")
    office.click("Sale")
    expect office.is_visible("List a cutting")

    home = buyer_with_box("ann").open_tab("/shipping")
    expect home.texts(css("nav a")) == ["Sale", "My boxes"] and home.is_visible("Go to the sale")
  })
}

test "the queue counts and groups the boxes by how soon they're due" {
  play(() => {
    for (name, days) in [("ann", 5), ("bo", 1), ("cy", 3), ("di", 2), ("ed", 0)] {
      _ = buyer_with_box(name, wait_days: days)
    }

    flo = buyer_with_box("flo", wait_days: 9)
    flo.send(claiming(listed("Orchid", price: 20, space: 6, wait_days: 4)))
    flo.send(Server.boxes.close(newest_box(flo).id))
    wait(48h)
    tab = signed_in("admin").open_tab("/shipping")
    expect tab.texts(css(".stats > div"))
      == ["Overdue 2", "Due today 1", "Due tomorrow 1", "Later 2", "Value waiting $77.00"]
    expect tab.texts(css(".queue h2, .queue h3 a"))
      == ["Overdue", "ed", "bo", "Due today", "di", "Due tomorrow", "cy", "Later", "flo", "ann"]
    expect tab.texts(css(".queued .when"))[0] == "Mon, Mar 1 2 days overdue Set by ed's fern"
    expect tab.texts(css(".queued .who"))[4]
      == "flo Closed flo@example.com {reference_of("flo")} Entries flo's fern, Orchid Medium box, 7 of 12 spaces · $32.00 Owes $32.00"
  })
}

test "the maker is warned about shipping an open box early, and ships it" {
  play(() => {
    ann = buyer_with_box("ann")
    tab = signed_in("admin").open_tab("/")
    tab.click("To ship")
    tab.click("Ship ann's box")
    expect tab.has_text(css("dialog"), "This box is still open, and could wait until Mon, Mar 8.")
    expect tab.texts(css("dialog address")) == ["ann 1 ann Street"]
    tab.type("Tracking number, if there is one", "AB123")
    tab.click("Mark shipped")
    expect tab.is_visible("No boxes are waiting") and newest_box(ann).tracking == "AB123"

    tab.visit("/shipping/{newest_box(ann).id}")
    expect tab.is_visible("Shipped Mon, Mar 1") and not tab.is_visible("Take out ann's fern")
    tab.type("Tracking number", "AB124")
    tab.click("Save")
    expect newest_box(ann).tracking == "AB124"
  })
}

test "if a cutting is added while the maker is confirming, they have to look again" {
  play(() => {
    ann = buyer_with_box("ann")
    tab = signed_in("admin").open_tab("/shipping")
    tab.click("Ship ann's box")
    ann.send(claiming(listed("Moss")))
    wait(5s)
    tab.click("Mark shipped")
    expect tab.has_text(css("dialog"), "has changed since") and newest_box(ann).stage is :open
    expect tab.texts(css(".packed li")) == ["ann's fern", "Moss"]
    tab.click("Mark shipped")
    expect newest_box(ann).stage is :shipped(_)
  })
}

test "the maker takes cuttings out of a box, until it's gone" {
  play(() => {
    ann = buyer_with_box("ann")
    ann.send(claiming(listed("Orchid", price: 20, space: 6, wait_days: 2)))
    tab = signed_in("admin").open_tab("/shipping")
    tab.click("ann")
    expect tab.texts(css(".total")) == ["Total $32.00"]
    tab.click("Take out Orchid")
    tab.click("Take it out")
    expect tab.texts(css(".total")) == ["Total $9.00"]
    expect tab.texts(css(".deadline strong")) == ["Mon, Mar 8"]
    tab.click("Take out ann's fern")
    tab.click("Take it out")
    expect tab.is_visible("No boxes are waiting") and open_box_of(ann) == "no box"
  })
}

test "shipped boxes are listed for the maker and for their buyer, and so are their cuttings" {
  play(() => {
    (ann, bo, maker) = (buyer_with_box("ann"), buyer_with_box("bo"), signed_in("admin"))
    tab = maker.open_tab("/shipping")
    tab.click("Shipped")
    expect tab.is_visible("Nothing has shipped yet.")
    tab.close()

    maker.send(marking_shipped(newest_box(bo)))
    wait(24h)
    ann.send(claiming(listed("Moss", price: 2.5)))
    maker.send(marking_shipped(newest_box(ann), tracking: "AB123"))
    ann.send(claiming(listed("Vine")))
    office = maker.open_tab("/shipping?tab=shipped")
    expect office.texts(css("tbody tr")) == [
      "ann Mar 2, 2027 ann's fern, Moss AB123 $11.50 Owes $11.50",
      "bo Mar 1, 2027 bo's fern $9.00 Owes $9.00",
    ]
    office.click("Cuttings")
    rows = office.texts(css("tbody tr"))
    expect rows[0] == "Vine $4.00 1 7 days Claimed ann"
      and rows[1] == "Moss $2.50 1 7 days Shipped ann"
    office.click("Vine")
    expect office.is_visible("ann's box") and not office.is_visible("Take off sale")

    home = ann.open_tab("/boxes")
    expect home.texts(css("summary")) == ["Shipped Tue, Mar 2 ann's fern, Moss $11.50 Owes $11.50"]
    home.click(css("summary"))
    expect home.is_visible("AB123")
  })
}

test "a box is as urgent as its most delicate cutting, and stands out from its last day" {
  play(() => {
    (ann, _) = (buyer_with_box("ann", wait_days: 9), buyer_with_box("bo", wait_days: 2))
    ann.send(claiming(listed("Orchid", wait_days: 0)))
    tab = signed_in("admin").open_tab("/shipping")
    expect tab.texts(css(".queue h2, .queue h3 a")) == ["Due today", "ann", "Later", "bo"]
    expect tab.texts(css(".badge.danger")) == ["Today"]
    expect tab.texts(css(".badge.warning")) == ["In 2 days"]
    expect tab.name_of(css(".queued .primary")) == "Ship ann's box"
    tab.click("Ship ann's box")
    expect tab.is_visible("Mark shipped") and not tab.has_text(css("dialog"), "still open")
  })
}

test "a printed slip has the box's address, contents and total, and none of the controls" {
  play(() => {
    (ann, _, maker) = (buyer_with_box("ann"), buyer_with_box("bo"), signed_in("admin"))
    ann.send(claiming(listed("Orchid", price: 20, space: 6, wait_days: 2)))
    (is_packed, is_shipped) = (each(false, true), each(false, true))
    if is_packed { _ = start_packing_for(ann) }
    if is_shipped { maker.send(marking_shipped(newest_box(ann))) }
    _ = move_to(ann, "2 New Road", recipient: "Ann Ames")
    tab = maker.open_tab("/shipping/{newest_box(ann).id}")
    tab.resize(720, 1000)  // about the width of a sheet of paper
    controls: [Str] = if is_shipped {
      ["To ship", "Print slip", "Tracking number", "Save"]
    } else if is_packed {
      ["To ship", "Print slip", "Stop packing ann's box", "Ship ann's box", "Take out Orchid"]
    } else {
      ["To ship", "Start packing ann's box", "Ship ann's box", "Take out Orchid"]
    }

    expect controls.all(control => tab.is_visible(control))
    tab.set_printing(true)
    expect not controls.any(control => tab.is_visible(control))

    expect tab.is_visible("Keep My Box Open") and tab.is_visible("ann's box")
    expect tab.texts(css("address"))
      == [if is_packed or is_shipped { "ann 1 ann Street" } else { "Ann Ames 2 New Road" }]
    expect tab.texts(css(".what strong, .contents-list .price"))
      == ["Orchid", "$20.00", "ann's fern", "$4.00"]
    expect tab.texts(css(".receipt > div"))
      == ["2 cuttings $24.00", "Postage, Medium $8.00", "Total $32.00"]
    expect tab.is_visible("Wed, Mar 3") == not is_shipped
    expect not tab.overflows_horizontally(css("html"))
  })
}
