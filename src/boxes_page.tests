// A buyer's boxes, as they see them.
import test_tabs { css, wait }
import server/scenarios
import ./fixtures {
  buyer, change_settings, claiming, listed, marking_shipped, open_box_of, signed_in,
  start_packing_for,
}
import ./main { play }
import ./shipping

with scenarios, test_tabs

test "a box lists its cuttings by deadline, and only today's can be put back" {
  play(() => {
    change_settings(it => it.payment_note = "Pay in acorns.")
    ann = buyer("ann")
    ann.send(claiming(listed("Moss", price: 4.5, space: 5, wait_days: 9)))
    wait(48h)
    ann.send(claiming(listed("Fern", price: 7, space: 2, wait_days: 1)))
    tab = ann.open_tab("/")
    tab.click("My boxes")
    expect tab.texts(css(".contents-list li")) == [
      "Fern 2 spaces, claimed Wed, Mar 3 Ship by Thu, Mar 4 $7.00 Put back",
      "Moss 5 spaces, claimed Mon, Mar 1 Ship by Wed, Mar 10 $4.50",
    ]
    expect tab.attribute(css(".shortest .track span"), "style") == "width: 25%;"

    // The fern has the same shade in the list as its two cells have in the drawing.
    expect tab.count(css(".contents-list li:first-child .shade-1")) == 1
    expect tab.count(css(".carton .shade-1[data-tip=Fern]")) == 2
    expect tab.texts(css(".deadline p")) == ["Thu, Mar 4 Tomorrow"]
    expect tab.texts(css(".total")) == ["Total $19.50"]
    expect tab.texts(css("address")) == ["ann 1 ann Street"] and tab.is_visible("Pay in acorns.")

    tab.click("Put back Fern")
    expect tab.texts(css(".deadline p")) == ["Wed, Mar 10 In 7 days"]
    expect tab.texts(css(".total")) == ["Total $9.50"]
  })
}

test "a box suggests just the listings that fit without a larger size" {
  play(() => {
    ann = buyer("ann")
    ann.send(claiming(listed("Moss", space: 3)))
    for space in 2..=4 { _ = listed("Takes {space}", space: space) }
    tab = ann.open_tab("/boxes")
    expect tab.is_visible("Your Small box has 3 spaces left. Medium holds 12, for $3.00 more.")
    expect tab.texts(css(".still-fits h3")) == ["Takes 3", "Takes 2"]
    tab.click("Add Takes 3 to my box")
    expect tab.is_visible("Your Small box is full. Medium holds 12, for $3.00 more.")
    expect tab.is_visible("Nothing on sale fits without a larger box.")
  })
}

test "a buyer closes their box, and reopens it" {
  play(() => {
    ann = buyer("ann")
    tab = ann.open_tab("/boxes")
    expect tab.is_visible("You have no open box")
    ann.send(claiming(listed("Moss")))
    tab.reload()
    tab.click("I'm done, close my box")
    expect tab.is_visible("Closed and ready to ship") and open_box_of(ann) == "no box"
    expect not tab.is_visible("Put back Moss")
    tab.click("Reopen")
    expect tab.is_visible("Your open box") and tab.is_visible("Put back Moss")
    expect tab.has_text(css(".box header"), "Keep adding until it's packed.")
  })
}

test "a buyer sees that their box is being packed, and a claim starts another at the postage shown" {
  play(() => {
    (ann, maker, _) = (buyer("ann"), signed_in("admin"), listed("Moss"))
    ann.send(claiming(listed("Fern")))
    id = start_packing_for(ann)
    tab = ann.open_tab("/boxes")
    expect tab.texts(css(".box h2")) == ["Being packed"] and tab.count(css(".box button")) == 0
    expect not tab.is_visible("Change address")

    tab.click("Go to the sale")
    expect tab.is_visible("New Small box, $5.00 postage")
    tab.click("Add Moss to my box")
    tab.click("My boxes")
    boxes = css(".box h2, .box .what strong, .box .total")
    expect tab.texts(boxes)
      == ["Your open box", "Moss", "Total $9.00", "Being packed", "Fern", "Total $9.00"]

    maker.send(marking_shipped(maker.send(Server.shipping.one(id)).box))
    wait(3s)
    expect tab.texts(css("summary")) == ["Shipped Mon, Mar 1 Fern $9.00 Owes $9.00"]
    expect open_box_of(ann) == "Moss: Small 5.00 by 2027-03-08"
  })
}

test "a buyer who moves is told that a box that's being packed still goes to the old address" {
  play(() => {
    ann = buyer("ann")
    ann.send(claiming(listed("Fern")))
    id = start_packing_for(ann)
    ann.send(claiming(listed("Moss")))
    tab = ann.open_tab("/account")
    expect tab.has_text(css(".alert"), "a new address won't apply to it")
    tab.type("Address", "2 New Road")
    tab.click("Save address")
    expect tab.texts(css(".alert")) == [
      "Your box with Fern is being packed, so it still goes to ann, 1 ann Street. To send it elsewhere, ask the shop.",
    ]
    tab.click("My boxes")
    expect tab.texts(css("address")) == ["ann 2 New Road", "ann 1 ann Street"]

    signed_in("admin").send(Server.shipping.stop_packing(id))
    tab.visit("/account")
    expect tab.count(css(".alert")) == 0
  })
}

test "signing out hides a buyer's box in every tab" {
  play(() => {
    ann = buyer("ann")
    ann.send(claiming(listed("Moss")))
    tab = ann.open_tab("/boxes")
    expect tab.is_visible("Your open box")
    ann.open_tab("/account").click("Sign out")
    expect tab.is_visible("Sign in") and not tab.is_visible("Your open box")
  })
}
