// A buyer's boxes, as they see them.
import test_tabs { css, wait }
import server/scenarios
import ./addresses { buyer }
import ./main { play }
import ./sale { claiming, open_box_of }
import ./shop { change_settings }
import ./stock { listed }

with scenarios, test_tabs

test "a box lists its cuttings by deadline, and only today's can be put back" {
  play(() => {
    change_settings(it => it.payment_note = "Pay in acorns.")
    ann = buyer("ann")
    ann.send(claiming(listed("Moss", price: 4.5, space: 5, wait_days: 9)))
    wait(48h)
    ann.send(claiming(listed("Fern", price: 7, space: 2, wait_days: 1)))
    tab = ann.open_tab("/")
    tab.click("My boxes")
    expect tab.texts(css(".contents-list li")) == [
      "Fern 2 spaces, claimed Wed, Mar 3 Ship by Thu, Mar 4 $7.00 Put back",
      "Moss 5 spaces, claimed Mon, Mar 1 Ship by Wed, Mar 10 $4.50",
    ]
    expect tab.attribute(css(".shortest .track span"), "style") == "width: 25%;"

    // The fern has the same shade in the list as its two cells have in the drawing.
    expect tab.count(css(".contents-list li:first-child .shade-1")) == 1
    expect tab.count(css(".carton .shade-1[data-tip=Fern]")) == 2
    expect tab.texts(css(".deadline p")) == ["Thu, Mar 4 Tomorrow"]
    expect tab.texts(css(".total")) == ["Total $19.50"]
    expect tab.texts(css("address")) == ["ann 1 ann Street"] and tab.is_visible("Pay in acorns.")

    tab.click("Put back Fern")
    expect tab.texts(css(".deadline p")) == ["Wed, Mar 10 In 7 days"]
    expect tab.texts(css(".total")) == ["Total $9.50"]
  })
}

test "a box suggests just the listings that fit without a larger size" {
  play(() => {
    ann = buyer("ann")
    ann.send(claiming(listed("Moss", space: 3)))
    for space in 2..=4 { _ = listed("Takes {space}", space: space) }
    tab = ann.open_tab("/boxes")
    expect tab.is_visible("Your Small box has 3 spaces left. Medium holds 12, for $3.00 more.")
    expect tab.texts(css(".still-fits h3")) == ["Takes 3", "Takes 2"]
    tab.click("Add Takes 3 to my box")
    expect tab.is_visible("Your Small box is full. Medium holds 12, for $3.00 more.")
    expect tab.is_visible("Nothing on sale fits without a larger box.")
  })
}

test "a buyer closes their box, and reopens it" {
  play(() => {
    ann = buyer("ann")
    tab = ann.open_tab("/boxes")
    expect tab.is_visible("You have no open box")
    ann.send(claiming(listed("Moss")))
    tab.reload()
    tab.click("I'm done, close my box")
    expect tab.is_visible("Closed and ready to ship") and open_box_of(ann) == "no box"
    expect not tab.is_visible("Put back Moss")
    tab.click("Reopen")
    expect tab.is_visible("Your open box") and tab.is_visible("Put back Moss")
  })
}

test "signing out hides a buyer's box in every tab" {
  play(() => {
    ann = buyer("ann")
    ann.send(claiming(listed("Moss")))
    tab = ann.open_tab("/boxes")
    expect tab.is_visible("Your open box")
    ann.open_tab("/account").click("Sign out")
    expect tab.is_visible("Sign in") and not tab.is_visible("Your open box")
  })
}
