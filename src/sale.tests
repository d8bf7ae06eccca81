import test_tabs { open_tab }
import server/scenarios { anonymous, wait }
import ./fixtures {
  as_stocked, buyer, change_settings, claiming, join_by_form, joined, listed, names_on_sale,
  open_box_of, set_price, signed_in,
}
import ./main { play }
import ./stock

with scenarios

test "a visitor sees the sale, joins, and is brought back to it" with test_tabs {
  play(() => {
    tab = open_tab("/")
    expect tab.is_visible("Nothing is on sale right now")
    tab.click("Sign in")
    join_by_form(tab, "ann")
    expect tab.address() == "/" and tab.is_visible("Your account")
  })
}

test "claims on several days gather in one box, and each counts its days from its own claim" {
  play(() => {
    ann = buyer("ann")
    (moss, fern) = (listed("Moss", space: 6, wait_days: 10), listed("Fern", wait_days: 3))
    ann.send(claiming(moss, postage_shown: 5))
    expect open_box_of(ann) == "Moss: Small 5.00 by 2027-03-11"
    wait(48h)
    ann.send(claiming(fern, postage_shown: 3))
    expect open_box_of(ann) == "Moss, Fern: Medium 8.00 by 2027-03-06"
    expect names_on_sale().is_empty()
  })
}

test "a claim counts from the day that it is in the shop" {
  play(() => {
    change_settings(it => it.time_zone = "Pacific/Honolulu")  // where it's still February 28
    ann = buyer("ann")
    ann.send(claiming(listed("Fern", wait_days: 0)))
    expect open_box_of(ann) == "Fern: Small 5.00 by 2027-02-28"
  })
}

test "a cutting that's claimed or withdrawn can't be had, and the buyer is told why" {
  play(() => {
    (ann, bo, fern, moss) = (buyer("ann"), buyer("bo"), listed("Fern"), listed("Moss"))
    ann.send(claiming(fern))
    expect bo.send(claiming(fern)) fails e and e.message == "Someone else has just claimed Fern."
    expect ann.send(claiming(fern)) fails e and e.message == "You've already claimed Fern."
    signed_in("admin").send(Server.stock.set_on_sale(as_stocked(moss), false))
    expect bo.send(claiming(moss)) fails e and e.message == "That cutting is no longer on sale."
    expect open_box_of(bo) == "no box"
  })
}

test "a claim takes an account and an address" {
  play(() => {
    fern = listed("Fern")
    expect anonymous().send(claiming(fern)) fails e and e.kind is :signed_out
    expect joined("ann").send(claiming(fern)) fails e and e.code == "no_address"
    expect names_on_sale() == ["Fern"]
  })
}

test "a full box takes no more" {
  play(() => {
    ann = buyer("ann")
    ann.send(claiming(listed("Palm", space: 24)))
    expect ann.send(claiming(listed("Moss"))) fails e and e.message.starts_with("Moss won't fit")
  })
}

test "nobody pays a price or a postage that they weren't shown" {
  play(() => {
    (ann, fern, moss) = (buyer("ann"), listed("Fern"), listed("Moss"))
    set_price(fern, 40)
    expect ann.send(claiming(fern)) fails e and e.message == changed_listing
    expect ann.send(claiming(moss, postage_shown: 4.99)) fails e and e.message.contains("gone up")
    expect open_box_of(ann) == "no box"
  })
}

test "nobody pays in a currency that they weren't shown" {
  play(() => {
    (ann, fern) = (buyer("ann"), listed("Fern"))
    change_settings(it => it.currency = :gbp)
    expect ann.send(claiming(fern)) fails e and e.message == changed_listing
    ann.send(claiming(ann.send(Server.sale.listings())[0]))
    expect open_box_of(ann) == "Fern: Small 5.00 by 2027-03-08"
  })
}

test "new postage applies to new boxes, and not to open ones" {
  play(() => {
    (ann, bo) = (buyer("ann"), buyer("bo"))
    ann.send(claiming(listed("Moss", space: 6)))
    change_settings(it => it.sizes[1].postage = 11)
    ann.send(claiming(listed("Fern")))
    bo.send(claiming(listed("Palm", space: 7)))
    expect open_box_of(ann) == "Moss, Fern: Medium 8.00 by 2027-03-08"
    expect open_box_of(bo) == "Palm: Medium 11.00 by 2027-03-08"
    expect change_settings(it => it.currency = :gbp) fails e and e.field == "currency"
  })
}

test "the maker can't edit, withdraw or delete a cutting that's been claimed" {
  play(() => {
    (maker, fern) = (signed_in("admin"), listed("Fern"))
    buyer("ann").send(claiming(fern))
    reason = "Fern has been claimed, so it can't be changed."
    expect set_price(fern, 40) fails e and e.message == reason
    expect maker.send(Server.stock.set_on_sale(as_stocked(fern), each(true, false))) fails e
      and e.message == reason
    expect maker.send(Server.stock.delete(as_stocked(fern))) fails e and e.message == reason
  })
}
