// The sale, as a visitor and a buyer see it.
import test_tabs { BrowserTab, css, in_row, open_tab, wait }
import server/scenarios
import ./addresses
import ./fixtures {
  as_stocked, buyer, change_settings, claiming, joined, listed, open_box_of, set_price, signed_in,
}
import ./main { play }
import ./sale { Listing }
import ./stock

with scenarios, test_tabs

fn names(tab: BrowserTab) -> List<Text> { tab.texts(css(".listing h3")) }

test "a listing shows its price, its space and how long it can wait" {
  play(() => {
    _ = listed("Moss", price: 3.5, space: 1, wait_days: 14)
    _ = listed("Orchid", price: 1200, space: 4, wait_days: 0)
    expect open_tab("/").texts(css(".listing .about"))
      == ["Orchid $1,200.00 4 spaces Ships the same day", "Moss $3.50 1 space Can wait 14 days"]
  })
}

test "a visitor searches, filters and sorts the sale" {
  play(() => {
    _ = listed("Cushion moss", kind: :moss, price: 3, space: 2, wait_days: 9)
    _ = listed("Moss fern", price: 12, space: 1, wait_days: 4)
    _ = listed("Pothos", kind: :vine, price: 5, space: 3, wait_days: 21)
    tab = open_tab("/")
    expect names(tab) == ["Pothos", "Moss fern", "Cushion moss"]
    tab.type("Order", "Cheapest first")
    expect names(tab) == ["Cushion moss", "Pothos", "Moss fern"]
    tab.type("Order", "Smallest first")
    expect names(tab) == ["Moss fern", "Cushion moss", "Pothos"]
    tab.type("Order", "Longest wait first")
    expect names(tab) == ["Pothos", "Cushion moss", "Moss fern"]
    tab.type("Search", "MOSS")
    expect names(tab) == ["Cushion moss", "Moss fern"]
    tab.type("Kind", "Fern")
    expect names(tab) == ["Moss fern"]
    tab.type("Kind", "Vine")
    expect tab.is_visible("No cutting matches that.")
  })
}

fn offer_for(tab: BrowserTab, name: Str) -> List<Text> { tab.texts(in_row(name, css(".effect"))) }

test "a first claim asks for an address, and then opens a box" {
  play(() => {
    _ = listed("Palm", price: 9, space: 7, wait_days: 4)
    ann = joined("ann")
    tab = ann.open_tab("/")
    expect tab.texts(css(".how-it-works dl > div"))
      == ["Small 6 spaces $5.00", "Medium 12 spaces $8.00", "Large 24 spaces $12.00"]
    expect offer_for(tab, "Palm") == ["New Medium box, $8.00 postage", "Ships by Fri, Mar 5"]
    tab.click("Add Palm to my box")
    tab.type("Name on the parcel", "Ann Ames")
    tab.type("Address", "1 Fern Way")
    tab.click("Save and claim")
    expect tab.is_visible("Palm is in your box.")
    expect open_box_of(ann) == "Palm: Medium 8.00 by 2027-03-05"
  })
}

test "a buyer who leaves the question, and gives their address elsewhere, isn't asked again" {
  play(() => {
    (_, ann) = (listed("Fern"), joined("ann"))
    tab = ann.open_tab("/account")
    tab.click("Sale")
    tab.click("Add Fern to my box")
    tab.back()
    tab.type("Name on the parcel", "Ann Ames")
    tab.type("Address", "1 Fern Way")
    tab.click("Save address")
    tab.click("Sale")
    expect not tab.is_visible("Where should your box go?") and open_box_of(ann) == "no box"
    tab.click("Add Fern to my box")
    expect open_box_of(ann) == "Fern: Small 5.00 by 2027-03-08"
  })
}

type Meanwhile = nothing | claimed | withdrawn | new_price | new_postage | new_currency

// Returns what a buyer who then claims the cutting, as they first saw it, should be told.
fn Meanwhile.happen_to(self, fern: Listing) -> Text {
  maker = signed_in("admin")
  match self {
    :nothing => {}
    :claimed => buyer("bo").send(claiming(fern))
    :withdrawn => maker.send(Server.stock.set_on_sale(as_stocked(fern), false))
    :new_price => set_price(fern, 9)
    :new_postage => change_settings(it => it.sizes[0].postage = 7)
    :new_currency => change_settings(it => it.currency = :gbp)
  }

  match self {
    :nothing => "Fern is in your box."
    :claimed => "Someone else has just claimed Fern."
    :withdrawn => "That cutting is no longer on sale."
    :new_price | :new_currency => "changed"
    :new_postage => "The postage for Fern has gone up"
  }
}

test "however a first claim ends, the buyer is told, and their address is saved" {
  set_time_limit(2m)
  meanwhile = each(Meanwhile.all)
  play(() => {
    (fern, ann) = (listed("Fern"), joined("ann"))
    tab = ann.open_tab("/")
    tab.click("Add Fern to my box")
    tab.type("Name on the parcel", "Ann Ames")
    tab.type("Address", "1 Fern Way")
    outcome = meanwhile.happen_to(fern)
    wait(3s)
    tab.click("Save and claim")
    expect tab.has_text(css("body"), outcome)
    expect (open_box_of(ann) == "no box") == (meanwhile is not :nothing)
    expect ann.send(Server.addresses.mine())?.lines == "1 Fern Way"
    expect not tab.has_text(css("body"), "may not have been saved")
  })
}

test "each listing says what it would do to the box's size and its last shipping day" {
  play(() => {
    ann = buyer("ann")
    ann.send(claiming(listed("Moss", space: 4, wait_days: 5)))
    _ = listed("Snug", space: 2, wait_days: 5)
    _ = listed("Frail", space: 1, wait_days: 4)
    _ = listed("Bulky", space: 3, wait_days: 9)
    _ = listed("Tall", space: 20, wait_days: 1)
    _ = listed("Huge", space: 21)
    tab = ann.open_tab("/")
    expect offer_for(tab, "Snug") == ["Fits, with no extra postage"]
    expect offer_for(tab, "Frail") == ["Fits, with no extra postage", "Ships sooner, by Fri, Mar 5"]
    expect offer_for(tab, "Bulky") == ["Moves up to Medium, $3.00 more postage"]
    expect offer_for(tab, "Tall")
      == ["Moves up to Large, $7.00 more postage", "Ships sooner, by Tue, Mar 2"]
    expect offer_for(tab, "Huge") == ["Too big for the room that's left"]

    tab.click("Fits my box (2)")
    expect names(tab) == ["Frail", "Snug"]
    tab.click("Add Frail to my box")
    expect tab.is_visible("Fits my box (0)") and names(tab).is_empty()
  })
}

test "the open box's drawing, deadline and total follow each claim" {
  play(() => {
    _ = listed("Moss", price: 4.5, space: 4, wait_days: 9)
    _ = listed("Fern", price: 7, space: 3, wait_days: 2)
    tab = buyer("ann").open_tab("/")
    tab.click("Add Moss to my box")
    expect tab.texts(css(".deadline")) == ["Last shipping day Wed, Mar 10 In 9 days Set by Moss"]
    tab.click("Add Fern to my box")
    expect tab.texts(css(".deadline")) == ["Last shipping day Wed, Mar 3 In 2 days Set by Fern"]
    expect tab.texts(css(".room")) == ["Medium box, 7 of 12 spaces"]
    expect tab.count(css(".cell[data-tip=Moss]")) == 4
      and tab.count(css(".cell[data-tip=Fern]")) == 3
    expect tab.count(css(".cell.free")) == 5
    expect tab.texts(css(".receipt > div"))
      == ["2 cuttings $11.50", "Postage, Medium $8.00", "Total $19.50"]
    expect tab.is_visible("One box saves $2.00 in postage.")
  })
}

test "a page that's left open moves on at the shop's midnight" {
  set_time_limit(2m)
  play(() => {
    change_settings(it => it.time_zone = "Pacific/Auckland")  // where it's 22:00
    ann = buyer("ann")
    ann.send(claiming(listed("Fern", wait_days: 0)))
    tab = ann.open_tab("/")
    expect tab.texts(css(".deadline .badge")) == ["Today"]
    wait(2h + 2m)
    expect tab.texts(css(".deadline .badge")) == ["1 day overdue"]
  })
}
