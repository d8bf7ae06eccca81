// What a screen's listings have cost since it first showed them. A buyer may not notice a change,
// so each one has to stop a press, and is remembered until it has.
import ../../share/money { Money }
import ../../share/parcel { Item, Parcel, pack }
import ../../share/quote { Quote, quote }
import ../../src/sale { Listing }
import ../../src/shop { Shop }

// `open` is what's in the buyer's open box.
pub fn quote_for(listing: Listing, open: Parcel?, shop: Shop) -> Quote? {
  quote(open, shop.sizes, Item(listing.id, listing.details, shop.today))
}

// What's too big for the open box is offered for a new one.
fn postage_for(listing: Listing, open: Parcel?, shop: Shop) -> Money? {
  quote_for(listing, open, shop)?.extra_postage else quote_for(listing, none, shop)?.extra_postage
}

pub data Cost {
  listing: Listing,
  seen_before: Listing? = none,  // as it was before its price or its space last changed
  postage: Money,
  agreed_postage: Money,  // the most that a press may add
  rises: List<Int> = [],  // The looks in which the postage went above that.
}

pub fn Cost.has_risen(self) -> Bool { @postage > @agreed_postage }

// Whatever is found in one look at the sale counts as one rise, however many listings it touches.
pub data Costs { by_id: Map<Text, Cost> = Map(), look: Int = 0 }

// Brings up to date every listing that has been shown, even if it's out of sight now.
pub fn Costs.follow(edit self, listings: [Listing], open: Parcel?, shop: Shop) {
  @look += 1
  for listing in listings { @by_id.get(listing.id)?.follow_listing(listing) }

  for _, edit cost in @by_id {
    postage = postage_for(cost.listing, open, shop) else continue
    if postage > cost.postage { cost.rises.push(@look) }
    cost.postage = postage
    cost.agree_to(cost.agreed_postage)
  }
}

fn Cost.follow_listing(edit self, listing: Listing) {
  if terms(listing) != terms(@listing) { @seen_before = copy @listing }
  @listing = copy listing
}

fn terms(it: Listing) -> (Money, Text, Int) {
  (it.details.price, it.currency.code, it.details.space)
}

fn Cost.agree_to(edit self, postage: Money) {
  @agreed_postage = min(postage, @postage)
  if not @has_risen() { @rises.clear() }
}

pub fn Costs.show(edit self, listings: [Listing], open: Parcel?, shop: Shop) {
  for listing in listings {
    if not @by_id.has(listing.id) and postage_for(listing, open, shop) is some(postage) {
      @by_id.set(listing.id, Cost { listing, postage, agreed_postage: postage })
    }
  }
}

// A stop for a listing's price or its space covers just that listing.
pub fn Costs.cover_change(edit self, id: Str) {
  edit cost = @by_id.get(id) else return
  cost.seen_before = none
}

// A stop for one listing's postage covers the same rises in all the others.
pub fn Costs.cover_rises(edit self, id: Str) {
  covered = copy @by_id.get(id)?.rises else return
  for _, edit cost in @by_id {
    cost.rises.retain(look => not covered.has(look))
    if cost.rises.is_empty() { cost.agree_to(cost.postage) }
  }
}

// The buyer's claim of `id` has been accepted, and the page had said that their box would then be
// `expected`. This covers the rises that just that claim explains.
pub fn Costs.cover_claim(edit self, id: Str, expected: Parcel?, open: Parcel?, shop: Shop) {
  if open is some(box) and box.items.find_where(it => it.cutting_id == id) is some(at) {
    (before, after) = (pack(box.sizes, box.items[..at]), pack(box.sizes, box.items[..at + 1]))
    for _, edit cost in @by_id {
      was = postage_for(cost.listing, before, shop) else continue
      postage = postage_for(cost.listing, after, shop) else continue
      if was <= cost.agreed_postage { cost.agree_to(max(cost.agreed_postage, postage)) }
    }
  } else {
    // That box is no longer open, and they may be counting on its room.
    for _, edit cost in @by_id {
      postage = postage_for(cost.listing, expected, shop) else continue
      if postage < cost.agreed_postage {
        cost.agreed_postage = postage
        cost.rises.push(@look)
      }
    }
  }
}
