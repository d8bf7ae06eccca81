// What a screen's listings have cost since it first showed them. A buyer may not notice a change,
// so each one is remembered until it's covered: by stopping a press, or by following from their own
// claim. share/stops.stet says how a press is stopped.
import ../../share/money { Money }
import ../../share/parcel { Item, Parcel, pack }
import ../../share/quote { Quote, quote }
import ../../src/sale { Listing }
import ../../src/shop { Shop }

// `open` is what's in the buyer's open box.
pub fn quote_for(listing: Listing, open: Parcel?, shop: Shop) -> Quote? {
  quote(open, shop.sizes, Item(listing.id, listing.details, shop.today))
}

// What's too big for the open box is offered for a new one.
fn postage_for(listing: Listing, open: Parcel?, shop: Shop) -> Money? {
  quote_for(listing, open, shop)?.extra_postage else quote_for(listing, none, shop)?.extra_postage
}

// ## One listing

// One event, such as a box's being packed, can raise the postage of many listings. That's a single
// rise, so it goes by the number of the refresh that brought it.
type RiseId = Int

pub data Cost {
  listing: Listing,
  seen_before: Listing? = none,  // as it was before its terms last changed, until that's covered
  postage: Money,  // what claiming it would add now
  agreed_postage: Money,  // the most that a press may add, which is never more than that
  uncovered_rises: List<RiseId> = [],  // what has put the postage above what's agreed
}

pub fn Cost.has_risen(self) -> Bool { @postage > @agreed_postage }

fn Cost.follow_listing(edit self, listing: Listing) {
  if terms(listing) != terms(@listing) { @seen_before = copy @listing }
  @listing = copy listing
}

fn terms(it: Listing) -> (Money, Text, Int) {
  (it.details.price, it.currency.code, it.details.space)
}

// A fall is agreed to at once, so undoing it counts as a rise.
fn Cost.follow_postage(edit self, postage: Money, rise: RiseId) {
  if postage > @postage { @uncovered_rises.push(rise) }
  @postage = postage
  if not @has_risen() { @agree_in_full() }
}

fn Cost.agree_in_full(edit self) {
  @agreed_postage = @postage
  @uncovered_rises.clear()
}

fn Cost.agree_up_to(edit self, postage: Money) {
  @agreed_postage = max(@agreed_postage, postage)
  if not @has_risen() { @agree_in_full() }
}

// ## A screen's listings

pub data Costs { by_id: Map<Text, Cost> = Map(), refreshes: Int = 0 }

// Brings up to date every listing that has been shown, even if it's out of sight now.
pub fn Costs.refresh(edit self, listings: [Listing], open: Parcel?, shop: Shop) {
  @refreshes += 1
  for listing in listings { @by_id.get(listing.id)?.follow_listing(listing) }

  for _, edit cost in @by_id {
    postage = postage_for(cost.listing, open, shop) else continue
    cost.follow_postage(postage, @refreshes)
  }
}

// The buyer agrees to whatever a listing costs when it's first drawn.
pub fn Costs.add_new(edit self, drawn: [Listing], open: Parcel?, shop: Shop) {
  for listing in drawn {
    if not @by_id.has(listing.id) and postage_for(listing, open, shop) is some(postage) {
      @by_id.set(listing.id, Cost { listing, postage, agreed_postage: postage })
    }
  }
}

// ## What a press covers

// The claim was accepted, or else the buyer was told why it was stopped. `expected` is the box that
// the page had said it would make.
pub type Answer = accepted(expected: Parcel) | changed | postage_rose | changed_and_postage_rose

// `id` is the listing that was pressed, and `open` is the box that came with the answer.
pub fn Costs.follow_answer(edit self, id: Str, answer: Answer, open: Parcel?, shop: Shop) {
  if answer is :changed | :changed_and_postage_rose { @cover_change(id) }
  if answer is :postage_rose | :changed_and_postage_rose { @cover_rises(id) }
  :accepted(expected) = answer else return
  if open is some(box) and box.items.find_where(it => it.cutting_id == id) is some(at) {
    @cover_own_claim(box, at, shop)
  } else {
    @count_lost_room_as_rise(expected, shop)
  }
}

// A stop for a listing's terms covers just that listing.
fn Costs.cover_change(edit self, id: Str) {
  edit cost = @by_id.get(id) else return
  cost.seen_before = none
}

// A stop for one listing's postage covers the same rises in all the others.
fn Costs.cover_rises(edit self, id: Str) {
  covered = copy @by_id.get(id)?.uncovered_rises else return
  for _, edit cost in @by_id {
    cost.uncovered_rises.retain(rise => not covered.has(rise))
    if cost.uncovered_rises.is_empty() { cost.agree_in_full() }
  }
}

// Covers as much postage as adding the box's item at `at` explains. It covers none for a listing
// whose postage had risen before that.
fn Costs.cover_own_claim(edit self, box: Parcel, at: Int, shop: Shop) {
  (before, after) = (pack(box.sizes, box.items[..at]), pack(box.sizes, box.items[..at + 1]))
  for _, edit cost in @by_id {
    was = postage_for(cost.listing, before, shop) else continue
    postage = postage_for(cost.listing, after, shop) else continue
    if was <= cost.agreed_postage { cost.agree_up_to(postage) }
  }
}

// The box that a claim went into was no longer open by the time that the answer came. The screen
// never drew it, but the buyer may be counting on its room.
fn Costs.count_lost_room_as_rise(edit self, expected: Parcel, shop: Shop) {
  lost = some(copy expected)
  for _, edit cost in @by_id {
    postage = postage_for(cost.listing, lost, shop) else continue
    if postage < cost.agreed_postage {
      cost.agreed_postage = postage
      cost.uncovered_rises.push(@refreshes)
    }
  }
}
