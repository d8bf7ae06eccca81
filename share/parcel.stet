// What's in a box, and all that follows from it. The deadline and the postage are never saved, but
// worked out here, for the server and the page alike, so they can't fall behind the contents.
import time { Date }
import ./cutting { Details, Kind, Name, Space }
import ./money { Money, Price }
import ./sizes { BoxSize, Sizes, largest, smallest_holding }

// A cutting on the terms that it was claimed on.
pub data Item {
  key cutting_id: Text,
  name: Name,
  kind: Kind,
  price: Price,
  space: Space,
  claimed_on: Date,
  deadline: Date,
}

pub fn Item.new(cutting_id: Str, details: Details, today: Date) -> Item {
  claim result.cutting_id == cutting_id and result.claimed_on == today
  claim result.name == details.name and result.kind == details.kind
  claim result.price == details.price and result.space == details.space
  claim today.plus_days(details.wait_days) == result.deadline

  Details { name, kind, price, space, wait_days, .. } = details
  deadline = today.plus_days(wait_days) else panic("the clock is set to the year 9999")
  Item { cutting_id, name, kind, price, space, claimed_on: today, deadline }
}

// A parcel keeps the sizes that it began with, so that its postage only changes with its contents.
pub data Parcel { sizes: Sizes, items: List<Item> }
  where not @items.is_empty() and space_of(@items) <= largest(@sizes).capacity

fn space_of(items: [Item]) -> Int { items.sum(item => item.space) }

// This is none if there are no items, or if they don't fit in the largest size.
pub fn pack(sizes: Sizes, items: List<Item>) -> Parcel? {
  claim (result is not none)
    == (not items.is_empty() and any size in sizes { space_of(items) <= size.capacity })
  claim if result is some(parcel) { parcel.sizes == sizes and parcel.items == items }

  if items.is_empty() or space_of(items) > largest(sizes).capacity { return none }
  Parcel { sizes, items }
}

// ## The deadline

// The item that has to ship first. Of several with the same deadline, it's the first that was
// added.
pub fn Parcel.most_delicate(self) -> Item {
  claim @items.has(result) and every item in @items { result.deadline <= item.deadline }

  @items.min_by(item => item.deadline) else panic("a parcel is never empty")
}

pub fn Parcel.deadline(self) -> Date {
  claim any item in @items { item.deadline == result }
  claim every item in @items { result <= item.deadline }

  @most_delicate().deadline
}

// ## The size and the cost

pub fn Parcel.space_used(self) -> Int {
  // The claims about size and postage call this, so only this one would notice a mistake in it.
  claim result == @items.sum(item => item.space)

  space_of(@items)
}

pub fn Parcel.size(self) -> BoxSize {
  claim @sizes.has(result) and @space_used() <= result.capacity
  claim every size in @sizes {
    size.capacity < @space_used() or result.capacity <= size.capacity
  }

  smallest_holding(@sizes, @space_used()) else panic("a parcel fits in its largest size")
}

pub fn Parcel.postage(self) -> Money {
  claim any size in @sizes {
    size.postage == result and @space_used() <= size.capacity and every other in @sizes {
      other.capacity < @space_used() or size.capacity <= other.capacity
    }
  }

  // No size that would hold everything is cheaper.
  claim every size in @sizes { size.capacity < @space_used() or result <= size.postage }

  @size().postage
}

// How much more would fit without moving to a larger size.
pub fn Parcel.room_left(self) -> Int {
  claim result >= 0 and @space_used() + result == @size().capacity

  @size().capacity - @space_used()
}

pub fn Parcel.next_size(self) -> BoxSize? { smallest_holding(@sizes, @size().capacity + 1) }

pub fn Parcel.total(self) -> Money {
  claim result - @postage() == @items.sum(item => item.price)

  @items.sum(item => item.price) + @postage()
}

// How much more it would cost to post each item by itself. This is 0 if that would be cheaper, as
// it can be when a larger size costs a lot more.
pub fn Parcel.postage_saved(self) -> Money {
  separately = @items.sum(item => @postage_alone(item))
  max(separately - @postage(), 0)
}

fn Parcel.postage_alone(self, item: Item) -> Money {
  smallest_holding(@sizes, item.space)?.postage else panic("an item fits where all of them do")
}

// ## Adding and removing

pub fn Parcel.holds(self, cutting_id: Str) -> Bool {
  claim result == any item in @items { item.cutting_id == cutting_id }

  @items.any(item => item.cutting_id == cutting_id)
}

// This is none if the item doesn't fit, even in the largest size.
pub fn Parcel.plus(self, item: Item) -> Parcel? { pack(@sizes, @items + [item]) }

// The other's items go after these, and its sizes play no part. This is none if they don't all fit.
pub fn Parcel.plus_all(self, other: Parcel) -> Parcel? {
  claim (result is not none)
    == any size in @sizes { @space_used() + other.space_used() <= size.capacity }
  claim if result is some(both) { both.sizes == @sizes and both.items == @items + other.items }

  pack(@sizes, @items + other.items)
}

// This is none if nothing would be left.
pub fn Parcel.minus(self, cutting_id: Str) -> Parcel? {
  claim (result is none) == every item in @items { item.cutting_id == cutting_id }

  // Just that cutting goes. The others keep their terms and their order.
  claim if result is some(rest) {
    rest.sizes == @sizes and rest.items == @items.filter(item => item.cutting_id != cutting_id)
  }

  // This follows from that. It's a step toward proving that `shipping.take_out` keeps `is_valid`.
  claim if result is some(rest) and @items.all_distinct(item => item.cutting_id) {
    rest.items.all_distinct(item => item.cutting_id)
  }

  pack(@sizes, @items.filter(item => item.cutting_id != cutting_id))
}

// Adding a cutting never keeps the others waiting longer.
pub proof fn adding_never_delays(parcel: Parcel, item: Item) {
  claim if parcel.plus(item) is some(fuller) { fuller.deadline() <= parcel.deadline() }
}

// Removing a cutting never raises the postage or the total, or brings the deadline forward.
pub proof fn removing_never_costs_more(parcel: Parcel, cutting_id: Text) {
  claim if parcel.minus(cutting_id) is some(rest) {
    rest.postage() <= parcel.postage()
      and rest.total() <= parcel.total()
      and rest.deadline() >= parcel.deadline()
  }
}
