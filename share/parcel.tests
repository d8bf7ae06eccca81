import ./cutting { WaitDays }
import ./sizes { usual_sizes }

pub fn march(day: Int) -> Date { Date.of(2027, 3, day) else panic("March has no such day") }

// A $4 cutting, whose id is its name.
pub fn item(name: Name, space: Space = 1, wait_days: WaitDays = 7, claimed_on: Int = 1) -> Item {
  details = Details { name, kind: :fern, description: "", price: 4, space, wait_days }
  Item(name, details, march(claimed_on))
}

pub fn parcel_of(items: List<Item>) -> Parcel { pack(usual_sizes, items) else panic("too large") }

expect item("Fern", wait_days: 0).deadline == march(1)
expect "{item("Fern", wait_days: 3, claimed_on: 30).deadline}" == "2027-04-02"
expect "{item("Fern", wait_days: 365).deadline}" == "2028-02-29"

test "a hardy cutting that was claimed early can be due before a delicate one" {
  (moss, fern) = (item("Moss", wait_days: 10), item("Fern", wait_days: 3, claimed_on: 9))
  parcel = parcel_of(each([moss, fern], [fern, moss]))
  expect parcel.deadline() == march(11) and parcel.most_delicate().name == "Moss"
}

test "removing the most delicate cutting moves the deadline out, and the postage down" {
  parcel = parcel_of([item("Moss", space: 6, wait_days: 10), item("Fern", wait_days: 2)])
  expect parcel.deadline() == march(3) and parcel.postage() == 8 and parcel.room_left() == 5
  rest = parcel.minus("Fern") else panic("the moss is left")
  expect rest.deadline() == march(11) and rest.postage() == 5 and rest.room_left() == 0
  expect rest.minus("Moss") is none
}

test "a cutting is removed by its id, and its twin stays where it was" {
  (moss, fern) = (item("Moss"), item("Fern", claimed_on: 2))
  twin = Item { ..fern, cutting_id: "twin" }
  parcel = parcel_of([twin, fern, moss])
  expect parcel.minus("Fern") == parcel_of([twin, moss]) and parcel.minus("Palm") == parcel
}

test "the total has one postage, and the saving compares that with one for each cutting" {
  parcel = parcel_of([item("Moss"), item("Fern", space: 2), item("Vine", space: 7)])
  expect parcel.total() == 20 and parcel.postage_saved() == 10
  expect parcel.next_size()?.name == "Large"
}

test "a saving is never negative" {
  steep: Sizes = [
    BoxSize { name: "Tin", capacity: 1, postage: 1 },
    BoxSize { name: "Crate", capacity: 9, postage: 50 },
  ]
  expect pack(steep, [item("Moss"), item("Fern")])?.postage_saved() == 0
}

test "the largest size can be filled, but no more" {
  parcel = parcel_of([item("Palm", space: 20)])
  expect parcel.plus(item("Fern", space: 4))?.room_left() == 0 and parcel.next_size() is none
  expect parcel.plus(item("Fern", space: 5)) is none
}

test "a parcel takes all of another's items after its own, if its own largest size holds them" {
  (palm, fern, moss) = (item("Palm", space: 20), item("Fern", space: 3), item("Moss"))
  crated = pack([BoxSize { name: "Crate", capacity: 99, postage: 1 }], [fern, moss]) else never
  expect parcel_of([palm]).plus_all(crated) == parcel_of([palm, fern, moss])
  expect parcel_of([palm, item("Vine")]).plus_all(crated) is none
}
