import ./parcel { item, parcel_of }
import ./sizes { BoxSize, usual_sizes }

fn terms(open: Parcel?, next: Item, sizes: Sizes = usual_sizes) -> Text {
  offer = quote(open, sizes, next) else return "no room"
  "{offer.fit.name} {offer.extra_postage}{if offer.is_sooner { " sooner" } else { "" }}"
}

test "a first cutting pays for the smallest box that holds it" {
  expect terms(none, item("Moss")) == "starts_box 5.00"
  expect terms(none, item("Palm", space: 13)) == "starts_box 12.00"
  expect terms(none, item("Tree", space: 25)) == "no room"
}

test "a later cutting pays only for a move to a larger size" {
  open = parcel_of([item("Moss", space: 4)])
  expect terms(open, item("Fern", space: 2)) == "fits 0.00"
  expect terms(open, item("Fern", space: 3)) == "moves_up 3.00"
  expect terms(open, item("Palm", space: 20)) == "moves_up 7.00"
  expect terms(open, item("Palm", space: 21)) == "no room"
}

test "a cutting that's due on the box's own last day doesn't bring it forward" {
  open = parcel_of([item("Moss", wait_days: 7)])
  expect terms(open, item("Fern", wait_days: 4, claimed_on: 4)) == "fits 0.00"
  expect terms(open, item("Fern", wait_days: 3, claimed_on: 4)) == "fits 0.00 sooner"
}

test "an open box goes by its own sizes, and not by today's" {
  dearer: Sizes = [BoxSize { name: "Only", capacity: 3, postage: 40 }]
  expect terms(parcel_of([item("Moss", space: 6)]), item("Fern"), sizes: dearer) == "moves_up 3.00"
}
