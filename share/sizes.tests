expect smallest_holding(usual_sizes, 1)?.name == "Small"
expect smallest_holding(usual_sizes, 6)?.name == "Small"
expect smallest_holding(usual_sizes, 7)?.name == "Medium"
expect smallest_holding(usual_sizes, 24)?.name == "Large"
expect smallest_holding(usual_sizes, 25) is none

test "sizes have to grow, and may not get cheaper" {
  small = BoxSize { name: "Small", capacity: 6, postage: 5 }
  expect Sizes.of([small, BoxSize { name: "Tall", capacity: 7, postage: 5 }]) is not none
  expect Sizes.of([small, BoxSize { name: "Same", capacity: 6, postage: 6 }]) is none
  expect Sizes.of([small, BoxSize { name: "Cheap", capacity: 7, postage: 4.99 }]) is none
  expect Sizes.of([]) is none
}
