// The sizes of box that the maker ships in, and the postage for each.
import ./cutting { Space }
import ./money { Price }

pub type SizeName = Text
  where not it.is_blank() and it.char_count() <= 20, "Enter a name of up to 20 characters."

pub data BoxSize { name: SizeName, capacity: Space, postage: Price }

// The smallest comes first.
pub type Sizes = List<BoxSize>
  where not it.is_empty() and are_in_order(it),
    "Each size has to hold more than the one before it, and can't cost less."

fn are_in_order(sizes: [BoxSize]) -> Bool {
  claim result == every later in 0..sizes.size {
    every earlier in 0..later {
      sizes[earlier].capacity < sizes[later].capacity
        and sizes[earlier].postage <= sizes[later].postage
    }
  }

  for i in 1..sizes.size {
    (smaller, larger) = (sizes[i - 1], sizes[i])
    if larger.capacity <= smaller.capacity or larger.postage < smaller.postage { return false }
  }

  true
}

pub fn largest(sizes: Sizes) -> BoxSize {
  claim sizes.has(result) and every size in sizes { size.capacity <= result.capacity }

  sizes[sizes.size - 1]
}

// This is none if not even the largest size has that much room.
pub fn smallest_holding(sizes: Sizes, space: Int) -> BoxSize? {
  claim (result is none) == every size in sizes { size.capacity < space }
  claim if result is some(chosen) {
    sizes.has(chosen)
      and space <= chosen.capacity
      and every size in sizes { size.capacity < space or chosen.capacity <= size.capacity }
  }

  // Nobody pays for one size when a cheaper one would have done.
  claim if result is some(chosen) {
    every size in sizes { size.capacity < space or chosen.postage <= size.postage }
  }

  sizes.first_where(size => space <= size.capacity)
}

pub const usual_sizes: Sizes = [
  BoxSize { name: "Small", capacity: 6, postage: 5 },
  BoxSize { name: "Medium", capacity: 12, postage: 8 },
  BoxSize { name: "Large", capacity: 24, postage: 12 },
]
