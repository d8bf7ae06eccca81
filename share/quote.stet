// What claiming a cutting would do to a buyer's box. The page shows this beside each listing, and
// the server makes the claim from the same answer.
import ./money { Money }
import ./parcel { Item, Parcel, pack }
import ./sizes { Sizes }

pub type Fit = starts_box | fits | moves_up

pub data Quote {
  parcel: Parcel,  // as it would be afterward
  fit: Fit,
  extra_postage: Money,
  is_sooner: Bool,  // Whether it would bring an open box's deadline forward.
}

// `open` is what's in the buyer's open box, and `sizes` are those that a new box would get. This is
// none if there's no room for the item, even in the largest size.
pub fn quote(open: Parcel?, sizes: Sizes, item: Item) -> Quote? {
  claim if open is some(current) {
    (result is not none)
      == any size in current.sizes { current.space_used() + item.space <= size.capacity }
  } else {
    (result is not none) == any size in sizes { item.space <= size.capacity }
  }

  claim if result is some(offer) and open is some(current) {
    offer.parcel.items == current.items + [item]
      and offer.parcel.sizes == current.sizes
      and offer.fit == (if item.space <= current.room_left() { Fit.fits } else { :moves_up })
      and offer.extra_postage == offer.parcel.postage() - current.postage()
      and offer.is_sooner == (item.deadline < current.deadline())
  }

  claim if result is some(offer) and open is none {
    offer.parcel.items == [item]
      and offer.parcel.sizes == sizes
      and offer.fit is :starts_box
      and offer.extra_postage == offer.parcel.postage()
      and not offer.is_sooner
  }

  // What's said to fit never costs more to post.
  claim if result is some(offer) and offer.fit is :fits { offer.extra_postage == 0 }

  current = open else {
    parcel = try pack(sizes, [item])
    return Quote { parcel, fit: :starts_box, extra_postage: parcel.postage(), is_sooner: false }
  }

  parcel = try current.plus(item)
  Quote {
    parcel,
    fit: if parcel.size() == current.size() { :fits } else { :moves_up },
    extra_postage: parcel.postage() - current.postage(),
    is_sooner: parcel.deadline() < current.deadline(),
  }
}
