// The cuttings that are on sale, and claiming one.
import calls { Seen }
import server/backend { Tx, User }
import ../share/cutting { Details }
import ../share/money { Currency, Money }
import ../share/parcel { Item, Parcel }
import ../share/quote { quote }
import ../share/stops { Stop }
import ./access
import ./state { Cutting, SavedBox, State }
import ./valid { keeps_debts, keeps_packed_boxes }

// `photo` is the version of its photo, if it has one. The currency is here so that a claim is
// refused if it has changed since the buyer saw the price.
pub data Listing { key id: Text, details: Details, currency: Currency, photo: Text? }

fn listing(db: State, id: Str, cutting: Cutting) -> Listing {
  Listing {
    id,
    details: cutting.details,
    currency: db.settings.currency,
    photo: cutting.photo?.version,
  }
}

export query listings(_user: User?, db: State) -> List<Listing> by anyone {
  claim succeeds and every id: Text {
    if db.cuttings.row(id)?.status == :on_sale {
      any it in result { it.id == id }
    }
  }

  claim succeeds and every it in result {
    db.cuttings.row(it.id) is some(cutting)
      and cutting.status is :on_sale
      and it.details == cutting.details
  }

  access.cuttings_on_sale(db).map(((id, cutting)) => listing(db, id, cutting))
}

// What's in the caller's open box, if they have one.
export query my_parcel(user: User?, db: State) -> Parcel? by anyone { open_parcel(db, try user) }

// Puts a cutting in the caller's open box, or in a new one. `postage_shown` is how much the page
// said that this would add to their postage. `seen_before` is the listing as the page showed it
// earlier, if the buyer may still be going by that (see share/stops.stet).
export mutation claim_cutting(
  user: User,
  edit db: State,
  edit tx: Tx,
  seen: Seen<Listing>,
  postage_shown: Money,
  seen_before: Listing? = none,
) {
  spec was = old db
  spec had = open_parcel(was, user)

  // The buyer gets that cutting on the terms that they saw, and keeps what they had.
  claim if succeeds {
    db.cuttings.row(seen.value.id)?.status is some(:claimed(box_id))
      and db.boxes.row(box_id) is some(box)
      and box.buyer_id == user.id
      and db.settings.currency == seen.value.currency
      and box.parcel.items
        == (had?.items else []) + [Item(seen.value.id, seen.value.details, was.today(tx.now))]
      and box.parcel.postage() - (had?.postage() else 0) <= postage_shown
  }

  claim if succeeds and seen_before is some(earlier) { earlier == seen.value }
  claim keeps_packed_boxes(old db, db)
  claim keeps_debts(old db, db)

  // A fair claim is accepted.
  claim if was.cuttings.row(seen.value.id) is some(cutting)
      and cutting.status is :on_sale
      and seen.value == listing(was, seen.value.id, cutting)
      and (seen_before is none or seen_before == seen.value)
      and was.addresses.row(user.id)?.owner == user.id
      and quote(had, was.settings.sizes, Item(seen.value.id, cutting.details, was.today(tx.now)))
        is some(offer)
      and offer.extra_postage <= postage_shown {
    succeeds
  }

  id = seen.value.id
  var cutting = access.cutting_on_sale(db, user, id)
  seen.check_unchanged(listing(db, id, cutting), message: changed_listing)
  if seen_before is some(earlier) and earlier != seen.value {
    fail Stop.changed.refusal(changed_earlier)
  }

  if access.address(db, user, user.id) is none {
    fail calls.invalid("Tell us where to send your box first.").with_code("no_address")
  }

  open = access.open_box(db, user)
  item = Item(id, cutting.details, db.today(tx.now))
  parcel = agreed_parcel(db, user, open?.1.parcel, item, postage_shown)
  box_id = open?.0 else tx.new_id()
  box = SavedBox { buyer_id: user.id, parcel, stage: :open }
  if open is none { db.boxes.insert(box_id, box) } else { db.boxes.put(box_id, box) }
  cutting.status = :claimed(box_id)
  db.cuttings.put(id, cutting)
}

fn open_parcel(db: State, user: User) -> Parcel? { access.open_box(db, user)?.1.parcel }

const changed_listing =
  "The maker has just changed this listing. Have another look before you add it."

const changed_earlier = "Not added, as this has changed since you first saw it."

// Returns the parcel with the item in it, unless it doesn't fit or costs more than was shown.
fn agreed_parcel(db: State, user: User, open: Parcel?, item: Item, postage_shown: Money) -> Parcel {
  offer = quote(open, db.settings.sizes, item) else fail calls.invalid(
    "{item.name} won't fit in your box, even at its largest size. Close that box to start another."
  )

  if offer.extra_postage > postage_shown {
    is_locked_out = open is none and access.has_box_being_packed(db, user)
    cause = if is_locked_out {
      "Your box is being packed, so this would start a new one. "
    } else {
      ""
    }

    fail Stop.postage_rose.refusal(
      "{cause}The postage for {item.name} has gone up since you saw it, so it wasn't added. Check the new postage, and add it again if you still want it."
    )
  }

  offer.parcel
}
