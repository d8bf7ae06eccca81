// What each listing would do to the buyer's box, and the button that claims it.
import calls { Seen }
import icons { Icon }
import widgets/dialog
import widgets/toasts
import ../../share/money { Money }
import ../../share/parcel { Item, Parcel }
import ../../share/quote { Quote, quote }
import ../../src/addresses
import ../../src/sale { Listing }
import ../../src/shop { Shop }
import ./address_form { AddressForm }
import ./words

// `open` is what's in the buyer's open box.
fn quote_for(listing: Listing, open: Parcel?, shop: Shop) -> Quote? {
  quote(open, shop.sizes, Item(listing.id, listing.details, shop.today))
}

// The listings that would go in the open box without moving it to a larger size.
pub fn that_fit(listings: [Listing], open: Parcel?, shop: Shop) -> List<Listing> {
  claim every listing: Listing {
    result.has(listing)
      == (listings.has(listing)
        and open is some(parcel)
        and listing.details.space <= parcel.room_left())
  }

  listings.filter(listing => quote_for(listing, open, shop)?.fit == :fits)
}

// A first claim is passed to `on.no_address`, to be made once the buyer has given one.
pub view Offer(listing: Listing, open: Parcel?, shop: Shop, on.no_address: Request) {
  live decision = calls.deciding_on(listing)

  if quote_for(listing, open, shop) is some(offer) {
    <Effects offer={offer} shop={shop}/>
    <AddButton
      name={listing.details.name}
      offer={offer}
      on.add={
        request = Request { seen: @decision.seen, postage: value }
        await add_to_box(request) catch refusal {
          if refusal.code != "no_address" { fail refusal }
          await on.no_address(request)
        }
      }
    />
  } else {
    <p class="effect muted"><Icon name={icons.package_x}/> "Too big for the room that's left"</p>
    <a class="button" href="/boxes">"Close my box to start another"</a>
  }
}

// How many of this page's claims have ended, whether or not they were accepted.
var claims_ended = 0

// The postage can rise on the screen, as when the box ships, and the buyer may not have noticed. So
// this sends the lowest that it has shown since their last claim, and the server refuses a rise.
// `calls.deciding_on` would stop a press after their own claim too, which changes every listing's.
view AddButton(name: Str, offer: Quote, on.add: Money) {
  var lowest = offer.extra_postage

  task follow_falls {
    restart on offer.extra_postage

    @lowest = min(@lowest, offer.extra_postage)
  }

  task start_over {
    restart on @claims_ended

    @lowest = offer.extra_postage
  }

  <button
    class.primary={offer.fit is not :moves_up}
    aria-label="Add {name} to my box"
    on.click={await on.add(@lowest)}
  >
    "Add to my box"
  </button>
}

view Effects(offer: Quote, shop: Shop) {
  live size = offer.parcel.size().name
  live postage = words.price(offer.extra_postage, shop)
  live last_day = words.day(offer.parcel.deadline())

  match offer.fit {
    :starts_box => {
      <p class="effect"><Icon name={icons.package_open}/> "New {@size} box, {@postage} postage"</p>
      <p class="effect"><Icon name={icons.calendar}/> "Ships by {@last_day}"</p>
    }
    :fits => <p class="effect success"><Icon name={icons.check}/> "Fits, with no extra postage"</p>
    :moves_up => <p class="effect">
      <Icon name={icons.arrow_up}/> "Moves up to {@size}, {@postage} more postage"
    </p>
  }
  if offer.is_sooner {
    <p class="effect warning"><Icon name={icons.calendar_clock}/> "Ships sooner, by {@last_day}"</p>
  }
}

// A claim, with the extra postage that the buyer was shown for it.
pub type Request { seen: Seen<Listing>, postage: Money }

fn add_to_box(request: Request) {
  await Server.sale.claim_cutting(request.seen, request.postage) catch refusal {
    @claims_ended += 1
    fail refusal
  }

  @claims_ended += 1
  toasts.show("{request.seen.value.details.name} is in your box.", kind: :success)
}

// The screen draws this, and not a listing, so that it stays if someone else claims the cutting.
pub view AddressQuestion(edit waiting: Request?) {
  var ready: Request? = none

  // If the form's submit made the claim, a refusal would be reported as a lost address.
  task finish_claim {
    run while @ready is not none

    request = @ready else return
    await add_to_box(request)
  }

  if @waiting is not none {
    <AddressDialog on.save={@ready = @waiting.take()} on.cancel={@waiting = none}/>
  }
}

view AddressDialog(on.save, on.cancel) {
  // They had none when they claimed, but may save one in another tab.
  live address = Server.addresses.mine()

  if @address is some(saved) {
    <dialog.Dialog aria-label="Your address" on.close={on.cancel()}>
      <h2>"Where should your box go?"</h2>
      <p class="muted">"We only ask once. Only you and the shop can see it."</p>
      <AddressForm saved={saved} on.save={await on.save()}>
        <button type="button" on.click={on.cancel()}>"Cancel"</button>
        <button class="primary">"Save and claim"</button>
      </AddressForm>
    </dialog.Dialog>
  }
}
