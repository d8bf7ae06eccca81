// What each listing would do to the buyer's box, and the button that claims it.
import calls { CallError, Seen }
import icons { Icon }
import widgets/dialog
import widgets/toasts
import ../../share/money { Money }
import ../../share/parcel { Parcel }
import ../../share/quote { Quote }
import ../../share/stops { stop_in }
import ../../src/addresses
import ../../src/sale { Listing }
import ../../src/shop { Shop }
import ./address_form { AddressForm }
import ./costs { Answer, Cost, Costs, quote_for }
import ./words

// The listings that would go in the open box without moving it to a larger size.
pub fn that_fit(listings: [Listing], open: Parcel?, shop: Shop) -> List<Listing> {
  claim every listing: Listing {
    result.has(listing)
      == (listings.has(listing)
        and open is some(parcel)
        and listing.details.space <= parcel.room_left())
  }

  listings.filter(listing => quote_for(listing, open, shop)?.fit == :fits)
}

// A first claim is passed to `on.no_address`, to be made once the buyer has given one.
pub view Offer(
  listing: Listing,
  open: Parcel?,
  shop: Shop,
  claims: claiming,
  on.no_address: Request,
) {
  live decision = calls.deciding_on(listing)

  if quote_for(listing, open, shop) is some(offer) {
    <Effects offer={offer} shop={shop}/>
    <button
      class.primary={offer.fit is not :moves_up}
      aria-label="Add {listing.details.name} to my box"
      on.click={
        request = claims.request(@decision.seen, offer)
        await claims.add_to_box(request) catch refusal {
          if refusal.code != "no_address" { fail refusal }
          await on.no_address(request)
        }
      }
    >
      "Add to my box"
    </button>
  } else {
    <p class="effect muted"><Icon name={icons.package_x}/> "Too big for the room that's left"</p>
    <a class="button" href="/boxes">"Close my box to start another"</a>
  }
}

view Effects(offer: Quote, shop: Shop) {
  live size = offer.parcel.size().name
  live postage = words.price(offer.extra_postage, shop)
  live last_day = words.day(offer.parcel.deadline())

  match offer.fit {
    :starts_box => {
      <p class="effect"><Icon name={icons.package_open}/> "New {@size} box, {@postage} postage"</p>
      <p class="effect"><Icon name={icons.calendar}/> "Ships by {@last_day}"</p>
    }
    :fits => <p class="effect success"><Icon name={icons.check}/> "Fits, with no extra postage"</p>
    :moves_up => <p class="effect">
      <Icon name={icons.arrow_up}/> "Moves up to {@size}, {@postage} more postage"
    </p>
  }
  if offer.is_sooner {
    <p class="effect warning"><Icon name={icons.calendar_clock}/> "Ships sooner, by {@last_day}"</p>
  }
}

// A claim, with the extra postage that the buyer has agreed to, and the box that it should make.
pub type Request { seen: Seen<Listing>, seen_before: Listing?, postage: Money, expected: Parcel }

// Makes a screen's claims, and has one stopped if its cost has changed since the screen showed it.
// The screen holds this, since a card goes whenever a search hides it. `drawn` are those of the
// `listings` that are on the screen.
pub helper claiming(listings: List<Listing>, drawn: List<Listing>, open: Parcel?, shop: Shop) {
  var costs = Costs {}

  // An answer has to be read against the box that came with it, which only a task is given.
  var answers: List<(Text, Answer)> = []

  task follow {
    restart on listings, drawn, open, shop, @answers.is_empty()

    @costs.refresh(listings, open, shop)
    @costs.add_new(drawn, open, shop)
    for (id, answer) in @answers.take() { @costs.follow_answer(id, answer, open, shop) }
  }

  pub fn request(seen: Seen<Listing>, offer: Quote) -> Request {
    cost: read Cost? = @costs.by_id.get(seen.value.id)
    postage = cost?.agreed_postage else offer.extra_postage
    Request { seen, seen_before: cost?.seen_before, postage, expected: offer.parcel }
  }

  pub fn add_to_box(request: Request) {
    Request { seen, seen_before, postage, expected } = request
    (id, name) = (seen.value.id, seen.value.details.name)
    await Server.sale.claim_cutting(seen, postage, seen_before: seen_before) catch refusal {
      // A stop for a new price or space names the postage too, so that one press answers for both.
      are_both_new = seen_before is not none and @costs.by_id.get(id)?.has_risen() == true
      (answer, told): (Answer, CallError) = match stop_in(refusal) {
        none => fail refusal
        some(:postage_rose) => (:postage_rose, refusal)
        some(:changed) if are_both_new => (
          :changed_and_postage_rose,
          calls.invalid("{refusal.message} The postage for {name} has gone up too."),
        )
        some(:changed) => (:changed, refusal)
      }

      @answers.push((id, answer))
      fail told
    }

    @answers.push((id, :accepted(expected)))
    toasts.show("{name} is in your box.", kind: :success)
  }
}

// The screen draws this, and not a listing, so that it stays if someone else claims the cutting.
pub view AddressQuestion(edit waiting: Request?, claims: claiming) {
  var ready: Request? = none

  // If the form's submit made the claim, a refusal would be reported as a lost address.
  task finish_claim {
    run while @ready is not none

    request = @ready else return
    await claims.add_to_box(request)
  }

  if @waiting is not none {
    <AddressDialog on.save={@ready = @waiting.take()} on.cancel={@waiting = none}/>
  }
}

view AddressDialog(on.save, on.cancel) {
  // They had none when they claimed, but may save one in another tab.
  live address = Server.addresses.mine()

  if @address is some(saved) {
    <dialog.Dialog aria-label="Your address" on.close={on.cancel()}>
      <h2>"Where should your box go?"</h2>
      <p class="muted">"We only ask once. Only you and the shop can see it."</p>
      <AddressForm saved={saved} on.save={await on.save()}>
        <button type="button" on.click={on.cancel()}>"Cancel"</button>
        <button class="primary">"Save and claim"</button>
      </AddressForm>
    </dialog.Dialog>
  }
}
