// The first screen, which has every cutting that's on sale.
import text_search
import ../../share/cutting { Kind }
import ../../src/account
import ../../src/sale { Listing }
import ../../src/shop
import ./box_panel { HowItWorks, OpenBoxPanel }
import ./layout { Wide }
import ./listing_card { ListingCard }
import ./offers { AddressQuestion, Offer, Request }

table Sorting | label: Str {
  newest      | "Newest first"
  cheapest    | "Cheapest first"
  smallest    | "Smallest first"
  hardiest    | "Longest wait first"
}

// These parameters' names are in the address, as in `/?order=cheapest`.
view SaleScreen(
  edit search: Text = "",
  edit kind: Kind? = none,
  edit order: Sorting = :newest,
  edit only_fitting: Bool = false,
) at "/" in Wide {
  live me = await Server.account.me()
  live shop = await Server.shop.front()
  live listings = await Server.sale.listings()
  live open = await Server.sale.my_parcel()
  live fitting = offers.that_fit(@listings, @open, @shop)
  live offered = if @only_fitting and @open is not none { @fitting } else { @listings }
  live shown = sorted(@offered.filter(it => matches(it, @search, @kind)), @order)
  live claims = offers.claiming(@listings, @shown, @open, @shop)

  // A first claim waits here while the buyer gives their address. Leaving the screen drops it.
  var waiting: Request? = none

  <hgroup class="welcome">
    <h1>"Cuttings for sale"</h1>
    <p>{@shop.welcome}</p>
  </hgroup>
  <div class="sale">
    if @open is some(parcel) {
      <OpenBoxPanel parcel={parcel} shop={@shop}/>
    } else {
      <HowItWorks shop={@shop}/>
    }
    <div class="stack">
      if @listings.is_empty() {
        <div class="empty">
          <h2>"Nothing is on sale right now"</h2>
          <p>"New cuttings appear here as soon as they're listed."</p>
          if @me?.is_staff == true {
            <a class="button primary" href="/cuttings/new">"List a cutting"</a>
          }
        </div>
      } else {
        <Filters search={edit @search} kind={edit @kind} sorting={edit @order}>
          if @open is not none {
            <label>
              <input type="checkbox" role="switch" checked={edit @only_fitting}/>
              "Fits my box ({@fitting.size})"
            </label>
          }
        </Filters>
        if @shown.is_empty() { <p class="empty">"No cutting matches that."</p> }
      }
      <ul class="listings" tabindex="-1">
        for listing in @shown {
          <ListingCard listing={listing} shop={@shop}>
            if @me is none {
              <a class="button" href="/sign-in">"Sign in to claim"</a>
            } else {
              <Offer
                listing={listing}
                open={@open}
                shop={@shop}
                claims={@claims}
                on.no_address={@waiting = value}
              />
            }
          </ListingCard>
        }
      </ul>
    </div>
  </div>
  <AddressQuestion waiting={edit @waiting} claims={@claims}/>
}

view Filters(edit search: Text, edit kind: Kind?, edit sorting: Sorting, children: view()) {
  <div class="filters">
    <input type="search" aria-label="Search" placeholder="Search cuttings" value={edit @search}/>
    <select aria-label="Kind" value={edit @kind}>
      <option value="">"All kinds"</option>
      for choice in Kind.all { <option value={choice.name}>{choice.label}</option> }
    </select>
    <select aria-label="Order" value={edit @sorting}>
      for choice in Sorting.all { <option value={choice.name}>{choice.label}</option> }
    </select>
    children()
  </div>
}

fn matches(listing: Listing, search: Str, kind: Kind?) -> Bool {
  details = listing.details
  (kind is none or kind == details.kind)
    and text_search.contains("{details.name} {details.description}", search.trim())
}

// The server sends the newest first, and a sort keeps that order among equals.
fn sorted(listings: List<Listing>, sorting: Sorting) -> List<Listing> {
  match sorting {
    :newest => listings
    :cheapest => listings.sorted_by(it => it.details.price)
    :smallest => listings.sorted_by(it => it.details.space)
    :hardiest => listings.sorted_by(it => -it.details.wait_days)
  }
}
