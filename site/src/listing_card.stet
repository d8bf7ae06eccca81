import icons { Icon }
import ../../share/cutting { Details }
import ../../src/sale { Listing }
import ../../src/shop { Shop }
import ./plant { Plant }
import ./words

// A cutting on sale. `children` go at its foot.
pub view ListingCard(listing: Listing, shop: Shop, children: view()) {
  live details = listing.details

  <li class="listing" tabindex="-1">
    <Picture id={listing.id} details={@details} photo={listing.photo}/>
    <div class="about">
      <div class="title">
        <h3>{@details.name}</h3>
        <strong class="price">{words.price(@details.price, shop)}</strong>
      </div>
      <p class="facts">
        <span><Icon name={icons.grid_2x2}/> {words.spaces(@details.space)}</span>
        <span><Icon name={icons.hourglass}/> {words.can_wait(@details.wait_days)}</span>
      </p>
      if not @details.description.is_blank() { <p class="description">{@details.description}</p> }
    </div>
    <div class="offer">children()</div>
  </li>
}

// A cutting's photo, which opens at its full size, or else a drawing.
pub view Picture(id: Str, details: Details, photo: Text?) {
  <div class="picture kind-{details.kind.name}">
    if photo is some(version) {
      <a href="/photos/{id}?v={version}" rel="external" target="_blank">
        <img src="/photos/{id}?v={version}" alt="Photo of {details.name}" loading="lazy"/>
      </a>
    } else {
      <Plant kind={details.kind} name={details.name}/>
    }
  </div>
}
