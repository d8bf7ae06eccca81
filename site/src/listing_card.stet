import icons { Icon }
import ../../src/sale { Listing }
import ../../src/shop { Shop }
import ./plant { Plant }
import ./words

// A cutting on sale. `children` go at its foot.
pub view ListingCard(listing: Listing, shop: Shop, children: view()) {
  live details = listing.details

  <li class="listing" tabindex="-1">
    <div class="picture kind-{@details.kind.name}">
      <Plant kind={@details.kind} name={@details.name}/>
    </div>
    <div class="about">
      <div class="title">
        <h3>{@details.name}</h3>
        <strong class="price">{words.price(@details.price, shop)}</strong>
      </div>
      <p class="facts">
        <span><Icon name={icons.grid_2x2}/> {words.spaces(@details.space)}</span>
        <span><Icon name={icons.hourglass}/> {words.can_wait(@details.wait_days)}</span>
      </p>
      if not @details.description.is_blank() { <p class="description">{@details.description}</p> }
    </div>
    <div class="offer">children()</div>
  </li>
}
