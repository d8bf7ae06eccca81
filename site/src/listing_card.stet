import icons { Icon }
import extra/zoomable { Zoomable }
import widgets/dialog
import ../../share/cutting { Details }
import ../../src/sale { Listing }
import ../../src/shop { Shop }
import ./plant { Plant }
import ./words

// A cutting on sale. `children` go at its foot.
pub view ListingCard(listing: Listing, shop: Shop, children: view()) {
  live details = listing.details

  <li class="listing" tabindex="-1">
    <Picture id={listing.id} details={@details} photo={listing.photo}/>
    <div class="about">
      <div class="title">
        <h3>{@details.name}</h3>
        <strong class="price">{words.price(@details.price, shop)}</strong>
      </div>
      <p class="facts">
        <span><Icon name={icons.grid_2x2}/> {words.spaces(@details.space)}</span>
        <span><Icon name={icons.hourglass}/> {words.can_wait(@details.wait_days)}</span>
      </p>
      if not @details.description.is_blank() { <p class="description">{@details.description}</p> }
    </div>
    <div class="offer">children()</div>
  </li>
}

// A cutting's photo, or else a drawing of its kind.
pub view Picture(id: Str, details: Details, photo: Text?) {
  <div class="picture kind-{details.kind.name}">
    if photo is some(version) {
      <Photo source="/photos/{id}?v={version}" name={details.name}/>
    } else {
      <Plant kind={details.kind} name={details.name}/>
    }
  </div>
}

view Photo(source: Url, name: Str) {
  var is_enlarged = false

  <button class="plain" aria-label="Enlarge the photo of {name}" on.click={@is_enlarged = true}>
    <img src={source} alt="" loading="lazy"/>
  </button>
  if @is_enlarged {
    <dialog.Dialog class="enlarged" aria-label={name} on.close={@is_enlarged = false}>
      <div class="row">
        <h2>{name}</h2>
        <button class="end" on.click={@is_enlarged = false}>"Close"</button>
      </div>
      <div class="frame">
        <Zoomable label="Photo of {name}" fills><img src={source} alt={name}/></Zoomable>
      </div>
    </dialog.Dialog>
  }
}
