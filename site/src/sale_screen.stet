// The first screen, which has every cutting that's on sale.
import ../../src/sale
import ./layout { Wide }

view SaleScreen() at "/" in Wide {
  live listings = await Server.sale.listings()

  <h1>"Cuttings for sale"</h1>
  if @listings.is_empty() {
    <div class="empty"><h2>"Nothing is on sale right now"</h2></div>
  }
  <ul>
    for listing in @listings { <li>{listing.details.name}</li> }
  </ul>
}
