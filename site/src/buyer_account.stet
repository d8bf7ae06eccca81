import ../../src/shipping { Order }

// Tells staff whose box it is. It's left off the slip, which goes in the parcel.
pub view BuyerAccount(order: Order) {
  <p class="buyer-account screen-only">
    <span class="muted">{order.email}</span>
    <span class="reference">{order.reference}</span>
    <a href="/payments/{order.buyer_id}" aria-label="Entries for {order.buyer}">"Entries"</a>
    if order.is_buyer_disabled and order.box.stage is not :shipped(_) {
      <span class="badge danger">"Buyer disabled"</span>
    }
  </p>
}
