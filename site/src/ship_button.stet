// The button that marks a box shipped, and its dialog.
import calls
import icons { Icon }
import widgets/dialog
import widgets/toasts
import ../../share/stops { stop_in }
import ../../src/boxes { ShownBox }
import ../../src/shipping { Order, Tracking }
import ../../src/shop { Shop }
import ./buyer_account { BuyerAccount }
import ./layout { Field }
import ./parcel_views { AddressBlock, NotASlip }
import ./words

// Shipping can't be undone, so this first shows what should be in the box, and where it goes.
// `on.ask` hears whether that dialog has been opened or dismissed.
pub view ShipButton(order: Order, shop: Shop, on.ask: Bool) {
  live decision = calls.deciding_on(order.box)
  live is_due = order.box.parcel.deadline() <= shop.today
  var is_asking = false

  // The box as it was when the dialog opened, or last stopped a press. share/stops.stet says why
  // `decision` isn't enough.
  var first_seen: ShownBox? = none

  // A handler can't do this after a refusal, since it keeps the `order` that it began with.
  task note_first_seen {
    run while @is_asking and @first_seen is none

    @first_seen = order.box
  }

  fn set_asking(is_open: Bool) {
    (@is_asking, @first_seen) = (is_open, none)
    on.ask(is_open)
  }

  fn ship(tracking: Tracking) {
    await Server.shipping.mark_shipped(@decision.seen, tracking, first_seen: @first_seen) catch e {
      if stop_in(e) == :changed { @first_seen = none }
      fail e
    }

    toasts.show("{order.buyer}'s box is marked as shipped.", kind: :success)
  }

  <button
    class.primary={@is_due or order.box.stage is :closed | :packing(_)}
    aria-label="Ship {order.buyer}'s box"
    on.click={set_asking(true)}
  >
    <Icon name={icons.truck}/>
    "Ship"
  </button>
  if @is_asking {
    <dialog.Dialog aria-label="Ship this box" on.close={set_asking(false)}>
      <h2>"Ship {order.buyer}'s box"</h2>
      <BuyerAccount order={order}/>
      // allow(unchecked-edit): The tracking number starts blank, and replaces nothing.
      <form on.submit={await ship(form)}>
        if order.box.stage is :open and not @is_due {
          <p class="alert warning">
            "{words.could_wait(order.box.parcel.deadline())} If it ships now, anything more will need new postage."
          </p>
        }
        if words.still_owes(order.owed, shop) is some(warning) {
          <p class="alert warning screen-only">{warning}</p>
        }
        <NotASlip stage={order.box.stage}/>  // An open dialog is printed in place of the page.
        <LastCheck box={order.box}/>
        <Field label="Tracking number, if there is one" name="tracking" autocomplete="off"/>
        <footer>
          <button type="button" on.click={set_asking(false)}>"Not yet"</button>
          <button class="primary">"Mark shipped"</button>
        </footer>
      </form>
    </dialog.Dialog>
  }
}

view LastCheck(box: ShownBox) {
  <div class="fields notes">
    <div>
      <h3>"{box.parcel.size().name} box"</h3>
      <ul class="packed">
        for item in box.parcel.items { <li>{item.name}</li> }
      </ul>
    </div>
    <div><h3>"Going to"</h3> <AddressBlock address={box.address}/></div>
  </div>
}
