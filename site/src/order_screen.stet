// One box, as staff pack it. It prints as a packing slip.
import browser
import editing { Draft }
import icons { Icon }
import router
import widgets/dialog
import widgets/toasts
import ../../share/parcel { Item }
import ../../src/boxes { ShownBox }
import ../../src/shipping { Tracking }
import ../../src/shop
import ./buyer_account { BuyerAccount }
import ./layout { Field, Wide }
import ./pack_button { PackButton }
import ./parcel_views {
  AddressBlock, Contents, Deadline, NotASlip, PaidBadge, SizeAndCost, StageBadge,
}
import ./ship_button { ShipButton }

view OrderScreen(id: Text) at "/shipping/{id}" in Wide {
  live shop = await Server.shop.front()
  live order = await Server.shipping.one(id)
  live box = @order.box
  live is_waiting = @box.stage is not :shipped(_)

  <title>"{@order.buyer}'s box"</title>
  <header>
    <hgroup>
      <h1>"{@order.buyer}'s box"</h1>
      <BuyerAccount order={@order}/>
      <p class="row badges">
        <StageBadge stage={@box.stage}/>
        <span class="screen-only"><PaidBadge owed={@order.owed} shop={@shop}/></span>
      </p>
    </hgroup>
    <div class="row screen-only">
      if @box.stage is :packing(_) | :shipped(_) {
        <button on.click={window.print()}><Icon name={icons.printer}/> "Print slip"</button>
      }
      if @is_waiting {
        <PackButton order={@order} shop={@shop}/>
        <ShipButton order={@order} shop={@shop}/>
      }
    </div>
  </header>
  <NotASlip stage={@box.stage}/>
  <article class="card box slip">
    <div class="stack">
      <div class="fields notes">
        <div><h3>"Going to"</h3> <AddressBlock address={@box.address}/></div>
        if @is_waiting { <Deadline parcel={@box.parcel} today={@shop.today}/> }
      </div>
      <Contents
        parcel={@box.parcel}
        shop={@shop}
        today={if @is_waiting { @shop.today } else { none }}
      >
        view button(item) {
          if @is_waiting { <TakeOut box={@box} item={item}/> }
        }
      </Contents>
      if not @is_waiting { <TrackingForm box={@box} key={id}/> }
    </div>
    <SizeAndCost parcel={@box.parcel} shop={@shop}/>
  </article>
}

view TakeOut(box: ShownBox, item: Item) {
  <button
    class="ghost small screen-only"
    aria-label="Take out {item.name}"
    on.click={
      if await dialog.confirm(
        "Take out {item.name}?",
        what_taking_out_does(box),
        accept: "Take it out",
        is_destructive: true,
      ) {
        // Someone may have started packing it since the question was asked.
        needs_new_slip = await Server.shipping.take_out(box.id, item.cutting_id)
        if needs_new_slip {
          toasts.show("{item.name} is out. Print the slip again.", kind: :warning)
        }

        if box.parcel.items.size == 1 { router.replace("/shipping") }
      }
    }
  >
    "Take out"
  </button>
}

fn what_taking_out_does(box: ShownBox) -> Text {
  usual =
    "The buyer is told, and won't pay for it. It stays off sale until you put it on sale again."
  if box.stage is not :packing(_) { return usual }
  if box.parcel.items.size == 1 {
    return "{usual} This empties the box, so throw its slip away."
  }

  "{usual} Print the slip again."
}

view TrackingForm(box: ShownBox) {
  var draft = Draft<Tracking>.of(box.tracking)

  <form
    class="row tracking screen-only"
    edits={edit @draft}
    key={box.id}
    on.submit={
      await Server.shipping.set_tracking(box.id, form)
      toasts.show("The tracking number is saved.", kind: :success)
    }
  >
    <Field label="Tracking number" value={edit @draft} autocomplete="off"/>
    <button>"Save"</button>
  </form>
}
