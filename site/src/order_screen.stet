// One box, as the maker packs it. It prints as a packing slip.
import browser
import editing { Draft }
import icons { Icon }
import router
import widgets/dialog
import widgets/toasts
import ../../share/parcel { Item }
import ../../src/boxes { ShownBox }
import ../../src/shipping { Tracking }
import ../../src/shop
import ./layout { Field, Wide }
import ./parcel_views { AddressBlock, Contents, Deadline, SizeAndCost, StageBadge }
import ./ship_button { ShipButton }

view OrderScreen(id: Text) at "/shipping/{id}" in Wide {
  live shop = await Server.shop.front()
  live order = await Server.shipping.one(id)
  live box = @order.box
  live is_waiting = @box.stage is not :shipped(_)

  <title>"{@order.buyer}'s box"</title>
  <header>
    <hgroup><h1>"{@order.buyer}'s box"</h1> <p><StageBadge stage={@box.stage}/></p></hgroup>
    <div class="row screen-only">
      <button on.click={window.print()}><Icon name={icons.printer}/> "Print slip"</button>
      if @is_waiting { <ShipButton order={@order} shop={@shop}/> }
    </div>
  </header>
  <article class="card box">
    <div class="stack">
      <div class="fields notes">
        <div><h3>"Going to"</h3> <AddressBlock address={@box.address}/></div>
        if @is_waiting { <Deadline parcel={@box.parcel} today={@shop.today}/> }
      </div>
      <Contents
        parcel={@box.parcel}
        shop={@shop}
        today={if @is_waiting { @shop.today } else { none }}
      >
        view button(item) {
          if @is_waiting { <TakeOut box={@box} item={item}/> }
        }
      </Contents>
      if not @is_waiting { <TrackingForm box={@box} key={id}/> }
    </div>
    <SizeAndCost parcel={@box.parcel} shop={@shop}/>
  </article>
}

view TakeOut(box: ShownBox, item: Item) {
  <button
    class="ghost small screen-only"
    aria-label="Take out {item.name}"
    on.click={
      detail =
        "The buyer is told, and won't pay for it. It stays off sale until you put it on sale again."
      if await dialog.confirm(
        "Take out {item.name}?",
        detail,
        accept: "Take it out",
        is_destructive: true,
      ) {
        await Server.shipping.take_out(box.id, item.cutting_id)
        if box.parcel.items.size == 1 { router.replace("/shipping") }
      }
    }
  >
    "Take out"
  </button>
}

view TrackingForm(box: ShownBox) {
  var draft = Draft<Tracking>.of(box.tracking)

  <form
    class="row tracking screen-only"
    edits={edit @draft}
    key={box.id}
    on.submit={
      await Server.shipping.set_tracking(box.id, form)
      toasts.show("The tracking number is saved.", kind: :success)
    }
  >
    <Field label="Tracking number" value={edit @draft} autocomplete="off"/>
    <button>"Save"</button>
  </form>
}
