// The parts that show a box, for buyers and staff alike.
import time { Date }
import ../../share/address { Address }
import ../../share/money { Money }
import ../../share/parcel { Item, Parcel }
import ../../src/boxes { Stage }
import ../../src/shop { Shop }
import ./plant { Plant }
import ./words

// The box from above, with a cell for each space. A cutting is drawn in the first of its cells.
pub view BoxDrawing(parcel: Parcel) {
  live capacity = parcel.size().capacity

  <div
    class="carton"
    role="img"
    aria-label={words.room(parcel)}
    style.--columns={columns_for(@capacity)}
  >
    for position, item in parcel.items {
      for cell in 0..item.space {
        <span class="cell shade-{position % 6}" data-tip={item.name}>
          if cell == 0 { <Plant kind={item.kind} name={item.name}/> }
        </span>
      }
    }
    for _cell in 0..parcel.room_left() { <span class="cell free"></span> }
  </div>
}

// Makes the box a little wider than it's deep.
fn columns_for(capacity: Int) -> Int {
  var columns = 3
  while columns * columns * 3 < capacity * 4 { columns += 1 }
  columns
}

pub view Deadline(parcel: Parcel, today: Date) {
  <div class="deadline">
    <small class="muted">"Last shipping day"</small>
    <p>
      <strong>{words.day(parcel.deadline())}</strong>
      <TimeLeft deadline={parcel.deadline()} today={today}/>
    </p>
    <small class="muted">"Set by {parcel.most_delicate().name}"</small>
  </div>
}

pub view TimeLeft(deadline: Date, today: Date) {
  live left = time.days_between(today, deadline)

  <span
    class="badge"
    class.danger={@left <= 0}
    class.warning={1 <= @left <= 2}
    class.success={@left > 2}
  >
    {words.time_left(deadline, today)}
  </span>
}

pub view Receipt(parcel: Parcel, shop: Shop) {
  <dl class="receipt">
    <div>
      <dt>{parcel.items.size.with_noun("cutting", "cuttings")}</dt>
      <dd>{words.price(parcel.total() - parcel.postage(), shop)}</dd>
    </div>
    <div>
      <dt>"Postage, {parcel.size().name}"</dt>
      <dd>{words.price(parcel.postage(), shop)}</dd>
    </div>
    <div class="total"><dt>"Total"</dt><dd>{words.price(parcel.total(), shop)}</dd></div>
  </dl>
  if parcel.postage_saved() > 0 {
    <p class="saving success">
      "One box saves {words.price(parcel.postage_saved(), shop)} in postage."
    </p>
  }
}

// The cuttings in the order that they have to ship. With `today`, each has a bar for the days that
// it has left. `button` draws whatever can be done to one.
pub view Contents(parcel: Parcel, shop: Shop, today: Date?, button: view(Item)) {
  <ul class="contents-list" tabindex="-1">
    for item in parcel.items.sorted_by(it => it.deadline) {
      shade = (parcel.items.find(item) else 0) % 6
      <li>
        <span class="cell shade-{shade}"><Plant kind={item.kind} name={item.name}/></span>
        <div class="what">
          <strong>{item.name}</strong>
          <small class="muted">
            "{words.spaces(item.space)}, claimed {words.day(item.claimed_on)}"
          </small>
        </div>
        if today is some(day) { <WaitBar item={item} parcel={parcel} today={day}/> }
        <span class="price">{words.price(item.price, shop)}</span>
        <span class="item-button">button(item)</span>
      </li>
    }
  </ul>
}

view WaitBar(item: Item, parcel: Parcel, today: Date) {
  live longest = parcel.items.map(it => days_to_go(it, today)).max() else 0
  live percent = 100 * days_to_go(item, today) / max(@longest, 1)

  <div class="wait" class.shortest={item.deadline == parcel.deadline()}>
    <small>"Ship by {words.day(item.deadline)}"</small>
    <span class="track"><span style.width="{@percent}%"></span></span>
  </div>
}

// This counts today, so that a cutting that's due today still has a bar.
fn days_to_go(item: Item, today: Date) -> Int {
  max(time.days_between(today, item.deadline) + 1, 0)
}

pub view AddressBlock(address: Address) {
  <address>"{address.recipient}\n{address.lines}"</address>
}

pub view SizeAndCost(parcel: Parcel, shop: Shop) {
  <div class="stack">
    <div>
      <BoxDrawing parcel={parcel}/>
      <p class="room">{words.room(parcel)}</p>
    </div>
    <div><Receipt parcel={parcel} shop={shop}/></div>
  </div>
}

pub view StageBadge(stage: Stage) {
  match stage {
    :open => <span class="badge">"Open"</span>
    :closed => <span class="badge primary">"Closed"</span>
    :packing(_) => <span class="badge warning">"Being packed"</span>
    :shipped(day) => <span class="badge success">"Shipped {words.day(day)}"</span>
  }
}

// A box that's outside its buyer's balance reads neither way.
pub view PaidBadge(owed: Money?, shop: Shop) {
  if owed is some(amount) {
    <span class="badge paid" class.success={amount == 0} class.hue-4={amount > 0}>
      {words.paid_or_owes(amount, shop)}
    </span>
  }
}

// The browser can print any box, so this tells a sheet that isn't safe to pack from.
pub view NotASlip(stage: Stage) {
  if stage is :open | :closed {
    <p class="alert warning print-only">
      <strong>"This box can still change. Start packing it before you print its slip."</strong>
    </p>
  }
}
