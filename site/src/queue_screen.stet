// The boxes that staff have yet to ship, with the most urgent first.
import time { Date }
import widgets/tabs
import widgets/toasts
import ../../src/shipping { Order }
import ../../src/shop { Shop }
import ./buyer_account { BuyerAccount }
import ./layout { Wide }
import ./pack_button { PackButton }
import ./parcel_views { BoxDrawing, PaidBadge, StageBadge, TimeLeft }
import ./ship_button { ShipButton }
import ./shipped_table { ShippedTable }
import ./words

table Urgency | title: Str {
  overdue     | "Overdue"
  today       | "Due today"
  tomorrow    | "Due tomorrow"
  later       | "Later"
}

fn urgency_of(order: Order, today: Date) -> Urgency {
  left = time.days_between(today, order.box.parcel.deadline())
  if left < 0 {
    :overdue
  } else if left == 0 {
    :today
  } else if left == 1 {
    :tomorrow
  } else {
    :later
  }
}

table Tab | title: Str {
  waiting | "Waiting"
  shipped | "Shipped"
}

view QueueScreen(edit tab: Tab = :waiting) at "/shipping" in Wide {
  live shop = await Server.shop.front()
  live orders = await Server.shipping.waiting()

  <title>"To ship"</title>
  <hgroup><h1>"To ship"</h1><p>"Today is {words.day(@shop.today)}."</p></hgroup>
  <tabs.Tabs id="boxes" aria-label="Boxes" items={Tab.all} selected={@tab} on.select={@tab = value}>
    view label(choice) { {choice.title} }
  </tabs.Tabs>
  <tabs.Panel id="boxes" class="stack">
    match @tab {
      :waiting => <Queue orders={@orders} shop={@shop}/>
      :shipped => <ShippedTable shop={@shop}/>
    }
  </tabs.Panel>
}

view Queue(orders: List<Order>, shop: Shop) {
  var asking_about: Order? = none

  // A box that leaves the queue takes its Ship dialog with it, which could pass for its having
  // shipped. The notice stays, since whoever opened that may be away packing.
  task say_if_gone {
    run while @asking_about is some(asked) and not orders.any(it => it.box.id == asked.box.id)

    missing = @asking_about else return
    _ = await Server.shipping.one(missing.box.id) catch e {
      if e.kind is not :not_found { fail e }
      toasts.show("{missing.buyer}'s box wasn't shipped. {e.message}", kind: :warning, duration: 0s)
    }
  }

  if orders.is_empty() {
    <div class="empty">
      <h2>"No boxes are waiting"</h2>
      <p>"A box appears here as soon as someone claims a cutting."</p>
    </div>
  } else {
    <Tally orders={orders} shop={shop}/>
  }

  // One list, so that a box keeps its open dialog if it moves under another heading.
  <ol class="queue" tabindex="-1">
    for position, order in orders key order.box.id {
      urgency = urgency_of(order, shop.today)
      <li>
        if position == 0 or urgency_of(orders[position - 1], shop.today) != urgency {
          <h2 class.danger={urgency is :overdue}>{urgency.title}</h2>
        }
        <QueuedBox
          order={order}
          shop={shop}
          on.ask={@asking_about = if value { order } else { none }}
        />
      </li>
    }
  </ol>
}

view Tally(orders: List<Order>, shop: Shop) {
  live urgencies = orders.map(order => urgency_of(order, shop.today))

  <dl class="stats wide-only">
    for urgency in Urgency.all {
      count = @urgencies.count(it => it == urgency)
      <div>
        <dt>{urgency.title}</dt>
        <dd class.danger={urgency is :overdue and count > 0}>"{count}"</dd>
      </div>
    }
    <div>
      <dt>"Value waiting"</dt>
      <dd>{words.price(orders.sum(order => order.box.parcel.total()), shop)}</dd>
    </div>
  </dl>
}

view QueuedBox(order: Order, shop: Shop, on.ask: Bool) {
  live parcel = order.box.parcel

  <div class="card queued">
    <BoxDrawing parcel={@parcel}/>
    <div class="who">
      <h3>
        <a href="/shipping/{order.box.id}">{order.buyer}</a> <StageBadge stage={order.box.stage}/>
      </h3>
      <BuyerAccount order={order}/>
      <p>{words.contents(@parcel)}</p>
      <p class="row badges">
        <small class="muted">"{words.room(@parcel)} · {words.price(@parcel.total(), shop)}"</small>
        <PaidBadge owed={order.owed} shop={shop}/>
      </p>
    </div>
    <div class="when">
      <p>
        <strong>{words.day(@parcel.deadline())}</strong> <TimeLeft
          deadline={@parcel.deadline()}
          today={shop.today}
        />
      </p>
      <small class="muted">"Set by {@parcel.most_delicate().name}"</small>
    </div>
    <div class="row actions">
      <PackButton order={order} shop={shop}/>
      <ShipButton order={order} shop={shop} on.ask={on.ask(value)}/>
    </div>
  </div>
}
