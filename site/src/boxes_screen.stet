// A buyer's own boxes.
import icons { Icon }
import widgets/toasts
import ../../share/parcel { Item, Parcel }
import ../../src/boxes { ShownBox }
import ../../src/sale { Listing }
import ../../src/shop { Shop }
import ../../src/statements { Statement }
import ./balance_views { HowToPay, owed_on }
import ./layout { Wide }
import ./listing_card { ListingCard }
import ./offers { Offer, claiming }
import ./parcel_views { AddressBlock, Contents, Deadline, PaidBadge, SizeAndCost }
import ./past_boxes { PastBoxes }
import ./words

view BoxesScreen() at "/boxes" in Wide {
  live shop = await Server.shop.front()
  live mine = await Server.boxes.mine()
  live listings = await Server.sale.listings()
  live payment_note = await Server.boxes.payment_note()
  live statement = await Server.statements.mine()
  live open = @mine.first_where(box => box.stage is :open)
  live packing = @mine.filter(box => box.stage is :packing(_))
  live closed = @mine.filter(box => box.stage is :closed)
  live shipped = @mine.filter(box => box.stage is :shipped(_))
  live parcel = copy @open?.parcel
  live fitting = offers.that_fit(@listings, @parcel, @shop)
  live claims = offers.claiming(@listings, @fitting, @parcel, @shop)

  <title>"My boxes"</title>
  <header>
    <h1>"My boxes"</h1>
    <a class="button" href="/boxes/balance">
      <Icon name={icons.wallet}/>
      "Your balance: {words.balance(@statement.balance.owed, @statement.balance.credit, @shop)}"
    </a>
  </header>
  if @open is some(box) {
    <WaitingBox
      box={box}
      shop={@shop}
      payment_note={@payment_note}
      statement={@statement}
      key={box.id}
    />
  } else {
    <div class="empty">
      <h2>"You have no open box"</h2>
      <p>"Claim a cutting to start one."</p>
      <a class="button primary" href="/">"Go to the sale"</a>
    </div>
  }
  for box in @packing + @closed {
    <WaitingBox
      box={box}
      open_id={@open?.id}
      shop={@shop}
      payment_note={@payment_note}
      statement={@statement}
    />
  }
  if @open is some(box) {
    <StillFits parcel={box.parcel} fitting={@fitting} shop={@shop} claims={@claims}/>
  }
  if not @shipped.is_empty() {
    <PastBoxes shipped={@shipped} shop={@shop} payment_note={@payment_note} statement={@statement}/>
  }
}

// A box that hasn't shipped. If it's closed, it can be joined to the one that has `open_id`.
view WaitingBox(
  box: ShownBox,
  open_id: Text? = none,
  shop: Shop,
  payment_note: Str,
  statement: Statement,
) {
  live is_open = box.stage is :open
  live is_packing = box.stage is :packing(_)

  <article class="card box" class.open={@is_open} class.closed={not @is_open}>
    <header>
      <hgroup>
        <h2>
          if @is_open {
            "Your open box"
          } else if @is_packing {
            "Being packed"
          } else {
            "Closed and ready to ship"
          }
        </h2>
        <p>
          if @is_open {
            "Keep adding until it's packed. You can put a cutting back on the day that you claim it."
          } else if @is_packing {
            "The shop is packing this box, so you can't change it now."
          } else {
            "The shop knows that it can go now."
          }
        </p>
      </hgroup>
      if @is_open {
        <button on.click={await Server.boxes.close(box.id)}>
          <Icon name={icons.package_check}/> "I'm done, close my box"
        </button>
      } else if not @is_packing {
        <div class="row">
          if open_id is some(id) { <Join closed_id={box.id} open_id={id} shop={shop}/> }
          <button on.click={await Server.boxes.reopen(box.id)}>
            <Icon name={icons.package_open}/> "Reopen"
          </button>
        </div>
      }
    </header>
    <div class="stack">
      <div class="due">
        <Deadline parcel={box.parcel} today={shop.today}/>
        <PaidBadge owed={owed_on(statement, box.id)} shop={shop}/>
      </div>
      <Contents parcel={box.parcel} shop={shop} today={shop.today}>
        view button(item) {
          if @is_open and item.claimed_on == shop.today { <PutBack box_id={box.id} item={item}/> }
        }
      </Contents>
      <div class="fields notes">
        <div>
          <h3>"Going to"</h3>
          <AddressBlock address={box.address}/>
          if @is_packing {
            <small class="muted">"To send it elsewhere, ask the shop."</small>
          } else {
            <a href="/account">"Change address"</a>
          }
        </div>
        <HowToPay note={payment_note} reference={statement.reference}/>
      </div>
    </div>
    <SizeAndCost parcel={box.parcel} shop={shop}/>
  </article>
}

view Join(closed_id: Text, open_id: Text, shop: Shop) {
  <button
    on.click={
      saved = await Server.boxes.join(closed_id, open_id)
      toasts.show(
        "Your boxes are joined. That saved {words.price(saved, shop)} in postage.",
        kind: :success,
      )
    }
  >
    <Icon name={icons.merge}/> "Join to my open box"
  </button>
}

view PutBack(box_id: Text, item: Item) {
  <button
    class="ghost small"
    aria-label="Put back {item.name}"
    on.click={
      await Server.boxes.put_back(box_id, item.cutting_id)
      toasts.show("You've put {item.name} back.")
    }
  >
    "Put back"
  </button>
}

view StillFits(parcel: Parcel, fitting: List<Listing>, shop: Shop, claims: claiming) {
  live open = some(copy parcel)

  <section class="still-fits">
    <hgroup>
      <h2>"What would still fit"</h2>
      <p>{room_advice(parcel, shop)}</p>
    </hgroup>
    if fitting.is_empty() {
      <p class="empty">"Nothing on sale fits without a larger box."</p>
    }
    <ul class="listings" tabindex="-1">
      for listing in fitting {
        <ListingCard listing={listing} shop={shop}>
          <Offer listing={listing} open={@open} shop={shop} claims={claims}/>
        </ListingCard>
      }
    </ul>
  </section>
}

fn room_advice(parcel: Parcel, shop: Shop) -> Text {
  (size, left) = (parcel.size().name, parcel.room_left())
  room = if left == 0 {
    "Your {size} box is full."
  } else {
    "Your {size} box has {words.spaces(left)} left."
  }

  next = parcel.next_size() else return "{room} That's the largest size."
  extra = words.price(next.postage - parcel.postage(), shop)
  "{room} {next.name} holds {next.capacity}, for {extra} more."
}
