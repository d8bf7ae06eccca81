// The panel beside the sale. It shows the buyer's open box, or else how a box works.
import ../../share/parcel { Parcel }
import ../../src/shop { Shop }
import ../../src/statements
import ./parcel_views { BoxDrawing, Deadline, PaidBadge, Receipt }
import ./words

pub view OpenBoxPanel(parcel: Parcel, shop: Shop) {
  live statement = Server.statements.mine()
  live owed = @statement?.balance.shares.first_where(it => it.bill.stage is :open)?.owed

  <aside class="card stack box-panel" aria-label="Your open box">
    <h2 class="wide-only">"Your open box"</h2>
    <div class="drawing">
      <BoxDrawing parcel={parcel}/>
      <p class="room">{words.room(parcel)}</p>
      <p class="paid-line"><PaidBadge owed={@owed} shop={shop}/></p>
    </div>
    <Deadline parcel={parcel} today={shop.today}/>
    <div class="wide-only"><Receipt parcel={parcel} shop={shop}/></div>
    <a class="button" href="/boxes">"See what's in it"</a>
  </aside>
}

pub view HowItWorks(shop: Shop) {
  <aside class="card stack how-it-works" aria-label="How it works">
    <h2>"One box, one postage"</h2>
    <ol>
      <li>"Claim a cutting, and it's yours. You can change your mind that same day."</li>
      <li>"Your box stays open, so come back for more."</li>
      <li>"It ships by the day that its most delicate cutting has to go."</li>
    </ol>
    <dl class="receipt">
      for size in shop.sizes key size.capacity {
        <div>
          <dt>"{size.name} " <span class="muted">{words.spaces(size.capacity)}</span></dt>
          <dd>{words.price(size.postage, shop)}</dd>
        </div>
      }
    </dl>
  </aside>
}
