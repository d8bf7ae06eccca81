// The boxes that have shipped to a buyer.
import ../../src/boxes { ShownBox }
import ../../src/shop { Shop }
import ../../src/statements { Statement }
import ./balance_views { HowToPay, owed_on }
import ./parcel_views { AddressBlock, Contents, PaidBadge, SizeAndCost, StageBadge }
import ./words

pub view PastBoxes(shipped: List<ShownBox>, shop: Shop, payment_note: Str, statement: Statement) {
  <section>
    <h2>"Shipped"</h2>
    for box in shipped {
      <details class="card past-box">
        <summary>
          <StageBadge stage={box.stage}/>
          <span class="names">{words.contents(box.parcel)}</span>
          <span>{words.price(box.parcel.total(), shop)}</span>
          <PaidBadge owed={owed_on(statement, box.id)} shop={shop}/>
        </summary>
        <div class="box">
          <div class="stack">
            <Contents parcel={box.parcel} shop={shop} today={none}>
              view button(_item) {}
            </Contents>
            <div class="fields notes">
              <div><h3>"Sent to"</h3> <AddressBlock address={box.address}/></div>
              if not box.tracking.is_blank() {
                <div><h3>"Tracking number"</h3> <p>{box.tracking}</p></div>
              }
              <HowToPay note={payment_note} reference={statement.reference}/>
            </div>
          </div>
          <SizeAndCost parcel={box.parcel} shop={shop}/>
        </div>
      </details>
    }
  </section>
}
