// Plays random sales against the real server and against a plain model of the brief, and compares
// every box after every step. The model uses none of the app's own rules.
import time
import server/scenarios { TestClient, wait }
import ../share/parcel { march }
import ./account { signed_in }
import ./addresses { buyer }
import ./boxes { ShownBox }
import ./main { play }
import ./sale { Listing, claiming }
import ./shipping { shipping }
import ./stock { listed }

type Buyer = Int where 0 <= it < 2
type Plant = Int where 0 <= it < 6

// Closing and shipping apply to the buyer's open box.
type Step = claim_one(Buyer, Plant) | put_back(Buyer, Plant) | close(Buyer) | ship(Buyer) | next_day

const spaces = [1, 5, 6, 7, 11, 13]
const waits = [3, 0, 9, 1, 5, 2]

// Days count from 0, which is March 1.
data Claim { plant: Plant, day: Int }
data ModelBox { buyer: Buyer, claims: List<Claim> = [], stage: Text = "open" }
data Model { boxes: List<ModelBox> = [], day: Int = 0 }

fn ModelBox.space(self) -> Int { @claims.sum(it => spaces[it.plant]) }

fn Model.open_box(self, buyer: Buyer) -> Int? {
  @boxes.find_where(box => box.buyer == buyer and box.stage == "open")
}

fn Model.apply(edit self, step: Step) {
  match step {
    :claim_one(buyer, plant) => {
      if @boxes.any(box => box.claims.any(it => it.plant == plant)) { return }
      if @open_box(buyer) is none { @boxes.push(ModelBox { buyer }) }
      at = @open_box(buyer) else never
      if @boxes[at].space() + spaces[plant] <= 24 {
        @boxes[at].claims.push(Claim { plant, day: @day })
      }
    }
    :put_back(buyer, plant) => {
      (at, todays) = (@open_box(buyer) else return, Claim { plant, day: @day })
      @boxes[at].claims.retain(it => it != todays)
      @boxes.retain(box => not box.claims.is_empty())
    }
    :close(buyer) => if @open_box(buyer) is some(at) { @boxes[at].stage = "closed" }
    :ship(buyer) => if @open_box(buyer) is some(at) { @boxes[at].stage = "shipped" }
    :next_day => @day += 1
  }
}

fn Model.boxes_of(self, buyer: Buyer) -> List<Text> {
  @boxes.filter(box => box.buyer == buyer).reversed().map(box => {
    postage = if box.space() <= 6 { 5 } else if box.space() <= 12 { 8 } else { 12 }
    deadline = box.claims.map(it => it.day + waits[it.plant]).min() else never
    "{box.stage} {box.claims.map(it => "{it.plant}").join("+")} {postage}.00 {deadline}"
  })
}

fn real_boxes_of(person: TestClient) -> List<Text> {
  person.send(Server.boxes.mine()).map(box => {
    stage = match box.stage {
      :open => "open"
      :closed => "closed"
      :shipped(_) => "shipped"
    }

    deadline = time.days_between(march(1), box.parcel.deadline())
    "{stage} {box.parcel.items.map(it => it.name).join("+")} {box.parcel.postage()} {deadline}"
  })
}

// A refusal is fine here, since the model says whether anything should have changed.
fn take_step(step: Step, buyers: [TestClient], maker: TestClient, plants: [Listing]) {
  reply = match step {
    :claim_one(who, plant) => buyers[who].post_call(claiming(plants[plant]))
    :put_back(who, plant) => buyers[who].post_call(
      Server.boxes.put_back(open_box(buyers[who])?.id else "", plants[plant].id)
    )
    :close(who) => buyers[who].post_call(Server.boxes.close(open_box(buyers[who])?.id else ""))
    :ship(who) => maker.post_call(shipping(open_box(buyers[who]) else return))
    :next_day => return wait(24h)
  }

  expect reply.status() < 500
}

fn open_box(person: TestClient) -> ShownBox? {
  copy person.send(Server.boxes.mine()).first_where(box => box.stage is :open)
}

// Sixteen steps are enough to fill a box, and can't outlast a sign-in.
test "any run of claims, returns, closings and shipments matches the model" (steps: [Step; 16])
    with scenarios {
  set_time_limit(5m)
  play(() => {
    (buyers, maker) = ([buyer("ann"), buyer("bo")], signed_in("admin"))
    plants = List.filled_by(6, i => listed("{i}", space: spaces[i], wait_days: waits[i]))
    var model = Model {}
    for step in steps {
      take_step(step, buyers, maker, plants)
      model.apply(step)
      for who in 0..2 { expect real_boxes_of(buyers[who]) == model.boxes_of(who) }
    }
  })
}
