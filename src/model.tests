// Plays random sales against the real server and against a plain model of the brief. After every
// step it compares whether that was accepted, every box, every balance, the queue and what's on
// sale. The model uses none of the app's own rules.
import calls { Edit }
import time
import server/scenarios { Reply, TestClient, wait }
import ../share/ledger { Amount, EntryKind }
import ../share/money { Price }
import ../share/parcel { march }
import ../share/shop_settings { Settings }
import ../share/sizes { BoxSize, Sizes }
import ./boxes { ShownBox }
import ./fixtures {
  as_stocked, buyer, claiming, invited, listed, marking_shipped, move_to, recording, signed_in,
  balance_line_of, striking_out,
}
import ./main { play }
import ./sale { Listing }
import ./shipping
import ./shop
import ./statements
import ./stock

type Buyer = Int where 0 <= it < 2
type Plant = Int where 0 <= it < 6

// Boxes count from the oldest, at any stage and whoever's they are, and the count wraps round.
type Nth = Int where 0 <= it < 4
type Dollars = Int where 1 <= it <= 40
type Rates = usual | dear | cramped

// Putting back and taking out apply to whichever box holds the plant, or else to the oldest.
// Joining is to that buyer's open box, if they have one. The second buyer is also a helper.
type Step =
  | claim_one(Buyer, Plant)
  | put_back(Buyer, Plant)
  | close(Buyer, Nth)
  | reopen(Buyer, Nth)
  | join(Buyer, Nth)
  | move_house(Buyer)
  | take_out(Plant)
  | helper_takes_out(Plant)
  | start_packing(Nth)
  | stop_packing(Nth)
  | ship(Nth)
  | set_on_sale(Plant, Bool)
  | set_rates(Rates)
  | record(Buyer, EntryKind, Dollars)
  | strike_out(Buyer, Nth)
  | next_day

const spaces = [1, 5, 6, 7, 11, 13]
const waits = [3, 0, 9, 1, 3, 2]
const prices = [4, 9, 2, 15, 30, 0]

// Each size's capacity and postage. The last plant fits in no cramped box.
fn Rates.sizes(self) -> List<(Int, Int)> {
  match self {
    :usual => [(6, 5), (12, 8), (24, 12)]
    :dear => [(5, 6), (13, 9), (18, 9), (30, 20)]
    :cramped => [(7, 3), (12, 7)]
  }
}

// This is none if no size has room.
fn Rates.postage(self, space: Int) -> Int? { @sizes().filter(size => size.0 >= space).min()?.1 }

// ## The model

// Days count from 0, which is March 1, and a buyer's houses count from 0 too.
data Claim { plant: Plant, day: Int }
type ModelStage = open | closed | shipped(day: Int, house: Int)

// While a box is being packed, `packed_for` is the house that it goes to, and it keeps its stage.
data ModelBox {
  buyer: Buyer,
  rates: Rates,
  claims: List<Claim> = [],
  stage: ModelStage = :open,
  packed_for: Int? = none,
}

// A refund's dollars are negative.
data ModelEntry { buyer: Buyer, dollars: Int, counts: Bool = true }

data Model {
  boxes: List<ModelBox> = [],
  entries: List<ModelEntry> = [],
  on_sale: List<Bool> = List.filled(6, true),
  houses: List<Int> = [0, 0],
  rates: Rates = :usual,
  day: Int = 0,
}

fn ModelBox.space(self) -> Int { @claims.sum(it => spaces[it.plant]) }

fn ModelBox.deadline(self) -> Int { @claims.map(it => it.day + waits[it.plant]).min() else never }

fn ModelBox.total(self) -> Int {
  (@rates.postage(@space()) else never) + @claims.sum(it => prices[it.plant])
}

fn Model.money(self, buyer: Buyer) -> Int {
  @entries.filter(it => it.buyer == buyer and it.counts).sum(it => it.dollars)
}

// Their boxes in the order that money covers them.
fn Model.in_turn(self, buyer: Buyer) -> List<ModelBox> {
  labels = List.filled_by(@day + 1, day => "shipped on {day}") + ["being packed", "closed", "open"]
  labels.flat_map(label => @boxes.filter(box => box.buyer == buyer and box.label() == label))
}

// Hands out their money a dollar at a time. Returns what each box then owes, and their credit.
fn Model.hand_out(self, buyer: Buyer) -> (List<Int>, Int) {
  var owed = @in_turn(buyer).map(box => box.total()), credit = 0
  for _ in 0..@money(buyer) {
    if owed.find_where(it => it > 0) is some(at) { owed[at] -= 1 } else { credit += 1 }
  }

  (owed, credit)
}

fn Model.open_box(self, buyer: Buyer) -> Int? {
  @boxes.find_where(box => box.buyer == buyer and box.stage is :open and box.packed_for is none)
}

fn Model.box_with(self, plant: Plant) -> Int? {
  @boxes.find_where(box => box.claims.any(it => it.plant == plant))
}

// This is none if that box has shipped, or there are no boxes.
fn Model.unshipped(self, nth: Nth) -> Int? {
  if @boxes.is_empty() or @boxes[nth % @boxes.size].stage is :shipped(_, _) { return none }
  nth % @boxes.size
}

fn Model.house_for(self, box: ModelBox) -> Int { box.packed_for else @houses[box.buyer] }

fn Model.remove(edit self, at: Int, plant: Plant) {
  @boxes[at].claims.retain(it => it.plant != plant)
  @boxes.retain(box => not box.claims.is_empty())
}

// Returns false, and changes nothing, if the step should be refused.
fn Model.apply(edit self, step: Step) -> Bool {
  match step {
    :claim_one(buyer, plant) => {
      open = @open_box(buyer)
      var box = if open is some(at) { copy @boxes[at] } else { ModelBox { buyer, rates: @rates } }
      box.claims.push(Claim { plant, day: @day })
      if not @on_sale[plant] or box.rates.postage(box.space()) is none { return false }
      if open is some(at) { @boxes[at] = box } else { @boxes.push(box) }
      @on_sale[plant] = false
    }
    :put_back(buyer, plant) => {
      at = @open_box(buyer) else return false
      if not @boxes[at].claims.has(Claim { plant, day: @day }) { return false }
      @remove(at, plant)
      @on_sale[plant] = @rates.postage(spaces[plant]) is not none
    }
    :close(buyer, nth) => {
      at = @unshipped(nth) else return false
      if @boxes[at].buyer != buyer or @boxes[at].packed_for is not none { return false }
      @boxes[at].stage = :closed
    }
    :reopen(buyer, nth) => {
      at = @unshipped(nth) else return false
      if @boxes[at].buyer != buyer or (@open_box(buyer) else at) != at { return false }
      if @boxes[at].packed_for is not none { return false }
      @boxes[at].stage = :open
    }
    :join(buyer, nth) => {
      (some(from), some(to)) = (@unshipped(nth), @open_box(buyer)) else return false
      if @boxes[from].buyer != buyer or @boxes[from].label() != "closed" { return false }
      joined = ModelBox { ..@boxes[to], claims: @boxes[to].claims + @boxes[from].claims }
      if joined.rates.postage(joined.space()) is none { return false }
      if joined.total() > @boxes[from].total() + @boxes[to].total() { return false }
      @boxes[to] = joined
      _ = @boxes.remove(from)
    }
    :move_house(buyer) => @houses[buyer] += 1
    :take_out(plant) => {
      at = @box_with(plant) else return false
      if @boxes[at].stage is :shipped(_, _) { return false }
      @remove(at, plant)
    }
    :helper_takes_out(plant) => {
      at = @box_with(plant) else return false
      return @boxes[at].buyer != 1 and @apply(:take_out(plant))
    }
    :start_packing(nth) => {
      at = @unshipped(nth) else return false
      @boxes[at].packed_for = @house_for(@boxes[at])
    }
    :stop_packing(nth) => {
      at = @unshipped(nth) else return false
      if (@open_box(@boxes[at].buyer) else at) != at { @boxes[at].stage = :closed }
      @boxes[at].packed_for = none
    }
    :ship(nth) => {
      at = @unshipped(nth) else return false
      @boxes[at].stage = :shipped(@day, @house_for(@boxes[at]))
      @boxes[at].packed_for = none
    }
    :set_on_sale(plant, is_on_sale) => {
      if @box_with(plant) is not none { return false }
      if is_on_sale and @rates.postage(spaces[plant]) is none { return false }
      @on_sale[plant] = is_on_sale
    }
    :set_rates(rates) => {
      for plant in 0..6 {
        if @on_sale[plant] and rates.postage(spaces[plant]) is none { return false }
      }

      @rates = rates
    }
    :record(buyer, kind, dollars) => {
      if kind is :refund and dollars > @hand_out(buyer).1 { return false }
      @entries.push(ModelEntry { buyer, dollars: if kind is :refund { -dollars } else { dollars } })
    }
    :strike_out(buyer, nth) => {
      theirs = List.filled_by(@entries.size, i => i).filter(i => @entries[i].buyer == buyer)
      at = theirs.get(nth) else return false
      if @entries[at].counts and @entries[at].dollars > @money(buyer) { return false }
      @entries[at].counts = false
    }
    :next_day => @day += 1
  }

  true
}

fn ModelBox.label(self) -> Text {
  if @packed_for is not none { return "being packed" }
  match @stage {
    :open => "open"
    :closed => "closed"
    :shipped(day, _) => "shipped on {day}"
  }
}

fn Model.describe(self, box: ModelBox) -> Text {
  house = if box.stage is :shipped(_, sent_to) { sent_to } else { @house_for(box) }
  contents = box.claims.map(it => "{it.plant}").join("+")
  postage = box.rates.postage(box.space()) else never
  total = box.total()
  "{contents} {box.label()}, by {box.deadline()}, {postage}.00 of {total}.00, to {street(box.buyer, house)}"
}

fn Model.balance_line(self, buyer: Buyer) -> Text {
  ((owed, credit), boxes) = (@hand_out(buyer), @in_turn(buyer))
  shares = List.filled_by(boxes.size, i => "{owed[i]}.00 of {boxes[i].total()}.00").join(", ")
  "owes {owed.sum()}.00, credit {credit}.00 [{shares}]"
}

// Each box's first cutting, and what that box owes.
fn Model.debts(self) -> List<Text> {
  var debts = List<Text>()
  for buyer in 0..2 {
    owed = @hand_out(buyer).0
    for i, box in @in_turn(buyer) { debts.push("{box.claims[0].plant} owes {owed[i]}.00") }
  }

  debts.sorted()
}

fn street(buyer: Buyer, house: Int) -> Text { "{house + 1} {names[buyer]} Street" }

// Day by day, then stage by stage, and otherwise the oldest first.
fn Model.queue(self) -> List<Text> {
  var queue = List<Text>()
  for day in 0..=(@day + 9) {
    for label in ["being packed", "closed", "open"] {
      due = @boxes.filter(box => box.label() == label and box.deadline() == day)
      queue.append(due.map(box => @describe(box)))
    }
  }

  queue
}

// ## The real server

const names: List<Text> = ["ann", "bo"]

data Sale { buyers: List<TestClient>, maker: TestClient, plants: List<Listing> }

fn describe(box: ShownBox) -> Text {
  stage = match box.stage {
    :open => Text("open")
    :closed => Text("closed")
    :packing(_) => Text("being packed")
    :shipped(day) => "shipped on {time.days_between(march(1), day)}"
  }

  (parcel, contents) = (box.parcel, box.parcel.items.map(it => it.name).join("+"))
  deadline = time.days_between(march(1), parcel.deadline())
  "{contents} {stage}, by {deadline}, {parcel.postage()} of {parcel.total()}, to {box.address.lines}"
}

// `boxes` has every box, with the oldest first. Returns whether the step was accepted.
fn Sale.apply(self, step: Step, boxes: [ShownBox], houses: [Int]) -> Bool {
  reply = match step {
    :claim_one(who, plant) => @buyers[who].post_call(claiming(@plants[plant]))
    :put_back(who, plant) => {
      id = @plants[plant].id
      @buyers[who].post_call(Server.boxes.put_back(id_of_box_with(boxes, id), id))
    }
    :close(who, nth) => @buyers[who].post_call(Server.boxes.close(nth_box(boxes, nth)?.id else ""))
    :reopen(who, nth) =>
      @buyers[who].post_call(Server.boxes.reopen(nth_box(boxes, nth)?.id else ""))
    :join(who, nth) => {
      open = @buyers[who].send(Server.boxes.mine()).first_where(it => it.stage is :open)?.id
      @buyers[who].post_call(Server.boxes.join(nth_box(boxes, nth)?.id else "", open else ""))
    }
    :move_house(who) => move_to(@buyers[who], street(who, houses[who] + 1))
    :take_out(plant) => @take_out(@maker, plant, boxes)
    :helper_takes_out(plant) => @take_out(@buyers[1], plant, boxes)
    :start_packing(nth) =>
      @maker.post_call(Server.shipping.start_packing(nth_box(boxes, nth)?.id else ""))
    :stop_packing(nth) =>
      @maker.post_call(Server.shipping.stop_packing(nth_box(boxes, nth)?.id else ""))
    :ship(nth) => @maker.post_call(marking_shipped(nth_box(boxes, nth) else return false))
    :set_on_sale(plant, is_on_sale) =>
      @maker.post_call(Server.stock.set_on_sale(as_stocked(@plants[plant]), is_on_sale))
    :set_rates(rates) => @set_rates(rates)
    :record(who, kind, dollars) =>
      @maker.post_call(recording(names[who], kind, Amount.units(dollars * 100)))
    :strike_out(who, nth) => @maker.post_call(striking_out(names[who], nth))
    :next_day => {
      wait(24h)
      return true
    }
  }

  expect reply.status() < 500
  reply.status() == 200
}

fn Sale.take_out(self, staff: TestClient, plant: Plant, boxes: [ShownBox]) -> Reply {
  id = @plants[plant].id
  staff.post_call(Server.shipping.take_out(id_of_box_with(boxes, id), id))
}

fn nth_box(boxes: [ShownBox], nth: Nth) -> ShownBox? { copy boxes.get(nth % max(boxes.size, 1)) }

fn id_of_box_with(boxes: [ShownBox], cutting_id: Str) -> Text {
  holder = boxes.first_where(box => box.parcel.holds(cutting_id))
  holder?.id else boxes.first()?.id else ""
}

fn Sale.set_rates(self, rates: Rates) -> Reply {
  sizes = rates.sizes().map(((capacity, postage)) => {
    BoxSize { name: "For {capacity}", capacity, postage: Price.units(postage * 100) }
  })

  saved = @maker.send(Server.shop.settings())
  wanted = Settings { ..saved, sizes: Sizes.of(sizes) else never }
  @maker.post_call(Server.shop.save_settings(Edit.of(saved, wanted)))
}

// Returns every box, with the oldest first.
fn Sale.expect_to_match(self, model: Model) -> List<ShownBox> {
  var boxes = List<ShownBox>()
  for who in 0..2 {
    mine = @buyers[who].send(Server.boxes.mine())
    expected = model.boxes.filter(box => box.buyer == who).reversed()
    expect mine.map(describe) == expected.map(box => model.describe(box))
    expect balance_line_of(@buyers[who]) == model.balance_line(who)
    balance = @buyers[who].send(Server.statements.mine()).balance
    expect "{balance.billed} {balance.money}"
      == "{expected.sum(box => box.total())}.00 {model.money(who)}.00"
    boxes.append(mine)
  }

  waiting = @maker.send(Server.shipping.waiting())
  expect waiting.map(it => describe(it.box)) == model.queue()
  orders = waiting + @maker.send(Server.shipping.shipped())
  debts = orders.map(it => "{it.box.parcel.items[0].name} owes {it.owed else never}")
  expect debts.sorted() == model.debts()
  on_sale = @buyers[0].send(Server.sale.listings())
  expect @plants.map(plant => on_sale.has(plant)) == model.on_sale
  expect on_sale.size == model.on_sale.count(it => it)
  boxes.sorted_by(box => box.id[..])
}

// Returns the positions of the steps that were refused.
fn compare(steps: [Step]) -> List<Int> {
  var refused = List<Int>()
  play(() => {
    plants = List.filled_by(6, i => {
      listed("{i}", price: Price.units(prices[i] * 100), space: spaces[i], wait_days: waits[i])
    })

    (helper, _) = invited(names[1], :staff)
    expect move_to(helper, street(1, 0)).status() == 200
    sale = Sale { buyers: [buyer(names[0]), helper], maker: signed_in("admin"), plants }
    var model = Model {}, boxes = List<ShownBox>()
    for position, step in steps {
      is_accepted = sale.apply(step, boxes, model.houses)
      expect is_accepted == model.apply(step)
      if not is_accepted { refused.push(position) }
      boxes = sale.expect_to_match(model)
    }
  })

  refused
}

with scenarios

// The first claims give the other steps something to work on. Twenty steps can't outlast a
// sign-in.
test "any run of a sale matches the model" (first: [(Buyer, Plant); 3], steps: [Step; 20]) {
  set_time_limit(5m)
  _ = compare(first.map(((who, plant)) => Step.claim_one(who, plant)) + steps)
}

// Random runs seldom line up this many steps.
test "a sale that shrinks its sizes, reopens a box and ships a closed one matches the model" {
  expect compare([
    :set_rates(:cramped),  // This is refused, since the last plant is on sale.
    :claim_one(0, 5),
    :claim_one(0, 0),
    :set_rates(:cramped),
    :claim_one(1, 4),
    :claim_one(1, 2),  // Refused: his box is a cramped one.
    :claim_one(0, 2),  // Hers has room.
    :put_back(0, 5),
    :set_on_sale(5, true),  // Refused: it no longer fits.
    :close(1, 1),           // His box goes ahead of hers, which is due on the same day.
    :close(0, 0),
    :set_rates(:dear),
    :claim_one(0, 3),
    :reopen(0, 0),  // Refused: she has another box open.
    :next_day,
    :put_back(0, 3),  // Refused: it's a day too late.
    :take_out(3),
    :reopen(0, 0),
    :take_out(0),
    :set_on_sale(0, true),
    :move_house(1),
    :ship(1),
    :move_house(1),
    :take_out(4),  // Refused: it has shipped.
    :claim_one(1, 0),
  ]) == [0, 5, 8, 13, 15, 23]
}

test "a sale that packs two boxes of one buyer's, who keeps moving, matches the model" {
  expect compare([
    :claim_one(0, 0),
    :start_packing(0),
    :put_back(0, 0),  // This is refused, and so are the next two.
    :close(0, 0),
    :reopen(0, 0),
    :move_house(0),
    :claim_one(0, 4),
    :claim_one(0, 3),
    :start_packing(1),
    :move_house(0),
    :start_packing(0),
    :take_out(3),
    :stop_packing(1),  // It's open again.
    :stop_packing(1),
    :stop_packing(0),  // So this one comes back closed.
    :start_packing(0),
    :move_house(0),
    :ship(0),
    :stop_packing(0),  // Refused: it has shipped.
    :start_packing(1),
    :take_out(4),
  ]) == [2, 3, 4, 18]
}

test "a sale that ships a buyer's boxes out of order, and mends their entries, matches the model" {
  expect compare([
    :claim_one(0, 0),
    :close(0, 0),
    :claim_one(0, 1),
    :close(0, 1),
    :claim_one(0, 2),
    :record(0, :payment, 16),
    :start_packing(2),
    :ship(1),
    :next_day,
    :ship(0),  // It's the oldest, but it's covered after the one that shipped yesterday.
    :stop_packing(2),
    :record(0, :refund, 1),  // Refused: she has no credit.
    :record(0, :allowance, 20),
    :record(1, :refund, 1),  // Refused: that credit isn't his.
    :take_out(2),
    :record(0, :refund, 13),
    :strike_out(0, 0),
    :strike_out(0, 1),  // Refused: only the refund would be left.
    :strike_out(0, 0),
    :strike_out(0, 2),
    :strike_out(1, 0),  // Refused: he has no entry.
  ]) == [11, 13, 17, 20]
}

// A random run seldom has a closed box beside an open one, so this starts with two.
test "any run of a sale that starts with boxes to join matches the model" (
  plants: [Plant; 3],
  rates: Rates,
  steps: [Step; 6],
) {
  set_time_limit(5m)
  start: List<Step> = [
    :claim_one(0, plants[0]),
    :close(0, 0),
    :claim_one(0, plants[1]),
    :close(0, 1),
    :set_rates(rates),
    :claim_one(0, plants[2]),
  ]

  _ = compare(start + steps[..3] + [:join(0, 1), :join(0, 0)] + steps[3..])
}

test "a sale that joins boxes with different rates and days matches the model" {
  expect compare([
    :claim_one(0, 0),
    :close(0, 0),
    :join(0, 0),  // Refused: she has no open box.
    :claim_one(0, 5),
    :close(0, 1),
    :claim_one(0, 1),
    :close(0, 2),
    :record(0, :payment, 20),
    :next_day,
    :set_rates(:dear),
    :claim_one(1, 3),
    :claim_one(0, 2),
    :join(1, 0),  // Refused: it isn't his.
    :join(0, 2),
    :put_back(0, 1),  // Refused: she claimed it yesterday.
    :join(0, 0),
    :join(0, 0),
    :take_out(0),
    :put_back(0, 2),
  ]) == [2, 12, 14]
}

test "a sale in which a helper takes out of another's box, and tries their own, matches the model" {
  expect compare([
    :claim_one(0, 0),
    :claim_one(1, 1),
    :claim_one(1, 2),
    :helper_takes_out(0),
    :helper_takes_out(1),  // Refused: it's his own.
    :put_back(1, 1),
    :next_day,
    :put_back(1, 2),  // This is refused, and so is the next.
    :helper_takes_out(2),
    :take_out(2),
  ]) == [4, 7, 8]
}
