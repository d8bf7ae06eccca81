// These tests break each rule on purpose. The mutations never do, so nothing else would notice if a
// rule were weakened or removed.
import ./boxes { remove_from }
import ../share/ledger { Entry, EntryKind }
import ../share/parcel { Item, march, parcel_of }
import ../share/sizes { BoxSize }

const plant = Details {
  name: "Plant",
  kind: :fern,
  description: "",
  price: 4,
  space: 2,
  wait_days: 5,
}

const home = Address { recipient: "Ann", lines: "1 Fern Way" }
const away = Address { recipient: "Ann", lines: "2 Moss Lane" }
const paid = Entry { kind: :payment, amount: 9, day: march(1) }
const packing = Stage.packing(was_open: true)

// The fern is on sale, and the vine isn't. Ann has a box at each stage, and each has two cuttings
// that she claimed on March 1. She has made one payment.
fn sample_state() -> State {
  var db = State {}
  db.cuttings.insert("fern", Cutting { details: plant })
  db.cuttings.insert("vine", Cutting { details: plant, status: :off_sale })
  for id in ["ann", "bo"] { db.addresses.insert(id, Private(id, home)) }
  db.references.insert("ann", Private<Reference>("ann", "K7M3CX"))
  set_entries(edit db, [paid])
  db.remarks.insert(("ann", 0), remark_by("sam"))
  db.outbox.insert(("ann", 1), letter_for("ann", "Paid"))
  for (box_id, stage) in [
    ("shipped", Stage.shipped(march(2))),
    ("packing", packing),
    ("closed", :closed),
    ("open", :open),
  ] {
    for number in 1..=2 {
      db.cuttings.insert("{box_id} {number}", Cutting { details: plant })
      force_in(edit db, box_id, Item("{box_id} {number}", plant, march(1)))
    }

    set_stage(edit db, box_id, stage)
  }

  for id in ["shipped", "packing"] { db.shipments.insert(id, sent_to(home)) }
  db
}

// Adds an item to a box, or to a new one of `buyer_id`'s, with none of a mutation's checks.
fn force_in(edit db: State, box_id: Str, item: Item, buyer_id: Str = "ann") {
  var box = db.boxes.get(box_id) else SavedBox { buyer_id, parcel: parcel_of([item]), stage: :open }
  if db.boxes.has(box_id) { box.parcel = box.parcel.plus(item) else never }
  db.boxes.put(box_id, box)
  set_status(edit db, item.cutting_id, :claimed(box_id))
}

fn set_status(edit db: State, id: Str, status: Status) {
  expect db.cuttings.update(id, cutting => { cutting.status = copy status })
}

fn set_stage(edit db: State, id: Str, stage: Stage) {
  expect db.boxes.update(id, box => { (box.stage, box.is_billed) = (stage, stage is :shipped(_)) })
}

fn sent_to(address: Address, tracking: Tracking = "", owner: Str = "ann") -> Private<Shipment> {
  Private(owner, Shipment { address, tracking })
}

fn ship(edit db: State, id: Str, address: Address) {
  set_stage(edit db, id, :shipped(march(3)))
  db.shipments.put(id, sent_to(address))
}

fn start_packing(edit db: State, id: Str, address: Address) {
  set_stage(edit db, id, packing)
  db.shipments.insert(id, sent_to(address))
}

fn remove_first(edit db: State, box_id: Str) {
  box = db.boxes.get(box_id) else never
  remove_from(edit db, box_id, box, "{box_id} 1")
}

fn claimed_today(id: Str) -> Item { Item(id, plant, march(3)) }

// Returns the name of the first rule that stops `user_id` from making this edit, if any does.
fn broken_rule(
  user_id: Str,
  role: Role = :member,
  day: Int = 3,
  make_edit: fn(edit State),
) -> Text? {
  before = sample_state()
  var after = copy before, tx = saved_state.fake_tx(user_id, march(day).start_of_day(), role.rank())
  make_edit(edit after)
  saved_state.run_rules(before, after, edit tx)
  tx.broken_rule.map(rule => "{rule.text()}")
}

// ## The shop and its people

test "only the maker can change the settings" {
  expect broken_rule("mo", :admin, db => db.settings.name = "Fernery") is none
  expect broken_rule("sam", :staff, db => db.settings.name = "Fernery")
    == "only the maker can change the settings"
  expect broken_rule("mo", :admin, db => db.settings.currency = :eur)
    == "the currency doesn't change while there are boxes"
}

test "only staff can set someone else's name" {
  expect broken_rule("ann", db => db.names.put("ann", "Ann")) is none
  expect broken_rule("bo", :staff, db => db.names.put("ann", "Ann")) is none
  expect broken_rule("bo", db => db.names.put("ann", "Ann"))
    == "only staff can set someone else's name"
}

test "an address is only changed by its owner, and never removed" {
  rule = "an address is only changed by its owner, and never removed"
  expect broken_rule("ann", db => db.addresses.put("ann", Private("ann", away))) is none
  expect broken_rule("mo", :admin, db => db.addresses.put("ann", Private("ann", away))) == rule
  expect broken_rule("ann", db => db.addresses.put("ann", Private("bo", away))) == rule
  expect broken_rule("ann", db => db.addresses.remove("ann")) == rule
}

test "only staff can record a shipment, and it's the buyer's to read" {
  rule = "only staff can record a shipment, and it's the buyer's to read"
  (tracked, bos) = (sent_to(home, tracking: "AB123"), sent_to(home, owner: "bo"))
  expect broken_rule("sam", :staff, db => db.shipments.put("shipped", tracked)) is none
  expect broken_rule("sam", :staff, db => db.shipments.put("shipped", bos)) == rule
  expect broken_rule("ann", db => db.shipments.put("shipped", tracked)) == rule
  expect broken_rule("mo", :admin, db => db.shipments.remove("shipped")) == rule
  expect broken_rule("ann", db => db.shipments.remove("packing")) == rule
  expect broken_rule("ann", db => db.shipments.put("packing", sent_to(away))) == rule
}

test "only staff can list or edit a cutting" {
  (id, cheap) = (each("fern", "new"), Cutting { details: Details { ..plant, price: 1 } })
  rule = "only staff can list or edit a cutting"
  expect broken_rule("sam", :staff, db => db.cuttings.put(id, cheap)) is none
  expect broken_rule("ann", db => db.cuttings.put(id, cheap)) == rule
  expect broken_rule("ann", db => set_status(edit db, "vine", :on_sale)) == rule
}

test "whatever is on sale fits in the largest box" {
  (rule, tree) = ("whatever is on sale fits in the largest box", Details { ..plant, space: 25 })
  tin = BoxSize { name: "Tin", capacity: 1, postage: 2 }
  expect broken_rule("mo", :admin, db => db.cuttings.put("tree", Cutting { details: tree })) == rule
  expect broken_rule("mo", :admin, db => db.settings.sizes = [tin]) == rule
}

// ## Boxes

test "a shipped box never changes, even for the maker" {
  rule = "a shipped box never changes"
  expect broken_rule("ann", db => force_in(edit db, "shipped", claimed_today("fern"))) == rule
  expect broken_rule("mo", :admin, db => set_stage(edit db, "shipped", :closed)) == rule
  expect broken_rule("mo", :admin, db => db.boxes.remove("shipped")) == rule
}

test "only staff can start or stop packing a box, or change one that's being packed" {
  rule = "only staff can start or stop packing a box, or change one that's being packed"
  expect broken_rule("sam", :staff, db => start_packing(edit db, "open", home)) is none
  expect broken_rule("sam", :staff, db => remove_first(edit db, "packing")) is none
  expect broken_rule("ann", db => set_stage(edit db, "open", packing)) == rule
  expect broken_rule("ann", db => set_stage(edit db, "packing", :closed)) == rule
  expect broken_rule("ann", day: 1, db => remove_first(edit db, "packing")) == rule
  expect broken_rule("ann", db => force_in(edit db, "packing", claimed_today("fern"))) == rule
}

test "a box goes to its buyer's address, and then only its tracking number can change" {
  rule = "a box goes to its buyer's address, and then only its tracking number can change"
  expect broken_rule("sam", :staff, db => ship(edit db, "closed", home)) is none
  expect broken_rule("mo", :admin, db => ship(edit db, "closed", away)) == rule
  expect broken_rule("mo", :admin, db => start_packing(edit db, "closed", away)) == rule
  expect broken_rule("sam", :staff, db => ship(edit db, "packing", home)) is none
  expect broken_rule("mo", :admin, db => ship(edit db, "packing", away)) == rule
  moved = each(away, Address { ..home, recipient: "Bo" })
  expect broken_rule("mo", :admin, db => db.shipments.put("shipped", sent_to(moved))) == rule

  // Not even to where the buyer lives now.
  expect broken_rule("ann", :staff, db => {
    db.addresses.put("ann", Private("ann", moved))
    db.shipments.put("shipped", sent_to(moved))
  }) == rule
}

test "a box has a shipment if it's being packed or has shipped, and only then" {
  rule = "a box has a shipment if it's being packed or has shipped, and only then"
  expect broken_rule("mo", :admin, db => set_stage(edit db, "open", packing)) == rule
  expect broken_rule("mo", :admin, db => set_stage(edit db, "packing", :closed)) == rule
  expect broken_rule("mo", :admin, db => db.shipments.remove("packing")) == rule
  expect broken_rule("mo", :admin, db => set_stage(edit db, "open", :shipped(march(3)))) == rule
  expect broken_rule("mo", :admin, db => db.shipments.put("open", sent_to(home))) == rule
}

test "a box keeps its buyer and its sizes" {
  rule = "a box keeps its buyer and its sizes"
  expect broken_rule("mo", :admin, db => _ =
      db.boxes.update("open", box => { box.buyer_id = "bo" }))
    == rule
  expect broken_rule(
    "ann",
    db => _ = db.boxes.update("open", box => box.parcel.sizes[0].postage = 0),
  ) == rule
}

test "a buyer has at most one open box" {
  rule = "a buyer has at most one open box"
  expect broken_rule("ann", db => set_stage(edit db, "closed", :open)) == rule
  expect broken_rule("ann", db => force_in(edit db, "new", claimed_today("fern"))) == rule
  expect broken_rule("ann", db => {
    set_stage(edit db, "open", :closed)
    set_stage(edit db, "closed", :open)
  }) is none
}

test "only its buyer can add to a box, and only while it's open" {
  (rule, fern) =
    ("only its buyer can add to a box, and only while it's open", claimed_today("fern"))
  expect broken_rule("ann", db => force_in(edit db, "open", fern)) is none
  expect broken_rule("bo", db => force_in(edit db, "new", fern, buyer_id: "bo")) is none
  expect broken_rule("ann", db => force_in(edit db, "closed", fern)) == rule
  expect broken_rule("mo", :admin, db => force_in(edit db, "open", fern)) == rule
  expect broken_rule("mo", :admin, db => force_in(edit db, "new", fern, buyer_id: "bo")) == rule
}

test "a buyer only changes their own box, and only puts back what they claimed today" {
  rule = "a buyer only changes their own box, and only puts back what they claimed today"
  expect broken_rule("ann", db => set_stage(edit db, "open", :closed)) is none
  expect broken_rule("bo", db => set_stage(edit db, "open", :closed)) == rule
  expect broken_rule("ann", db => set_stage(edit db, "open", :shipped(march(3)))) == rule
  expect broken_rule("ann", day: 1, db => remove_first(edit db, "open")) is none
  expect broken_rule("ann", day: 2, db => remove_first(edit db, "open")) == rule
  expect broken_rule("ann", day: 1, db => remove_first(edit db, "closed")) == rule
  expect broken_rule("sam", :staff, db => remove_first(edit db, "closed")) is none
}

test "a helper only removes a cutting from their own box as any buyer can" {
  rule = "a helper only removes a cutting from their own box as any buyer can"
  (box_id, day) = (each("open", "closed", "packing"), each(1, 2))
  expect broken_rule("ann", :staff, day: day, db => remove_first(edit db, box_id))
    == (if box_id == "open" and day == 1 { none } else { some(Text(rule)) })
  expect broken_rule("sam", :staff, day: day, db => remove_first(edit db, box_id)) is none
  expect broken_rule("ann", :admin, day: day, db => remove_first(edit db, box_id)) is none
}

test "a cutting only enters a box from the sale, as it's listed, or by joining, as it was" {
  fern = claimed_today("fern")
  item = each(
    claimed_today("vine"),
    claimed_today("open 1"),
    Item { ..fern, price: 3 },
    Item { ..fern, space: 1 },
    Item { ..fern, deadline: march(9) },
    Item { ..fern, claimed_on: march(4) },
  )
  expect broken_rule("mo", :admin, db => force_in(edit db, "new", item, buyer_id: "mo"))
    == "a cutting only enters a box from the sale, as it's listed, or by joining, as it was"
}

// Moves these into another box, and removes the one that they were in, with no checks.
fn force_join(edit db: State, from_id: Str, to_id: Str, items: [Item]) {
  for item in items { force_in(edit db, to_id, item) }
  db.boxes.remove(from_id)
}

fn items_of(box_id: Str) -> List<Item> { sample_state().boxes.get(box_id)?.parcel.items else never }

test "its buyer can join a closed box to their open one, and nobody else can" {
  items = items_of("closed")
  role = each(Role.member, :staff, :admin)
  expect broken_rule("ann", role, db => force_join(edit db, "closed", "open", items)) is none
  expect broken_rule("bo", db => force_join(edit db, "closed", "open", items))
    == "only staff can list or edit a cutting"
  expect broken_rule("mo", :admin, db => force_join(edit db, "closed", "open", items))
    == "only its buyer can add to a box, and only while it's open"
}

test "joining moves all of a closed box's cuttings, in order and as they were" {
  [first, second] = items_of("closed") else never
  items: List<Item> = each(
    [first],
    [second, first],
    [first, second, second],
    [first, Item { ..second, claimed_on: march(3) }],
    [first, Item { ..second, deadline: march(9) }],
  )
  expect broken_rule("ann", db => force_join(edit db, "closed", "open", items))
    == "a buyer only changes their own box, and only puts back what they claimed today"
  expect broken_rule("ann", :admin, db => force_join(edit db, "closed", "open", items))
    == "a cutting only enters a box from the sale, as it's listed, or by joining, as it was"
}

test "not even the maker can join a box that's being packed, or join into a new one" {
  (from_id, to_id) = each(("packing", "open"), ("closed", "new"))
  expect broken_rule("ann", :admin, db => force_join(edit db, from_id, to_id, items_of(from_id)))
    == "a cutting only enters a box from the sale, as it's listed, or by joining, as it was"
}

test "not even the maker can join someone else's box to their own" {
  var before = sample_state()
  expect before.boxes.update("closed", box => { box.buyer_id = "bo" })
  var after = copy before
  force_join(edit after, "closed", "open", items_of("closed"))
  expect not box_rules.claims_are_as_listed(before, after, march(3))
}

test "a cutting is in only one box, only once, and as it's listed" {
  again = Item("open 1", plant, march(1))
  expect broken_rule("ann", db => force_in(edit db, "open", again))
    == "a cutting is in only one box, only once, and as it's listed"

  expect broken_rule("mo", :admin, db => {
    db.cuttings.put("fern", Cutting { details: Details { ..plant, price: 9 } })
    force_in(edit db, "new", claimed_today("fern"), buyer_id: "mo")
  }) == "a cutting is in only one box, only once, and as it's listed"
}

test "a start's check finds a cutting that's in two boxes, in none, or too large to sell" {
  var db = sample_state()
  expect cutting_rules.all_rows_agree(db)
  match each(1, 2, 3) {
    1 => force_in(edit db, "new", claimed_today("shipped 1"), buyer_id: "bo")
    2 => set_status(edit db, "fern", :claimed("open"))
    else => db.cuttings.put("tree", Cutting { details: Details { ..plant, space: 25 } })
  }

  expect not cutting_rules.all_rows_agree(db)
}

test "a cutting doesn't change while it's in a box" {
  (rule, id) = ("a cutting doesn't change while it's in a box", each("open 1", "shipped 1"))
  expect broken_rule("mo", :admin, db => set_status(edit db, id, :on_sale)) == rule
  expect broken_rule("mo", :admin, db => db.cuttings.remove(id)) == rule
}

// This looks like a start, and the other rules pass it, since it edits no box or cutting.
test "all the rows are checked if there were no cuttings before" {
  var before = sample_state()
  before.cuttings.clear()
  var after = copy before, tx = saved_state.fake_tx("ann", march(3).start_of_day())
  after.names.put("ann", "Ann")
  saved_state.run_rules(before, after, edit tx)
  expect tx.broken_rule.map(rule => "{rule.text()}") == "the stored rows agree"
}

test "a claimed cutting is in its box" {
  rule = "a claimed cutting is in its box"
  expect broken_rule("mo", :admin, db => db.boxes.remove("open")) == rule
  expect broken_rule("mo", :admin, db => set_status(edit db, "fern", :claimed("open"))) == rule
}

test "every box has an address to go to" {
  expect broken_rule("cy", db => force_in(edit db, "new", claimed_today("fern"), buyer_id: "cy"))
    == "every box has an address to go to"
}

// ## Money

test "a reference is its owner's, and never changes" {
  rule = "a reference is its owner's, and never changes"
  (anns, bos) = (Private<Reference>("ann", "33WWHH"), Private<Reference>("bo", "33WWHH"))
  expect broken_rule("bo", db => db.references.put("bo", bos)) is none
  expect broken_rule("bo", db => db.references.put("bo", anns)) == rule
  expect broken_rule("mo", :admin, db => db.references.put("ann", anns)) == rule
  expect broken_rule("mo", :admin, db => db.references.remove("ann")) == rule
}

test "whoever joins is given a reference" {
  expect broken_rule("cy", db => db.names.put("cy", "Cy")) == "whoever joins is given a reference"
}

fn set_entries(edit db: State, entries: [Entry], owner: Str = "ann") {
  db.ledgers.put("ann", Private(owner, Ledger { entries }))
}

fn remark_by(made_by: Str, owner: Str = staff_owner) -> Private<Remark> {
  Private(owner, Remark { made_by, note: "" })
}

fn add_entry(edit db: State, made_by: Str, kind: EntryKind = :payment, day: Int = 3) {
  set_entries(edit db, [paid, Entry { kind, amount: 1, day: march(day) }])
  db.remarks.put(("ann", 1), remark_by(made_by))
}

test "the currency doesn't change once there's an entry" {
  var before = State {}, tx = saved_state.fake_tx("mo", march(3).start_of_day(), Role.admin.rank())
  set_entries(edit before, [paid])
  var after = copy before
  after.settings.currency = :eur
  saved_state.run_rules(before, after, edit tx)
  expect tx.broken_rule.map(rule => "{rule.text()}")
    == "the currency doesn't change once there's an entry"
}

test "only staff can change anyone's entries" {
  expect broken_rule("sam", :staff, db => add_entry(edit db, "sam")) is none
  expect broken_rule("ann", db => add_entry(edit db, "ann"))
    == "only staff can change anyone's entries"
}

test "an entry is its buyer's to read, and is never edited or removed, but only struck out" {
  rule = "an entry is its buyer's to read, and is never edited or removed, but only struck out"
  edited = each(
    Entry { ..paid, amount: 8 },
    Entry { ..paid, kind: :allowance },
    Entry { ..paid, day: march(2), is_struck_out: true },
  )
  expect broken_rule("mo", :admin, db => set_entries(edit db, [edited])) == rule
  expect broken_rule("mo", :admin, db => set_entries(edit db, [])) == rule
  expect broken_rule("mo", :admin, db => set_entries(edit db, [paid], owner: "bo")) == rule
  expect broken_rule("mo", :admin, db => db.ledgers.remove("ann")) == rule

  // Nor is a striking out undone.
  var struck = sample_state()
  set_entries(edit struck, [Entry { ..paid, is_struck_out: true }])
  var restored = copy struck
  set_entries(edit restored, [paid])
  expect not money_rules.entries_stay(struck, restored)
}

test "only the maker can give an allowance or strike out an entry" {
  (rule, struck) = (
    "only the maker can give an allowance or strike out an entry",
    Entry { ..paid, is_struck_out: true },
  )
  expect broken_rule("mo", :admin, db => add_entry(edit db, "mo", :allowance)) is none
  expect broken_rule("mo", :admin, db => set_entries(edit db, [struck])) is none
  expect broken_rule("sam", :staff, db => add_entry(edit db, "sam", :allowance)) == rule
  expect broken_rule("sam", :staff, db => set_entries(edit db, [struck])) == rule
}

test "a helper never adds an entry to their own balance" {
  kind = each(EntryKind.payment, :refund)
  expect broken_rule("sam", :staff, db => add_entry(edit db, "sam", kind)) is none
  expect broken_rule("ann", :admin, db => add_entry(edit db, "ann", kind)) is none
  expect broken_rule("ann", :staff, db => add_entry(edit db, "ann", kind))
    == "a helper never adds an entry to their own balance"
}

test "a new entry has today's date, and says who made it" {
  rule = "a new entry has today's date, and says who made it"
  expect broken_rule("sam", :staff, db => add_entry(edit db, "sam", day: 2)) == rule
  expect broken_rule("sam", :staff, db => add_entry(edit db, "mo")) == rule
  expect broken_rule("sam", :staff, day: 1, db => set_entries(edit db, [paid, paid])) == rule
}

test "a remark is only for staff, and never changes" {
  (rule, anns) = ("a remark is only for staff, and never changes", remark_by("mo", owner: "ann"))
  expect broken_rule("mo", :admin, db => db.remarks.put(("ann", 0), remark_by("mo"))) == rule
  expect broken_rule("mo", :admin, db => db.remarks.remove(("ann", 0))) == rule
  expect broken_rule("mo", :admin, db => db.remarks.put(("ann", 1), anns)) == rule
  expect broken_rule("ann", db => db.remarks.put(("ann", 1), remark_by("ann"))) == rule
}

test "a box that ships stays in its buyer's balance" {
  expect broken_rule("mo", :admin, db => {
    ship(edit db, "closed", home)
    _ = db.boxes.update("closed", box => { box.is_billed = false })
  }) == "a box that ships stays in its buyer's balance"
}

fn letter_for(owner: Str, text: Str) -> Private<Unsent> {
  letter = Letter { to: "ann@example.com", shop_name: "Fernery", subject: "News", text }
  Private(owner, Unsent { letter, mail_key: text })
}

test "a letter is its buyer's to read, and never changes" {
  rule = "a letter is its buyer's to read, and never changes"
  expect broken_rule("mo", :admin, db => db.outbox.put(("ann", 2), letter_for("ann", "Sent")))
    is none
  expect broken_rule("mo", :admin, db => db.outbox.remove(("ann", 1))) is none
  expect broken_rule("mo", :admin, db => db.outbox.put(("ann", 2), letter_for("bo", "Sent")))
    == rule
  expect broken_rule("mo", :admin, db => db.outbox.put(("ann", 1), letter_for("ann", "Sent")))
    == rule
}
