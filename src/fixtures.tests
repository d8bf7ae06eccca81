// The people, cuttings, boxes and payments that scenes are built from. `play` in main.tests runs a
// scene, and sample_sale.tests has a whole shop.
//
// `Server.FILE.NAME(…)` makes the call that the page would. A client's `send` sends it and returns
// the result, or fails as it would on the page. `post_call` returns the whole reply. A helper whose
// name ends in -ing, such as `claiming`, returns a call for someone to send.
import calls { Edit, ExportCall, Seen }
import test_tabs { BrowserTab }
import server/scenarios {
  Checkpoint, Reply, TestClient, anonymous, as_user, becomes_true, checkpoint, last_as_reply,
}
import ../share/address { Address }
import ../share/cutting { Details, Kind, Name, Space, WaitDays }
import ../share/ledger { Amount, EntryKind }
import ../share/money { Money, Price }
import ../share/shop_settings { Settings }
import ./account
import ./addresses
import ./boxes { ShownBox }
import ./payments { Account }
import ./people
import ./reset
import ./roles { Role }
import ./sale { Listing }
import ./shipping { Tracking }
import ./shop
import ./statements
import ./stock { Stocked }

// ## People

// The settings in `play` add an admin, who is `signed_in("admin")`.
pub fn signed_in(name: Str) -> TestClient {
  signing_in = Server.account.sign_in("{name}@example.com", "a-password")
  as_user(name).with_login(anonymous().post_call(signing_in))
}

pub fn joined(name: Str) -> TestClient {
  since = checkpoint()
  _ = post_join(name, none)
  as_user(name).with_login(post_join(name, mailed_code(name, since)))
}

pub fn post_join(name: Str, code: Text?) -> Reply {
  anonymous().post_call(Server.account.join(name, "{name}@example.com", "a-password", code))
}

// Returns the code in the newest mail to them, which starts with that or with a link that ends in
// it.
pub fn mailed_code(name: Str, since: Checkpoint) -> Text {
  to_them: Text = "MAIL {name.lower_ascii()}@example.com"
  expect becomes_true(20s, () => not since.outgoing_calls(to_them).is_empty())
  line = copy last_as_reply(since.outgoing_calls(to_them)).body.lines()[0]
  Text(line.cut('#').1 else line)
}

pub fn join_by_form(tab: BrowserTab, name: Str) {
  tab.click("Create an account")
  tab.type("Email", "{name}@example.com")
  tab.type("Name", name)
  tab.type("Password", "a-password")
  since = checkpoint()
  tab.click("Join")
  tab.type("Code", mailed_code(name, since))
  tab.click("Join")
}

pub fn sign_in_by_form(tab: BrowserTab, name: Str, password: Str) {
  tab.type("Email", "{name}@example.com")
  tab.type("Password", password)
  tab.click("Sign in")
}

// Returns someone whom the admin has invited, and their account's id.
pub fn invited(name: Str, role: Role = :member, called: Str? = none) -> (TestClient, Text) {
  (admin, since) = (signed_in("admin"), checkpoint())
  admin.send(Server.people.invite(called else name, "{name}@example.com", role))
  anonymous().send(Server.reset.set_password(mailed_code(name, since), "a-password"))
  (signed_in(name), id_of(admin, name))
}

pub fn id_of(staff: TestClient, name: Str) -> Text {
  everyone = staff.send(Server.people.list())
  copy (everyone.first_where(it => it.email == "{name}@example.com") else panic("not listed")).id
}

pub fn reference_of(name: Str) -> Text {
  everyone = signed_in("admin").send(Server.people.list())
  copy (everyone.first_where(it => it.email == "{name}@example.com") else never).reference
}

// Someone who has joined and given their address.
pub fn buyer(name: Str) -> TestClient {
  person = joined(name)
  expect move_to(person, "1 {name} Street", recipient: name).status() == 200
  person
}

pub fn move_to(person: TestClient, lines: Str, recipient: Str = "The Owner") -> Reply {
  saved = person.send(Server.addresses.mine())
  person.post_call(Server.addresses.save(Edit.of(saved, some(Address { recipient, lines }))))
}

// ## The shop and its cuttings

pub fn change_settings(change: fn(edit Settings)) {
  maker = signed_in("admin")
  saved = maker.send(Server.shop.settings())
  var wanted = copy saved
  change(edit wanted)
  _ = maker.send(Server.shop.save_settings(Edit.of(saved, wanted)))
}

// The maker lists a cutting.
pub fn listed(
  name: Name,
  kind: Kind = :fern,
  price: Price = 4,
  space: Space = 1,
  wait_days: WaitDays = 7,
) -> Listing {
  details = Details { name, kind, description: "", price, space, wait_days }
  id = signed_in("admin").send(Server.stock.add(details))
  copy anonymous().send(Server.sale.listings()).first_where(it => it.id == id) else never
}

pub fn orchid() -> Listing { listed("Orchid", price: 20, space: 6, wait_days: 2) }

pub fn edit_listing(listing: Listing, change: fn(edit Details)) {
  maker = signed_in("admin")
  saved = maker.send(Server.stock.one(listing.id)).details
  var wanted = copy saved
  change(edit wanted)
  _ = maker.send(Server.stock.update(listing.id, Edit.of(saved, wanted)))
}

pub fn set_price(listing: Listing, price: Price) { edit_listing(listing, it => it.price = price) }

pub fn names_on_sale() -> List<Text> {
  anonymous().send(Server.sale.listings()).map(listing => listing.details.name)
}

pub fn as_stocked(listing: Listing) -> Seen<Stocked> {
  Seen.of(signed_in("admin").send(Server.stock.one(listing.id)))
}

// ## Boxes

pub fn claiming(cutting: Listing, postage_shown: Money = 99) -> ExportCall<()> {
  Server.sale.claim_cutting(Seen.of(cutting), postage_shown)
}

// Someone who has a box with one cutting in it, which is named after them.
pub fn buyer_with_box(name: Str, wait_days: Int = 7) -> TestClient {
  person = buyer(name)
  person.send(claiming(listed("{name}'s fern", wait_days: wait_days)))
  person
}

// Has someone claim a cutting, and returns the id of the box that it's in.
pub fn open_with(person: TestClient, cutting: Listing) -> Text {
  person.send(claiming(cutting))
  newest_box(person).id
}

// The same, but they then close that box.
pub fn close_with(person: TestClient, cutting: Listing) -> Text {
  id = open_with(person, cutting)
  person.send(Server.boxes.close(id))
  id
}

// Ann, the id of her closed box with Fern, and that of her open one with Moss.
pub fn ann_with_two_boxes() -> (TestClient, Text, Text) {
  ann = buyer("ann")
  closed_id = close_with(ann, listed("Fern"))
  open_id = open_with(ann, listed("Moss"))
  (ann, closed_id, open_id)
}

pub fn newest_box(person: TestClient) -> ShownBox { copy person.send(Server.boxes.mine())[0] }

// Someone's open box in a line: its contents, its size, its postage and its last shipping day.
pub fn open_box_of(person: TestClient) -> Text {
  parcel = person.send(Server.sale.my_parcel()) else return "no box"
  names = parcel.items.map(item => item.name).join(", ")
  "{names}: {parcel.size().name} {parcel.postage()} by {parcel.deadline()}"
}

// Has the maker start packing someone's newest box, and returns its id.
pub fn start_packing_for(person: TestClient) -> Text {
  id = newest_box(person).id
  signed_in("admin").send(Server.shipping.start_packing(id))
  id
}

pub fn marking_shipped(box: ShownBox, tracking: Tracking = "") -> ExportCall<()> {
  Server.shipping.mark_shipped(Seen.of(box), tracking)
}

// ## Money

pub fn account_for(name: Str) -> Account {
  maker = signed_in("admin")
  maker.send(Server.payments.one(id_of(maker, name)))
}

// The call that a form would make, if it were opened now.
pub fn recording(name: Str, kind: EntryKind, amount: Amount, note: Str = "") -> ExportCall<()> {
  Server.payments.record(Seen.of(account_for(name).revision), kind, amount, note)
}

pub fn pay(name: Str, amount: Amount) { signed_in("admin").send(recording(name, :payment, amount)) }

pub fn striking_out(name: Str, position: Int) -> ExportCall<()> {
  Server.payments.strike_out(id_of(signed_in("admin"), name), position)
}

pub fn owed_by(person: TestClient) -> Money { person.send(Server.statements.mine()).balance.owed }

// Someone's balance, and then what each box owes, in the order that money covers them.
pub fn balance_line_of(person: TestClient) -> Text {
  balance = person.send(Server.statements.mine()).balance
  boxes = balance.shares.map(it => "{it.owed} of {it.bill.total}").join(", ")
  "owes {balance.owed}, credit {balance.credit} [{boxes}]"
}

// ## Paper

// Reads a tab while it's in its print styles.
pub fn on_paper<T: Owned>(tab: BrowserTab, look: fn() -> T) -> T {
  tab.set_printing(true)
  found = look()
  tab.set_printing(false)
  found
}

// All that's on the sheet, if the tab is printed.
pub fn printed(tab: BrowserTab) -> Text { on_paper(tab, () => tab.screen()) }
