// Who may see and do what. Queries and mutations get their rows from these functions, and don't
// test the user themselves.
import calls { CallError }
import server/backend { Staff, User }
import server/members { Member, Members }
import server/private_rows { Private }
import ../share/address { Address }
import ../share/ledger { EntryKind, Ledger }
import ../share/shop_settings { Settings }
import ./roles { Role }
import ./state { Cutting, Photo, Reference, Remark, SavedBox, Shipment, State }
import ./valid { entries_of }

pub fn is_staff(user: User) -> Bool { user.role >= Role.staff.rank() }
pub fn is_admin(user: User) -> Bool { user.role >= Role.admin.rank() }

// ## Cuttings

// Anyone may see these, even without an account. The newest comes first.
pub fn cuttings_on_sale(db: State) -> List<(Text, Cutting)> {
  db.cuttings.all_by(it => it.on_sale).reversed().to_list()
}

// Anyone may see a photo, even once its cutting has left the sale.
pub fn photo(db: State, cutting_id: Str) -> Photo? { db.cuttings.get(cutting_id)?.photo }

// A buyer learns that a cutting has been claimed, but never by whom.
pub fn cutting_on_sale(db: State, user: User, id: Str) -> Cutting {
  claim succeeds == (db.cuttings.row(id)?.status == :on_sale)
  claim if succeeds { db.cuttings.row(id) == result }

  gone = calls.not_found("That cutting is no longer on sale.")
  cutting = db.cuttings.get(id) else fail gone
  name = cutting.details.name
  match cutting.status {
    :on_sale => cutting
    :off_sale => fail gone
    :claimed(box_id) if db.boxes.get(box_id)?.buyer_id == user.id =>
      fail calls.invalid("You've already claimed {name}.")
    :claimed(_) => fail calls.invalid("Someone else has just claimed {name}.")
  }
}

pub fn all_cuttings(db: State, _staff: Staff) -> List<(Text, Cutting)> {
  db.cuttings.all().reversed().to_list()
}

pub fn cutting(db: State, _staff: Staff, id: Str) -> Cutting {
  db.cuttings.get(id) else fail calls.not_found("That cutting has been deleted.")
}

pub fn unclaimed_cutting(db: State, staff: Staff, id: Str) -> Cutting {
  found = cutting(db, staff, id)
  if found.status is :claimed(_) {
    fail calls.invalid("{found.details.name} has been claimed, so it can't be changed.")
  }

  found
}

// ## Boxes

// The newest comes first.
pub fn own_boxes(db: State, user: User) -> List<(Text, SavedBox)> {
  claim every (id, box) in result { db.boxes.row(id) == box and box.buyer_id == user.id }
  claim every id: Text {
    if db.boxes.row(id) is some(box) and box.buyer_id == user.id { result.has((id, box)) }
  }

  db.boxes.all_with_key(it => it.buyer, user.id).reversed().to_list()
}

// Someone else's box is refused in the same words as one that doesn't exist.
pub fn own_box(db: State, user: User, id: Str) -> SavedBox {
  claim succeeds == (db.boxes.row(id)?.buyer_id == user.id)

  if db.boxes.get(id) is some(box) and box.buyer_id == user.id { return box }
  fail calls.not_found("That box is no longer there.")
}

pub fn open_box(db: State, user: User) -> (Text, SavedBox)? {
  claim if result is some((id, box)) {
    db.boxes.row(id) == box and box.buyer_id == user.id and box.stage is :open
  }

  claim if result is none {
    every id: Text {
      db.boxes.row(id)?.buyer_id != user.id or db.boxes.row(id)?.stage != :open
    }
  }

  db.boxes.find(it => it.open_for, user.id)
}

pub fn has_box_being_packed(db: State, user: User) -> Bool {
  claim result == any id: Text {
    db.boxes.row(id) is some(box) and box.buyer_id == user.id and box.stage is :packing(_)
  }

  db.boxes.count_by(it => it.packing_for, user.id) > 0
}

pub fn has_open_box(db: State, _staff: Staff, buyer_id: Text) -> Bool {
  db.boxes.count_by(it => it.open_for, buyer_id) > 0
}

// The oldest comes first.
pub fn unshipped_boxes(db: State, _staff: Staff) -> List<(Text, SavedBox)> {
  claim every id: Text {
    if db.boxes.row(id) is some(box) and box.stage is not :shipped(_) { result.has((id, box)) }
  }

  claim every (id, box) in result { db.boxes.row(id) == box and box.stage is not :shipped(_) }
  claim result.all_distinct(row => row.0)

  db.boxes.all_with_key(it => it.is_shipped, false).to_list()
}

// The latest day comes first, and within a day, the newest box.
pub fn shipped_boxes(db: State, _staff: Staff) -> List<(Text, SavedBox)> {
  db.boxes.all_by(it => it.shipped_on).reversed().to_list()
}

pub fn box(db: State, _staff: Staff, id: Str) -> SavedBox {
  db.boxes.get(id)
    else fail calls.not_found("That box has been joined to another or emptied, so it's gone.")
}

// `own_id` is the caller's, as the rules have it.
pub fn check_may_take_out(staff: Staff, own_id: Str, taken_from: SavedBox) {
  if taken_from.buyer_id == own_id and not is_admin(User.of_staff(staff)) {
    fail calls.forbidden("You can't take a cutting out of your own box. Ask someone else to.")
  }
}

// ## Accounts

// Its `name` is their email address. This is none once an invitation has been deleted.
pub fn account(accounts: Members, _staff: Staff, id: Str) -> Member? { accounts.get(id) }

// For someone who has a box.
pub fn buyer_account(accounts: Members, staff: Staff, buyer_id: Str) -> Member {
  account(accounts, staff, buyer_id) else panic("a buyer's account is never removed")
}

// Everyone's id and name, since anyone can buy. Whoever joined first comes first.
pub fn buyers(db: State, _staff: Staff) -> List<(Text, Text)> {
  db.names.all().map(row => (row.key(), row.value()))
}

pub fn buyer_name(db: State, _staff: Staff, buyer_id: Str) -> Text {
  db.names.get(buyer_id) else fail no_such_buyer()
}

pub fn no_such_buyer() -> CallError { calls.not_found("There's no such buyer.") }

// ## Settings and addresses

pub fn settings(db: State, staff: Staff) -> Settings {
  if not is_admin(User.of_staff(staff)) {
    fail calls.forbidden("Only the maker can change the shop's settings.")
  }

  db.settings
}

// This is the only way for a query or a mutation to look inside a private row, as main.stet claims.
pub fn open_private<T>(user: User, stored: Private<T>) -> read T? {
  from stored

  claim (result is not none) == (stored.owner == user.id or user.role >= Role.staff.rank())

  owner = if is_staff(user) { stored.owner } else { user.id }
  stored.read(private_rows.read_as(owner))
}

pub fn address(db: State, user: User, buyer_id: Str) -> Address? {
  stored = try db.addresses.get(buyer_id)
  copy open_private(user, stored)
}

pub fn shipment(db: State, user: User, box_id: Str) -> Shipment? {
  stored = try db.shipments.get(box_id)
  copy open_private(user, stored)
}

// ## Money

pub fn reference(db: State, user: User, buyer_id: Str) -> Reference {
  claim db.references.row(buyer_id) is some(row) and row == Private<Reference>(row.owner, result)

  stored = db.references.get(buyer_id) else panic("every account has a reference")
  copy open_private(user, stored) else panic("only its owner and the staff ask for a reference")
}

pub fn ledger(db: State, user: User, buyer_id: Str) -> Ledger {
  claim result.entries == entries_of(db, buyer_id)
  claim if db.ledgers.row(buyer_id) is some(row) { row.owner == user.id or is_staff(user) }

  stored = db.ledgers.get(buyer_id) else return Ledger {}
  copy open_private(user, stored) else panic("only its owner and the staff ask for a ledger")
}

pub fn boxes_of(db: State, user: User, buyer_id: Str) -> List<(Text, SavedBox)> {
  claim every (id, box) in result { db.boxes.row(id) == box and box.buyer_id == buyer_id }
  claim every id: Text {
    if db.boxes.row(id) is some(box) and box.buyer_id == buyer_id { result.has((id, box)) }
  }

  claim result.all_distinct(row => row.0)

  if buyer_id != user.id and not is_staff(user) {
    panic("only their buyer and the staff ask for someone's boxes")
  }

  db.boxes.all_with_key(it => it.buyer, buyer_id).to_list()
}

pub fn remark(db: State, staff: Staff, buyer_id: Str, position: Int) -> Remark {
  stored = db.remarks.get((buyer_id, position)) else panic("every entry has a remark")
  copy open_private(User.of_staff(staff), stored) else panic("staff can open any row")
}

// `own_id` is the caller's. A mutation passes `tx.user_id`, since that's what the rules go by.
pub fn may_record_for(staff: Staff, own_id: Str, buyer_id: Str) -> Bool {
  buyer_id != own_id or is_admin(User.of_staff(staff))
}

pub fn check_may_record(staff: Staff, own_id: Str, buyer_id: Str, kind: EntryKind) {
  if kind is :allowance and not is_admin(User.of_staff(staff)) {
    fail calls.forbidden("Only the maker can give an allowance.")
  }

  if not may_record_for(staff, own_id, buyer_id) {
    fail calls.forbidden("You can't record {kind.noun} for yourself. Ask someone else to.")
  }
}

pub fn check_may_strike_out(staff: Staff) {
  if not is_admin(User.of_staff(staff)) {
    fail calls.forbidden("Only the maker can strike out an entry.")
  }
}
