// What the server saves, and the rules that it follows. Rows are held in memory, and each change is
// synced to a log on disk before the reply is sent.
import json { Json }
import time { Date }
import tzdata
import server/backend_uploads { SavedFile }
import server/members
import server/private_rows { Private }
import server/saved_state
import server/store
import ../share/address { Address }
import ../share/cutting { Details }
import ../share/ledger { Ledger }
import ../share/parcel { Parcel }
import ../share/shop_settings { Settings }
import ../share/sizes { largest }
import ./roles { Role }
import ./rules
import ./valid { is_valid }

// A form shows the message that follows each `where`.
pub type UserName = Text
  where not it.is_blank() and it.char_count() <= 100, "Enter a name of up to 100 characters."

pub type Status = on_sale | off_sale | claimed(box_id: Text)

// `version` goes in the photo's address, so that a browser fetches a new one.
pub data Photo { version: Text, file: SavedFile }

pub data Cutting { details: Details, status: Status = :on_sale, photo: Photo? = none }

pub data CuttingIndexes { on_sale: store.Index<Text> }

pub CuttingIndexes is store.Indexes<Text, Cutting> {
  fn add_keys(edit self, id: Text, cutting: Cutting) {
    if cutting.status is :on_sale { @on_sale.add(id) }
  }
}

// A box is closed by its buyer, to say that it can go now. Staff lock it against its buyer by
// starting to pack it.
pub type Stage = open | closed | packing(was_open: Bool) | shipped(day: Date)

// `is_billed` is set when it ships, so it's false of any that shipped before there were balances.
pub data SavedBox { buyer_id: Text, parcel: Parcel, stage: Stage, is_billed: Bool = false }

pub fn SavedBox.is_in_balance(self) -> Bool { @stage is not :shipped(_) or @is_billed }

pub data BoxIndexes {
  buyer: store.Index<Text>,
  open_for: store.Index<Text>,
  packing_for: store.Index<Text>,
  is_shipped: store.Index<Bool>,
  shipped_on: store.Index<Date>,
}

pub BoxIndexes is store.Indexes<Text, SavedBox> {
  fn add_keys(edit self, _id: Text, box: SavedBox) {
    @buyer.add(box.buyer_id)
    @is_shipped.add(box.stage is :shipped(_))
    if box.stage is :shipped(day) { @shipped_on.add(day) }
    if box.stage is :packing(_) { @packing_for.add(box.buyer_id) }

    // The store refuses a change that would give a buyer a second open box.
    if box.stage is :open { @open_for.add_unique(box.buyer_id) }
  }
}

pub type Tracking = Text where it.char_count() <= 100, "Keep this to 100 characters."

// A box has one from when it's being packed, or has shipped. The address is a copy, so that it
// stays as it was if the buyer moves.
pub data Shipment { address: Address, tracking: Tracking }

// What a buyer puts on a transfer, so that the shop can tell whose it is.
pub type Reference = Text where 1 <= it.size <= 8

pub data ReferenceIndexes { text: store.Index<Text> }

pub ReferenceIndexes is store.Indexes<Text, Private<Reference>> {
  fn add_keys(edit self, _user_id: Text, stored: Private<Reference>) {
    @text.add_unique(stored.read_for_index(@text))
  }
}

// What only staff may see of an entry. `made_by` is a user's id.
pub data Remark { made_by: Text, note: Text }

// The owner of a row that's only for staff. No account has this id.
pub const staff_owner = "staff"

pub data Letter { to: Text, shop_name: Text, subject: Text, text: Text }
pub Letter is Json { is_saved = true }

// `mail_key` is the same at every try, so that a mailbox can hide a second copy.
pub data Unsent { letter: Letter, mail_key: Text }

pub type Outbox = store.Table<(Text, Int), Private<Unsent>>

pub type State {
  pub settings: Settings = Settings {},

  // By user id. Show these to others, and not email addresses.
  pub names: store.Table<Text, UserName> = store.Table(),
  pub cuttings: store.Table<Text, Cutting, store.InMemory, CuttingIndexes> = store.Table(),
  pub boxes: store.Table<Text, SavedBox, store.InMemory, BoxIndexes> = store.Table(),
  pub addresses: store.Table<Text, Private<Address>> = store.Table(),   // by user id
  pub shipments: store.Table<Text, Private<Shipment>> = store.Table(),  // by box id

  // By user id. One stays even if its invitation is deleted, so that it's never given again.
  pub references: store.Table<Text, Private<Reference>, store.InMemory, ReferenceIndexes> =
    store.Table(),

  // By user id, from their first entry on.
  pub ledgers: store.Table<Text, Private<Ledger>> = store.Table(),

  // By the buyer's id, and the entry's position in their ledger.
  pub remarks: store.Table<(Text, Int), Private<Remark>> = store.Table(),

  // By the buyer's id, and a number that's higher than those of their earlier letters here.
  pub outbox: store.Table<(Text, Int), Private<Unsent>> = store.Table(),
}

pub State is store.Tables

// The date in the shop's time zone, which is what every deadline goes by.
pub fn State.today(self, now: Moment) -> Date { date_in(@settings.time_zone, now) }

fn date_in(time_zone: Text?, now: Moment) -> Date {
  name = time_zone else return time.date(now)
  zone = tzdata.load(name) else panic("a time zone is checked before it's saved")
  zone.to_local(now).date
}

// Whether a new box could hold a cutting that takes this much space.
pub fn State.can_ship(self, space: Int) -> Bool {
  claim result == any size in @settings.sizes { space <= size.capacity }

  space <= largest(@settings.sizes).capacity
}

pub const database = saved_state.Database<State>.new()

// Users sign in with an email address that they've shown is theirs. Their session is in a cookie.
pub const store_options: saved_state.Options = saved_state.Options {
  members: members.Options {
    token_transport: :cookie,
    names: :confirmed_emails,
    // So that an admin who leaves can be removed by another. Any admin can then demote or disable
    // the rest, so say that in your README.
    top_role: Role.admin.rank(),
  },
}

pub State is saved_state.Stored {
  keeps_members = true
  keeps_jobs = true
  keeps_files = true
  staff_role = Role.staff.rank()  // The lowest rank for an export that takes `Staff`.

  // This runs after every change, whichever mutation, job or sign-up made it. If a rule is broken,
  // nothing is saved. `stet prove` shows that no change can break one.
  fn rules(before: State, after: State, edit tx: saved_state.Tx) {
    State {
      settings,
      names,
      cuttings: _,
      boxes,
      addresses,
      shipments,
      references,
      ledgers,
      remarks,
      outbox,
    } = after

    is_staff = tx.role >= Role.staff.rank()
    today = before.today(tx.now)

    may_set = settings == before.settings or tx.role >= Role.admin.rank()
    kept_settings = tx.keeps_rule("only the maker can change the settings", may_set)
    proved require kept_settings

    same_money = settings.currency == before.settings.currency or boxes.size() == 0
    kept_currency = tx.keeps_rule("the currency doesn't change while there are boxes", same_money)
    proved require kept_currency

    only_own_name = names.all_changes(before.names, (member_id, _, _) => member_id == tx.user_id)
    kept_names = tx.keeps_rule("only staff can set someone else's name", only_own_name or is_staff)
    proved require kept_names

    only_own_address = addresses.all_changes(before.addresses, (id, _, address) => {
      id == tx.user_id and address?.owner == id
    })

    kept_own_address =
      tx.keeps_rule("an address is only changed by its owner, and never removed", only_own_address)
    proved require kept_own_address

    is_buyers_shipment = shipments.all_changes(before.shipments, (box_id, _, shipment) => {
      row = shipment else return is_staff and rules.is_being_packed(before.boxes.get(box_id))
      is_staff and boxes.get(box_id) is some(box) and row.owner == box.buyer_id
    })

    kept_owners = tx.keeps_rule(
      "only staff can record a shipment, and it's the buyer's to read",
      is_buyers_shipment,
    )
    proved require kept_owners

    may_edit = is_staff or rules.only_moves_own_cuttings(before, after, tx.user_id)
    kept_listings = tx.keeps_rule("only staff can list or edit a cutting", may_edit)
    proved require kept_listings

    // This one is proved as part of `is_valid`, below.
    tx.guard_rule("whatever is on sale fits in the largest box", rules.sale_can_ship(before, after))

    kept_shipped =
      tx.keeps_rule("a shipped box never changes", rules.shipped_boxes_stay(before, after))
    proved require kept_shipped

    kept_packing = tx.keeps_rule(
      "only staff can start or stop packing a box, or change one that's being packed",
      is_staff or rules.leaves_packing_alone(before, after),
    )
    proved require kept_packing

    kept_address = tx.keeps_rule(
      "a box goes to its buyer's address, and then only its tracking number can change",
      rules.shipments_keep_their_address(before, after),
    )
    proved require kept_address

    kept_terms = tx.keeps_rule(
      "a box keeps its buyer and its sizes",
      rules.boxes_keep_their_terms(before, after),
    )
    proved require kept_terms

    kept_adding = tx.keeps_rule(
      "only its buyer can add to a box, and only while it's open",
      rules.only_buyers_add(before, after, tx.user_id),
    )
    proved require kept_adding

    kept_own = tx.keeps_rule(
      "a buyer only changes their own box, and only puts back what they claimed today",
      is_staff or rules.only_changes_own_box(before, after, tx.user_id, today),
    )
    proved require kept_own

    kept_own_cuttings = tx.keeps_rule(
      "a helper only removes a cutting from their own box as any buyer can",
      tx.role >= Role.admin.rank()
        or rules.only_removes_as_a_buyer(before, after, tx.user_id, today),
    )
    proved require kept_own_cuttings

    kept_claims = tx.keeps_rule(
      "a cutting only enters a box from the sale, as it's listed, or by joining, as it was",
      rules.claims_are_as_listed(before, after, today),
    )
    proved require kept_claims

    are_permanent = references.all_changes(before.references, (id, old_row, new_row) => {
      old_row is none and new_row?.owner == id
    })

    kept_references = tx.keeps_rule("a reference is its owner's, and never changes", are_permanent)
    proved require kept_references

    has_reference =
      names.all_changes(before.names, (id, _, name) => name is none or references.has(id))
    kept_has_reference = tx.keeps_rule("whoever joins is given a reference", has_reference)
    proved require kept_has_reference

    has_no_entries = settings.currency == before.settings.currency or ledgers.size() == 0
    kept_entry_currency =
      tx.keeps_rule("the currency doesn't change once there's an entry", has_no_entries)
    proved require kept_entry_currency

    may_record = is_staff or ledgers.all_changes(before.ledgers, (_, _, _) => false)
    kept_recording = tx.keeps_rule("only staff can change anyone's entries", may_record)
    proved require kept_recording

    kept_entries = tx.keeps_rule(
      "an entry is its buyer's to read, and is never edited or removed, but only struck out",
      rules.entries_stay(before, after),
    )
    proved require kept_entries

    kept_allowances = tx.keeps_rule(
      "only the maker can give an allowance or strike out an entry",
      tx.role >= Role.admin.rank() or rules.only_adds_payments_and_refunds(before, after),
    )
    proved require kept_allowances

    leaves_own_entries = ledgers.all_changes(before.ledgers, (id, _, _) => id != tx.user_id)
    kept_own_entries = tx.keeps_rule(
      "a helper never adds an entry to their own balance",
      tx.role >= Role.admin.rank() or leaves_own_entries,
    )
    proved require kept_own_entries

    kept_signed = tx.keeps_rule(
      "a new entry has today's date, and says who made it",
      rules.new_entries_are_signed(before, after, tx.user_id, today),
    )
    proved require kept_signed

    are_for_staff = remarks.all_changes(before.remarks, (_, old_row, new_row) => {
      is_staff and old_row is none and new_row?.owner == staff_owner
    })

    kept_remarks = tx.keeps_rule("a remark is only for staff, and never changes", are_for_staff)
    proved require kept_remarks

    are_sealed = outbox.all_changes(before.outbox, ((buyer_id, _), old_row, new_row) => {
      new_row is none or (old_row is none and new_row?.owner == buyer_id)
    })

    kept_letters = tx.keeps_rule("a letter is its buyer's to read, and never changes", are_sealed)
    proved require kept_letters

    stays_billed = boxes.all_changes(before.boxes, (_, _, box) => box?.is_in_balance() != false)
    kept_billed = tx.keeps_rule("a box that ships stays in its buyer's balance", stays_billed)
    proved require kept_billed

    // No change puts a cutting in two boxes, or loses one. Only tests skip a proof.
    if not tx.skips_proof {
      proved require if is_valid(before) { is_valid(after) }
    }
  }

  // These run after every change too, and a new release tests them on the rows that it starts with.
  fn invariants(before: State, after: State, edit checks: saved_state.Checks) {
    checks.guard_rule(
      "a cutting is in only one box, only once, and as it's listed",
      rules.contents_are_claimed(before, after),
    )
    checks.guard_rule("a claimed cutting is in its box", rules.no_cutting_is_lost(before, after))

    has_address =
      after.boxes.all_new_values(before.boxes, box => box.buyer_id, id => after.addresses.has(id))
    kept_has_address = checks.keeps_rule("every box has an address to go to", has_address)
    proved require kept_has_address

    kept_in_box = checks.keeps_rule(
      "a cutting doesn't change while it's in a box",
      rules.claimed_cuttings_stay(before, after),
    )
    proved require kept_in_box

    kept_one_open =
      checks.keeps_rule("a buyer has at most one open box", rules.one_open_box_each(before, after))
    proved require kept_one_open

    kept_shipments = checks.keeps_rule(
      "a box has a shipment if it's being packed or has shipped, and only then",
      rules.shipments_match_boxes(before, after),
    )
    proved require kept_shipments

    // At a start `before` is empty. This gives the proof in `rules` a valid state to begin from.
    checks.guard_rule(
      "the stored rows agree",
      before.cuttings.size() > 0 or rules.all_rows_agree(after),
    )
  }
}
