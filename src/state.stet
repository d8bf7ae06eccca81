// What the server saves, and the rules that it follows. Rows are held in memory, and each change is
// synced to a log on disk before the reply is sent.
import json { Json }
import time { Date }
import tzdata
import server/backend_uploads { SavedFile }
import server/members
import server/private_rows { Private }
import server/saved_state
import server/store
import ../share/address { Address }
import ../share/cutting { Details }
import ../share/ledger { Ledger }
import ../share/parcel { Parcel }
import ../share/shop_settings { Settings }
import ../share/sizes { largest }
import ./roles { Role }
import ./rules/box_rules
import ./rules/cutting_rules
import ./rules/letter_rules
import ./rules/money_rules
import ./rules/people_rules
import ./rules/settings_rules
import ./rules/shipment_rules
import ./valid { is_valid }

// A form shows the message that follows each `where`.
pub type UserName = Text
  where not it.is_blank() and it.char_count() <= 100, "Enter a name of up to 100 characters."

pub type Status = on_sale | off_sale | claimed(box_id: Text)

// `version` goes in the photo's address, so that a browser fetches a new one.
pub data Photo { version: Text, file: SavedFile }

pub data Cutting { details: Details, status: Status = :on_sale, photo: Photo? = none }

pub data CuttingIndexes { on_sale: store.Index<Text> }

pub CuttingIndexes is store.Indexes<Text, Cutting> {
  fn add_keys(edit self, id: Text, cutting: Cutting) {
    if cutting.status is :on_sale { @on_sale.add(id) }
  }
}

// A box is closed by its buyer, to say that it can go now. Staff lock it against its buyer by
// starting to pack it.
pub type Stage = open | closed | packing(was_open: Bool) | shipped(day: Date)

// `is_billed` is set when it ships, so it's false of any that shipped before there were balances.
pub data SavedBox { buyer_id: Text, parcel: Parcel, stage: Stage, is_billed: Bool = false }

pub fn SavedBox.is_in_balance(self) -> Bool { @stage is not :shipped(_) or @is_billed }

pub data BoxIndexes {
  buyer: store.Index<Text>,
  open_for: store.Index<Text>,
  packing_for: store.Index<Text>,
  is_shipped: store.Index<Bool>,
  shipped_on: store.Index<Date>,
}

pub BoxIndexes is store.Indexes<Text, SavedBox> {
  fn add_keys(edit self, _id: Text, box: SavedBox) {
    @buyer.add(box.buyer_id)
    @is_shipped.add(box.stage is :shipped(_))
    if box.stage is :shipped(day) { @shipped_on.add(day) }
    if box.stage is :packing(_) { @packing_for.add(box.buyer_id) }

    // The store refuses a change that would give a buyer a second open box.
    if box.stage is :open { @open_for.add_unique(box.buyer_id) }
  }
}

pub type Tracking = Text where it.char_count() <= 100, "Keep this to 100 characters."

// A box has one from when it's being packed, or has shipped. The address is a copy, so that it
// stays as it was if the buyer moves.
pub data Shipment { address: Address, tracking: Tracking }

// What a buyer puts on a transfer, so that the shop can tell whose it is.
pub type Reference = Text where 1 <= it.size <= 8

pub data ReferenceIndexes { text: store.Index<Text> }

pub ReferenceIndexes is store.Indexes<Text, Private<Reference>> {
  fn add_keys(edit self, _user_id: Text, stored: Private<Reference>) {
    @text.add_unique(stored.read_for_index(@text))
  }
}

// What only staff may see of an entry. `made_by` is a user's id.
pub data Remark { made_by: Text, note: Text }

// The owner of a row that's only for staff. No account has this id.
pub const staff_owner = "staff"

pub data Letter { to: Text, shop_name: Text, subject: Text, text: Text }
pub Letter is Json { is_saved = true }

// `mail_key` is the same at every try, so that a mailbox can hide a second copy.
pub data Unsent { letter: Letter, mail_key: Text }

// By the buyer's id, and a number that's higher than those of their earlier letters here.
pub type Outbox = store.Table<(Text, Int), Private<Unsent>>

pub type State {
  pub settings: Settings = Settings {},

  // By user id. Show these to others, and not email addresses.
  pub names: store.Table<Text, UserName> = store.Table(),
  pub cuttings: store.Table<Text, Cutting, store.InMemory, CuttingIndexes> = store.Table(),
  pub boxes: store.Table<Text, SavedBox, store.InMemory, BoxIndexes> = store.Table(),
  pub addresses: store.Table<Text, Private<Address>> = store.Table(),   // by user id
  pub shipments: store.Table<Text, Private<Shipment>> = store.Table(),  // by box id

  // By user id. One stays even if its invitation is deleted, so that it's never given again.
  pub references: store.Table<Text, Private<Reference>, store.InMemory, ReferenceIndexes> =
    store.Table(),

  // By user id, from their first entry on.
  pub ledgers: store.Table<Text, Private<Ledger>> = store.Table(),

  // By the buyer's id, and the entry's position in their ledger.
  pub remarks: store.Table<(Text, Int), Private<Remark>> = store.Table(),

  pub outbox: Outbox = store.Table(),
}

pub State is store.Tables

// The date in the shop's time zone, which is what every deadline goes by.
pub fn State.today(self, now: Moment) -> Date { date_in(@settings.time_zone, now) }

fn date_in(time_zone: Text?, now: Moment) -> Date {
  name = time_zone else return time.date(now)
  zone = tzdata.load(name) else panic("a time zone is checked before it's saved")
  zone.to_local(now).date
}

// Whether a new box could hold a cutting that takes this much space.
pub fn State.can_ship(self, space: Int) -> Bool {
  claim result == any size in @settings.sizes { space <= size.capacity }

  space <= largest(@settings.sizes).capacity
}

pub const database = saved_state.Database<State>.new()

// Users sign in with an email address that they've shown is theirs. Their session is in a cookie.
pub const store_options: saved_state.Options = saved_state.Options {
  members: members.Options {
    token_transport: :cookie,
    names: :confirmed_emails,
    // Any admin can demote or disable another, so that one who leaves can be removed.
    top_role: Role.admin.rank(),
  },
}

pub State is saved_state.Stored {
  keeps_members = true
  keeps_jobs = true
  keeps_files = true
  staff_role = Role.staff.rank()  // The lowest rank for an export that takes `Staff`.

  // This runs after every change, whichever mutation, job or sign-up made it. If a rule is broken,
  // nothing is saved. `stet prove` shows that no change can break one, by the `proved require` that
  // follows each. rules/ has a file for each subject.
  fn rules(before: State, after: State, edit tx: saved_state.Tx) {
    // A new table won't compile until it's listed here, as a reminder to give it rules.
    State {
      settings: _,
      names: _,
      cuttings: _,
      boxes: _,
      addresses: _,
      shipments: _,
      references: _,
      ledgers: _,
      remarks: _,
      outbox: _,
    } = after

    today = before.today(tx.now)
    settings_rules.check_change(before, after, edit tx)
    people_rules.check_change(before, after, edit tx)
    cutting_rules.check_change(before, after, edit tx)
    box_rules.check_change(before, after, edit tx, today)
    shipment_rules.check_change(before, after, edit tx)
    money_rules.check_change(before, after, edit tx, today)
    letter_rules.check_change(before, after, edit tx)

    // No change puts a cutting in two boxes, or loses one. Only tests skip a proof.
    if not tx.skips_proof {
      proved require if is_valid(before) { is_valid(after) }
    }
  }

  // These run after every change too, and a new release tests them on the rows that it starts with.
  fn invariants(before: State, after: State, edit checks: saved_state.Checks) {
    cutting_rules.check_rows(before, after, edit checks)
    shipment_rules.check_rows(before, after, edit checks)

    // One rule has to be named here. A function with no `proved require` of its own must prove
    // those of the functions that it calls, and can't leave them to each mutation.
    at_most_one_is_open = checks.keeps_rule(
      "a buyer has at most one open box",
      box_rules.one_open_box_each(before, after),
    )
    proved require at_most_one_is_open
  }
}
