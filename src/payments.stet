// The staff's side of the balances: recording money, and seeing who has paid.
import calls { Seen }
import server/backend { Request, Staff, Tx, User }
import server/private_rows { Private }
import ../share/ledger { Amount, Entry, EntryKind }
import ../share/money { Money }
import ./access
import ./account { name_of }
import ./balance { Balance }
import ./letters
import ./outbox
import ./roles { Role }
import ./state { database, Remark, State, staff_owner }
import ./statements { Statement, balance_of, statement }
import ./valid { entries_of, only_adds_letters }

pub data Buyer {
  key id: Text,
  name: Text,
  email: Text = "",
  reference: Text,
  owed: Money,
  credit: Money,
}

// Those who owe come first, and then those in credit, each with the most first. The rest follow.
export query everyone(staff: Staff, request: Request) -> List<Buyer> {
  buyers = database.read(request, db => by_balance(db, staff))
  accounts = database.members()

  // An invitation may have been deleted between the two reads.
  buyers.filter_map(it => Buyer { ..it, email: (try access.account(accounts, staff, it.id)).name })
}

fn by_balance(db: State, staff: Staff) -> List<Buyer> {
  user = User.of_staff(staff)
  buyers = access.buyers(db, staff).map(((id, name)) => {
    Balance { owed, credit, .. } = balance_of(db, user, id)
    Buyer { id, name, reference: access.reference(db, user, id), owed, credit }
  })

  buyers.sorted_by(it => (-it.owed, -it.credit))
}

// How a buyer's entries stood. Both counts only grow, so any change to the entries changes this.
pub data Revision { buyer_id: Text, recorded: Int, struck_out: Int }

fn revision_of(buyer_id: Str, entries: [Entry]) -> Revision {
  Revision { buyer_id, recorded: entries.size, struck_out: entries.count(it => it.is_struck_out) }
}

// `made_by` is a name.
pub data ShownRemark { made_by: Text, note: Text }

// There's a remark for each of the statement's entries, in the same order.
pub data Account {
  name: Text,
  email: Text = "",
  statement: Statement,
  remarks: List<ShownRemark>,
  revision: Revision,
  may_record: Bool,
}

export query one(staff: Staff, request: Request, buyer_id: Text) -> Account {
  found = database.read(request, db => account_of(db, staff, buyer_id))
  member = access.account(database.members(), staff, buyer_id) else fail access.no_such_buyer()
  Account { ..found, email: member.name }
}

fn account_of(db: State, staff: Staff, buyer_id: Str) -> Account {
  name = access.buyer_name(db, staff, buyer_id)
  theirs = statement(db, User.of_staff(staff), buyer_id)
  remarks = List.filled_by(theirs.entries.size, position => {
    remark = access.remark(db, staff, buyer_id, position)
    ShownRemark { made_by: name_of(db, remark.made_by), note: remark.note }
  })

  Account {
    name,
    statement: theirs,
    remarks,
    revision: revision_of(buyer_id, theirs.entries),
    may_record: access.may_record_for(staff, staff.id, buyer_id),
  }
}

// `seen` is how the buyer's entries stood when the form was opened.
export mutation record(
  staff: Staff,
  edit db: State,
  edit tx: Tx,
  seen: Seen<Revision>,
  kind: EntryKind,
  amount: Amount,
  note: Text,
) {
  spec was = old db
  spec whose = seen.value.buyer_id
  spec had = entries_of(was, whose)

  // It's accepted whenever it's fair, and only then.
  claim succeeds
    == (was.names.row(whose) is not none
      and (kind is not :allowance or staff.role >= Role.admin.rank())
      and (whose != tx.user_id or staff.role >= Role.admin.rank())
      and seen.value.recorded == had.size
      and seen.value.struck_out == had.count(it => it.is_struck_out)
      and (kind is not :refund or amount <= balance_of(was, User.of_staff(staff), whose).credit))

  // Just that entry is added, for just that buyer.
  claim if succeeds {
    entries_of(db, whose) == had + [Entry { kind, amount, day: was.today(tx.now) }]
      and db.ledgers.row(whose)?.owner == whose
      and db.remarks.row((whose, had.size))
        == Private(staff_owner, Remark { made_by: tx.user_id, note })
  }

  // These are also steps toward the rules in rules/, whose proofs know this mutation only by its
  // claims. They follow the code of the other three that post a letter, so those needn't say so.
  claim db.ledgers.differs_only_at(was.ledgers, whose)
  claim db.remarks.differs_only_at(was.remarks, (whose, had.size))
  claim if succeeds { was.remarks.row((whose, had.size)) is none }
  claim only_adds_letters(was.outbox, db.outbox)

  (user, buyer_id) = (User.of_staff(staff), seen.value.buyer_id)
  access.check_may_record(staff, tx.user_id, buyer_id, kind)
  _ = access.buyer_name(db, staff, buyer_id)
  ledger = access.ledger(db, user, buyer_id)
  seen.check_unchanged(revision_of(buyer_id, ledger.entries), message: changed_entries) catch e {
    fail e.with_code("entries_changed")
  }

  if kind is :refund { check_refund(db, user, buyer_id, amount) }

  entry = Entry { kind, amount, day: db.today(tx.now) }
  longer = ledger.plus(entry) else panic("credit is never more than the money")
  db.ledgers.put(buyer_id, Private(buyer_id, longer))
  remark = Remark { made_by: tx.user_id, note }
  db.remarks.insert((buyer_id, ledger.entries.size), Private(staff_owner, remark))
  letter = letters.recorded(db, tx, staff, buyer_id, entry)
  outbox.post(edit db.outbox, edit tx, buyer_id, letter)
}

const changed_entries = "This buyer's entries have changed since you opened this form, so nothing was recorded. Check that yours isn't among them before you send it again."

fn check_refund(db: State, user: User, buyer_id: Str, amount: Amount) {
  credit = balance_of(db, user, buyer_id).credit
  if amount > credit {
    fail calls.invalid(
      "A refund can't be more than their credit, which is {credit} {db.settings.currency.code}.",
      field: "amount",
    )
  }
}

// An entry is never edited, so its position says all that the maker saw of it.
export mutation strike_out(
  staff: Staff,
  edit db: State,
  edit tx: Tx,
  buyer_id: Text,
  position: Int,
) {
  spec had = entries_of(old db, buyer_id)
  claim succeeds
    == (staff.role >= Role.admin.rank()
      and had.get(position) is some(it)
      and (it.is_struck_out
        or it.kind is :refund
        or it.amount <= access.ledger(old db, User.of_staff(staff), buyer_id).money()))

  // Just that entry is struck out, and doing so again changes nothing.
  claim if succeeds and had.get(position)?.is_struck_out == false {
    now = entries_of(db, buyer_id)
    db.ledgers.row(buyer_id)?.owner == buyer_id and now.size == had.size and every i, it in had {
      now[i] == Entry { ..it, is_struck_out: it.is_struck_out or i == position }
    }
  } else {
    db.ledgers.row(buyer_id) == (old db).ledgers.row(buyer_id)
  }

  claim db.ledgers.differs_only_at(old db.ledgers, buyer_id)

  access.check_may_strike_out(staff)
  ledger = access.ledger(db, User.of_staff(staff), buyer_id)
  entry = ledger.entries.get(position) else fail calls.not_found("There's no such entry.")
  if entry.is_struck_out { return }
  mended = ledger.striking_out(position) else fail calls.invalid(
    "That can't be struck out, since their refunds would then be more than their payments and allowances."
  )

  db.ledgers.put(buyer_id, Private(buyer_id, mended))
  letter = letters.struck_out(db, tx, staff, buyer_id, entry)
  outbox.post(edit db.outbox, edit tx, buyer_id, letter)
}
