// The rules about entries, their remarks, and which boxes count in a balance.
import time { Date }
import server/private_rows { Private }
import server/saved_state { Tx }
import ../../share/ledger { Entry, Ledger }
import ../state { State, staff_owner }
import ./common { inside, is_maker, is_staff }

pub fn check_change(before: State, after: State, edit tx: Tx, today: Date) {
  only_staff_record = tx.keeps_rule(
    "only staff can change anyone's entries",
    is_staff(tx) or leaves_all_entries_alone(before, after),
  )
  proved require only_staff_record

  entry_is_permanent = tx.keeps_rule(
    "an entry is its buyer's to read, and is never edited or removed, but only struck out",
    entries_stay(before, after),
  )
  proved require entry_is_permanent

  only_maker_allows_or_strikes = tx.keeps_rule(
    "only the maker can give an allowance or strike out an entry",
    is_maker(tx) or only_adds_payments_and_refunds(before, after),
  )
  proved require only_maker_allows_or_strikes

  helper_records_only_for_others = tx.keeps_rule(
    "a helper never adds an entry to their own balance",
    is_maker(tx) or leaves_own_entries_alone(before, after, tx.user_id),
  )
  proved require helper_records_only_for_others

  entry_is_dated_and_signed = tx.keeps_rule(
    "a new entry has today's date, and says who made it",
    new_entries_are_signed(before, after, tx.user_id, today),
  )
  proved require entry_is_dated_and_signed

  remark_is_staff_only = tx.keeps_rule(
    "a remark is only for staff, and never changes",
    only_staff_add_remarks(before, after, is_staff(tx)),
  )
  proved require remark_is_staff_only

  shipped_box_is_billed = tx.keeps_rule(
    "a box that ships stays in its buyer's balance",
    boxes_stay_in_balance(before, after),
  )
  proved require shipped_box_is_billed
}

fn leaves_all_entries_alone(before: State, after: State) -> Bool {
  after.ledgers.all_changes(before.ledgers, (_, _, _) => false)
}

pub fn entries_stay(before: State, after: State) -> Bool {
  after.ledgers.all_changes(before.ledgers, (buyer_id, old_row, new_row) => {
    new_row?.owner == buyer_id and are_kept(entries_in(old_row), entries_in(new_row))
  })
}

fn are_kept(was: [Entry], now: [Entry]) -> Bool {
  claim result
    == (was.size <= now.size and every i, entry in was {
      now[i] == Entry { ..entry, is_struck_out: entry.is_struck_out or now[i].is_struck_out }
    })

  if now.size < was.size { return false }
  for i, entry in was {
    if now[i] != entry and now[i] != Entry { ..entry, is_struck_out: true } { return false }
  }

  true
}

fn only_adds_payments_and_refunds(before: State, after: State) -> Bool {
  after.ledgers.all_changes(before.ledgers, (_, old_row, new_row) => {
    (was, now) = (entries_in(old_row), entries_in(new_row))
    was.size <= now.size
      and now[..was.size] == was
      and now[was.size..].all(it => it.kind is :payment | :refund)
  })
}

fn leaves_own_entries_alone(before: State, after: State, user_id: Str) -> Bool {
  after.ledgers.all_changes(before.ledgers, (buyer_id, _, _) => buyer_id != user_id)
}

fn new_entries_are_signed(before: State, after: State, user_id: Str, today: Date) -> Bool {
  after.ledgers.all_changes(before.ledgers, (buyer_id, old_row, new_row) => {
    are_signed(after, buyer_id, entries_in(new_row), entries_in(old_row).size, user_id, today)
  })
}

fn are_signed(
  db: State,
  buyer_id: Text,
  entries: [Entry],
  first: Size,
  user_id: Str,
  today: Date,
) -> Bool {
  claim result == every i in first..entries.size {
    entries[i].day == today
      and not entries[i].is_struck_out
      and inside(db.remarks.row((buyer_id, i)))?.made_by == user_id
  }

  for i in first..entries.size {
    made_by = inside(db.remarks.get((buyer_id, i)))?.made_by
    if entries[i].day != today or entries[i].is_struck_out or made_by != user_id { return false }
  }

  true
}

fn entries_in(row: Private<Ledger>?) -> List<Entry> { inside(row)?.entries else [] }

fn only_staff_add_remarks(before: State, after: State, is_by_staff: Bool) -> Bool {
  after.remarks.all_changes(before.remarks, (_, old_row, new_row) => {
    is_by_staff and old_row is none and new_row?.owner == staff_owner
  })
}

fn boxes_stay_in_balance(before: State, after: State) -> Bool {
  after.boxes.all_changes(before.boxes, (_, _, box) => box?.is_in_balance() != false)
}
