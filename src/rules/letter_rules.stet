// The rule about the emails that are waiting in the outbox.
import server/saved_state { Tx }
import ../state { State }

pub fn check_change(before: State, after: State, edit tx: Tx) {
  letter_is_sealed = tx.keeps_rule(
    "a letter is its buyer's to read, and never changes",
    only_adds_or_removes_letters(before, after),
  )
  proved require letter_is_sealed
}

fn only_adds_or_removes_letters(before: State, after: State) -> Bool {
  after.outbox.all_changes(before.outbox, ((buyer_id, _), old_row, new_row) => {
    new_row is none or (old_row is none and new_row?.owner == buyer_id)
  })
}
