// The rules about people's names, addresses and references.
import server/saved_state { Tx }
import ../state { State }
import ./common { is_staff }

pub fn check_change(before: State, after: State, edit tx: Tx) {
  only_staff_rename_others = tx.keeps_rule(
    "only staff can set someone else's name",
    is_staff(tx) or only_sets_own_name(before, after, tx.user_id),
  )
  proved require only_staff_rename_others

  only_owner_readdresses = tx.keeps_rule(
    "an address is only changed by its owner, and never removed",
    only_sets_own_address(before, after, tx.user_id),
  )
  proved require only_owner_readdresses

  reference_is_permanent =
    tx.keeps_rule("a reference is its owner's, and never changes", references_stay(before, after))
  proved require reference_is_permanent

  everyone_has_reference =
    tx.keeps_rule("whoever joins is given a reference", names_come_with_references(before, after))
  proved require everyone_has_reference
}

fn only_sets_own_name(before: State, after: State, user_id: Str) -> Bool {
  after.names.all_changes(before.names, (id, _, _) => id == user_id)
}

fn only_sets_own_address(before: State, after: State, user_id: Str) -> Bool {
  after.addresses.all_changes(before.addresses, (id, _, address) => {
    id == user_id and address?.owner == id
  })
}

fn references_stay(before: State, after: State) -> Bool {
  after.references.all_changes(before.references, (id, old_row, new_row) => {
    old_row is none and new_row?.owner == id
  })
}

fn names_come_with_references(before: State, after: State) -> Bool {
  after.names.all_changes(before.names, (id, _, name) => name is none or after.references.has(id))
}
