// The rules about the shop's settings.
import server/saved_state { Tx }
import ../state { State }
import ./common { is_maker }

pub fn check_change(before: State, after: State, edit tx: Tx) {
  only_maker_sets = tx.keeps_rule(
    "only the maker can change the settings",
    is_maker(tx) or after.settings == before.settings,
  )
  proved require only_maker_sets

  boxes_fix_currency = tx.keeps_rule(
    "the currency doesn't change while there are boxes",
    keeps_currency(before, after) or after.boxes.size() == 0,
  )
  proved require boxes_fix_currency

  entries_fix_currency = tx.keeps_rule(
    "the currency doesn't change once there's an entry",
    keeps_currency(before, after) or after.ledgers.size() == 0,
  )
  proved require entries_fix_currency
}

fn keeps_currency(before: State, after: State) -> Bool {
  after.settings.currency == before.settings.currency
}
