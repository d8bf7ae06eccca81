import ../share/parcel { march }

// Each box costs $10, and they're named in the order that they were opened.
fn bills() -> List<Bill> {
  stages: List<Stage> = [
    :open,
    :closed,
    :packing(was_open: true),
    :shipped(march(9)),
    :closed,
    :shipped(march(2)),
    :packing(was_open: false),
    :shipped(march(9)),
  ]

  List.filled_by(8, i => Bill { box_id: "{i}", stage: stages[i], total: 10 })
}

test "money covers shipped boxes by day, then those being packed, closed and open, oldest first" {
  given = each(bills(), bills().reversed())
  expect in_turn(given).map(it => it.box_id) == ["5", "3", "7", "2", "6", "1", "4", "0"]
}

test "money covers each box in full before the next, and what's left is credit" {
  three = bills()[..3]
  expect figures(settle(0, three)) == "10.00 10.00 10.00, owes 30.00, credit 0.00"
  expect figures(settle(10.01, three)) == "0.00 9.99 10.00, owes 19.99, credit 0.00"
  expect figures(settle(30, three)) == "0.00 0.00 0.00, owes 0.00, credit 0.00"
  expect figures(settle(31, three)) == "0.00 0.00 0.00, owes 0.00, credit 1.00"
  expect figures(settle(9, [])) == ", owes 0.00, credit 9.00"
}

fn figures(balance: Balance) -> Text {
  boxes = balance.shares.map(it => "{it.owed}").join(" ")
  "{boxes}, owes {balance.owed}, credit {balance.credit}"
}
