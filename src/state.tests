// These tests break each rule on purpose. The mutations never do, so nothing else would notice if a
// rule were weakened or removed.

const fern = Details {
  name: "Fern",
  kind: :fern,
  description: "",
  price: 4,
  space: 2,
  wait_days: 5,
}

const home = Address { recipient: "Ann", lines: "1 Fern Way" }
const away = Address { recipient: "Ann", lines: "2 Moss Lane" }

// Returns the name of the rule that stops `user_id` from making this edit, if any does.
fn broken_rule(user_id: Str, role: Role = :member, make_edit: fn(edit State)) -> Text? {
  var before = State {}
  before.cuttings.insert("fern", Cutting { details: fern })
  before.addresses.insert("ann", Private("ann", home))
  var after = copy before, tx = saved_state.fake_tx(user_id, Moment.epoch(), role.rank())
  make_edit(edit after)
  saved_state.run_rules(before, after, edit tx)
  tx.broken_rule.map(rule => "{rule.text()}")
}

test "only staff can set someone else's name" {
  expect broken_rule("ann", db => db.names.put("ann", "Ann")) is none
  expect broken_rule("bo", :staff, db => db.names.put("ann", "Ann")) is none
  expect broken_rule("bo", db => db.names.put("ann", "Ann"))
    == "only staff can set someone else's name"
}

test "only staff can list or edit a cutting" {
  (id, cheap) = (each("fern", "new"), Cutting { details: Details { ..fern, price: 1 } })
  expect broken_rule("sam", :staff, db => db.cuttings.put(id, cheap)) is none
  expect broken_rule("ann", db => db.cuttings.put(id, cheap))
    == "only staff can list or edit a cutting"
}

test "only the maker can change the settings" {
  expect broken_rule("mo", :admin, db => db.settings.name = "Fernery") is none
  expect broken_rule("sam", :staff, db => db.settings.name = "Fernery")
    == "only the maker can change the settings"
}

test "an address is only changed by its owner, and never removed" {
  rule = "an address is only changed by its owner, and never removed"
  expect broken_rule("ann", db => db.addresses.put("ann", Private("ann", away))) is none
  expect broken_rule("mo", :admin, db => db.addresses.put("ann", Private("ann", away))) == rule
  expect broken_rule("ann", db => db.addresses.put("ann", Private("bo", away))) == rule
  expect broken_rule("ann", db => db.addresses.remove("ann")) == rule
}
