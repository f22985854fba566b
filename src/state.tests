// These tests break each rule in `State.rules` on purpose. The mutations never do, so nothing else
// would notice if a rule were weakened or removed. The same works for a rule that you add.

const pound = Amount { quantity: 1, unit: :lb }
const liter = Amount { quantity: 1, unit: :liter }
const rice = Staple { name: "Rice", aisle: :pantry, usual: pound }

// Returns whether the rules let `user_id` make this edit, starting from a State with one store and
// one staple.
fn is_allowed(user_id: Str, role: Int = 0, make_edit: fn(edit State)) -> Bool {
  var before = State {}
  before.stores.insert("mart", Store { name: "Mart", address: "" })
  before.staples.insert("rice", rice)
  var after = copy before, tx = saved_state.fake_tx(user_id, Moment.epoch(), role)
  make_edit(edit after)
  saved_state.run_rules(before, after, edit tx)
  tx.broken_rule is none  // It's an Error, whose text() is the rule's message, or else its name.
}

test "only an organizer can set someone else's name" {
  expect is_allowed("ann", current => current.names.put("ann", "Ann"))
  expect not is_allowed("bo", current => current.names.put("ann", "Ann"))
  expect is_allowed("bo", Role.organizer.rank(), current => current.names.put("ann", "Ann"))
}

test "only an organizer lists, changes or removes a store" {
  (id, renamed) = (each("mart", "new"), Store { name: "Deli", address: "" })
  expect is_allowed("bo", Role.organizer.rank(), current => current.stores.put(id, renamed))
  expect not is_allowed("bo", current => current.stores.put(id, renamed))
  expect not is_allowed("bo", current => current.stores.remove("mart"))
}

test "only an organizer lists or changes a staple" {
  (id, renamed) = (each("rice", "new"), Staple { ..rice, name: "Oats" })
  expect is_allowed("bo", Role.organizer.rank(), current => current.staples.put(id, renamed))
  expect not is_allowed("bo", current => current.staples.put(id, renamed))
}

test "a staple is never deleted, and keeps its measure" {
  by_volume = Staple { ..rice, usual: liter }
  expect not is_allowed("bo", Role.admin.rank(), current => current.staples.put("rice", by_volume))
  expect not is_allowed("bo", Role.admin.rank(), current => current.staples.remove("rice"))
}
