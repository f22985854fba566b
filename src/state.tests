// These tests break each rule in `State.rules` on purpose. The mutations never do, so nothing else
// would notice if a rule were weakened or removed. The same works for a rule that you add.
import ./helpers/book { amount, pound }

const liter = amount(1, :liter)
const rice = Staple { name: "Rice", aisle: :pantry, usual: pound }

const anns_report = Report {
  store_id: "mart",
  staple_id: "rice",
  pack: pound,
  price: 1.00,
  reporter_id: "ann",
  reported_at: Moment.epoch(),
}

// Returns whether the rules let `user_id` make this edit, once Ann has reported rice at the Mart.
fn is_allowed(user_id: Str, role: Int = 0, make_edit: fn(edit State)) -> Bool {
  var before = State {}
  before.stores.insert("mart", Store { name: "Mart", address: "" })
  before.staples.insert("rice", rice)
  before.reports.insert("1", anns_report)
  var after = copy before, tx = saved_state.fake_tx(user_id, Moment.epoch(), role)
  make_edit(edit after)
  saved_state.run_rules(before, after, edit tx)
  tx.broken_rule is none  // It's an Error, whose text() is the rule's message, or else its name.
}

test "only an organizer can set someone else's name" {
  expect is_allowed("ann", current => current.names.put("ann", "Ann"))
  expect not is_allowed("bo", current => current.names.put("ann", "Ann"))
  expect is_allowed("bo", Role.organizer.rank(), current => current.names.put("ann", "Ann"))
}

test "only an organizer lists, changes or removes a store" {
  (id, renamed) = (each("mart", "new"), Store { name: "Deli", address: "" })
  expect is_allowed("bo", Role.organizer.rank(), current => current.stores.put(id, renamed))
  expect not is_allowed("bo", current => current.stores.put(id, renamed))
  expect not is_allowed("bo", current => current.stores.remove("mart"))
}

test "only an organizer lists or changes a staple" {
  (id, renamed) = (each("rice", "new"), Staple { ..rice, name: "Oats" })
  expect is_allowed("bo", Role.organizer.rank(), current => current.staples.put(id, renamed))
  expect not is_allowed("bo", current => current.staples.put(id, renamed))
}

test "a staple is never deleted, and keeps its measure" {
  by_volume = Staple { ..rice, usual: liter }
  expect not is_allowed("bo", Role.admin.rank(), current => current.staples.put("rice", by_volume))
  expect not is_allowed("bo", Role.admin.rank(), current => current.staples.remove("rice"))
}

test "nobody forges, postdates or edits a report" {
  postdated = Report { ..anns_report, reported_at: Moment.epoch() + 1s }
  edited = Report { ..anns_report, price: 2.00 }
  expect is_allowed("ann", current => current.reports.put("2", anns_report))
  expect not is_allowed("bo", Role.admin.rank(), current => current.reports.put("2", anns_report))
  expect not is_allowed("ann", current => current.reports.put("2", postdated))
  expect not is_allowed("ann", current => current.reports.put("1", edited))
}

test "only its reporter or an organizer removes a report" {
  expect is_allowed("ann", current => current.reports.remove("1"))
  expect is_allowed("bo", Role.organizer.rank(), current => current.reports.remove("1"))
  expect not is_allowed("bo", current => current.reports.remove("1"))
}

test "a report is of a listed store and staple, in its measure" {
  misfit = each(
    Report { ..anns_report, store_id: "deli" },
    Report { ..anns_report, staple_id: "oats" },
    Report { ..anns_report, pack: liter },
  )
  expect not is_allowed("ann", current => current.reports.put("2", misfit))
}

test "only its owner changes a list" {
  (anns, bos) = (Private("ann", ShoppingList {}), Private("bo", ShoppingList {}))
  expect is_allowed("ann", current => current.lists.put("ann", anns))
  expect not is_allowed(
    "bo",
    Role.admin.rank(),
    current => current.lists.put("ann", each(anns, bos)),
  )
  expect not is_allowed("ann", current => current.lists.put("ann", bos))
}

test "only their owner changes past trips" {
  (anns, bos) = (Private("ann", List<PastTrip>()), Private("bo", List<PastTrip>()))
  expect is_allowed("ann", current => current.past_trips.put("ann", anns))
  expect not is_allowed(
    "bo",
    Role.admin.rank(),
    current => current.past_trips.put("ann", each(anns, bos)),
  )
  expect not is_allowed("ann", current => current.past_trips.put("ann", bos))
}
