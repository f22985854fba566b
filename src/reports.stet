// Reporting prices, and taking a report back.
import calls
import server/backend { Now, Request, Staff, Tx, User }
import ../share/amounts { Amount }
import ../share/money { Price }
import ./access
import ./account
import ./roles { Role }
import ./shelves
import ./staples
import ./state { database, Report, State }
import ./stores

const history_size = 200

// Every list with a staple searches its shelves' sizes, so one prankster could slow them all.
const max_sizes = 12
const no_room = "This shelf is full. Mark a size as no longer sold to make room."

pub data Sighting { pack: Amount, price: Price }

pub data PastReport {
  key id: Text,
  store: Text,
  pack: Amount,
  price: Price?,
  reporter: Text,
  reported_at: Moment,
  may_remove: Bool,
}

// A staple's newest reports, at every store, with their ids.
pub fn newest(db: State, staple_id: Str) -> List<(Text, Report)> {
  db.reports.all_by(it => it.staple).under(staple_id).reversed().limit(history_size).to_list()
}

export query history(user: User, db: State, staple_id: Text) -> List<PastReport> {
  newest(db, staple_id).map(((id, report)) => PastReport {
    id,
    store: stores.find(db, report.store_id).details.name,
    pack: report.pack,
    price: report.price,
    reporter: account.name_of(db, report.reporter_id),
    reported_at: report.reported_at,
    may_remove: access.may_remove(user, report),
  })
}

// The email address behind each report in the history, by the report's id, since two people may
// share a name. It's apart from `history` because a query that takes `db` can't read accounts.
export query reporter_emails(user: User, request: Request, staple_id: Text) -> Map<Text, Text> {
  claim if succeeds and user.role < Role.organizer.rank() { result.is_empty() }

  var emails = Map<Text, Text>()
  if not access.is_organizer(user) { return emails }
  shown = database.read(request, db => newest(db, staple_id))
  accounts = database.members()
  for (id, report) in shown {
    if accounts.get(report.reporter_id) is some(reporter) { emails[id] = reporter.name }
  }

  emails
}

// Returns the report's id, with which it can be taken back.
export mutation add(
  edit db: State,
  edit tx: Tx,
  store_id: Text,
  staple_id: Text,
  sighting: Sighting,
) -> Text {
  // A price is only refused for room if it's of a new size, and twelve or more count.
  spec counting = shelves.offers_at(old db, store_id, staple_id, old tx.now)
  spec has_room = counting.size < 12 or counting.any(it => it.pack.size() == sighting.pack.size())
  claim succeeds == (is_reportable(old db, store_id, staple_id, sighting.pack) and has_room)

  save(edit db, edit tx, store_id, staple_id, sighting.pack, sighting.price)
}

// Without this, a pack that has shrunk would be bought in its old size for another month.
export mutation mark_gone(
  edit db: State,
  edit tx: Tx,
  store_id: Text,
  staple_id: Text,
  pack: Amount,
) -> Text {
  claim succeeds == is_reportable(old db, store_id, staple_id, pack)

  save(edit db, edit tx, store_id, staple_id, pack, none)
}

// The pack's previous report then counts again. Reports are never edited, so an id is enough to say
// which one the person saw.
export mutation remove(user: User, edit db: State, now: Now, id: Text) {
  report = db.reports.get(id) else return
  if not access.may_remove(user, report) {
    fail calls.forbidden("Only its reporter or an organizer can remove a report.")
  }

  // If this brings back a size that has no room, failing undoes it.
  sizes_before = shelves.offers_at(db, report.store_id, report.staple_id, now).size
  db.reports.remove(id)
  sizes_after = shelves.offers_at(db, report.store_id, report.staple_id, now).size
  if sizes_before >= max_sizes and sizes_after > sizes_before { fail calls.invalid(no_room) }
}

// Cleans up after a prankster. They have to be disabled first, so that one slip can't erase a
// helpful neighbor's work. Every price that this brings back counts, even on a full shelf.
export mutation remove_all_by(_: Staff, edit db: State, edit tx: Tx, reporter_id: Text) {
  if tx.members.get(reporter_id)?.disabled != true {
    fail calls.invalid("Disable their account before you remove all their reports.")
  }

  for id in db.reports.all_with_key(it => it.reporter, reporter_id).keys() { db.reports.remove(id) }
}

fn save(
  edit db: State,
  edit tx: Tx,
  store_id: Str,
  staple_id: Str,
  pack: Amount,
  price: Price?,
) -> Text {
  (store, staple) = (stores.find(db, store_id), staples.find(db, staple_id))
  store.check_active()
  staple.check_active()
  staple.check_amount(pack)
  if price is not none { check_room(db, store_id, staple_id, pack, tx.now) }

  id = tx.new_id()
  report = Report { store_id, staple_id, pack, price, reporter_id: tx.user_id, reported_at: tx.now }
  db.reports.insert(id, report)
  id
}

fn check_room(db: State, store_id: Str, staple_id: Str, pack: Amount, now: Moment) {
  counting = shelves.offers_at(db, store_id, staple_id, now)
  if counting.size >= max_sizes and not counting.any(offer => offer.pack.size() == pack.size()) {
    fail calls.invalid(no_room)
  }
}

// ## What the claims mean

// The store and the staple are in use, and the pack is one that the staple could come in.
spec fn is_reportable(db: State, store_id: Text, staple_id: Text, pack: Amount) -> Bool {
  stores.is_in_use(db, store_id)
    and db.staples.row(staple_id) is some(staple)
    and not staple.is_retired
    and staple.measure() == pack.unit.measure
    and not pack.splits_an_item()
}
