// Proofs that no query or mutation gives away someone else's list or trips. No code calls this.
// Add each new export to it. The routes for accounts are left to privacy.tests, since they reach
// the saved data through a port, and not through `db`.
import calls { Edit }
import server/backend { Now, Staff, Tx, User }
import server/private_rows { Private }
import ../share/amounts { Amount }
import ./account
import ./comparison
import ./lists
import ./past_trips
import ./price_book
import ./reports
import ./sample
import ./shopping
import ./staples
import ./state { PastTrip, ShoppingList, State }
import ./stores

// Each call is made twice: on any saved data at all, and on the same once `list` is its owner's.
// That includes any trip that's under way, and `past` is their finished ones.
pub data HiddenList { db: State, tx: Tx, owner_id: Text, list: ShoppingList, past: List<PastTrip> }

pub type Holds = ProofOnly<Bool>

// ## Queries

pub type Query =
  | my_list
  | my_comparison
  | my_past_trips
  | my_name
  | stores
  | staples
  | history(staple_id: Text)
  | reporter_emails(staple_id: Text)
  | coverage
  | overview
  | at_store(store_id: Text)
  | of_staple(staple_id: Text)

// Whatever someone else puts on their list, each query sends the user the same reply.
pub fn queries_hide_lists(theirs: HiddenList, user: User, now: Now, asked: Query) -> Holds
    fails nothing {
  claim result

  if theirs.owner_id == user.id { return proof_only(true) }
  match asked {
    :my_list => theirs.is_hidden_from(db => lists.mine(user, db))
    :my_comparison => theirs.is_hidden_from(db => comparison.mine(user, db, now))
    :my_past_trips => theirs.is_hidden_from(db => past_trips.mine(user, db))
    :my_name => theirs.is_hidden_from(db => account.my_name(user, db))
    :stores => theirs.is_hidden_from(db => stores.list(user, db))
    :staples => theirs.is_hidden_from(db => staples.list(user, db))
    :history(id) => theirs.is_hidden_from(db => reports.history(user, db, id))
    // This query uses a port, so here is the one read that it makes of our tables.
    :reporter_emails(id) => theirs.is_hidden_from(db => reports.newest(db, id))
    :coverage => theirs.is_hidden_from(db => price_book.coverage(user, db, now))
    :overview => theirs.is_hidden_from(db => price_book.overview(user, db, now))
    :at_store(id) => theirs.is_hidden_from(db => price_book.at_store(user, db, now, id))
    :of_staple(id) => theirs.is_hidden_from(db => price_book.of_staple(user, db, now, id))
  }
}

// This query is proved by itself, since it makes that search too long.
pub fn my_trip(theirs: HiddenList, user: User, now: Now) -> Holds fails nothing {
  claim result

  if theirs.owner_id == user.id { return proof_only(true) }
  theirs.is_hidden_from(db => shopping.mine(user, db, now))
}

// ## Mutations
// Nor does their list change what a mutation replies, or what it saves outside that list. Each has
// a function of its own, since one proof of them all is too long a search.

pub fn add_item(theirs: HiddenList, user: User, id: Text, amount: Amount) -> Holds fails nothing {
  claim result

  theirs.stays_in_lists(user, (db, tx) => lists.add(user, edit db, edit tx, id, amount))
}

pub fn restore_item(theirs: HiddenList, user: User, id: Text, need: lists.Need) -> Holds
    fails nothing {
  claim result

  theirs.stays_in_lists(user, (db, tx) => lists.restore(user, edit db, edit tx, id, need))
}

pub fn set_amount(theirs: HiddenList, user: User, id: Text, amount: Amount) -> Holds fails nothing {
  claim result

  theirs.stays_in_lists(user, (db, tx) => lists.set_amount(user, edit db, edit tx, id, amount))
}

pub fn set_for_later(theirs: HiddenList, user: User, id: Text, to: Bool) -> Holds fails nothing {
  claim result

  theirs.stays_in_lists(user, (db, tx) => lists.set_for_later(user, edit db, edit tx, id, to))
}

pub fn remove_item(theirs: HiddenList, user: User, id: Text) -> Holds fails nothing {
  claim result

  theirs.stays_in_lists(user, (db, tx) => lists.remove(user, edit db, edit tx, id))
}

pub fn set_in_cart(
  theirs: HiddenList,
  user: User,
  id: Text,
  seen: Amount,
  to: Bool,
  at: Text?,
) -> Holds fails nothing {
  claim result

  theirs.stays_in_lists(
    user,
    (db, tx) => lists.set_in_cart(user, edit db, edit tx, id, seen, to, at),
  )
}

pub fn empty_cart(theirs: HiddenList, user: User) -> Holds fails nothing {
  claim result

  theirs.stays_in_lists(user, (db, tx) => lists.empty_cart(user, edit db, edit tx))
}

pub fn set_least_saving(theirs: HiddenList, user: User, change: Edit<lists.Saving>) -> Holds
    fails nothing {
  claim result

  theirs.stays_in_lists(user, (db, tx) => lists.set_least_saving(user, edit db, edit tx, change))
}

pub fn start_trip(theirs: HiddenList, user: User, seen: comparison.Route) -> Holds fails nothing {
  claim result

  theirs.stays_in_lists(user, (db, tx) => shopping.start(user, edit db, edit tx, seen))
}

pub fn not_here(theirs: HiddenList, user: User, trip: Text, store: Text, staple: Text) -> Holds
    fails nothing {
  claim result

  theirs.stays_in_lists(
    user,
    (db, tx) => shopping.not_here(user, edit db, edit tx, trip, store, staple),
  )
}

pub fn done_here(theirs: HiddenList, user: User, trip: Text, store: Text) -> Holds fails nothing {
  claim result

  theirs.stays_in_lists(user, (db, tx) => shopping.done_here(user, edit db, edit tx, trip, store))
}

pub fn undo(theirs: HiddenList, user: User, id: Text) -> Holds fails nothing {
  claim result

  theirs.stays_in_lists(user, (db, tx) => shopping.undo(user, edit db, edit tx, id))
}

pub fn set_paid(
  theirs: HiddenList,
  user: User,
  trip: Text,
  id: Text,
  change: Edit<shopping.Paid?>,
) -> Holds fails nothing {
  claim result

  theirs.stays_in_lists(
    user,
    (db, tx) => shopping.set_paid(user, edit db, edit tx, trip, id, change),
  )
}

pub fn cancel_trip(theirs: HiddenList, user: User, id: Text) -> Holds fails nothing {
  claim result

  theirs.stays_in_lists(user, (db, tx) => shopping.cancel(user, edit db, edit tx, id))
}

pub fn buy_again(theirs: HiddenList, user: User, id: Text) -> Holds fails nothing {
  claim result

  theirs.stays_in_lists(user, (db, tx) => past_trips.buy_again(user, edit db, edit tx, id))
}

pub fn finish_trip(theirs: HiddenList, user: User, id: Text, seen: Map<Text, Amount>) -> Holds
    fails nothing {
  claim result

  theirs.stays_private(user, (db, tx) => past_trips.finish(user, edit db, edit tx, id, seen))
}

pub fn delete_trip(theirs: HiddenList, user: User, id: Text) -> Holds fails nothing {
  claim result

  theirs.stays_private(user, (db, tx) => past_trips.delete(user, edit db, edit tx, id))
}

pub fn add_report(theirs: HiddenList, store: Text, staple: Text, seen: reports.Sighting) -> Holds
    fails nothing {
  claim result

  theirs.is_kept_by((db, tx) => reports.add(edit db, edit tx, store, staple, seen))
}

pub fn mark_gone(theirs: HiddenList, store: Text, staple: Text, pack: Amount) -> Holds
    fails nothing {
  claim result

  theirs.is_kept_by((db, tx) => reports.mark_gone(edit db, edit tx, store, staple, pack))
}

pub fn remove_report(theirs: HiddenList, user: User, now: Now, id: Text) -> Holds fails nothing {
  claim result

  theirs.is_kept_by((db, _) => reports.remove(user, edit db, now, id))
}

pub fn add_store(theirs: HiddenList, staff: Staff, details: stores.Details) -> Holds fails nothing {
  claim result

  theirs.is_kept_by((db, tx) => stores.add(staff, edit db, edit tx, details))
}

pub fn update_store(
  theirs: HiddenList,
  staff: Staff,
  id: Text,
  change: Edit<stores.Details>,
) -> Holds fails nothing {
  claim result

  theirs.is_kept_by((db, _) => stores.update(staff, edit db, id, change))
}

pub fn retire_store(theirs: HiddenList, staff: Staff, id: Text, to: Bool) -> Holds fails nothing {
  claim result

  theirs.is_kept_by((db, _) => stores.set_retired(staff, edit db, id, to))
}

pub fn add_staple(theirs: HiddenList, staff: Staff, details: staples.Details) -> Holds
    fails nothing {
  claim result

  theirs.is_kept_by((db, tx) => staples.add(staff, edit db, edit tx, details))
}

pub fn update_staple(
  theirs: HiddenList,
  staff: Staff,
  id: Text,
  change: Edit<staples.Details>,
) -> Holds fails nothing {
  claim result

  theirs.is_kept_by((db, _) => staples.update(staff, edit db, id, change))
}

pub fn retire_staple(theirs: HiddenList, staff: Staff, id: Text, to: Bool) -> Holds fails nothing {
  claim result

  theirs.is_kept_by((db, _) => staples.set_retired(staff, edit db, id, to))
}

// These last two save rows in a loop, where a proof can't compare two runs. So only their replies
// are proved, and what they save is left to privacy.tests.
pub fn remove_all_by(theirs: HiddenList, staff: Staff, id: Text) -> Holds fails nothing {
  claim result

  theirs.is_hidden_from_reply((db, tx) => reports.remove_all_by(staff, edit db, edit tx, id))
}

pub fn load_sample(theirs: HiddenList, staff: Staff) -> Holds fails nothing {
  claim result

  theirs.is_hidden_from_reply((db, tx) => sample.load(staff, edit db, edit tx))
}

// ## Comparing two runs

fn HiddenList.with_the_list(self) -> State {
  var db = copy @db
  db.lists.put(@owner_id, Private(@owner_id, @list))
  db.past_trips.put(@owner_id, Private(@owner_id, @past))
  db
}

fn HiddenList.is_hidden_from<T, E>(self, ask: fn(State) -> T fails E) -> Holds {
  changed = @with_the_list()
  (reply, other_reply) = (outcome(() => ask(@db)), outcome(() => ask(changed)))
  proof_only(identical(reply, other_reply))
}

fn HiddenList.is_kept_by<T, E>(self, send: fn(edit State, edit Tx) -> T fails E) -> Holds {
  (reply, saved) = run(@db, @tx, send)
  (other_reply, other_saved) = run(@with_the_list(), @tx, send)
  proof_only(identical(reply, other_reply) and differ_only_for(@owner_id, saved, other_saved))
}

// The list may be the user's own. Then the reply may depend on it, but no other table gets a copy.
fn HiddenList.stays_in_lists<T, E>(
  self,
  user: User,
  send: fn(edit State, edit Tx) -> T fails E,
) -> Holds {
  if @owner_id != user.id { return @is_kept_by(send) }
  (_, saved) = run(@db, @tx, send)
  proof_only(differ_only_in_lists(saved, @db))
}

// The same, for a mutation that may save past trips too.
fn HiddenList.stays_private<T, E>(
  self,
  user: User,
  send: fn(edit State, edit Tx) -> T fails E,
) -> Holds {
  if @owner_id != user.id { return @is_kept_by(send) }
  (_, saved) = run(@db, @tx, send)
  proof_only(differ_only_in_private(saved, @db))
}

fn HiddenList.is_hidden_from_reply<T, E>(
  self,
  send: fn(edit State, edit Tx) -> T fails E,
) -> Holds {
  (reply, _) = run(@db, @tx, send)
  (other_reply, _) = run(@with_the_list(), @tx, send)
  proof_only(identical(reply, other_reply))
}

fn run<T, E>(
  db: State,
  tx: Tx,
  send: fn(edit State, edit Tx) -> T fails E,
) -> (Outcome<T, E>, State) {
  var saved = copy db, own_tx = copy tx

  // allow(lost-edit): this run is only there to be compared with another.
  reply = outcome(() => send(edit saved, edit own_tx))
  (reply, saved)
}

spec fn differ_only_in_lists(one: State, other: State) -> Bool {
  identical(one, State { ..other, lists: one.lists })
}

spec fn differ_only_in_private(one: State, other: State) -> Bool {
  identical(one, State { ..other, lists: one.lists, past_trips: one.past_trips })
}

spec fn differ_only_for(owner_id: Text, one: State, other: State) -> Bool {
  differ_only_in_private(one, other) and every id: Text {
    id == owner_id
      or (identical(one.lists.row(id), other.lists.row(id))
        and identical(one.past_trips.row(id), other.past_trips.row(id)))
  }
}

// A refusal could give something away too.
type Outcome<T, E> = replied(T) | refused(E)

fn outcome<T, E>(ask: fn() -> T fails E) -> Outcome<T, E> {
  :replied(ask() catch refusal { return :refused(refusal) })
}
