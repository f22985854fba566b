// What the server saves, and the rules that it follows. Rows are held in memory, and each change is
// synced to a log on disk before the reply is sent.
import server/members
import server/private_rows { Private }
import server/saved_state
import server/store
import ../share/aisles { Aisle }
import ../share/amounts { Amount, Measure }
import ../share/money { Price, Usd }
import ./packs { Basket }
import ./roles { Role }

// A form shows the message that follows each `where`.
pub type UserName = Text
  where not it.is_blank() and it.char_count() <= 100, "Enter a name of up to 100 characters."

pub type Name = Text
  where not it.is_blank() and it.char_count() <= 40, "Enter a name of up to 40 characters."

pub type Address = Text where it.char_count() <= 80, "Keep the address to 80 characters."

// A retired store keeps its reports, but takes no more, and is left out of every comparison.
pub data Store { name: Name, address: Address, is_retired: Bool = false }

// `usual` is the amount that a list starts with, and unit prices are shown in its unit.
pub data Staple { name: Name, aisle: Aisle, usual: Amount, is_retired: Bool = false }

pub fn Staple.measure(self) -> Measure { @usual.unit.measure }

// What a neighbor saw on a shelf. With no price, it says that the pack is no longer sold there.
pub data Report {
  store_id: Text,
  staple_id: Text,
  pack: Amount,
  price: Price?,
  reporter_id: Text,
  reported_at: Moment,
}

pub data ReportIndexes {
  shelf: store.Index<(Text, Text, Moment)>,
  staple: store.Index<(Text, Moment)>,
  reporter: store.Index<Text>,
}

pub ReportIndexes is store.Indexes<Text, Report> {
  fn add_keys(edit self, _id: Text, report: Report) {
    @shelf.add((report.store_id, report.staple_id, report.reported_at))
    @staple.add((report.staple_id, report.reported_at))
    @reporter.add(report.reporter_id)
  }
}

pub type Saving = Usd where 0 <= it <= 999.99, "Enter an amount from $0 to $999.99."

pub data Need { amount: Amount, is_in_cart: Bool = false, is_for_later: Bool = false }

// `needs` is by staple id. `least_saving` is what an extra stop has to save to be worth the trip.
pub data ShoppingList {
  needs: Map<Text, Need> = Map(),
  least_saving: Saving = 5.00,
  trip: ActiveTrip? = none,
}

// A trip that has been started. `store_ids` are its stops, and never change.
pub data ActiveTrip { id: Text, store_ids: List<Text>, itinerary: Itinerary, undo: Undo? = none }

pub type Press = not_here | done_here

// The trip as it was before its latest change, if that can be undone. `lists.save` drops this at
// any later change.
pub data Undo { id: Text, press: Press, before: Itinerary }

pub data Itinerary {
  placed: Map<Text, Placement>,         // By staple id. Any other item on the list is still needed.
  closed: Set<Text> = Set(),            // store ids
  not_here: Set<(Text, Text)> = Set(),  // a store's id and a staple's
}

pub type Paid = Usd where 0 <= it <= 9_999.99, "Enter an amount from $0.00 to $9,999.99."

// Where an item is bought, with its packs at the prices that they had when it was put there.
pub data Placement { store_id: Text, basket: Basket, paid: Paid? = none }

pub fn Placement.cost(self) -> Usd { @paid else @basket.cost }

// A finished trip has its own copy of each name and figure, so nothing in the book can change it.
pub data PastTrip { id: Text, finished_at: Moment, bought: List<Bought>, not_bought: List<Text> }

pub data Bought {
  staple_id: Text,
  name: Text,
  amount: Amount,
  store: Text,
  basket: Basket,
  paid: Usd,
}

pub type State {
  // By user id. Show these to others, and not email addresses.
  pub names: store.Table<Text, UserName> = store.Table(),
  pub stores: store.Table<Text, Store> = store.Table(),                                   // by id
  pub staples: store.Table<Text, Staple> = store.Table(),                                 // by id
  pub reports: store.Table<Text, Report, store.InMemory, ReportIndexes> = store.Table(),  // by id

  // By user id. A whole list is one row, since keys and counts of rows aren't private.
  pub lists: store.Table<Text, Private<ShoppingList>> = store.Table(),

  // By user id too, newest first. They're apart from the list, which is saved at every check mark.
  pub past_trips: store.Table<Text, Private<List<PastTrip>>> = store.Table(),
}

pub State is store.Tables

// The reports of one staple at one store, oldest first.
pub fn State.shelf(self, store_id: Str, staple_id: Str, since: Moment) -> List<Report> {
  claim every found in result {
    @has_report(found) and found.is_of(store_id, staple_id) and since <= found.reported_at
  }

  claim every saved: Report {
    if @has_report(saved) and saved.is_of(store_id, staple_id) and since <= saved.reported_at {
      result.has(saved)
    }
  }

  claim every j in 0..result.size {
    every i in 0..j { result[i].reported_at <= result[j].reported_at }
  }

  proof shelf_keys_go_by_time(store_id, staple_id, since)
  @reports
    .all_by(it => it.shelf)
    .under((store_id, staple_id))
    .from((store_id, staple_id, since))
    .values()
}

pub spec fn State.has_report(self, report: Report) -> Bool {
  any id: Text { @reports.row(id) == report }
}

pub spec fn Report.is_of(self, store_id: Str, staple_id: Str) -> Bool {
  @store_id == store_id and @staple_id == staple_id
}

type ShelfKey = (Text, Text, Moment)

// The prover doesn't see by itself where a walk starts, if its keys have three parts.
proof fn shelf_keys_go_by_time(store_id: Text, staple_id: Text, since: Moment) {
  claim every key: ShelfKey {
    if key.0 == store_id and key.1 == staple_id {
      skips((store_id, staple_id, since), key) == (key.2 < since)
    }
  } by {
    earlier_key_is_skipped(store_id, staple_id, since, key.2)
  }
}

proof fn earlier_key_is_skipped(store_id: Text, staple_id: Text, since: Moment, time: Moment) {
  claim skips((store_id, staple_id, since), (store_id, staple_id, time)) == (time < since)
}

spec fn skips(start: store.Prefix<ShelfKey>, key: ShelfKey) -> Bool { start.follows(key) }

pub const database = saved_state.Database<State>.new()

// Users sign in with an email address that they've shown is theirs. Their session is in a cookie.
pub const store_options: saved_state.Options = saved_state.Options {
  members: members.Options {
    token_transport: :cookie,
    names: :confirmed_emails,
    // So that an admin who leaves can be removed by another. Any admin can then demote or disable
    // the rest, so say that in your README.
    top_role: Role.admin.rank(),
  },
}

pub State is saved_state.Stored {
  keeps_members = true
  keeps_jobs = true
  staff_role = Role.organizer.rank()  // The lowest rank for an export that takes `Staff`.

  // This runs after every change, whichever mutation, job or sign-up made it. If a rule is broken,
  // nothing is saved. To add a rule, copy one of these, and test it in state.tests.
  fn rules(before: State, after: State, edit tx: saved_state.Tx) {
    // A new table won't compile until it's listed here. Give it a rule, or write `name: _`.
    State { names, stores, staples, reports, lists, past_trips } = after

    is_organizer = tx.role >= Role.organizer.rank()

    only_own_name = names.all_changes(before.names, (member_id, _, _) => member_id == tx.user_id)
    tx.guard_rule("only an organizer can set someone else's name", only_own_name or is_organizer)

    only_own_list = lists.all_changes(before.lists, (user_id, _, new_list) => {
      user_id == tx.user_id and (new_list is none or new_list?.owner == user_id)
    })

    kept_lists = tx.keeps_rule("only its owner changes a list", only_own_list)
    proved require kept_lists

    only_own_trips = past_trips.all_changes(before.past_trips, (user_id, _, new_trips) => {
      user_id == tx.user_id and (new_trips is none or new_trips?.owner == user_id)
    })

    kept_trips = tx.keeps_rule("only their owner changes past trips", only_own_trips)
    proved require kept_trips

    same_catalog = stores.all_changes(before.stores, (_, _, _) => false)
      and staples.all_changes(before.staples, (_, _, _) => false)
    kept_catalog =
      tx.keeps_rule("only an organizer lists stores and staples", is_organizer or same_catalog)
    proved require kept_catalog

    // Private lists may have amounts of a staple, and nobody can look to see whether any does.
    same_measures = staples.all_changes(before.staples, (_, old_staple, new_staple) => {
      previous = old_staple else return true
      new_staple is some(current) and current.measure() == previous.measure()
    })

    kept_measures = tx.keeps_rule("a staple is never deleted, and keeps its measure", same_measures)
    proved require kept_measures

    are_honest = reports.all_changes(before.reports, (_, old_report, new_report) => {
      added = new_report else return true
      old_report is none and added.reporter_id == tx.user_id and added.reported_at <= tx.now
    })

    kept_honest = tx.keeps_rule("nobody forges, postdates or edits a report", are_honest)
    proved require kept_honest

    only_own_reports =
      reports.all_old_rows(before.reports, report => report.reporter_id == tx.user_id)
    kept_reports = tx.keeps_rule(
      "only its reporter or an organizer removes a report",
      only_own_reports or is_organizer,
    )
    proved require kept_reports

    fit_the_book = reports.all_changes(before.reports, (_, _, new_report) => {
      added = new_report else return true
      stores.has(added.store_id)
        and staples.get(added.staple_id) is some(staple)
        and staple.measure() == added.pack.unit.measure
    })

    kept_fit =
      tx.keeps_rule("a report is of a listed store and staple, in its measure", fit_the_book)
    proved require kept_fit
  }
}
