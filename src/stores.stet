// The neighborhood's stores. Every shopper sees them, and organizers keep the list.
import calls { Edit }
import unicode
import extra/text_order
import server/backend { Staff, Tx, User }
import ./state { Address, Name, State }

pub data Details { name: Name, address: Address }
pub data Store { key id: Text, details: Details, is_retired: Bool }

fn Store.new(id: Str, saved: state.Store) -> Store {
  details = Details { name: saved.name, address: saved.address }
  Store { id, details, is_retired: saved.is_retired }
}

pub fn Store.check_active(self) {
  if @is_retired {
    fail calls.invalid("An organizer has retired {@details.name}.")
  }
}

// Every store by name, including those that are retired.
fn all(db: State) -> List<Store> {
  claim result.all_distinct(store => store.id)
  claim every store in result { db.stores.row(store.id)?.is_retired == store.is_retired }
  claim every id: Text {
    if db.stores.row(id) is not none {
      any store in result { store.id == id }
    }
  }

  var found = db.stores.all().to_list().map(((id, saved)) => Store(id, saved))
  text_order.sort_by(edit found, store => store.details.name)
  found
}

pub fn active(db: State) -> List<Store> {
  claim result.all_distinct(store => store.id)
  claim every id: Text {
    is_in_use(db, id) == any store in result { store.id == id }
  }

  all(db).filter(store => not store.is_retired)
}

pub spec fn is_in_use(db: State, id: Str) -> Bool { db.stores.row(id)?.is_retired == false }

pub fn find(db: State, id: Str) -> Store {
  Store(id, db.stores.get(id) else fail calls.not_found("That store isn't in the price book."))
}

// A retired store's name is free for another.
fn check_name_is_free(db: State, id: Str, name: Str) {
  for other in active(db) {
    if other.id != id and unicode.name_key(other.details.name) == unicode.name_key(name) {
      fail calls.invalid("There's already a store called {other.details.name}.", field: "name")
    }
  }
}

fn save(edit db: State, id: Str, details: Details, is_retired: Bool) {
  if not is_retired { check_name_is_free(db, id, details.name) }
  db.stores.put(id, state.Store { name: details.name, address: details.address, is_retired })
}

export query list(_: User, db: State) -> List<Store> { all(db) }

export mutation add(_: Staff, edit db: State, edit tx: Tx, details: Details) -> Text {
  id = tx.new_id()
  save(edit db, id, details, is_retired: false)
  id
}

export mutation update(_: Staff, edit db: State, id: Text, change: Edit<Details>) -> Details {
  store = find(db, id)
  details = change.over(store.details)
  save(edit db, id, details, store.is_retired)
  details
}

export mutation set_retired(_: Staff, edit db: State, id: Text, is_retired: Bool) {
  store = find(db, id)
  save(edit db, id, store.details, is_retired)
}
