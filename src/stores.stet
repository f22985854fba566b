// The neighborhood's stores. Every shopper sees them, and organizers keep the list.
import extra/text_order
import server/backend { Staff, Tx, User }
import ./state { Address, Name, State }

pub data Details { name: Name, address: Address }
pub data Store { key id: Text, details: Details, is_retired: Bool }

fn Store.new(id: Str, saved: state.Store) -> Store {
  details = Details { name: saved.name, address: saved.address }
  Store { id, details, is_retired: saved.is_retired }
}

// Every store by name, including those that are retired.
fn all(db: State) -> List<Store> {
  var found = db.stores.all().map(row => Store(row.key(), row.value()))
  text_order.sort_by(edit found, store => store.details.name)
  found
}

export query list(_: User, db: State) -> List<Store> { all(db) }

export mutation add(_: Staff, edit db: State, edit tx: Tx, details: Details) -> Text {
  id = tx.new_id()
  db.stores.insert(id, state.Store { name: details.name, address: details.address })
  id
}
