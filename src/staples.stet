// The groceries whose prices the book follows. Every shopper sees them, and organizers keep the
// list.
import calls { Edit }
import unicode
import extra/text_order
import server/backend { Staff, Tx, User }
import ../share/aisles { Aisle }
import ../share/amounts { Amount }
import ./state { Name, State }

pub data Details { name: Name, aisle: Aisle, usual: Amount }
pub data Staple { key id: Text, details: Details, is_retired: Bool }

fn Staple.new(id: Str, saved: state.Staple) -> Staple {
  details = Details { name: saved.name, aisle: saved.aisle, usual: saved.usual }
  Staple { id, details, is_retired: saved.is_retired }
}

pub fn Staple.check_active(self) {
  if @is_retired {
    fail calls.invalid("An organizer has retired {@details.name}.")
  }
}

pub fn Staple.check_amount(self, amount: Amount) {
  measure = @details.usual.unit.measure
  if amount.unit.measure != measure {
    fail calls.invalid("Measure {@details.name} by {measure.name}.")
  }

  if amount.splits_an_item() {
    fail calls.invalid(amounts.whole_number_message(@details.name))
  }
}

// Every staple by aisle and then by name, including those that are retired.
pub fn all(db: State) -> List<Staple> {
  claim result.all_distinct(staple => staple.id)
  claim every id: Text {
    (db.staples.row(id) is not none) == any staple in result { staple.id == id }
  }

  var found = db.staples.all().to_list().map(((id, saved)) => Staple(id, saved))
  text_order.sort_by(edit found, staple => staple.details.name)
  found.sort_by(staple => Int(staple.details.aisle))
  found
}

pub fn active(db: State) -> List<Staple> { all(db).filter(staple => not staple.is_retired) }

pub fn find(db: State, id: Str) -> Staple {
  Staple(id, db.staples.get(id) else fail calls.not_found("That staple isn't in the price book."))
}

// A retired staple's name is free for another.
fn check_name_is_free(db: State, id: Str, name: Str) {
  for other in active(db) {
    if other.id != id and unicode.name_key(other.details.name) == unicode.name_key(name) {
      fail calls.invalid("There's already a staple called {other.details.name}.", field: "name")
    }
  }
}

fn save(edit db: State, id: Str, details: Details, is_retired: Bool) {
  Details { name, aisle, usual } = details
  if db.staples.get(id) is some(saved) and saved.measure() != usual.unit.measure {
    fail calls.invalid(
      "{saved.name} is measured by {saved.measure().name}. To change that, retire it and add it again."
    )
  }

  Staple { id, details, is_retired }.check_amount(usual)
  if not is_retired { check_name_is_free(db, id, name) }
  db.staples.put(id, state.Staple { name, aisle, usual, is_retired })
}

export query list(_: User, db: State) -> List<Staple> { all(db) }

export mutation add(_: Staff, edit db: State, edit tx: Tx, details: Details) -> Text {
  id = tx.new_id()
  save(edit db, id, details, is_retired: false)
  id
}

export mutation update(_: Staff, edit db: State, id: Text, change: Edit<Details>) -> Details {
  staple = find(db, id)
  details = change.over(staple.details)
  save(edit db, id, details, staple.is_retired)
  details
}

export mutation set_retired(_: Staff, edit db: State, id: Text, is_retired: Bool) {
  staple = find(db, id)
  save(edit db, id, staple.details, is_retired)
}
