// Who may see and do what. Queries and mutations ask here, and don't test the user themselves.
import server/backend { User }
import server/private_rows { Private }
import ./roles { Role }
import ./state { PastTrip, Report, ShoppingList, State }

pub fn is_organizer(user: User) -> Bool { user.role >= Role.organizer.rank() }

pub fn may_remove(user: User, report: Report) -> Bool {
  report.reporter_id == user.id or is_organizer(user)
}

// This is the only function that can look inside a list or a trip, as main.stet claims.
pub fn open_own<T: Copy>(user: User, stored: Private<T>) -> T? {
  claim if result is not none { stored.owner == user.id }

  stored.read(private_rows.read_as(user.id))
}

// Everyone starts with an empty list.
pub fn own_list(db: State, user: User) -> ShoppingList {
  claim if db.lists.row(user.id) is some(saved) {
    saved == Private(user.id, result)
  } else {
    result.needs.is_empty()
  }

  stored = db.lists.get(user.id) else return ShoppingList {}
  open_own(user, stored) else panic("State.rules keeps each list under its owner's id")
}

pub fn own_past_trips(db: State, user: User) -> List<PastTrip> {
  claim if db.past_trips.row(user.id) is some(saved) {
    saved == Private(user.id, result)
  } else {
    result.is_empty()
  }

  stored = db.past_trips.get(user.id) else return []
  open_own(user, stored) else panic("State.rules keeps past trips under their owner's id")
}
