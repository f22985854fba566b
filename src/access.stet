// Who may see and do what. Queries and mutations ask here, and don't test the user themselves.
import server/backend { User }
import server/private_rows { Private }
import ./roles { Role }
import ./state { Report, ShoppingList, State }

pub fn is_organizer(user: User) -> Bool { user.role >= Role.organizer.rank() }

pub fn may_remove(user: User, report: Report) -> Bool {
  report.reporter_id == user.id or is_organizer(user)
}

// This is the only function that can look inside a list, as main.stet claims.
pub fn open_list(user: User, stored: Private<ShoppingList>) -> ShoppingList? {
  claim if result is not none { stored.owner == user.id }

  stored.read(private_rows.read_as(user.id))
}

// Everyone starts with an empty list.
pub fn own_list(db: State, user: User) -> ShoppingList {
  claim if db.lists.row(user.id) is some(saved) {
    saved == Private(user.id, result)
  } else {
    result.needs.is_empty()
  }

  stored = db.lists.get(user.id) else return ShoppingList {}
  open_list(user, stored) else panic("State.rules keeps each list under its owner's id")
}
