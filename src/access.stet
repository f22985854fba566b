// Who may see and do what. Queries and mutations ask here, and don't test the user themselves.
import server/backend { User }
import ./roles { Role }
import ./state { Report }

pub fn is_organizer(user: User) -> Bool { user.role >= Role.organizer.rank() }

pub fn may_remove(user: User, report: Report) -> Bool {
  report.reporter_id == user.id or is_organizer(user)
}
