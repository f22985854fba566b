// Who may see and do what. Queries and mutations ask here, and don't test the user themselves.
import server/backend { User }
import ./roles { Role }

pub fn is_organizer(user: User) -> Bool { user.role >= Role.organizer.rank() }
