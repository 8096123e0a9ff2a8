// Who may see and do what. Queries and mutations get their rows from these functions, and don't
// test the user themselves.
import server/backend { User }
import ./roles
import ./state { State }

pub fn is_coordinator(user: User) -> Bool { roles.with_rank(user.role) is :coordinator }

// Every volunteer may know every other's name.
pub fn name_of(db: State, id: Str) -> Text { db.volunteers.get(id)?.name else "" }
