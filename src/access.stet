// Who may see and do what. Queries and mutations get their rows from these functions, and don't
// test the user themselves. An export that takes `Staff` is only for the office.
import server/backend { User }
import ./roles { Role }

pub fn is_office(user: User) -> Bool { user.role >= Role.office.rank() }
