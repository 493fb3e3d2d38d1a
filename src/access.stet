// Who may do what. Queries and mutations ask these functions, and don't test the user themselves.
import server/backend { User }
import ./roles { Role }

pub fn is_keeper(user: User) -> Bool { user.role >= Role.keeper.rank() }
pub fn is_admin(user: User) -> Bool { user.role >= Role.admin.rank() }
