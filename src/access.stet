// Who may see and do what. Queries and mutations get their rows from these functions, and don't
// test the user themselves. Those that are only for admins take `Staff` instead.
import server/backend { User }
import ./roles { Role }
import ./state { Page, State }

pub fn may_check(user: User) -> Bool { user.role >= Role.checker.rank() }
pub fn is_admin(user: User) -> Bool { user.role >= Role.admin.rank() }

pub fn pages(db: State, _user: User) -> List<(Text, Page)> { db.pages.all().to_list() }
