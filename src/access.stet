// Who may see and do what. Queries and mutations get their rows from these functions, and don't
// test the user themselves.
import server/backend { User }
import ./state { Page, State }

pub fn pages(db: State, _user: User) -> List<(Text, Page)> { db.pages.all().to_list() }
