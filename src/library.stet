// Finding a page.
import server/backend { User }
import ./access
import ./state { State }

pub data Listing { key id: Text, title: Text, topic: Text }

export query list(user: User, db: State) -> List<Listing> {
  access.pages(db, user)
    .map(((id, page)) => Listing { id, title: page.wording.title, topic: page.topic })
}
