// Finding a page.
import server/backend { Now, User }
import ./access
import ./state { State }
import ./summary { Summary }

export query list(user: User, db: State, now: Now) -> List<Summary> {
  today = db.today(now)
  access.pages(db, user).map(((id, page)) => Summary(id, page, db.limits, today))
}

export query topics(user: User, db: State) -> List<Text> {
  access.topics(db, user).map(topic => Text(topic))
}
