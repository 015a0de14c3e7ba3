// Putting away a page that's no longer needed, and bringing it back.
import calls { Seen }
import server/backend { Now, Tx, User }
import ./access
import ./pages { Version }
import ./state { State }
import ./summary { Summary }

export query list(user: User, db: State, now: Now) -> List<Summary> {
  today = db.today(now)
  access.archived_pages(db, user).map(((id, page)) => Summary(id, page, db.limits, today))
}

export mutation put_away(user: User, edit db: State, edit tx: Tx, seen: Seen<Version>) {
  id = seen.value.id
  var page = access.page_to_change(db, user, id)
  seen.check_unchanged(Version(id, page))
  page.is_archived = true
  db.record(tx, id, page, :archived)
}

// The page's clock has kept running, so it comes back overdue if it has been away for long.
export mutation restore(user: User, edit db: State, edit tx: Tx, seen: Seen<Version>) {
  id = seen.value.id
  var page = access.page_to_restore(db, user, id)
  seen.check_unchanged(Version(id, page))
  page.is_archived = false
  db.record(tx, id, page, :restored)
}
