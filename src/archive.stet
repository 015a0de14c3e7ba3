// Putting away a page that's no longer needed, and bringing it back.
import calls { Seen }
import server/backend { Now, Tx, User }
import ./access
import ./pages { Version }
import ./state { State }
import ./summary { Summary }

export query list(user: User, db: State, now: Now) -> List<Summary> {
  today = db.today(now)
  access.archived_pages(db, user).map(((id, page)) => Summary(id, page, db.limits, today))
}

export mutation put_away(user: User, edit db: State, edit tx: Tx, seen: Seen<Version>) {
  claim succeeds
    == ((old db).pages.row(seen.value.id) is some(was)
      and was.revision == seen.value.revision
      and not was.is_archived
      and not access.is_reader(user))
  claim if succeeds { db.only_did(old db, seen.value.id, :archived) }

  id = seen.value.id
  var page = access.page_to_change(db, user, id)
  seen.check_unchanged(Version(id, page))
  page.is_archived = true
  db.record(tx, id, page, :archived)
}

// The page's clock has kept running, so it comes back overdue if it has been away for long.
export mutation restore(user: User, edit db: State, edit tx: Tx, seen: Seen<Version>) {
  claim succeeds
    == ((old db).pages.row(seen.value.id) is some(was)
      and was.revision == seen.value.revision
      and was.is_archived
      and not access.is_reader(user))
  claim if succeeds { db.only_did(old db, seen.value.id, :restored) }

  id = seen.value.id
  var page = access.page_to_restore(db, user, id)
  seen.check_unchanged(Version(id, page))
  page.is_archived = false
  db.record(tx, id, page, :restored)
}
