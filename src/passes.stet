// Passing a due page that a checker can't judge. That isn't done to the page, so it isn't recorded.
// `State.record` ends a page's passes when it's checked.
import calls
import server/backend { Tx, User }
import ./access
import ./state { State }

export mutation pass(user: User, edit db: State, edit tx: Tx, id: Text) {
  claim succeeds
    == ((old db).pages.row(id) is some(was)
      and not was.is_archived
      and not access.is_reader(user)
      and access.may_confirm(old db, user.id, id, was, db.today(tx.now))
      and not (old db).passers_of(id).has(user.id))
  claim db.only_shared_out(old db) and db.passes.differs_only_at((old db).passes, id)
  claim if succeeds {
    every other: Text {
      db.passers_of(id).has(other) == (other == user.id or (old db).passers_of(id).has(other))
    }
  }

  today = db.today(tx.now)
  page = access.page_to_confirm(db, user, id, today)
  if not page.schedule.is_due(db.limits, today) { fail calls.invalid("This page isn't due.") }
  passers = db.passers_of(id)
  if passers.has(user.id) { fail calls.invalid("You've already passed this page.") }
  db.passes.put(id, passers + [user.id])
}

export mutation take_back(user: User, edit db: State, id: Text) {
  claim succeeds == (not access.is_reader(user) and (old db).passers_of(id).has(user.id))
  claim db.only_shared_out(old db) and db.passes.differs_only_at((old db).passes, id)
  claim if succeeds {
    every other: Text {
      db.passers_of(id).has(other) == (other != user.id and (old db).passers_of(id).has(other))
    }
  }

  access.require_checker(user)
  passers = db.passers_of(id)
  if not passers.has(user.id) { fail calls.invalid("You have no pass on this page.") }
  others = passers.filter(passer => passer != user.id)
  if others.is_empty() { db.passes.remove(id) } else { db.passes.put(id, others) }
}
