// Passing a due page that a checker can't judge. That isn't done to the page, so it isn't recorded.
// `State.record` ends a page's passes when it's checked.
import calls
import server/backend { Tx, User }
import ./access
import ./state { State }

export mutation pass(user: User, edit db: State, edit tx: Tx, id: Text) {
  today = db.today(tx.now)
  page = access.page_to_confirm(db, user, id, today)
  if not page.schedule.is_due(db.limits, today) { fail calls.invalid("This page isn't due.") }
  passers = db.passers_of(id)
  if passers.has(user.id) { fail calls.invalid("You've already passed this page.") }
  db.passes.put(id, passers + [user.id])
}

export mutation take_back(user: User, edit db: State, id: Text) {
  access.require_checker(user)
  passers = db.passers_of(id)
  if not passers.has(user.id) { fail calls.invalid("You have no pass on this page.") }
  others = passers.filter(passer => passer != user.id)
  if others.is_empty() { db.passes.remove(id) } else { db.passes.put(id, others) }
}
