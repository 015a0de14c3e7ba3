// Reading one page, and looking after it.
import time { Date }
import unicode
import server/backend { Now, Tx, User }
import ../share/wording { Topic, Wording }
import ./access
import ./records { Page }
import ./schedule { Schedule }
import ./state { State }
import ./summary { Summary }

pub data OpenPage { summary: Summary, wording: Wording, today: Date }

export query open(user: User, db: State, now: Now, id: Text) -> OpenPage {
  (page, today) = (access.page_to_read(db, user, id), db.today(now))
  OpenPage { summary: Summary(id, page, db.limits, today), wording: page.wording, today }
}

pub data NewPage { wording: Wording, topic: Topic }

// allow(mass-assignment): A checker writes all of the wording.
export mutation add(user: User, edit db: State, edit tx: Tx, typed: NewPage) -> Text {
  access.require_checker(user)
  page = Page {
    wording: typed.wording,
    topic: usual_spelling(db, user, typed.topic),
    schedule: Schedule { earned: db.limits.starting, since: db.today(tx.now) },
  }

  id = tx.new_id()
  if db.pages.has(id) { panic("a new id isn't in use") }
  db.record(tx, id, page, :added)
  id
}

// This keeps "payroll" from becoming a second topic beside "Payroll".
fn usual_spelling(db: State, user: User, typed: Topic) -> Topic {
  key = unicode.name_key(typed)
  access.topics(db, user).first_where(topic => unicode.name_key(topic) == key)
    else (Topic.of(typed.trim()) else typed)
}
