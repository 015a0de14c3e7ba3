// What each topic is called, and who keeps it.
import calls
import fields
import text_search
import unicode
import server/backend { Now, Staff, Tx, User }
import ../share/wording { Topic, topic_key, topic_needed }
import ./access
import ./account
import ./pages
import ./records { Page }
import ./state { database, State }

const no_such_topic = "No page has that topic."

pub data Checker { key id: Text, name: Text }

fn named(db: State, ids: [Text]) -> List<Checker> {
  ids.map(id => Checker { id, name: account.name_of(db, id) })
}

pub data KeptTopic { name: Topic, keepers: List<Checker>, in_use: Int = 0, due: Int = 0 }

pub KeptTopic is fields.Fields

export query list(user: User, db: State, now: Now) -> List<KeptTopic> {
  today = db.today(now)
  var found = Map<Text, KeptTopic>()
  for (_, page) in access.pages_with_archive(db, user) {
    edit topic =
      found.get_or_insert(topic_key(page.topic), KeptTopic { name: page.topic, keepers: [] })
    if page.is_archived { continue }
    if topic.in_use == 0 { topic.name = page.topic }
    topic.in_use += 1
    if page.schedule.is_due(db.limits, today) { topic.due += 1 }
  }

  found
    .map((_, topic) => KeptTopic { ..topic, keepers: named(db, db.keepers_of(topic.name)) })
    .sorted_by(topic => text_search.fold(topic.name))
}

// Everyone who keeps a topic, by name.
export query all_keepers(user: User, db: State) -> List<Checker> {
  access.require_checker(user)
  ids = Set.of(db.keepers.all().values().flat_map(keepers => keepers))
  named(db, ids.into_list()).sorted_by(keeper => text_search.fold(keeper.name))
}

// Everyone who can be named as a keeper.
export query candidates(_: Staff) -> List<Checker> {
  named(database.state(), access.checkers(database.members()))
}

export mutation name_keeper(_: Staff, edit db: State, edit tx: Tx, topic: Topic, user_id: Text) {
  claim db.only_shared_out(old db)

  if not access.may_keep(tx.members, user_id) {
    fail calls.invalid("A keeper has to be a checker who has joined and isn't disabled.")
  }

  if not db.has_topic(topic_key(topic)) { fail calls.invalid(no_such_topic) }
  keepers = db.keepers_of(topic)
  if not keepers.has(user_id) { db.keepers.put(topic_key(topic), keepers + [user_id]) }
}

export mutation remove_keeper(_: Staff, edit db: State, topic: Topic, user_id: Text) {
  claim db.only_shared_out(old db)

  remove_from(edit db, topic_key(topic), user_id)
}

// For someone who's no longer a checker.
pub fn remove_from_all(edit db: State, user_id: Str) {
  claim db.only_shared_out(old db)
  claim every key: Text {
    if db.keepers.row(key) is some(ids) { not ids.has(user_id) }
  }

  for key in db.keepers.all().keys() { remove_from(edit db, key, user_id) }
}

fn remove_from(edit db: State, key: Str, user_id: Str) {
  keepers = db.keepers.get(key) else return
  if not keepers.has(user_id) { return }
  others = keepers.filter(id => id != user_id)
  if others.is_empty() { db.keepers.remove(key) } else { db.keepers.put(key, others) }
}

// Moves a topic's pages in use. Nothing is done to an archived page, so that keeps the old name.
// `name` isn't a Topic until the spaces at its ends are dropped. `may_join` is whether the form
// has said that another topic has that name.
export mutation rename(
  staff: Staff,
  edit db: State,
  edit tx: Tx,
  topic: Topic,
  name: Text,
  may_join: Bool = true,
) {
  typed = Topic.of(unicode.trim(name)) else fail calls.invalid(topic_needed, field: "name")
  key = topic_key(topic)
  own_pages = access.pages_of_topic(db, staff, key)
  old_name = spelling(own_pages) else fail calls.invalid(no_such_topic)
  if typed == old_name { return }

  joined = if topic_key(typed) != key {
    spelling(access.pages_of_topic(db, staff, topic_key(typed)))
  } else {
    none
  }

  new_name = joined else typed
  pages.refuse_blank(new_name, topic_needed, field: "name")
  if own_pages.all(((_, page)) => page.is_archived) {
    fail calls.invalid("All of this topic's pages are archived. Restore one to rename it.")
  }

  if joined is not none and not may_join {
    fail calls.invalid("Another topic has just been given that name. Save again to join it.")
  }

  for (id, page) in own_pages {
    if page.is_archived or page.topic == new_name { continue }
    db.record(
      tx,
      id,
      Page { ..page, topic: new_name },
      :moved,
      note: "From {page.topic} to {new_name}",
    )
  }

  bring_keepers(edit db, key, topic_key(new_name))
}

// This is the name that `list` gives. An archived page may have missed a change of capitals.
fn spelling(topic_pages: [(Text, Page)]) -> Topic? {
  for (_, page) in topic_pages {
    if not page.is_archived { return page.topic }
  }

  topic_pages.first()?.1.topic
}

// They follow any that the new topic has. The old one keeps them too, while a page has it.
fn bring_keepers(edit db: State, old_key: Str, new_key: Str) {
  coming = db.keepers.get(old_key) else return
  there = db.keepers.get(new_key) else []
  db.keepers.put(new_key, there + coming.filter(id => not there.has(id)))
  if not db.has_topic(old_key) { db.keepers.remove(old_key) }
}
