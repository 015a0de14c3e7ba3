// What each topic is called, and who keeps it.
import calls
import fields
import text_search
import time { Date }
import server/backend { Now, Staff, Tx, User }
import ../share/topic_names { tidied, topic_key }
import ../share/wording { Topic }
import ./access
import ./account
import ./records { Page }
import ./spelling
import ./state { database, State }

const no_such_topic = "No page has that topic."

pub data Checker { key id: Text, name: Text }

fn named(db: State, ids: [Text]) -> List<Checker> {
  ids.map(id => Checker { id, name: account.name_of(db, id) })
}

pub data KeptTopic { name: Topic, keepers: List<Checker>, in_use: Int = 0, due: Int = 0 }

pub KeptTopic is fields.Fields

export query list(user: User, db: State, now: Now) -> List<KeptTopic> {
  (pages, today) = (access.pages_with_archive(db, user), db.today(now))
  var found = Map<Text, KeptTopic>()
  for key, name in spelling.of_each(pages) {
    found[key] = KeptTopic { name, keepers: named(db, db.keepers_of(name)) }
  }

  for (_, page) in pages {
    if page.is_archived { continue }
    edit topic = found[topic_key(page.topic)]
    topic.in_use += 1
    if page.schedule.is_due(db.limits, today) { topic.due += 1 }
  }

  found.values().sorted_by(topic => text_search.fold(topic.name))
}

// Everyone who keeps a topic, by name.
export query all_keepers(user: User, db: State) -> List<Checker> {
  access.require_checker(user)
  ids = Set.of(db.keepers.all().values().flat_map(keepers => keepers))
  named(db, ids.into_list()).sorted_by(keeper => text_search.fold(keeper.name))
}

// Everyone who can be named as a keeper.
export query candidates(_: Staff) -> List<Checker> {
  named(database.state(), access.checkers(database.members()))
}

export mutation name_keeper(_: Staff, edit db: State, edit tx: Tx, topic: Topic, user_id: Text) {
  claim db.only_shared_out(old db)

  if not access.may_keep(tx.members, user_id) {
    fail calls.invalid("A keeper has to be a checker who has joined and isn't disabled.")
  }

  if not db.has_topic(topic_key(topic)) { fail calls.invalid(no_such_topic) }
  keepers = db.keepers_of(topic)
  if not keepers.has(user_id) { db.keepers.put(topic_key(topic), keepers + [user_id]) }
}

export mutation remove_keeper(_: Staff, edit db: State, topic: Topic, user_id: Text) {
  claim db.only_shared_out(old db)

  remove_from(edit db, topic_key(topic), user_id)
}

// For someone who's no longer a checker.
pub fn remove_from_all(edit db: State, user_id: Str) {
  claim db.only_shared_out(old db)
  claim every key: Text {
    if db.keepers.row(key) is some(ids) { not ids.has(user_id) }
  }

  for key in db.keepers.all().keys() { remove_from(edit db, key, user_id) }
}

fn remove_from(edit db: State, key: Str, user_id: Str) {
  keepers = db.keepers.get(key) else return
  if not keepers.has(user_id) { return }
  others = keepers.filter(id => id != user_id)
  if others.is_empty() { db.keepers.remove(key) } else { db.keepers.put(key, others) }
}

// Moves a topic's pages in use. Nothing is done to an archived page, so that keeps the old name.
// `name` isn't a Topic until it's tidied. `may_join` is whether the form
// has said that another topic has that name.
export mutation rename(
  _: Staff,
  edit db: State,
  edit tx: Tx,
  topic: Topic,
  name: Text,
  may_join: Bool = true,
) {
  claim if fails { identical(db, old db) }
  claim if succeeds { is_no_check(old db, db) and keepers_follow(old db, db) }

  // Just the topic's pages in use move, and they all get the name, in some spelling.
  claim if succeeds {
    every id: Text {
      if (old db).pages.row(id) is some(was) and db.pages.row(id) is some(now) {
        if was.is_archived or topic_key(was.topic) != topic_key(topic) {
          now == was
        } else {
          topic_key(now.topic) == topic_key(tidied(name))
        }
      }
    }
  }

  typed = spelling.typed_topic(name, field: "name")
  (old_key, new_key) = (topic_key(topic), topic_key(typed))
  current = spelling.of_topic(db, old_key) else fail calls.invalid(no_such_topic)
  if typed == current.name { return }
  if not current.is_in_use {
    fail calls.invalid("All of this topic's pages are archived. Restore one to rename it.")
  }

  joined = if new_key != old_key { spelling.of_topic(db, new_key) } else { none }
  if joined is not none and not may_join {
    fail calls.invalid("Another topic has just been given that name. Save again to join it.")
  }

  move_pages(edit db, tx, old_key, joined?.name_to_save() else typed)
  bring_keepers(edit db, old_key, new_key)
}

fn move_pages(edit db: State, tx: Tx, key: Str, topic: Topic) {
  claim only_moved(old db, db, tx, key, topic)
  claim every id: Text {
    if db.pages.row(id) is some(page) { not has_to_move(page, key, topic) }
  }

  ids = db.pages.all().keys()
  for done, id in ids {
    invariant only_moved(old db, db, tx, key, topic)
    invariant every at in 0..done {
      if db.pages.row(ids[at]) is some(page) { not has_to_move(page, key, topic) }
    }

    page = db.pages.get(id) else panic("no page is deleted")
    if not has_to_move(page, key, topic) { continue }
    db.record(tx, id, Page { ..page, topic }, :moved, note: "From {page.topic} to {topic}")
  }
}

fn has_to_move(page: Page, key: Str, topic: Str) -> Bool {
  not page.is_archived and topic_key(page.topic) == key and page.topic != topic
}

// The old topic's keepers go after the new one's. They also stay on the old, while a page has it.
fn bring_keepers(edit db: State, old_key: Str, new_key: Str) {
  claim db.only_shared_out(old db) and identical(db.passes, (old db).passes)
  claim every keeper in (old db).keepers.row(old_key) else [] {
    (db.keepers.row(new_key) else []).has(keeper) or not db.is_on_a_page(new_key)
  }

  claim every key: Text {
    every keeper in (old db).keepers.row(key) else [] {
      (db.keepers.row(key) else []).has(keeper) or not db.is_on_a_page(key)
    }
  }

  coming = db.keepers.get(old_key) else return
  there = db.keepers.get(new_key) else []
  db.keepers.put(new_key, there + coming.filter(id => not there.has(id)))
  if not db.has_topic(old_key) { db.keepers.remove(old_key) }
}

// ## What's proved of a rename

// Some of the pages that had to move have done so, each with its entry, and nothing else has
// changed. `State.rules` is proved of a rename from this.
spec fn only_moved(before: State, after: State, tx: Tx, key: Str, topic: Topic) -> Bool {
  after.only_pages_and_history_differ(before)
    and every id: Text {
      after.pages.row(id) == before.pages.row(id)
        or (before.pages.row(id) is some(was)
          and after.pages.row(id) is some(now)
          and has_to_move(was, key, topic)
          and now == Page { ..was, topic, revision: now.revision }
          and now.revision == was.revision + 1
          and before.history.row((id, now.revision)) is none
          and after.history.row((id, now.revision)) is not none)
    }
    and every at: (Text, Int) {
      after.history.row(at) == before.history.row(at)
        or (before.history.row(at) is none
          and after.history.row(at) is some(entry)
          and before.pages.row(at.0) is some(was)
          and was.revision != at.1
          and after.pages.row(at.0)?.revision == at.1
          and entry.action == :moved
          and entry.user_id == tx.user_id
          and entry.day == before.today(tx.now)
          and entry.interval_before == was.schedule.interval(before.limits)
          and entry.interval_after == entry.interval_before
          and entry.about is none)
    }
}

// Each page is as it was or has only been moved, and the only new entries are moves.
pub spec fn is_no_check(before: State, after: State) -> Bool {
  after.limits == before.limits
    and after.time_zone == before.time_zone
    and identical(after.passes, before.passes)
    and every id: Text {
      match (before.pages.row(id), after.pages.row(id)) {
        (some(was), some(now)) => now == was
          or (now == Page { ..was, topic: now.topic, revision: now.revision }
            and now.revision == was.revision + 1
            and after.history.row((id, now.revision))?.action == :moved)
        (none, none) => true
        else => false
      }
    }
    and every key: (Text, Int) {
      after.history.row(key) == before.history.row(key)
        or (before.history.row(key) is none and after.history.row(key)?.action == :moved)
    }
}

// Who may confirm a page also depends on its history, which a rename adds to.
pub proof fn same_people_may_confirm(
  before: State,
  after: State,
  user_id: Text,
  id: Text,
  today: Date,
) {
  require is_no_check(before, after)
  claim if before.pages.row(id) is some(was)
      and after.pages.row(id) is some(now)
      and before.is_doubted_by_other(id, was, user_id) returns _
      and after.is_doubted_by_other(id, now, user_id) returns _ {
    access.may_confirm(after, user_id, id, now, today)
      == access.may_confirm(before, user_id, id, was, today)
  }
}

// Whoever kept a page's topic keeps the one that it has now, even if the page is archived.
spec fn keepers_follow(before: State, after: State) -> Bool {
  every id: Text {
    if before.pages.row(id) is some(was) and after.pages.row(id) is some(now) {
      every keeper in before.keepers_of(was.topic) { after.keepers_of(now.topic).has(keeper) }
    }
  }
}
