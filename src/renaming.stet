// Giving a topic another name, which may join it to another topic.
import calls
import time { Date }
import server/backend { Tx }
import ../share/topic_names { topic_key }
import ../share/wording { Topic }
import ./access
import ./keepers
import ./pages
import ./records { Page }
import ./spelling { no_such_topic }
import ./state { State }

// Moves a topic's pages in use. Nothing is done to an archived page, so that keeps the old name.
pub fn rename(edit db: State, tx: Tx, topic: Topic, name: Str, may_join: Bool) {
  typed = spelling.typed_topic(name, field: "name")
  (old_key, new_key) = (topic_key(topic), topic_key(typed))
  current = spelling.of_topic(db, old_key) else fail calls.invalid(no_such_topic)
  if typed == current.name { return }
  if not current.is_in_use {
    fail calls.invalid("All of this topic's pages are archived. Restore one to rename it.")
  }

  joined = if new_key != old_key { spelling.of_topic(db, new_key) } else { none }
  if joined is not none and not may_join {
    fail calls.invalid("Another topic has just been given that name. Save again to join it.")
  }

  new_name = joined?.name_to_save() else typed
  move_pages(edit db, tx, old_key, new_name)
  keepers.bring(edit db, old_key, topic_key(new_name))
}

fn move_pages(edit db: State, tx: Tx, key: Str, topic: Topic) {
  claim only_moved(old db, db, tx, key, topic)
  claim every id: Text {
    if db.pages.row(id) is some(page) { not has_to_move(page, key, topic) }
  }

  ids = db.pages.all().keys()
  for done, id in ids {
    invariant only_moved(old db, db, tx, key, topic)
    invariant every at in 0..done {
      if db.pages.row(ids[at]) is some(page) { not has_to_move(page, key, topic) }
    }

    page = db.pages.get(id) else panic("no page is deleted")
    if not has_to_move(page, key, topic) { continue }
    pages.record_move(edit db, tx, id, page, topic)
  }
}

fn has_to_move(page: Page, key: Str, topic: Str) -> Bool {
  not page.is_archived and topic_key(page.topic) == key and page.topic != topic
}

// ## What's proved. `topics.rename` makes the claims.

// Some of the pages that had to move have done so, each with its entry, and nothing else has
// changed. `State.rules` is proved of a rename from this.
spec fn only_moved(before: State, after: State, tx: Tx, key: Str, topic: Topic) -> Bool {
  after.only_pages_and_history_differ(before)
    and every id: Text {
      after.pages.row(id) == before.pages.row(id)
        or (before.pages.row(id) is some(was)
          and after.pages.row(id) is some(now)
          and has_to_move(was, key, topic)
          and now == Page { ..was, topic, revision: now.revision }
          and now.revision == was.revision + 1
          and before.history.row((id, now.revision)) is none
          and after.history.row((id, now.revision)) is not none)
    }
    and every at: (Text, Int) {
      after.history.row(at) == before.history.row(at)
        or (before.history.row(at) is none
          and after.history.row(at) is some(entry)
          and before.pages.row(at.0) is some(was)
          and was.revision != at.1
          and after.pages.row(at.0)?.revision == at.1
          and entry.action == :moved
          and entry.user_id == tx.user_id
          and entry.day == before.today(tx.now)
          and entry.interval_before == was.schedule.interval(before.limits)
          and entry.interval_after == entry.interval_before
          and entry.about is none)
    }
}

// Each page is as it was or has only been moved, and the only new entries are moves.
pub spec fn is_no_check(before: State, after: State) -> Bool {
  after.limits == before.limits
    and after.time_zone == before.time_zone
    and identical(after.passes, before.passes)
    and every id: Text {
      match (before.pages.row(id), after.pages.row(id)) {
        (some(was), some(now)) => now == was
          or (now == Page { ..was, topic: now.topic, revision: now.revision }
            and now.revision == was.revision + 1
            and after.history.row((id, now.revision))?.action == :moved)
        (none, none) => true
        else => false
      }
    }
    and every key: (Text, Int) {
      after.history.row(key) == before.history.row(key)
        or (before.history.row(key) is none and after.history.row(key)?.action == :moved)
    }
}

// Who may confirm a page also depends on its history, which a rename adds to.
pub proof fn same_people_may_confirm(
  before: State,
  after: State,
  user_id: Text,
  id: Text,
  today: Date,
) {
  require is_no_check(before, after)
  claim if before.pages.row(id) is some(was)
      and after.pages.row(id) is some(now)
      and before.is_doubted_by_other(id, was, user_id) returns _
      and after.is_doubted_by_other(id, now, user_id) returns _ {
    access.may_confirm(after, user_id, id, now, today)
      == access.may_confirm(before, user_id, id, was, today)
  }
}

// Whoever kept a page's topic keeps the one that it has now, even if the page is archived.
pub spec fn keepers_follow(before: State, after: State) -> Bool {
  every id: Text {
    if before.pages.row(id) is some(was) and after.pages.row(id) is some(now) {
      every keeper in before.keepers_of(was.topic) { after.keepers_of(now.topic).has(keeper) }
    }
  }
}
