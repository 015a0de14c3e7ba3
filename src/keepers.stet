// Changes to who keeps a topic. Each takes the topic's `topic_key`.
import ./state { State }

pub fn add(edit db: State, key: Str, user_id: Str) {
  ids = db.keepers.get(key) else []
  if not ids.has(user_id) { db.keepers.put(key, ids + [user_id]) }
}

pub fn remove(edit db: State, key: Str, user_id: Str) {
  ids = db.keepers.get(key) else return
  if not ids.has(user_id) { return }
  others = ids.filter(id => id != user_id)
  if others.is_empty() { db.keepers.remove(key) } else { db.keepers.put(key, others) }
}

// For someone who's no longer a checker.
pub fn remove_from_all(edit db: State, user_id: Str) {
  claim db.only_shared_out(old db)
  claim every key: Text {
    if db.keepers.row(key) is some(ids) { not ids.has(user_id) }
  }

  for key in db.keepers.all().keys() { remove(edit db, key, user_id) }
}

// The old topic's keepers go after the new one's. They also stay on the old, while a page has it.
pub fn bring(edit db: State, old_key: Str, new_key: Str) {
  claim db.only_shared_out(old db) and identical(db.passes, (old db).passes)
  claim every keeper in (old db).keepers.row(old_key) else [] {
    (db.keepers.row(new_key) else []).has(keeper) or not db.is_on_a_page(new_key)
  }

  claim every key: Text {
    every keeper in (old db).keepers.row(key) else [] {
      (db.keepers.row(key) else []).has(keeper) or not db.is_on_a_page(key)
    }
  }

  coming = db.keepers.get(old_key) else return
  there = db.keepers.get(new_key) else []
  db.keepers.put(new_key, there + coming.filter(id => not there.has(id)))
  drop_if_no_page(edit db, old_key)
}

// For a topic that a page has just left.
pub fn drop_if_no_page(edit db: State, key: Str) {
  if db.keepers.has(key) and not db.has_topic(key) { db.keepers.remove(key) }
}
