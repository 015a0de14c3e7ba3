// What the Topics screen shows, and what an admin does there.
import calls
import fields
import text_search
import server/backend { Now, Staff, Tx, User }
import ../share/topic_names { tidied, topic_key }
import ../share/wording { Topic }
import ./access
import ./account
import ./keepers
import ./renaming
import ./spelling { no_such_topic }
import ./state { database, State }

pub data Checker { key id: Text, name: Text }

fn named(db: State, ids: [Text]) -> List<Checker> {
  ids.map(id => Checker { id, name: account.name_of(db, id) })
}

pub data KeptTopic { name: Topic, keepers: List<Checker>, in_use: Int = 0, due: Int = 0 }

pub KeptTopic is fields.Fields

export query list(user: User, db: State, now: Now) -> List<KeptTopic> {
  (pages, today) = (access.pages_with_archive(db, user), db.today(now))
  var found = Map<Text, KeptTopic>()
  for (key, name) in take spelling.of_each(pages) {
    found[key] = KeptTopic { name, keepers: named(db, db.keepers.get(key) else []) }
  }

  for (_, page) in pages {
    if page.is_archived { continue }
    edit topic = found[topic_key(page.topic)]
    topic.in_use += 1
    if page.schedule.is_due(db.limits, today) { topic.due += 1 }
  }

  found.values().sorted_by(topic => text_search.fold(topic.name))
}

// Everyone who keeps a topic, by name.
export query all_keepers(user: User, db: State) -> List<Checker> {
  access.require_checker(user)
  ids = Set.of(db.keepers.all().values().flat_map(it => it))
  named(db, ids.into_list()).sorted_by(keeper => text_search.fold(keeper.name))
}

// Everyone who can be named as a keeper.
export query candidates(_: Staff) -> List<Checker> {
  named(database.state(), access.checkers(database.members()))
}

export mutation name_keeper(_: Staff, edit db: State, edit tx: Tx, topic: Topic, user_id: Text) {
  claim db.only_shared_out(old db)

  if not access.may_keep(tx.members, user_id) {
    fail calls.invalid("A keeper has to be a checker who has joined and isn't disabled.")
  }

  if not db.has_topic(topic_key(topic)) { fail calls.invalid(no_such_topic) }
  keepers.add(edit db, topic_key(topic), user_id)
}

export mutation remove_keeper(_: Staff, edit db: State, topic: Topic, user_id: Text) {
  claim db.only_shared_out(old db)

  keepers.remove(edit db, topic_key(topic), user_id)
}

// `name` isn't a Topic until it's tidied. `may_join` is whether the form has said that another
// topic has that name.
export mutation rename(
  _: Staff,
  edit db: State,
  edit tx: Tx,
  topic: Topic,
  name: Text,
  may_join: Bool = true,
) {
  claim if fails { identical(db, old db) }
  claim if succeeds { renaming.is_no_check(old db, db) }
  claim if succeeds { renaming.keepers_follow(old db, db) }

  // Just the topic's pages in use move, and they all get the name, in some spelling.
  claim if succeeds {
    every id: Text {
      if (old db).pages.row(id) is some(was) and db.pages.row(id) is some(now) {
        if was.is_archived or topic_key(was.topic) != topic_key(topic) {
          now == was
        } else {
          topic_key(now.topic) == topic_key(tidied(name))
        }
      }
    }
  }

  renaming.rename(edit db, tx, topic, name, may_join)
}
