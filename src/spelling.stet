// How a topic is spelled, so that there's no "payroll" beside "Payroll". An archived page misses a
// rename, so the pages of one topic may differ in their capitals.
import calls
import ../share/blanks { looks_blank }
import ../share/topic_names { tidied, topic_key }
import ../share/wording { Topic, topic_needed }
import ./records { Page }
import ./state { State }

pub const no_such_topic = "No page has that topic."

// How one page spells its topic.
pub data Spelling { name: Topic, is_in_use: Bool }

fn Spelling.new(page: Page) -> Spelling {
  Spelling { name: page.topic, is_in_use: not page.is_archived }
}

// A topic is spelled as its oldest page in use has it, or else its oldest archived one.
fn leading(oldest_first: [Spelling]) -> Spelling? {
  oldest_first.first_where(it => it.is_in_use) else oldest_first.first()
}

// The key and the name of each topic that these pages have.
pub fn of_each(pages: [(Text, Page)]) -> List<(Text, Topic)> {
  var by_key = Map<Text, List<Spelling>>(), seen = Set<(Str, Bool)>()
  for (_, page) in pages {
    // Most pages repeat an older one's spelling, so there's no need to work out their keys.
    if not seen.add((page.topic, page.is_archived)) { continue }
    by_key.get_or_insert(topic_key(page.topic), []).push(Spelling(page))
  }

  by_key.map((key, spellings) => {
    (key, leading(spellings)?.name else panic("each key came from a page"))
  })
}

// This is none if no page has the topic. `but` is the id of a page to leave out. Archived pages
// count, so this is only for a change that access.stet or `Staff` has let through.
pub fn of_topic(db: State, key: Str, but: Str? = none) -> Spelling? {
  claim if result is some(found) { topic_key(found.name) == key }

  var spellings = List<Spelling>()
  for row in db.pages.all() {
    invariant every it in spellings { topic_key(it.name) == key }

    if topic_key(row.value().topic) == key and row.key() != but {
      spellings.push(Spelling(row.value()))
    }
  }

  leading(spellings)
}

// The topic that someone means by what she typed. A refusal is shown at the form's `field`.
pub fn typed_topic(typed: Str, field: Str? = none) -> Topic {
  topic = Topic.of(tidied(typed)) else fail calls.invalid(topic_needed, field: field)
  if looks_blank(topic) { fail calls.invalid(topic_needed, field: field) }
  topic
}

// What a page's topic is saved as, when it's added or moved. The other pages decide that, so the
// only page of a topic can change its capitals.
pub fn for_page(db: State, id: Str, typed: Topic) -> Topic {
  key = topic_key(typed)
  others = of_topic(db, key, but: id) else return typed

  // A page that's already in the topic still comes before the archived ones.
  if not others.is_in_use and db.pages.get(id) is some(own) and topic_key(own.topic) == key {
    return own.topic
  }

  others.name_to_save()
}

// This is only asked of a spelling that has the key of a `typed_topic`. An earlier release saved
// topics that look blank, and none of those has such a key, but the prover can't see into a key.
pub fn Spelling.name_to_save(self) -> Topic {
  if looks_blank(@name) { panic("another spelling of a topic has the same letters") }
  @name
}
