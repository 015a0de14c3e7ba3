// Finding a page.
import text_search
import time { Date }
import server/backend { Now, User }
import ../share/intervals { Limits }
import ./access
import ./records { Page }
import ./spelling
import ./state { State }
import ./summary { Summary }

// Each word means a pass over every page, so the rest of a longer search is ignored.
const max_words = 10

pub data Found { pages: List<Summary>, today: Date }

// Finds the pages that have every word, by title. Those that have them all in the title come first.
export query search(user: User, db: State, now: Now, typed: Text) -> Found {
  today = db.today(now)
  Found { pages: matching(access.pages(db, user), typed, db.limits, today), today }
}

// This isn't given the State, so it can't depend on an archived page.
fn matching(pages: [(Text, Page)], typed: Str, limits: Limits, today: Date) -> List<Summary> {
  var words = List<Text>()
  for word in text_search.fold(typed).words() {
    if words.size < max_words { words.push(word) }
  }

  pages
    .filter(((_, page)) => words.is_empty() or has_all(all_text(page), words))
    .map(((id, page)) => Summary(id, page, limits, today))
    .sorted_by(page => (not has_all(page.title, words), text_search.fold(page.title)))
}

fn all_text(page: Page) -> Text { "{page.wording.title} {page.topic} {page.wording.body}" }

fn has_all(text: Str, folded_words: [Text]) -> Bool {
  folded = text_search.fold(text)
  folded_words.all(word => folded.contains(word))
}

export query topics(user: User, db: State) -> List<Text> {
  names = spelling.of_each(access.pages(db, user)).map(((_, name)) => Text(name))
  names.sorted_by(name => text_search.fold(name))
}
