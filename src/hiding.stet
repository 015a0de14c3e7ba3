// Hiding a doubt's reason or a checker's note from readers, and showing it again. An entry never
// changes, so its number is enough to say which words the admin saw.
import calls
import server/backend { Staff, Tx }
import ./access
import ./state { State }

spec fn has_words_in_use(db: State, id: Text, revision: Int) -> Bool {
  db.pages.row(id)?.is_archived == false
    and db.history.row((id, revision)) is some(entry)
    and entry.has_words()
}

export mutation hide(staff: Staff, edit db: State, edit tx: Tx, id: Text, revision: Int) {
  claim succeeds
    == (has_words_in_use(old db, id, revision) and not access.is_hidden(old db, (id, revision)))
  claim if succeeds {
    db.only_did(old db, id, :words_hidden) and access.is_hidden(db, (id, revision))
  }

  var page = access.page_with_words(db, staff, id, revision)
  if page.hidden.has(revision) { fail calls.invalid("Those words are already hidden.") }
  page.hidden.push(revision)
  db.record(tx, id, page, :words_hidden, about: revision)
}

export mutation show(staff: Staff, edit db: State, edit tx: Tx, id: Text, revision: Int) {
  claim succeeds
    == (has_words_in_use(old db, id, revision) and access.is_hidden(old db, (id, revision)))
  claim if succeeds {
    db.only_did(old db, id, :words_shown) and not access.is_hidden(db, (id, revision))
  }

  var page = access.page_with_words(db, staff, id, revision)
  if not page.hidden.has(revision) { fail calls.invalid("Those words aren't hidden.") }
  page.hidden.retain(other => other != revision)
  db.record(tx, id, page, :words_shown, about: revision)
}
