// Who may see and do what. Queries and mutations get their rows from these functions, and don't
// test the user themselves. Those that are only for admins take `Staff` instead.
import calls
import server/backend { User }
import server/private_rows
import ./records { Correction, Entry, Page }
import ./roles { Role }
import ./state { State }

const archived = "That page has been archived."

// ## Roles

pub fn may_check(user: User) -> Bool { user.role >= Role.checker.rank() }
pub fn is_admin(user: User) -> Bool { user.role >= Role.admin.rank() }

pub fn require_checker(user: User) {
  if not may_check(user) { fail calls.forbidden("Only checkers can do that.") }
}

// ## Reading

pub fn pages(db: State, _user: User) -> List<(Text, Page)> {
  var found = db.pages.all().to_list()
  found.retain(((_, page)) => not page.is_archived)
  found
}

pub fn archived_pages(db: State, user: User) -> List<(Text, Page)> {
  require_checker(user)
  db.pages.all().to_list().filter(((_, page)) => page.is_archived)
}

pub fn page_to_read(db: State, user: User, id: Str) -> Page {
  page = db.pages.get(id) else fail calls.not_found("There's no such page.")
  if page.is_archived and not may_check(user) { fail calls.not_found(archived) }
  page
}

// The oldest entry comes first.
pub fn history(db: State, user: User, id: Str) -> List<Entry> {
  _ = page_to_read(db, user, id)
  db.history.all().under(id).values()
}

// Returns the page's id, the revision and the entry for each, unless the page is archived.
pub fn own_doubts(db: State, user: User) -> List<((Text, Int), Entry)> {
  flagged = db.history.all_with_key(it => it.doubter, user.id).to_list()
  flagged.filter(((key, _)) => db.pages.get(key.0)?.is_archived == false)
}

pub fn correction(db: State, user: User, id: Str, revision: Int) -> Correction {
  claim if succeeds { user.role >= Role.checker.rank() }

  require_checker(user)
  stored =
    db.corrections.get((id, revision)) else fail calls.not_found("There's no such correction.")
  stored.read(private_rows.read_as(stored.owner)) else panic("a row's owner can read it")
}

// ## Changing

pub fn page_to_doubt(db: State, user: User, id: Str) -> Page {
  page = page_to_read(db, user, id)
  if page.is_archived { fail calls.invalid(archived) }
  page
}

pub fn page_to_change(db: State, user: User, id: Str) -> Page {
  require_checker(user)
  page_to_doubt(db, user, id)
}

pub fn is_own_correction(user: User, page: Page) -> Bool { page.corrected_by == user.id }

pub fn page_to_confirm(db: State, user: User, id: Str) -> Page {
  page = page_to_change(db, user, id)
  if is_own_correction(user, page) {
    fail calls.forbidden("This is your own correction, so someone else has to confirm it.")
  }

  page
}

pub fn page_to_restore(db: State, user: User, id: Str) -> Page {
  require_checker(user)
  page = page_to_read(db, user, id)
  if not page.is_archived { fail calls.invalid("That page isn't in the archive.") }
  page
}
