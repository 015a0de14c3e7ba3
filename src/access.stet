// Who may see and do what. Queries and mutations get their rows from these functions, and don't
// test the user themselves. Those that are only for admins take `Staff` instead.
import calls
import time { Date }
import server/backend { Staff, User }
import server/members { Member, Members }
import server/private_rows
import ../share/bars { Bar }
import ./records { Action, Correction, Entry, Page }
import ./roles { Role }
import ./state { State }

const missing = "There's no such page."
const archived = "That page has been archived."

// ## Roles

pub fn may_check(user: User) -> Bool { user.role >= Role.checker.rank() }
pub fn is_admin(user: User) -> Bool { user.role >= Role.admin.rank() }

pub fn require_checker(user: User) {
  if not may_check(user) { fail calls.forbidden("Only checkers can do that.") }
}

fn is_active_checker(member: Member) -> Bool {
  member.role >= Role.checker.rank() and not member.invited and not member.disabled
}

// The ids of the checkers and admins who have joined and aren't disabled.
pub fn checkers(everyone: Members) -> List<Text> {
  everyone.list().items.filter(is_active_checker).map(member => member.id)
}

pub fn may_keep(everyone: Members, user_id: Str) -> Bool {
  everyone.get(user_id) is some(member) and is_active_checker(member)
}

pub fn may_invite(everyone: Members, user_id: Str) -> Bool {
  everyone.get(user_id) is some(member) and member.role >= Role.admin.rank() and not member.disabled
}

// ## Reading

// The claims use this, and not `may_check`, so that a slip there can't change them too.
pub spec fn is_reader(user: User) -> Bool { user.role < Role.checker.rank() }

spec fn may_read(db: State, user: User, id: Str) -> Bool {
  db.pages.row(id) is some(page) and not (page.is_archived and is_reader(user))
}

pub spec fn is_hidden(db: State, key: (Text, Int)) -> Bool {
  db.pages.row(key.0) is some(page) and page.hidden.has(key.1)
}

// The rows behind `pages`, `history` and `own_doubts`. privacy.stet rests on these.
pub spec fn page_rows(db: State) -> [(Text, Page)] {
  db.pages.entries().filter(((_, page)) => not page.is_archived)
}

pub spec fn history_rows(db: State, id: Str) -> [((Text, Int), Entry)] {
  db.history.entries().filter(((key, _)) => key.0 == id)
}

pub spec fn doubt_rows(db: State, user: User) -> [((Text, Int), Entry)] {
  db.history.entries().filter(((key, entry)) => {
    entry.action is :doubted
      and entry.user_id == user.id
      and db.pages.row(key.0)?.is_archived == false
  })
}

pub fn pages(db: State, _user: User) -> List<(Text, Page)> {
  claim identical(result, page_rows(db))

  var found = db.pages.all().to_list()
  found.retain(((_, page)) => not page.is_archived)
  found
}

pub fn pages_with_archive(db: State, user: User) -> List<(Text, Page)> {
  require_checker(user)
  db.pages.all().to_list()
}

pub fn archived_pages(db: State, user: User) -> List<(Text, Page)> {
  claim fails == is_reader(user)

  pages_with_archive(db, user).filter(((_, page)) => page.is_archived)
}

pub fn page_to_read(db: State, user: User, id: Str) -> Page {
  claim succeeds == may_read(db, user, id)
  claim if succeeds { db.pages.row(id) == result }

  page = db.pages.get(id) else fail calls.not_found(missing)
  if page.is_archived and not may_check(user) { fail calls.not_found(archived) }
  page
}

// A reason or a note, as someone is sent it. It's `open` to everyone unless an admin has hidden it,
// and what's then `hidden` for a checker is `withheld` from a reader.
pub type Remark = open(Text) | hidden(Text) | withheld

// What one person may know of an entry.
pub data ShownEntry {
  revision: Int,
  action: Action,
  user_id: Text,
  day: Date,
  note: Remark,
  interval_before: Int,
  interval_after: Int,
  about: Int?,
  may_hide_or_show: Bool,
}

fn shown_to(user: User, page: Page, revision: Int, entry: Entry) -> ShownEntry {
  ShownEntry {
    revision,
    action: entry.action,
    user_id: entry.user_id,
    day: entry.day,
    note: match (page.hidden.has(revision), may_check(user)) {
      (false, _) => :open(entry.note)
      (true, true) => :hidden(entry.note)
      (true, false) => :withheld
    },
    interval_before: entry.interval_before,
    interval_after: entry.interval_after,
    about: entry.about,
    may_hide_or_show: is_admin(user) and not page.is_archived and entry.has_words(),
  }
}

pub spec fn shown_history(db: State, user: User, id: Str) -> [ShownEntry] {
  claim if db.pages.row(id) is some(saved) {
    rows = history_rows(db, id)
    result.size == rows.size and every at in 0..rows.size {
      result[at] == shown_to(user, saved, rows[at].0.1, rows[at].1)
    }
  }

  page = db.pages.row(id) else return []
  history_rows(db, id).map(((key, entry)) => shown_to(user, page, key.1, entry))
}

// The oldest entry comes first.
pub fn history(db: State, user: User, id: Str) -> List<ShownEntry> {
  claim succeeds == may_read(db, user, id)
  claim if succeeds { identical(result, shown_history(db, user, id)) }
  claim if fails refusal {
    identical(refusal, calls.not_found(if db.pages.row(id) is none { missing } else { archived }))
  }

  page = page_to_read(db, user, id)
  rows = db.history.all().under(id).to_list()
  proof same_members_sorted(rows, history_rows(db, id), (a, b) => a.0 < b.0)
  rows.map(((key, entry)) => shown_to(user, page, key.1, entry))
}

pub spec fn doubt_days(db: State, user: User) -> [((Text, Int), Date)] {
  doubt_rows(db, user).map(((key, entry)) => (key, entry.day))
}

// Returns the page's id, the revision and the day for each, unless the page is archived.
pub fn own_doubts(db: State, user: User) -> List<((Text, Int), Date)> {
  claim identical(result, doubt_days(db, user))

  flagged = db.history.all_with_key(it => it.doubter, user.id).to_list()
  shown = flagged.filter(((key, _)) => db.pages.get(key.0)?.is_archived == false)
  proof same_members_sorted(shown, doubt_rows(db, user), (a, b) => a.0 < b.0)
  shown.map(((key, entry)) => (key, entry.day))
}

pub fn correction(db: State, user: User, id: Str, revision: Int) -> Correction {
  claim if succeeds { user.role >= Role.checker.rank() }

  require_checker(user)
  stored =
    db.corrections.get((id, revision)) else fail calls.not_found("There's no such correction.")
  stored.read(private_rows.read_as(stored.owner)) else panic("a row's owner can read it")
}

// ## Changing

pub fn page_in_use(db: State, user: User, id: Str) -> Page {
  page = page_to_read(db, user, id)
  if page.is_archived { fail calls.invalid(archived) }
  page
}

pub fn page_to_change(db: State, user: User, id: Str) -> Page {
  require_checker(user)
  page_in_use(db, user, id)
}

pub spec fn may_confirm(db: State, user_id: Str, id: Str, page: Page, today: Date) -> Bool {
  page.schedule.is_due(db.limits, today)
    and (page.corrected_by != user_id or page.last_check?.verdict == :confirmed)
    and (page.schedule.has_run_out(db.limits, today) or db.is_doubted_by_other(id, page, user_id))
}

pub fn bar_to_confirming(db: State, user_id: Str, id: Str, page: Page, today: Date) -> Bar? {
  // A correction stops being her own once a colleague has confirmed it.
  if page.corrected_by == user_id and page.last_check?.verdict != :confirmed {
    return :own_correction
  }

  is_early =
    page.schedule.doubted_on is not none and not page.schedule.has_run_out(db.limits, today)
  if is_early and not db.is_doubted_by_other(id, page, user_id) { :own_doubt } else { none }
}

pub fn page_to_confirm(db: State, user: User, id: Str, today: Date) -> Page {
  page = page_to_change(db, user, id)
  if bar_to_confirming(db, user.id, id, page, today) is some(bar) {
    fail calls.forbidden(bar.message)
  }

  page
}

pub fn page_with_words(db: State, _: Staff, id: Str, revision: Int) -> Page {
  page = db.pages.get(id) else fail calls.not_found(missing)
  if page.is_archived { fail calls.invalid(archived) }
  entry = db.history.get((id, revision)) else fail calls.not_found("There's no such entry.")
  if not entry.has_words() { fail calls.invalid("That entry has no reason or note.") }
  page
}

pub fn page_to_restore(db: State, user: User, id: Str) -> Page {
  require_checker(user)
  page = page_to_read(db, user, id)
  if not page.is_archived { fail calls.invalid("That page isn't in the archive.") }
  page
}
