// Checking a page.
import calls { Edit, Seen }
import server/backend { Tx, User }
import ../share/blanks { looks_blank }
import ../share/likeness { are_drawn_alike }
import ../share/wording { Note, Wording, body_needed, title_needed }
import ./access
import ./account
import ./pages { Version }
import ./records { Check, Page }
import ./state { State }

const changed_meanwhile = "This page has changed since you opened it. Please look at it again."
const doubted_meanwhile = "Someone has just flagged a doubt. Please read it, and then save again."

export mutation confirm(
  user: User,
  edit db: State,
  edit tx: Tx,
  seen: Seen<Version>,
  note: Note = "",
) {
  // It's accepted exactly when she may confirm the page, and nothing has been done to it since she
  // saw it. Each change to a page raises its revision (`page_rules.are_recorded`).
  claim succeeds
    == ((old db).pages.row(seen.value.id) is some(was)
      and was.revision == seen.value.revision
      and not access.is_reader(user)
      and not was.is_archived
      and (was.corrected_by != user.id or was.last_check?.verdict == :confirmed)
      and was.schedule.is_due(db.limits, db.today(tx.now))
      and (was.schedule.has_run_out(db.limits, db.today(tx.now))
        or (old db).is_doubted_by_other(seen.value.id, was, user.id)))
  claim if succeeds { db.only_did(old db, seen.value.id, :confirmed) }

  (id, today) = (seen.value.id, db.today(tx.now))
  var page = access.page_to_confirm(db, user, id, today)
  if not page.schedule.is_due(db.limits, today) { fail calls.invalid(why_not_due(db, page)) }
  seen.check_unchanged(Version(id, page), message: changed_meanwhile)

  page.schedule = page.schedule.confirmed(db.limits, today)
  page.last_check = Check { user_id: user.id, verdict: :confirmed }
  db.record(tx, id, page, :confirmed, note: note.trim())
}

fn why_not_due(db: State, page: Page) -> Text {
  check = page.last_check else return "This page isn't due for its first check yet."
  "{account.name_of(db, check.user_id)} has already {check.verdict.name} this page, so it's no longer due."
}

// A page may be corrected whether or not it's due. That settles its doubts, so the checker has to
// have seen them all.
// allow(mass-assignment): A checker writes all of the wording.
export mutation correct(
  user: User,
  edit db: State,
  edit tx: Tx,
  id: Text,
  times_doubted: Seen<Int>,
  change: Edit<Wording>,
  note: Note = "",
) -> Wording {
  // It's accepted exactly when it changes the wording that she saw, leaves none of that blank, and
  // no doubt has come since.
  claim succeeds
    == ((old db).pages.row(id) is some(was)
      and was.times_doubted == times_doubted.value
      and not access.is_reader(user)
      and not was.is_archived
      and written_over(was.wording, change) is some(written)
      and not looks_blank(written.title)
      and not looks_blank(written.body)
      and not are_drawn_alike(written, was.wording))
  claim if succeeds { db.only_did(old db, id, :corrected) }
  claim if succeeds and (old db).pages.row(id) is some(was) {
    db.pages.row(id)?.wording == written_over(was.wording, change)
  }

  var page = access.page_to_change(db, user, id)
  typed = change.over(page.wording)
  times_doubted.check_unchanged(page.times_doubted, message: doubted_meanwhile)
  pages.refuse_blank(typed.title, title_needed, field: "title")
  pages.refuse_blank(typed.body, body_needed, field: "body")
  if are_drawn_alike(typed, page.wording) {
    fail calls.invalid("You haven't changed anything, so there's no correction to save.")
  }

  page.wording = typed
  page.schedule = page.schedule.corrected(db.limits, db.today(tx.now))
  page.last_check = Check { user_id: user.id, verdict: :corrected }
  page.corrected_by = user.id
  db.record(tx, id, page, :corrected, note: note.trim())
  typed
}

// What someone wrote in a form, or none if that began with other wording.
spec fn written_over(wording: Wording, change: Edit<Wording>) -> Wording? {
  change.over(wording) catch _ { return none }
}

// main.stet asks one of these before any check is recorded.
pub spec fn saw_version(id: Str, page: Page) -> Bool {
  any Seen<Version>.check_unchanged(seen, _, _) returned _ {
    seen.value.id == id and seen.value.revision == page.revision
  }
}

pub spec fn saw_wording_and_doubts(page: Page) -> Bool {
  Edit<Wording>.over(_, page.wording, _) returned _
    and any Seen<Int>.check_unchanged(seen, _, _) returned _ { seen.value == page.times_doubted }
}
