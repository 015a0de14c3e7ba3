// Reading one page, and looking after it.
import calls { Edit }
import time { Date }
import server/backend { Now, Tx, User }
import ../share/bars { Bar }
import ../share/blanks { looks_blank }
import ../share/topic_names { tidied, topic_key }
import ../share/wording { Topic, TypedTopic, Wording, body_needed, title_needed }
import ./access
import ./account
import ./doubts { Doubt }
import ./keepers
import ./records { Page, Verdict }
import ./schedule { Schedule }
import ./spelling
import ./state { State }
import ./summary { Summary }

// A page as someone saw it. A decision comes with this, and is refused if the page has moved on.
pub data Version { id: Text, revision: Int }

pub fn Version.new(id: Str, page: Page) -> Version { Version { id, revision: page.revision } }

pub data LastCheck { name: Text, verdict: Verdict, day: Date }

// What a checker may do with a page, and the interval that it would then have.
pub data Choices {
  may_confirm: Bool,
  bar: Bar?,
  has_passed: Bool,
  if_confirmed: Int,
  if_corrected: Int,
}

pub data OpenPage {
  version: Version,
  summary: Summary,
  wording: Wording,
  last_check: LastCheck?,
  doubts: List<Doubt>,
  times_doubted: Int,
  choices: Choices?,  // A reader has none.
  today: Date,
}

export query open(user: User, db: State, now: Now, id: Text) -> OpenPage {
  // A check sends these back to say what was on the screen, so they have to be of the same page.
  claim if succeeds {
    db.pages.row(id) is some(saved)
      and result.version == Version { id, revision: saved.revision }
      and result.wording == saved.wording
      and result.summary.title == saved.wording.title
      and result.times_doubted == saved.times_doubted
  }

  // A check settles all of the waiting doubts, so none may be left off the screen.
  claim if succeeds { doubts.has_every_waiting(result.doubts, db, user, id) }

  (page, today) = (access.page_to_read(db, user, id), db.today(now))
  OpenPage {
    version: Version(id, page),
    summary: Summary(id, page, db.limits, today),
    wording: page.wording,
    last_check: last_check(db, page),
    doubts: doubts.waiting_on(db, user, id),
    times_doubted: page.times_doubted,
    choices: choices(db, user, id, page, today),
    today,
  }
}

fn last_check(db: State, page: Page) -> LastCheck? {
  check = try page.last_check
  LastCheck {
    name: account.name_of(db, check.user_id),
    verdict: check.verdict,
    day: page.schedule.since,
  }
}

fn choices(db: State, user: User, id: Str, page: Page, today: Date) -> Choices? {
  if page.is_archived or not access.may_check(user) { return none }
  bar = access.bar_to_confirming(db, user.id, id, page, today)
  Choices {
    may_confirm: page.schedule.is_due(db.limits, today) and bar is none,
    bar,
    has_passed: db.has_passed(user.id, id),
    if_confirmed: page.schedule.confirmed(db.limits, today).earned,
    if_corrected: page.schedule.corrected(db.limits, today).earned,
  }
}

// The message is shown at the form's `field`.
pub fn refuse_blank(text: Str, message: Str, field: Str? = none) {
  if looks_blank(text) { fail calls.invalid(message, field: field) }
}

pub data NewPage { wording: Wording, topic: TypedTopic }

// allow(mass-assignment): A checker writes all of the wording.
export mutation add(user: User, edit db: State, edit tx: Tx, typed: NewPage) -> Text {
  claim fails
    == (access.is_reader(user)
      or looks_blank(typed.wording.title)
      or looks_blank(tidied(typed.topic))
      or looks_blank(typed.wording.body))
  claim if succeeds {
    db.only_did(old db, result, :added) and db.pages.row(result)?.wording == typed.wording
  }

  access.require_checker(user)
  refuse_blank(typed.wording.title, title_needed, field: "wording.title")
  named = spelling.typed_topic(typed.topic, field: "topic")
  refuse_blank(typed.wording.body, body_needed, field: "wording.body")

  id = tx.new_id()
  if db.pages.has(id) { panic("a new id isn't in use") }

  page = Page {
    wording: typed.wording,
    topic: spelling.for_page(db, id, named),
    schedule: Schedule { earned: db.limits.starting, since: db.today(tx.now) },
  }

  db.record(tx, id, page, :added)
  id
}

export mutation move(
  user: User,
  edit db: State,
  edit tx: Tx,
  id: Text,
  change: Edit<TypedTopic>,
) -> TypedTopic {
  page = access.page_to_change(db, user, id)
  topic = spelling.for_page(db, id, spelling.typed_topic(change.over(page.topic)))
  if topic != page.topic {
    record_move(edit db, tx, id, page, topic)
    keepers.drop_if_no_page(edit db, topic_key(page.topic))
  }

  topic
}

pub fn record_move(edit db: State, tx: Tx, id: Str, take page: Page, topic: Topic) {
  note: Text = "From {page.topic} to {topic}"
  db.record(tx, id, Page { ..page, topic }, :moved, note: note)
}
