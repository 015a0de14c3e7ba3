// How a page may change. `State.rules` holds every mutation to these. Each part starts with the
// function that enforces its rules and has them proved, and the rules follow in the same order.
import time { Date }
import server/private_rows { Private }
import server/saved_state { Tx }
import ../share/blanks { looks_blank }
import ../share/intervals { Limits }
import ../share/likeness { are_drawn_alike }
import ./records { Action, Check, Correction, Page }
import ./roles { Role }
import ./schedule { Schedule }
import ./state { State }

// ## What the rules share

// One change to a page that already existed, and what its history calls that.
data Step {
  was: Page,
  now: Page,
  action: Action,
  about: Int?,
  user_id: Text,
  role: Int,
  limits: Limits,
  today: Date,
}

fn all_steps(before: State, after: State, tx: Tx, rule: fn(Step) -> Bool) -> Bool {
  after.pages.all_changes(before.pages, (id, old_page, new_page) => {
    (some(was), some(now)) = (old_page, new_page) else return true
    entry = after.history.get((id, now.revision)) else return false
    rule(Step {
      was,
      now,
      action: entry.action,
      about: entry.about,
      user_id: tx.user_id,
      role: tx.role,
      limits: before.limits,
      today: before.today(tx.now),
    })
  })
}

// These rules do their own arithmetic, so that a slip in schedule.stet can't change them too.
fn interval_of(page: Page, limits: Limits) -> Int {
  max(limits.shortest, min(page.schedule.earned, limits.longest))
}

fn Step.old_interval(self) -> Int { interval_of(@was, @limits) }

fn Step.starts_afresh_with(self, interval: Int) -> Bool {
  Schedule { earned, since, doubted_on } = @now.schedule
  earned == interval and since == @today and doubted_on is none
}

// ## The history

pub fn keep_history_rules(before: State, after: State, edit tx: Tx) {
  is_recorded = tx.keeps_rule(
    "everything that's done to a page goes in its history",
    are_recorded(before, after),
  )
  proved require is_recorded

  is_honest =
    tx.keeps_rule("the history is never forged or rewritten", history_is_honest(before, after, tx))
  proved require is_honest

  has_no_stray_entry =
    tx.keeps_rule("each entry comes with a change to its page", entries_have_changes(before, after))
  proved require has_no_stray_entry

  has_true_intervals =
    tx.keeps_rule("an entry gives its page's intervals", entries_give_intervals(before, after))
  proved require has_true_intervals

  has_true_copies = tx.keeps_rule(
    "each correction has a true copy of what it changed",
    corrections_are_copied(before, after),
  )
  proved require has_true_copies
}

// No page is deleted, and each change to one adds the next entry to its history.
fn are_recorded(before: State, after: State) -> Bool {
  after.pages.all_changes(before.pages, (id, old_page, new_page) => {
    page = new_page else return false
    page.revision - 1 == (old_page?.revision else 0)
      and after.history.has((id, page.revision))
      and not before.history.has((id, page.revision))
  })
}

// An entry has today's date and the name of whoever made it, and never changes.
fn history_is_honest(before: State, after: State, tx: Tx) -> Bool {
  after.history.all_changes(before.history, (_, old_entry, new_entry) => {
    old_entry is none
      and new_entry is some(entry)
      and entry.user_id == tx.user_id
      and entry.day == before.today(tx.now)
  }) and after.corrections.all_old_rows(before.corrections, _ => false)
}

// This is the converse of `are_recorded`, so there's exactly one entry for each change.
fn entries_have_changes(before: State, after: State) -> Bool {
  after.history.all_changes(before.history, ((id, revision), _, _) => {
    after.pages.get(id)?.revision == revision and before.pages.get(id)?.revision != revision
  })
}

fn entries_give_intervals(before: State, after: State) -> Bool {
  after.pages.all_changes(before.pages, (id, old_page, new_page) => {
    page = new_page else return true
    entry = after.history.get((id, page.revision)) else return false
    entry.interval_before == interval_of(old_page else page, before.limits)
      and entry.interval_after == interval_of(page, before.limits)
  })
}

// New wording has a copy, and each new copy is of new wording. No copy is opened to tell.
fn corrections_are_copied(before: State, after: State) -> Bool {
  none_is_missing = after.pages.all_changes(before.pages, (id, old_page, new_page) => {
    (some(was), some(now)) = (old_page, new_page) else return true
    now.wording == was.wording
      or (after.corrections.has((id, now.revision))
        and not before.corrections.has((id, now.revision)))
  })

  none_is_false = after.corrections.all_changes(before.corrections, ((id, revision), _, saved) => {
    (some(was), some(now)) = (before.pages.get(id), after.pages.get(id)) else return false
    now.revision == revision
      and now.wording != was.wording
      and saved == Private("checkers", Correction { before: was.wording, after: now.wording })
  })

  none_is_missing and none_is_false
}

// ## New pages

pub fn keep_new_page_rules(before: State, after: State, edit tx: Tx) {
  starts_alike = tx.keeps_rule(
    "only a checker adds a page, and it has the starting interval",
    new_pages_start_alike(before, after, tx),
  )
  proved require starts_alike

  has_no_past =
    tx.keeps_rule("a new page has only been added", new_pages_have_no_past(before, after))
  proved require has_no_past
}

fn new_pages_start_alike(before: State, after: State, tx: Tx) -> Bool {
  after.pages.all_changes(before.pages, (_, old_page, new_page) => {
    (none, some(page)) = (old_page, new_page) else return true
    tx.role >= Role.checker.rank()
      and page.schedule == Schedule { earned: before.limits.starting, since: before.today(tx.now) }
  })
}

fn new_pages_have_no_past(before: State, after: State) -> Bool {
  after.pages.all_changes(before.pages, (id, old_page, new_page) => {
    (none, some(page)) = (old_page, new_page) else return true
    after.history.get((id, page.revision))?.action == :added
      and page.last_check is none
      and page.corrected_by is none
      and page.times_doubted == 0
      and not page.is_archived
      and page.hidden.is_empty()
  })
}

// ## Whatever is done

pub fn keep_general_rules(before: State, after: State, edit tx: Tx) {
  nothing_is_blank = tx.keeps_rule(
    "no page is given a blank title, topic or text",
    nothing_looks_blank(before, after),
  )
  proved require nothing_is_blank

  reader_only_doubted = tx.keeps_rule(
    "a reader can only flag a doubt",
    all_steps(before, after, tx, readers_only_doubt),
  )
  proved require reader_only_doubted
}

// Only new values are tested, since an earlier release saved some that look blank.
fn nothing_looks_blank(before: State, after: State) -> Bool {
  after.pages.all_new_values(before.pages, page => page.topic, topic => not looks_blank(topic))
    and after.pages.all_new_values(
      before.pages,
      page => page.wording,
      written => {
        not looks_blank(written.title) and not looks_blank(written.body)
      },
    )
}

fn readers_only_doubt(step: Step) -> Bool {
  step.role >= Role.checker.rank()
    or (step.action == :doubted
      and step.now.topic == step.was.topic
      and step.now.is_archived == step.was.is_archived)
}

// ## Confirmations

pub fn keep_confirmation_rules(before: State, after: State, edit tx: Tx) {
  is_doubled = tx.keeps_rule(
    "a confirmation doubles the interval",
    all_steps(before, after, tx, confirmation_doubles),
  )
  proved require is_doubled

  was_due = tx.keeps_rule(
    "only a page that's due is confirmed",
    all_steps(before, after, tx, confirms_only_if_due),
  )
  proved require was_due

  is_not_lengthened_alone = tx.keeps_rule(
    "only someone else's doubt lets a page be confirmed or lengthened early",
    nobody_lengthens_alone(before, after, tx),
  )
  proved require is_not_lengthened_alone

  is_not_her_own = tx.keeps_rule(
    "nobody confirms her own correction",
    all_steps(before, after, tx, not_own_correction),
  )
  proved require is_not_her_own
}

fn confirmation_doubles(step: Step) -> Bool {
  step.action != :confirmed
    or step.starts_afresh_with(min(step.old_interval() * 2, step.limits.longest))
}

fn confirms_only_if_due(step: Step) -> Bool {
  step.action != :confirmed
    or step.was.schedule.doubted_on is not none
    or time.days_between(step.was.schedule.since, step.today) >= step.old_interval()
}

// Any action that lengthens an interval is held to this. So is a confirmation at the longest limit,
// which puts off the next review without lengthening anything.
fn nobody_lengthens_alone(before: State, after: State, tx: Tx) -> Bool {
  after.pages.all_changes(before.pages, (id, old_page, new_page) => {
    (some(was), some(now)) = (old_page, new_page) else return true
    interval = interval_of(was, before.limits)
    gains_time = interval_of(now, before.limits) > interval
      or after.history.get((id, now.revision))?.action == :confirmed
    not gains_time
      or time.days_between(was.schedule.since, before.today(tx.now)) >= interval
      or before.is_doubted_by_other(id, was, tx.user_id)
  })
}

fn not_own_correction(step: Step) -> Bool {
  is_first_confirmation = step.action == :confirmed and step.was.last_check?.verdict != :confirmed
  not is_first_confirmation or step.was.corrected_by != step.user_id
}

// ## Corrections

pub fn keep_correction_rules(before: State, after: State, edit tx: Tx) {
  is_halved = tx.keeps_rule(
    "a correction halves the interval",
    all_steps(before, after, tx, correction_halves),
  )
  proved require is_halved

  has_its_writer = tx.keeps_rule(
    "new wording is a correction by its writer",
    all_steps(before, after, tx, new_wording_is_correction),
  )
  proved require has_its_writer

  is_visible = tx.keeps_rule(
    "a correction changes what readers see",
    all_steps(before, after, tx, correction_is_visible),
  )
  proved require is_visible
}

fn correction_halves(step: Step) -> Bool {
  step.action != :corrected
    or step.starts_afresh_with(max(step.old_interval() / 2, step.limits.shortest))
}

// `not_own_correction` rests on this, which keeps `corrected_by` true.
fn new_wording_is_correction(step: Step) -> Bool {
  if step.now.wording == step.was.wording {
    step.action != :corrected and step.now.corrected_by == step.was.corrected_by
  } else {
    step.action == :corrected and step.now.corrected_by == step.user_id
  }
}

fn correction_is_visible(step: Step) -> Bool {
  step.action != :corrected or not are_drawn_alike(step.now.wording, step.was.wording)
}

// ## The last check, of either kind

pub fn keep_last_check_rules(before: State, after: State, edit tx: Tx) {
  keeps_its_interval = tx.keeps_rule(
    "only a check starts a new interval",
    all_steps(before, after, tx, only_checks_reschedule),
  )
  proved require keeps_its_interval

  is_signed = tx.keeps_rule(
    "a page says who last checked it, and how",
    all_steps(before, after, tx, check_is_signed),
  )
  proved require is_signed
}

fn only_checks_reschedule(step: Step) -> Bool {
  step.action is :confirmed | :corrected
    or (step.now.schedule.earned == step.was.schedule.earned
      and step.now.schedule.since == step.was.schedule.since
      and step.now.last_check == step.was.last_check)
}

// Readers are told from `last_check` whether a page has been checked, and by whom.
// `not_own_correction` rests on this too.
fn check_is_signed(step: Step) -> Bool {
  step.now.last_check == match step.action {
    :confirmed => some(Check { user_id: step.user_id, verdict: :confirmed })
    :corrected => some(Check { user_id: step.user_id, verdict: :corrected })
    else => step.was.last_check
  }
}

// ## Doubts

pub fn keep_doubt_rules(before: State, after: State, edit tx: Tx) {
  lasts = tx.keeps_rule(
    "a doubt stands until the page is checked",
    all_steps(before, after, tx, doubt_lasts_until_checked),
  )
  proved require lasts

  keeps_its_day = tx.keeps_rule(
    "a page is in doubt from the day of its first waiting doubt",
    all_steps(before, after, tx, doubt_keeps_its_day),
  )
  proved require keeps_its_day

  is_counted = tx.keeps_rule(
    "each doubt is counted, and nothing else is",
    all_steps(before, after, tx, doubts_are_counted),
  )
  proved require is_counted
}

fn doubt_lasts_until_checked(step: Step) -> Bool {
  is_doubted = step.action == :doubted or step.was.schedule.doubted_on is not none
  step.action is :confirmed | :corrected or (step.now.schedule.doubted_on is not none) == is_doubted
}

// The queue goes by this day, so moving it would send a page down the queue, or up it.
fn doubt_keeps_its_day(step: Step) -> Bool {
  day = step.now.schedule.doubted_on else return true
  day == (step.was.schedule.doubted_on else step.today)
}

// A correction is refused if this count has moved, so an uncounted doubt could be settled unseen.
fn doubts_are_counted(step: Step) -> Bool {
  added = if step.action == :doubted { 1 } else { 0 }
  step.now.times_doubted - added == step.was.times_doubted
}

// ## Moving, archiving and restoring

pub fn keep_filing_rules(before: State, after: State, edit tx: Tx) {
  is_only_restored = tx.keeps_rule(
    "an archived page can only be restored",
    all_steps(before, after, tx, archived_is_only_restored),
  )
  proved require is_only_restored

  action_is_named = tx.keeps_rule(
    "an entry names what was done to its page",
    all_steps(before, after, tx, moves_and_archiving_are_named),
  )
  proved require action_is_named
}

fn archived_is_only_restored(step: Step) -> Bool {
  not step.was.is_archived or step.action == :restored
}

// The other rules tie a page's other fields to the action.
fn moves_and_archiving_are_named(step: Step) -> Bool {
  is_moved = step.now.topic != step.was.topic
  is_put_away = step.now.is_archived and not step.was.is_archived
  is_restored = step.was.is_archived and not step.now.is_archived
  step.action != :added
    and is_moved == (step.action == :moved)
    and is_put_away == (step.action == :archived)
    and is_restored == (step.action == :restored)
}

// ## Hiding words

pub fn keep_hiding_rules(before: State, after: State, edit tx: Tx) {
  is_by_an_admin = tx.keeps_rule(
    "only an admin hides or shows words",
    all_steps(before, after, tx, only_admins_hide),
  )
  proved require is_by_an_admin

  words_are_named = tx.keeps_rule(
    "an entry names the words that it hid or showed",
    all_steps(before, after, tx, hiding_is_named),
  )
  proved require words_are_named
}

fn only_admins_hide(step: Step) -> Bool {
  step.now.hidden == step.was.hidden or step.role >= Role.admin.rank()
}

fn hiding_is_named(step: Step) -> Bool {
  (was, now) = (step.was.hidden, step.now.hidden)
  match step.action {
    :words_hidden => step.about is some(about) and not was.has(about) and now == was + [about]
    :words_shown =>
      step.about is some(about) and was.has(about) and now == was.filter(it => it != about)
    else => step.about is none and now == was
  }
}
