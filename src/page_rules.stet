// How a page may change. `State.rules` holds every mutation to these.
import time { Date }
import server/private_rows { Private }
import server/saved_state { Tx }
import ../share/blanks { looks_blank }
import ../share/intervals { Limits }
import ../share/likeness { are_drawn_alike }
import ./records { Action, Check, Correction, Page }
import ./roles { Role }
import ./schedule { Schedule }
import ./state { State }

// No page is deleted, and each change to one adds the next entry to its history.
pub fn are_recorded(before: State, after: State) -> Bool {
  after.pages.all_changes(before.pages, (id, old_page, new_page) => {
    page = new_page else return false
    page.revision - 1 == (old_page?.revision else 0)
      and after.history.has((id, page.revision))
      and not before.history.has((id, page.revision))
  })
}

// An entry has today's date and the name of whoever made it, and never changes.
pub fn history_is_honest(before: State, after: State, tx: Tx) -> Bool {
  after.history.all_changes(before.history, (_, old_entry, new_entry) => {
    old_entry is none
      and new_entry is some(entry)
      and entry.user_id == tx.user_id
      and entry.day == before.today(tx.now)
  }) and after.corrections.all_old_rows(before.corrections, _ => false)
}

// This is the converse of `are_recorded`, so there's exactly one entry for each change.
pub fn entries_have_changes(before: State, after: State) -> Bool {
  after.history.all_changes(before.history, ((id, revision), _, _) => {
    after.pages.get(id)?.revision == revision and before.pages.get(id)?.revision != revision
  })
}

pub fn entries_give_intervals(before: State, after: State) -> Bool {
  after.pages.all_changes(before.pages, (id, old_page, new_page) => {
    page = new_page else return true
    entry = after.history.get((id, page.revision)) else return false
    entry.interval_before == interval_of(old_page else page, before.limits)
      and entry.interval_after == interval_of(page, before.limits)
  })
}

// New wording has a copy, and each new copy is of new wording. No copy is opened to tell.
pub fn corrections_are_copied(before: State, after: State) -> Bool {
  none_is_missing = after.pages.all_changes(before.pages, (id, old_page, new_page) => {
    (some(was), some(now)) = (old_page, new_page) else return true
    now.wording == was.wording
      or (after.corrections.has((id, now.revision))
        and not before.corrections.has((id, now.revision)))
  })

  none_is_false = after.corrections.all_changes(before.corrections, ((id, revision), _, saved) => {
    (some(was), some(now)) = (before.pages.get(id), after.pages.get(id)) else return false
    now.revision == revision
      and now.wording != was.wording
      and saved == Private("checkers", Correction { before: was.wording, after: now.wording })
  })

  none_is_missing and none_is_false
}

pub fn new_pages_start_alike(before: State, after: State, tx: Tx) -> Bool {
  after.pages.all_changes(before.pages, (_, old_page, new_page) => {
    (none, some(page)) = (old_page, new_page) else return true
    tx.role >= Role.checker.rank()
      and page.schedule == Schedule { earned: before.limits.starting, since: before.today(tx.now) }
  })
}

pub fn new_pages_have_no_past(before: State, after: State) -> Bool {
  after.pages.all_changes(before.pages, (id, old_page, new_page) => {
    (none, some(page)) = (old_page, new_page) else return true
    after.history.get((id, page.revision))?.action == :added
      and page.last_check is none
      and page.corrected_by is none
      and page.times_doubted == 0
      and not page.is_archived
      and page.hidden.is_empty()
  })
}

// Only new values are tested, since an earlier release saved some that look blank.
pub fn nothing_looks_blank(before: State, after: State) -> Bool {
  after.pages.all_new_values(before.pages, page => page.topic, topic => not looks_blank(topic))
    and after.pages.all_new_values(
      before.pages,
      page => page.wording,
      written => {
        not looks_blank(written.title) and not looks_blank(written.body)
      },
    )
}

// Any action that lengthens an interval is held to this. So is a confirmation at the longest limit,
// which puts off the next review without lengthening anything.
pub fn nobody_lengthens_alone(before: State, after: State, tx: Tx) -> Bool {
  after.pages.all_changes(before.pages, (id, old_page, new_page) => {
    (some(was), some(now)) = (old_page, new_page) else return true
    interval = interval_of(was, before.limits)
    gains_time = interval_of(now, before.limits) > interval
      or after.history.get((id, now.revision))?.action == :confirmed
    not gains_time
      or time.days_between(was.schedule.since, before.today(tx.now)) >= interval
      or before.is_doubted_by_other(id, was, tx.user_id)
  })
}

// One change to a page that already existed, and what its history calls that.
pub data Step {
  was: Page,
  now: Page,
  action: Action,
  about: Int?,
  user_id: Text,
  role: Int,
  limits: Limits,
  today: Date,
}

pub fn all_steps(before: State, after: State, tx: Tx, rule: fn(Step) -> Bool) -> Bool {
  after.pages.all_changes(before.pages, (id, old_page, new_page) => {
    (some(was), some(now)) = (old_page, new_page) else return true
    entry = after.history.get((id, now.revision)) else return false
    rule(Step {
      was,
      now,
      action: entry.action,
      about: entry.about,
      user_id: tx.user_id,
      role: tx.role,
      limits: before.limits,
      today: before.today(tx.now),
    })
  })
}

// These rules do their own arithmetic, so that a slip in schedule.stet can't change them too.
fn interval_of(page: Page, limits: Limits) -> Int {
  max(limits.shortest, min(page.schedule.earned, limits.longest))
}

fn Step.old_interval(self) -> Int { interval_of(@was, @limits) }

fn Step.starts_afresh_with(self, interval: Int) -> Bool {
  Schedule { earned, since, doubted_on } = @now.schedule
  earned == interval and since == @today and doubted_on is none
}

pub fn readers_only_doubt(step: Step) -> Bool {
  step.role >= Role.checker.rank()
    or (step.action == :doubted
      and step.now.topic == step.was.topic
      and step.now.is_archived == step.was.is_archived)
}

pub fn confirmation_doubles(step: Step) -> Bool {
  step.action != :confirmed
    or step.starts_afresh_with(min(step.old_interval() * 2, step.limits.longest))
}

pub fn confirms_only_if_due(step: Step) -> Bool {
  step.action != :confirmed
    or step.was.schedule.doubted_on is not none
    or time.days_between(step.was.schedule.since, step.today) >= step.old_interval()
}

pub fn correction_halves(step: Step) -> Bool {
  step.action != :corrected
    or step.starts_afresh_with(max(step.old_interval() / 2, step.limits.shortest))
}

// `not_own_correction` rests on this, which keeps `corrected_by` true.
pub fn new_wording_is_correction(step: Step) -> Bool {
  if step.now.wording == step.was.wording {
    step.action != :corrected and step.now.corrected_by == step.was.corrected_by
  } else {
    step.action == :corrected and step.now.corrected_by == step.user_id
  }
}

pub fn correction_is_visible(step: Step) -> Bool {
  step.action != :corrected or not are_drawn_alike(step.now.wording, step.was.wording)
}

pub fn not_own_correction(step: Step) -> Bool {
  is_first_confirmation = step.action == :confirmed and step.was.last_check?.verdict != :confirmed
  not is_first_confirmation or step.was.corrected_by != step.user_id
}

pub fn only_checks_reschedule(step: Step) -> Bool {
  step.action is :confirmed | :corrected
    or (step.now.schedule.earned == step.was.schedule.earned
      and step.now.schedule.since == step.was.schedule.since
      and step.now.last_check == step.was.last_check)
}

pub fn doubt_lasts_until_checked(step: Step) -> Bool {
  is_doubted = step.action == :doubted or step.was.schedule.doubted_on is not none
  step.action is :confirmed | :corrected or (step.now.schedule.doubted_on is not none) == is_doubted
}

// Readers are told from `last_check` whether a page has been checked, and by whom.
// `not_own_correction` rests on this too.
pub fn check_is_signed(step: Step) -> Bool {
  step.now.last_check == match step.action {
    :confirmed => some(Check { user_id: step.user_id, verdict: :confirmed })
    :corrected => some(Check { user_id: step.user_id, verdict: :corrected })
    else => step.was.last_check
  }
}

// The queue goes by this day, so moving it would send a page down the queue, or up it.
pub fn doubt_keeps_its_day(step: Step) -> Bool {
  day = step.now.schedule.doubted_on else return true
  day == (step.was.schedule.doubted_on else step.today)
}

// A correction is refused if this count has moved, so an uncounted doubt could be settled unseen.
pub fn doubts_are_counted(step: Step) -> Bool {
  added = if step.action == :doubted { 1 } else { 0 }
  step.now.times_doubted - added == step.was.times_doubted
}

pub fn archived_is_only_restored(step: Step) -> Bool {
  not step.was.is_archived or step.action == :restored
}

pub fn only_admins_hide(step: Step) -> Bool {
  step.now.hidden == step.was.hidden or step.role >= Role.admin.rank()
}

pub fn hiding_is_named(step: Step) -> Bool {
  (was, now) = (step.was.hidden, step.now.hidden)
  match step.action {
    :words_hidden => step.about is some(about) and not was.has(about) and now == was + [about]
    :words_shown =>
      step.about is some(about) and was.has(about) and now == was.filter(it => it != about)
    else => step.about is none and now == was
  }
}

// The rules above tie a page's other fields to the action.
pub fn action_names_change(step: Step) -> Bool {
  is_moved = step.now.topic != step.was.topic
  is_put_away = step.now.is_archived and not step.was.is_archived
  is_restored = step.was.is_archived and not step.now.is_archived
  step.action != :added
    and is_moved == (step.action == :moved)
    and is_put_away == (step.action == :archived)
    and is_restored == (step.action == :restored)
}
