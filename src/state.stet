// What the server saves, and the rules that it follows. Rows are held in memory, and each change is
// synced to a log on disk before the reply is sent.
import time { Date }
import tzdata
import server/members
import server/private_rows { Private }
import server/saved_state
import server/store
import ../share/intervals { Limits }
import ../share/topic_names { topic_key }
import ./access
import ./page_rules
import ./records { Action, Correction, Entry, EntryIndexes, Page }
import ./roles { Role }

// A form shows the message that follows each `where`.
pub type UserName = Text
  where not it.is_blank() and it.char_count() <= 100, "Enter a name of up to 100 characters."

pub type State {
  pub limits: Limits = Limits { shortest: 3, starting: 14, longest: 180 },
  pub time_zone: Text = "UTC",
  pub names: store.Table<Text, UserName> = store.Table(),  // by user id

  // Other modules change these three only by `record`, which the claim in main.stet is about.
  pub readonly pages: store.Table<Text, Page> = store.Table(),  // by id

  // The key is the page's id and its revision.
  pub readonly history: store.Table<(Text, Int), Entry, store.InMemory, EntryIndexes> =
    store.Table(),

  // These have the keys of their entries in the history. They're for checkers, since what was
  // replaced may be wrong, or something that should never have been published.
  pub readonly corrections: store.Table<(Text, Int), Private<Correction>> = store.Table(),

  // The ids of a topic's keepers, by its `topic_key`. A topic with none has no row.
  pub keepers: store.Table<Text, List<Text>> = store.Table(),

  // The ids of those who have passed a page since its last check, by the page's id.
  pub passes: store.Table<Text, List<Text>> = store.Table(),

  // The id of the admin who last invited someone, by their id. An earlier release didn't save it.
  pub invited_by: store.Table<Text, Text> = store.Table(),
}

pub State is store.Tables

pub fn State.today(self, now: Moment) -> Date { local_date(@time_zone, now) }

fn local_date(zone_name: Str, now: Moment) -> Date {
  zone = tzdata.load(zone_name) else panic("only a known time zone is saved")
  zone.to_local(now).date
}

// Archived pages count, since they may come back.
pub spec fn State.is_on_a_page(self, key: Str) -> Bool {
  any id: Text {
    @pages.row(id) is some(page) and topic_key(page.topic) == key
  }
}

pub fn State.has_topic(self, key: Str) -> Bool {
  claim result == @is_on_a_page(key)

  @pages.all().values().any(page => topic_key(page.topic) == key)
}

pub fn State.keepers_of(self, topic: Str) -> List<Text> { @keepers.get(topic_key(topic)) else [] }
pub fn State.passers_of(self, id: Str) -> List<Text> { @passes.get(id) else [] }

// The queue may ask this of every checker, so it doesn't copy the list.
pub fn State.has_passed(self, user_id: Str, id: Str) -> Bool {
  @passes.read(id, passers => passers.has(user_id)) == true
}

// Whether this entry in a page's history is a doubt that no check has followed.
spec fn State.is_waiting(self, id: Str, page: Page, revision: Int) -> Bool {
  @history.row((id, revision))?.action == :doubted and every later in revision..=page.revision {
    @history.row((id, later))?.action is not some(:confirmed | :corrected)
  }
}

// The queue asks this of many pages, so it reads back no further than the last check.
pub fn State.is_doubted_by_other(self, id: Str, page: Page, user_id: Str) -> Bool {
  claim result == any revision in 1..=page.revision {
    @is_waiting(id, page, revision) and @history.row((id, revision))?.user_id != user_id
  }

  for revision in reverse 1..=page.revision {
    invariant every later in revision + 1..=page.revision {
      @history.row((id, later))?.action is not some(:confirmed | :corrected)
    }

    entry = @history.get((id, revision)) else panic("each revision has an entry")
    if entry.action.verdict() is not none { return false }
    if entry.action is :doubted and entry.user_id != user_id { return true }
  }

  false
}

// Saves a page, with the entry in its history that says what was done to it.
pub fn State.record(
  edit self,
  tx: saved_state.Tx,
  id: Str,
  take page: Page,
  action: Action,
  note: Str = "",
  about: Int? = none,
) {
  claim if action is :confirmed | :corrected {
    @passes.differs_only_at(old @passes, id) and @passes.row(id) is none
  } else {
    identical(@passes, old @passes)
  }

  previous = @pages.get(id) else page
  entry = Entry {
    action,
    user_id: tx.user_id,
    day: @today(tx.now),
    note,
    interval_before: previous.schedule.interval(@limits),
    interval_after: page.schedule.interval(@limits),
    about,
  }

  page.revision += 1
  @history.insert((id, page.revision), entry)
  if page.wording != previous.wording {
    correction = Correction { before: previous.wording, after: page.wording }
    @corrections.insert((id, page.revision), Private("checkers", correction))
  }

  if action.verdict() is not none { @passes.remove(id) }
  @pages.put(id, page)
}

// One page has changed since `before`, and its history calls that `action`. The rules say the rest.
pub spec fn State.only_did(self, before: State, id: Str, action: Action) -> Bool {
  @pages.differs_only_at(before.pages, id)
    and @pages.row(id) is some(page)
    and page.revision != before.pages.row(id)?.revision
    and @history.row((id, page.revision))?.action == action
}

// Nothing has changed since `before` but keepers and passes.
pub spec fn State.only_shared_out(self, before: State) -> Bool {
  identical(self, State { ..before, keepers: @keepers, passes: @passes })
}

pub spec fn State.only_pages_and_history_differ(self, before: State) -> Bool {
  identical(self, State { ..before, pages: @pages, history: @history })
}

pub const database = saved_state.Database<State>.new()

// Users sign in with an email address that they've shown is theirs. Their session is in a cookie.
pub const store_options: saved_state.Options = saved_state.Options {
  members: members.Options {
    token_transport: :cookie,
    names: :confirmed_emails,
    // So that an admin who leaves can be removed by another.
    top_role: Role.admin.rank(),
  },
}

pub State is saved_state.Stored {
  keeps_members = true
  keeps_jobs = true
  staff_role = Role.admin.rank()  // The lowest rank for an export that takes `Staff`.

  // This runs after every change. If a rule is broken, nothing is saved.
  fn rules(before: State, after: State, edit tx: saved_state.Tx) {
    State {
      names,
      pages: _,
      history: _,
      corrections: _,
      keepers,
      passes: _,
      invited_by,
      limits,
      time_zone,
    } = after

    is_admin = tx.role >= Role.admin.rank()

    // The settings
    same_settings = limits == before.limits and time_zone == before.time_zone
    kept_settings = tx.keeps_rule("only an admin changes the settings", same_settings or is_admin)
    proved require kept_settings

    // With any other, `today` would panic on every screen that shows a page.
    is_known_zone = time_zone == before.time_zone or tzdata.load(time_zone) is not none
    kept_known_zone = tx.keeps_rule("only a known time zone is saved", is_known_zone)
    proved require kept_known_zone

    // People
    only_own_name = names.all_changes(before.names, (member_id, _, _) => member_id == tx.user_id)
    tx.guard_rule("only an admin can set someone else's name", only_own_name or is_admin)

    only_checkers_named = keepers.all_changes(before.keepers, (_, was, now) => {
      (now else []).all(
        id => (was else []).has(id) or (is_admin and access.may_keep(tx.members, id))
      )
    })

    tx.guard_rule("only an admin names a keeper, who has to be a checker", only_checkers_named)

    // Only an admin's change can invite someone or remove an admin, so no other reads the members.
    senders_are_admins = not is_admin or tx.members.list().items.all(member => {
      sender = invited_by.get(member.id) else return true
      not member.invited or access.may_invite(tx.members, sender)
    })

    tx.guard_rule("an invitation only stands while its sender is an admin", senders_are_admins)

    // Pages
    page_rules.keep_history_rules(before, after, edit tx)
    page_rules.keep_new_page_rules(before, after, edit tx)
    page_rules.keep_general_rules(before, after, edit tx)
    page_rules.keep_confirmation_rules(before, after, edit tx)
    page_rules.keep_correction_rules(before, after, edit tx)
    page_rules.keep_last_check_rules(before, after, edit tx)
    page_rules.keep_doubt_rules(before, after, edit tx)
    page_rules.keep_filing_rules(before, after, edit tx)
    page_rules.keep_hiding_rules(before, after, edit tx)
  }
}
