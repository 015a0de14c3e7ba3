// What has been done to a page.
import time { Date }
import server/backend { User }
import ../share/wording { Wording }
import ./access { Remark, ShownEntry }
import ./account
import ./records { Action }
import ./state { State }

pub data Event {
  key revision: Int,
  action: Action,
  name: Text,
  day: Date,
  note: Remark,
  interval_before: Int,
  interval_after: Int,
  about: Int?,  // The revision whose words this hid or showed.
  may_hide_or_show: Bool,
}

// The oldest event comes first, and its revision is 1.
export query of_page(user: User, db: State, id: Text) -> List<Event> {
  access.history(db, user, id).map(entry => event(db, entry))
}

fn event(db: State, entry: ShownEntry) -> Event {
  Event {
    revision: entry.revision,
    action: entry.action,
    name: account.name_of(db, entry.user_id),
    day: entry.day,
    note: entry.note,
    interval_before: entry.interval_before,
    interval_after: entry.interval_after,
    about: entry.about,
    may_hide_or_show: entry.may_hide_or_show,
  }
}

pub data Comparison { event: Event, before: Wording, after: Wording }

export query correction(user: User, db: State, id: Text, revision: Int) -> Comparison {
  saved = access.correction(db, user, id, revision)
  Comparison {
    event: of_page(user, db, id)[revision - 1],
    before: saved.before,
    after: saved.after,
  }
}
