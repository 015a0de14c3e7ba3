// The pages that are due, in the order that checkers should take them.
import fields
import server/backend { Now, User }
import ../share/bars { Bar }
import ./access
import ./state { State }
import ./summary { Summary }

pub data Waiting { page: Summary, bar: Bar? }

pub Waiting is fields.Fields

// The most overdue page comes first. Of those that fell due on one day, the likeliest to be wrong
// does: one that's in doubt, and then the one with the shortest interval.
export query due(user: User, db: State, now: Now) -> List<Waiting> {
  access.require_checker(user)
  today = db.today(now)
  access.pages(db, user)
    .filter(((_, page)) => page.schedule.is_due(db.limits, today))
    .map(((id, page)) => Waiting {
      page: Summary(id, page, db.limits, today),
      bar: access.bar_to_confirming(db, user, id, page, today),
    })
    .sorted_by(it => (it.page.days_left, it.page.status != :doubted, it.page.interval))
}

// `first` is the most overdue page that this checker may confirm.
pub data NextUp { due_count: Int, first: Summary? }

export query next_up(user: User, db: State, now: Now) -> NextUp {
  waiting = due(user, db, now)
  NextUp { due_count: waiting.size, first: waiting.first_where(it => it.bar is none)?.page }
}
