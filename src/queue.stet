// The pages that are due, in the order that checkers should take them.
import fields
import time { Date }
import server/backend { Now, Request, User }
import ../share/bars { Bar }
import ./access
import ./account
import ./owners
import ./records { Page }
import ./state { database, State }
import ./summary { Summary }

// This is a page's `Owners`, with names in place of ids.
pub type WaitingFor = keepers(List<Text>) | anyone | nobody_left

pub data Waiting {
  page: Summary,
  bar: Bar?,
  waiting_for: WaitingFor,
  passed_by: List<Text>,
  is_yours: Bool,
  is_your_topic: Bool,
}

pub Waiting is fields.Fields

fn Waiting.new(
  db: State,
  checkers: Set<Text>,
  user: User,
  id: Str,
  page: Page,
  today: Date,
) -> Waiting {
  whose = owners.of_page(db, checkers, id, page, today)
  Waiting {
    page: Summary(id, page, db.limits, today),
    bar: access.bar_to_confirming(db, user.id, id, page, today),
    waiting_for: match whose {
      :keepers(ids) => :keepers(ids.map(keeper => account.name_of(db, keeper)))
      :anyone => :anyone
      :nobody_left => :nobody_left
    },
    passed_by: db.passers_of(id).map(passer => account.name_of(db, passer)),
    is_yours: whose.include(
      user.id,
      owners.can_take(db, user.id, id, page, today),
      access.is_admin(user),
    ),
    is_your_topic: db.keepers_of(page.topic).has(user.id),
  }
}

// The most overdue page comes first. Of those that fell due on one day, the likeliest to be wrong
// does: one that's in doubt, and then the one with the shortest interval.
fn all_due(db: State, checkers: Set<Text>, user: User, today: Date) -> List<Waiting> {
  access.pages(db, user)
    .filter(((_, page)) => page.schedule.is_due(db.limits, today))
    .map(((id, page)) => Waiting(db, checkers, user, id, page, today))
    .sorted_by(it => (it.page.days_left, it.page.status != :doubted, it.page.interval))
}

// The pages of her own topics come first, and each part keeps its order.
fn yours(all: [Waiting]) -> List<Waiting> {
  all.filter(it => it.is_yours).sorted_by(it => not it.is_your_topic)
}

// A query that takes `db` can't read the accounts, so these two take the request.
fn read_queue(user: User, request: Request, now: Moment) -> List<Waiting> {
  access.require_checker(user)
  checkers = Set.of(access.checkers(database.members()))
  database.read(request, db => all_due(db, checkers, user, db.today(now)))
}

pub type Scope = yours | everyones

export query due(
  user: User,
  request: Request,
  now: Now,
  scope: Scope = :everyones,
) -> List<Waiting> {
  all = read_queue(user, request, now)
  if scope is :yours { yours(all) } else { all }
}

// `due_count` is of everyone's pages. `first` is the first of her own that has someone to check it.
pub data NextUp { due_count: Int, own_count: Int, first: Summary? }

export query next_up(user: User, request: Request, now: Now) -> NextUp {
  all = read_queue(user, request, now)
  own = yours(all)
  NextUp {
    due_count: all.size,
    own_count: own.size,
    first: own.first_where(it => it.waiting_for != :nobody_left)?.page,
  }
}
