// The pages that are due, in the order that checkers should take them.
import fields
import time { Date }
import server/backend { Now, Request, User }
import ../share/bars { Bar }
import ./access
import ./account
import ./owners { Owners }
import ./records { Page }
import ./state { database, State }
import ./summary { Summary }

// A due page, as it stands for one checker.
data DuePage { page: Summary, bar: Bar?, whose: Owners, is_hers: Bool, is_her_topic: Bool }

fn DuePage.new(
  db: State,
  checkers: Set<Text>,
  user: User,
  id: Str,
  page: Page,
  today: Date,
) -> DuePage {
  claim result.page.id == id
  claim if checkers.has(user.id) and page.schedule.is_due(db.limits, today) {
    result.is_hers
      == owners.belongs_to(db, checkers, user.id, access.is_admin(user), id, page, today)
  }

  whose = owners.of_page(db, checkers, id, page, today)
  can_take = owners.can_take(db, user.id, id, page, today)
  DuePage {
    page: Summary(id, page, db.limits, today),
    bar: access.bar_to_confirming(db, user.id, id, page, today),
    whose,
    is_hers: whose.include(user.id, can_take, access.is_admin(user)),
    is_her_topic: db.keepers_of(page.topic).has(user.id),
  }
}

// The most overdue page comes first. Of those that fell due on one day, the likeliest to be wrong
// does: one that's in doubt, and then the one with the shortest interval.
fn all_due(db: State, checkers: Set<Text>, user: User, today: Date) -> List<DuePage> {
  claim every (id, page) in access.page_rows(db) {
    if checkers.has(user.id) and page.schedule.is_due(db.limits, today) {
      is_hers = owners.belongs_to(db, checkers, user.id, access.is_admin(user), id, page, today)
      any it in result { it.page.id == id and it.is_hers == is_hers }
    }
  }

  access.pages(db, user)
    .filter(((_, page)) => page.schedule.is_due(db.limits, today))
    .map(((id, page)) => DuePage(db, checkers, user, id, page, today))
    .sorted_by(it => (it.page.days_left, it.page.status != :doubted, it.page.interval))
}

// The pages of her own topics come first, and each part keeps its order.
fn hers(all: [DuePage]) -> List<DuePage> {
  claim is_permutation(result, all.filter(it => it.is_hers))

  all.filter(it => it.is_hers).sorted_by(it => not it.is_her_topic)
}

// A query that takes `db` can't read the accounts, so those below take the request.
fn checkers_for(user: User) -> Set<Text> {
  access.require_checker(user)
  Set.of(access.checkers(database.members()))
}

// This is a page's `Owners`, with names in place of ids.
pub type WaitingFor = keepers(List<Text>) | anyone | nobody_left

pub data Waiting { page: Summary, bar: Bar?, waiting_for: WaitingFor, passed_by: List<Text> }

pub Waiting is fields.Fields

fn DuePage.with_names(self, db: State) -> Waiting {
  Waiting {
    page: @page,
    bar: @bar,
    waiting_for: match @whose {
      :keepers(ids) => :keepers(ids.map(id => account.name_of(db, id)))
      :anyone => :anyone
      :nobody_left => :nobody_left
    },
    passed_by: db.passers_of(@page.id).map(id => account.name_of(db, id)),
  }
}

pub type Scope = yours | everyones

export query due(
  user: User,
  request: Request,
  now: Now,
  scope: Scope = :everyones,
) -> List<Waiting> {
  checkers = checkers_for(user)
  database.read(request, db => {
    all = all_due(db, checkers, user, db.today(now))
    listed = if scope is :yours { hers(all) } else { all }
    listed.map(it => it.with_names(db))
  })
}

// `due_count` is of everyone's pages. `first` is the first of her own that has someone to check it.
pub data NextUp { due_count: Int, own_count: Int, first: Summary? }

export query next_up(user: User, request: Request, now: Now) -> NextUp {
  checkers = checkers_for(user)
  database.read(request, db => {
    all = all_due(db, checkers, user, db.today(now))
    own = hers(all)
    NextUp {
      due_count: all.size,
      own_count: own.size,
      first: own.first_where(it => it.whose != :nobody_left)?.page,
    }
  })
}
