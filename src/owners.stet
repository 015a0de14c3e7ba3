// Whose job it is to check a due page. This only shares out the work, and never says who may do it.
import time { Date }
import ./access
import ./records { Page }
import ./state { State }

const days_for_keepers = 7

// `anyone` is every checker who can take the page. With `nobody_left`, it's every admin's.
pub type Owners = keepers(List<Text>) | anyone | nobody_left

// `checkers` has the id of everyone who can sign in and check a page.
pub fn of_page(db: State, checkers: Set<Text>, id: Str, page: Page, today: Date) -> Owners {
  spec is_for_keepers = waits_for_keepers(db, checkers, id, page, today)
  claim if page.schedule.is_due(db.limits, today) {
    match result {
      :keepers(ids) => is_for_keepers and every user_id in checkers {
        ids.has(user_id)
          == (db.keepers_of(page.topic).has(user_id) and is_able(db, user_id, id, page, today))
      }
      :anyone => not is_for_keepers
        and any user_id in checkers { is_able(db, user_id, id, page, today) }
      :nobody_left => every user_id in checkers { not is_able(db, user_id, id, page, today) }
    }
  }

  if page.schedule.days_left(db.limits, today) > -days_for_keepers {
    keepers = db.keepers_of(page.topic)
      .filter(user_id => checkers.has(user_id) and can_take(db, user_id, id, page, today))
    if not keepers.is_empty() { return :keepers(keepers) }
  }

  for user_id in checkers {
    if can_take(db, user_id, id, page, today) { return :anyone }
  }

  :nobody_left
}

pub fn can_take(db: State, user_id: Str, id: Str, page: Page, today: Date) -> Bool {
  claim if page.schedule.is_due(db.limits, today) {
    result == is_able(db, user_id, id, page, today)
  }

  not db.has_passed(user_id, id) and access.bar_to_confirming(db, user_id, id, page, today) is none
}

pub fn Owners.include(self, user_id: Str, can_take_it: Bool, is_admin: Bool) -> Bool {
  match self {
    :keepers(ids) => ids.has(user_id)
    :anyone => can_take_it
    :nobody_left => is_admin
  }
}

// ## What's proved. queue.stet claims that her list follows `belongs_to`.

spec fn is_able(db: State, user_id: Str, id: Str, page: Page, today: Date) -> Bool {
  access.may_confirm(db, user_id, id, page, today) and not db.passers_of(id).has(user_id)
}

spec fn waits_for_keepers(
  db: State,
  checkers: Set<Text>,
  id: Str,
  page: Page,
  today: Date,
) -> Bool {
  page.schedule.days_left(db.limits, today) > -7 and any user_id in checkers {
    db.keepers_of(page.topic).has(user_id) and is_able(db, user_id, id, page, today)
  }
}

pub spec fn belongs_to(
  db: State,
  checkers: Set<Text>,
  user_id: Str,
  is_admin: Bool,
  id: Str,
  page: Page,
  today: Date,
) -> Bool {
  if every other in checkers { not is_able(db, other, id, page, today) } { return is_admin }
  is_able(db, user_id, id, page, today)
    and (db.keepers_of(page.topic).has(user_id)
      or not waits_for_keepers(db, checkers, id, page, today))
}

// No due page is left to nobody, or only to people who can't confirm it while someone else could.
pub proof fn every_page_has_an_owner(
  db: State,
  checkers: Set<Text>,
  admin: Text,
  id: Text,
  page: Page,
  today: Date,
) {
  require checkers.has(admin)
  claim any user_id in checkers {
    belongs_to(db, checkers, user_id, user_id == admin, id, page, today)
  }

  claim if any user_id in checkers { is_able(db, user_id, id, page, today) } {
    any user_id in checkers {
      is_able(db, user_id, id, page, today)
        and belongs_to(db, checkers, user_id, false, id, page, today)
    }
  }
}
