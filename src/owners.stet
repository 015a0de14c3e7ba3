// Whose job it is to check a due page. This only shares out the work, and never says who may do it.
import time { Date }
import ./access
import ./records { Page }
import ./state { State }

const days_for_keepers = 7

// `anyone` is every checker who can take the page. With `nobody_left`, it's every admin's.
pub type Owners = keepers(List<Text>) | anyone | nobody_left

// `checkers` has the id of everyone who can sign in and check a page.
pub fn of_page(db: State, checkers: Set<Text>, id: Str, page: Page, today: Date) -> Owners {
  if page.schedule.days_left(db.limits, today) > -days_for_keepers {
    keepers = db.keepers_of(page.topic)
      .filter(user_id => checkers.has(user_id) and can_take(db, user_id, id, page, today))
    if not keepers.is_empty() { return :keepers(keepers) }
  }

  for user_id in checkers {
    if can_take(db, user_id, id, page, today) { return :anyone }
  }

  :nobody_left
}

pub fn can_take(db: State, user_id: Str, id: Str, page: Page, today: Date) -> Bool {
  not db.has_passed(user_id, id) and access.bar_to_confirming(db, user_id, id, page, today) is none
}

pub fn Owners.include(self, user_id: Str, can_take_it: Bool, is_admin: Bool) -> Bool {
  match self {
    :keepers(ids) => ids.has(user_id)
    :anyone => can_take_it
    :nobody_left => is_admin
  }
}
