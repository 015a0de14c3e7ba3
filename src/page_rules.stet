// How a page may change. `State.rules` holds every mutation to these.
import server/saved_state { Tx }
import ./records { Action, Page }
import ./roles { Role }
import ./schedule { Schedule }
import ./state { State }

// No page is deleted, and each change to one adds the next entry to its history.
pub fn are_recorded(before: State, after: State) -> Bool {
  after.pages.all_changes(before.pages, (id, old_page, new_page) => {
    page = new_page else return false
    page.revision - 1 == (old_page?.revision else 0)
      and after.history.has((id, page.revision))
      and not before.history.has((id, page.revision))
  })
}

// An entry has today's date and the name of whoever made it, and never changes.
pub fn history_is_honest(before: State, after: State, tx: Tx) -> Bool {
  after.history.all_changes(before.history, (_, old_entry, new_entry) => {
    old_entry is none
      and new_entry is some(entry)
      and entry.user_id == tx.user_id
      and entry.day == before.today(tx.now)
  })
}

pub fn new_pages_start_alike(before: State, after: State, tx: Tx) -> Bool {
  after.pages.all_changes(before.pages, (_, old_page, new_page) => {
    (none, some(page)) = (old_page, new_page) else return true
    tx.role >= Role.checker.rank()
      and page.schedule == Schedule { earned: before.limits.starting, since: before.today(tx.now) }
  })
}
