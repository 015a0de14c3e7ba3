// These break the rules on settings and people on purpose, as page_rules.tests does those on pages.
// The mutations never do, so nothing else would notice if a rule were weakened or removed.
import server/password_reset

// These let page_rules.tests make edits that `State.record` never would.
pub fn empty_state() -> State { State {} }
pub fn raw_pages(edit db: State) -> edit store.Table<Text, Page> { db.pages }

pub fn raw_history(edit db: State) -> edit store.Table<(
  Text,
  Int,
), Entry, store.InMemory, EntryIndexes> {
  db.history
}

pub fn raw_corrections(edit db: State) -> edit store.Table<(Text, Int), Private<Correction>> {
  db.corrections
}

// Returns whether the rules let `user_id` make this edit.
fn is_allowed(user_id: Str, role: Int = 0, make_edit: fn(edit State)) -> Bool {
  before = State {}
  var after = copy before, tx = saved_state.fake_tx(user_id, Moment.epoch(), role)
  make_edit(edit after)
  saved_state.run_rules(before, after, edit tx)
  tx.broken_rule is none
}

test "only an admin can set someone else's name" {
  expect is_allowed("ann", current => current.names.put("ann", "Ann"))
  expect not is_allowed("bo", current => current.names.put("ann", "Ann"))
  expect is_allowed("bo", Role.admin.rank(), current => current.names.put("ann", "Ann"))
}

test "only an admin changes the settings" {
  expect is_allowed("ann", Role.admin.rank(), current => { current.limits.longest = 90 })
  expect not is_allowed("bo", Role.checker.rank(), current => { current.limits.longest = 90 })
  expect not is_allowed("bo", Role.checker.rank(), current => { current.time_zone = "Asia/Tokyo" })
}

test "only a known time zone is saved" {
  expect is_allowed("ann", Role.admin.rank(), current => { current.time_zone = "Asia/Tokyo" })
  expect not is_allowed("ann", Role.admin.rank(), current => { current.time_zone = "Tokyo" })
}

test "nobody is named as a keeper who isn't a checker" {
  expect not is_allowed("ann", Role.admin.rank(), current => current.keepers.put("it", ["nobody"]))
}

test "an invitation only stands while its sender is an admin, if that's known" {
  (rank, is_disabled, is_known) = (each(Role.all).rank(), each(false, true), each(true, false))
  var after = State {}, tx = saved_state.fake_tx("ann", Moment.epoch(), Role.admin.rank())
  anything = members.allowed_by_app()
  eve = members.add_account(edit tx, "eve@example.com", members.no_password(), database)
  flo = password_reset.invite(edit tx, "flo@example.com", anything, database)
  if is_known { after.invited_by.put(flo.id, eve.id) }

  members.set_role(edit tx, eve.id, rank, anything, database)
  if is_disabled { members.disable(edit tx, eve.id, anything, database) }
  saved_state.run_rules(State {}, after, edit tx)
  expect (tx.broken_rule is none)
    == (not is_known or (rank == Role.admin.rank() and not is_disabled))
}
