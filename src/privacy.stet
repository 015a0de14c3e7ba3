// Proves that a reader never sees an archived page, even by way of a count, an order or a refusal.
// Each function makes one of her calls in two offices whose archives differ, and claims that she
// gets the same from both. Nothing calls them. Add one for each new export that a reader may use.
import server/backend { Now, Tx, User }
import ../share/wording { Reason }
import ./access { doubt_rows, history_rows, is_reader, page_rows }
import ./archive
import ./doubts
import ./history
import ./library
import ./pages
import ./state { State }

spec fn is_archived(db: State, id: Str) -> Bool { db.pages.row(id)?.is_archived == true }

// The same ids are archived in both, but those pages and their histories may be anything.
pub spec fn differ_only_in_archive(here: State, there: State) -> Bool {
  here.limits == there.limits
    and here.time_zone == there.time_zone
    and identical(here.names, there.names)
    and every id: Text {
      if is_archived(here, id) {
        is_archived(there, id)
      } else {
        here.pages.row(id) == there.pages.row(id)
      }
    }
    and every key: (Text, Int) {
      is_archived(here, key.0) or here.history.row(key) == there.history.row(key)
    }
}

type Outcome<T, E> = replied(T) | refused(E)

fn outcome<T, E>(call: fn() -> T fails E) -> Outcome<T, E> {
  :replied(call() catch refusal { return :refused(refusal) })
}

// ## The rows that a reader is given

proof fn same_pages(here: State, there: State) {
  require differ_only_in_archive(here, there)
  claim identical(page_rows(here), page_rows(there))

  same_members_sorted(page_rows(here), page_rows(there), (a, b) => a.0 < b.0)
}

proof fn same_history(here: State, there: State, id: Str) {
  require differ_only_in_archive(here, there)
  claim is_archived(here, id) or identical(history_rows(here, id), history_rows(there, id))

  if not is_archived(here, id) {
    same_members_sorted(history_rows(here, id), history_rows(there, id), (a, b) => a.0 < b.0)
  }
}

proof fn same_doubts(here: State, there: State, user: User) {
  require differ_only_in_archive(here, there)
  claim identical(doubt_rows(here, user), doubt_rows(there, user))

  same_members_sorted(doubt_rows(here, user), doubt_rows(there, user), (a, b) => a.0 < b.0)
}

// ## Her calls

pub fn search_agrees(
  here: State,
  there: State,
  user: User,
  now: Now,
  typed: Text,
) -> ProofOnly<Bool> fails nothing {
  proved require differ_only_in_archive(here, there) and is_reader(user)
  claim result

  proof same_pages(here, there)
  one = outcome(() => library.search(user, here, now, typed))
  other = outcome(() => library.search(user, there, now, typed))
  proof_only(identical(one, other))
}

pub fn topics_agree(here: State, there: State, user: User) -> ProofOnly<Bool> fails nothing {
  proved require differ_only_in_archive(here, there) and is_reader(user)
  claim result

  proof same_pages(here, there)
  one = outcome(() => library.topics(user, here))
  other = outcome(() => library.topics(user, there))
  proof_only(identical(one, other))
}

pub fn open_page_agrees(
  here: State,
  there: State,
  user: User,
  now: Now,
  id: Text,
) -> ProofOnly<Bool> fails nothing {
  proved require differ_only_in_archive(here, there) and is_reader(user)
  claim result

  proof same_history(here, there, id)
  one = outcome(() => pages.open(user, here, now, id))
  other = outcome(() => pages.open(user, there, now, id))
  proof_only(identical(one, other))
}

pub fn history_agrees(here: State, there: State, user: User, id: Text) -> ProofOnly<Bool>
    fails nothing {
  proved require differ_only_in_archive(here, there) and is_reader(user)
  claim result

  proof same_history(here, there, id)
  one = outcome(() => history.of_page(user, here, id))
  other = outcome(() => history.of_page(user, there, id))
  if (one, other) is (:replied(a), :replied(b)) {
    prove a.size == b.size
    prove every i in 0..a.size { identical(a[i], b[i]) }
    prove identical(a, b)
  }

  proof_only(identical(one, other))
}

pub fn own_doubts_agree(here: State, there: State, user: User) -> ProofOnly<Bool> fails nothing {
  proved require differ_only_in_archive(here, there) and is_reader(user)
  claim result

  proof same_doubts(here, there, user)
  prove every id: Text {
    is_archived(here, id) or identical(history_rows(here, id), history_rows(there, id))
  } by {
    same_history(here, there, id)
  }

  one = outcome(() => doubts.mine(user, here))
  other = outcome(() => doubts.mine(user, there))
  proof_only(identical(one, other))
}

pub fn archive_agrees(here: State, there: State, user: User, now: Now) -> ProofOnly<Bool>
    fails nothing {
  proved require differ_only_in_archive(here, there) and is_reader(user)
  claim result

  one = outcome(() => archive.list(user, here, now))
  other = outcome(() => archive.list(user, there, now))
  proof_only(identical(one, other))
}

pub fn flagging_agrees(
  edit here: State,
  edit there: State,
  user: User,
  edit tx: Tx,
  id: Text,
  reason: Reason,
) -> ProofOnly<Bool> fails nothing {
  proved require differ_only_in_archive(here, there) and is_reader(user)
  claim result

  proof same_history(here, there, id)
  one = outcome(() => doubts.flag(user, edit here, edit tx, id, reason))
  other = outcome(() => doubts.flag(user, edit there, edit tx, id, reason))
  proof_only(identical(one, other))
}
