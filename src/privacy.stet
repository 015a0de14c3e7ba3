// Proves that a reader never sees an archived page, hidden words, keepers or passes, even by way of
// a count, an order or a refusal. Each function makes one of her calls in two offices where those
// differ, and claims that she gets the same from both. Nothing calls them. Add one for each new
// export that a reader may use.
import server/backend { Now, Tx, User }
import ../share/wording { Reason }
import ./access { doubt_days, history_rows, is_hidden, is_reader, page_rows, shown_history }
import ./archive
import ./doubts
import ./history
import ./library
import ./pages
import ./records { Entry }
import ./state { State }

spec fn is_archived(db: State, id: Str) -> Bool { db.pages.row(id)?.is_archived == true }

spec fn without_hidden_words(db: State, key: (Text, Int)) -> Entry? {
  entry = try db.history.row(key)
  if is_hidden(db, key) { Entry { ..entry, note: "" } } else { entry }
}

// The same ids are archived in both, but those pages and their histories may be anything. So may
// the words of each hidden entry, the keepers and the passes.
pub spec fn differ_only_in_secrets(here: State, there: State) -> Bool {
  here.limits == there.limits
    and here.time_zone == there.time_zone
    and identical(here.names, there.names)
    and every id: Text {
      if is_archived(here, id) {
        is_archived(there, id)
      } else {
        here.pages.row(id) == there.pages.row(id)
      }
    }
    and every key: (Text, Int) {
      is_archived(here, key.0)
        or without_hidden_words(here, key) == without_hidden_words(there, key)
    }
}

type Outcome<T, E> = replied(T) | refused(E)

fn outcome<T, E>(call: fn() -> T fails E) -> Outcome<T, E> {
  :replied(call() catch refusal { return :refused(refusal) })
}

// ## The rows that a reader is given

proof fn same_pages(here: State, there: State) {
  require differ_only_in_secrets(here, there)
  claim identical(page_rows(here), page_rows(there))

  same_members_sorted(page_rows(here), page_rows(there), (a, b) => a.0 < b.0)
}

proof fn history_carries_over(here: State, there: State, user: User, id: Str) {
  require differ_only_in_secrets(here, there) and is_reader(user) and not is_archived(here, id)
  claim every entry in shown_history(here, user, id) { shown_history(there, user, id).has(entry) }

  (rows, others) = (history_rows(here, id), history_rows(there, id))
  prove every at in 0..rows.size { there.history.row(rows[at].0) is not none }
  prove every at in 0..rows.size {
    any other in 0..others.size { others[other].0 == rows[at].0 }
  }
}

proof fn same_history(here: State, there: State, user: User, id: Str) {
  require differ_only_in_secrets(here, there) and is_reader(user)
  claim is_archived(here, id)
    or identical(shown_history(here, user, id), shown_history(there, user, id))

  if not is_archived(here, id) {
    history_carries_over(here, there, user, id)
    history_carries_over(there, here, user, id)
    same_members_sorted(
      shown_history(here, user, id),
      shown_history(there, user, id),
      (a, b) => a.revision < b.revision,
    )
  }
}

proof fn same_doubts(here: State, there: State, user: User) {
  require differ_only_in_secrets(here, there)
  claim identical(doubt_days(here, user), doubt_days(there, user))

  same_members_sorted(doubt_days(here, user), doubt_days(there, user), (a, b) => a.0 < b.0)
}

// ## Her calls

pub fn search_agrees(
  here: State,
  there: State,
  user: User,
  now: Now,
  typed: Text,
) -> ProofOnly<Bool> fails nothing {
  proved require differ_only_in_secrets(here, there) and is_reader(user)
  claim result

  proof same_pages(here, there)
  one = outcome(() => library.search(user, here, now, typed))
  other = outcome(() => library.search(user, there, now, typed))
  proof_only(identical(one, other))
}

pub fn topics_agree(here: State, there: State, user: User) -> ProofOnly<Bool> fails nothing {
  proved require differ_only_in_secrets(here, there) and is_reader(user)
  claim result

  proof same_pages(here, there)
  one = outcome(() => library.topics(user, here))
  other = outcome(() => library.topics(user, there))
  proof_only(identical(one, other))
}

pub fn open_page_agrees(
  here: State,
  there: State,
  user: User,
  now: Now,
  id: Text,
) -> ProofOnly<Bool> fails nothing {
  proved require differ_only_in_secrets(here, there) and is_reader(user)
  claim result

  proof same_history(here, there, user, id)
  one = outcome(() => pages.open(user, here, now, id))
  other = outcome(() => pages.open(user, there, now, id))
  proof_only(identical(one, other))
}

pub fn history_agrees(here: State, there: State, user: User, id: Text) -> ProofOnly<Bool>
    fails nothing {
  proved require differ_only_in_secrets(here, there) and is_reader(user)
  claim result

  proof same_history(here, there, user, id)
  one = outcome(() => history.of_page(user, here, id))
  other = outcome(() => history.of_page(user, there, id))
  if (one, other) is (:replied(a), :replied(b)) {
    prove a.size == b.size
  }

  proof_only(identical(one, other))
}

pub fn own_doubts_agree(here: State, there: State, user: User) -> ProofOnly<Bool> fails nothing {
  proved require differ_only_in_secrets(here, there) and is_reader(user)
  claim result

  proof same_doubts(here, there, user)
  prove every id: Text {
    is_archived(here, id)
      or identical(shown_history(here, user, id), shown_history(there, user, id))
  } by {
    same_history(here, there, user, id)
  }

  one = outcome(() => doubts.mine(user, here))
  other = outcome(() => doubts.mine(user, there))
  proof_only(identical(one, other))
}

pub fn archive_agrees(here: State, there: State, user: User, now: Now) -> ProofOnly<Bool>
    fails nothing {
  proved require differ_only_in_secrets(here, there) and is_reader(user)
  claim result

  one = outcome(() => archive.list(user, here, now))
  other = outcome(() => archive.list(user, there, now))
  proof_only(identical(one, other))
}

pub fn flagging_agrees(
  edit here: State,
  edit there: State,
  user: User,
  edit tx: Tx,
  id: Text,
  reason: Reason,
) -> ProofOnly<Bool> fails nothing {
  proved require differ_only_in_secrets(here, there) and is_reader(user)
  claim result

  proof same_history(here, there, user, id)
  one = outcome(() => doubts.flag(user, edit here, edit tx, id, reason))
  other = outcome(() => doubts.flag(user, edit there, edit tx, id, reason))
  proof_only(identical(one, other))
}
