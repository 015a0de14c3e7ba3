// Doubts. Each is an entry in a page's history, and is waiting until a check comes after it.
import calls
import time { Date }
import server/backend { Tx, User }
import ../share/wording { Reason }
import ./access { Remark, ShownEntry }
import ./account
import ./records { Entry, Verdict }
import ./state { State }

// Each new doubt sends a checker back to read it, so one person can't be allowed to add any number.
const max_waiting_per_person = 3

export mutation flag(user: User, edit db: State, edit tx: Tx, id: Text, reason: Reason) {
  claim if succeeds { db.only_did(old db, id, :doubted) }

  // Anyone may doubt a page that's in use, at least if she has no doubt waiting on it.
  spec rows = access.history_rows(old db, id)
  spec has_one_waiting = any at in 0..rows.size {
    is_waiting(rows, at) and rows[at].1.user_id == user.id
  }

  claim if (old db).pages.row(id)?.is_archived == false and not has_one_waiting { succeeds }

  var page = access.page_in_use(db, user, id)
  if waiting_entries(db, user, id).count(entry => entry.user_id == user.id)
      >= max_waiting_per_person {
    fail calls.invalid(
      "You already have {max_waiting_per_person} doubts waiting on this page. A checker will look at it."
    )
  }

  page.schedule = page.schedule.doubted(db.today(tx.now))
  page.times_doubted += 1
  db.record(tx, id, page, :doubted, note: reason.trim())
}

pub data Doubt { name: Text, day: Date, reason: Remark }

// Whether the entry at this position in a page's history is a doubt that no check has followed.
spec fn is_waiting(rows: [((Text, Int), Entry)], at: Int) -> Bool {
  0 <= at < rows.size
    and rows[at].1.action is :doubted
    and every later in at..rows.size { rows[later].1.action is not :confirmed | :corrected }
}

// Each comes with its reason, unless that's hidden and she's a reader.
pub spec fn has_every_waiting(shown: [Doubt], db: State, user: User, id: Str) -> Bool {
  rows = access.history_rows(db, id)
  every at in 0..rows.size {
    if is_waiting(rows, at) {
      any doubt in shown {
        match doubt.reason {
          :open(words) | :hidden(words) => words == rows[at].1.note
          :withheld => access.is_reader(user) and access.is_hidden(db, rows[at].0)
        }
      }
    }
  }
}

pub fn waiting_on(db: State, user: User, id: Str) -> List<Doubt> {
  claim if succeeds { has_every_waiting(result, db, user, id) }

  waiting_entries(db, user, id).map(entry => Doubt {
    name: account.name_of(db, entry.user_id),
    day: entry.day,
    reason: entry.note,
  })
}

fn waiting_entries(db: State, user: User, id: Str) -> List<ShownEntry> {
  spec rows = access.history_rows(db, id)
  spec shown = access.shown_history(db, user, id)
  claim if succeeds {
    every at in 0..rows.size {
      if is_waiting(rows, at) { result.has(shown[at]) }
    }
  }

  claim if succeeds {
    every entry in result {
      any at in 0..rows.size { shown[at] == entry and is_waiting(rows, at) }
    }
  }

  entries = access.history(db, user, id)
  prove entries.size == rows.size

  last_check = entries.find_last_where(entry => entry.action.verdict() is not none) else 0
  entries[last_check..].filter(entry => entry.action is :doubted)
}

pub data Answer { name: Text, verdict: Verdict, note: Remark }
pub data OwnDoubt { page_id: Text, title: Text, day: Date, reason: Remark, answer: Answer? }

const max_listed = 50

// The latest day comes first. An entry has no time, so one day's doubts go by their pages.
export query mine(user: User, db: State) -> List<OwnDoubt> {
  claim succeeds and every doubt in result { db.pages.row(doubt.page_id)?.is_archived == false }
  claim succeeds and result.size == min(access.doubt_rows(db, user).size, 50)

  var flagged = access.own_doubts(db, user).sorted_by(((_, day)) => day).reversed()
  flagged.truncate(max_listed)
  flagged.map((((page_id, revision), _)) => {
    own_doubt(db, user, page_id, revision) catch _ {
      prove false  // This is never reached.
      panic("`own_doubts` only gives pages that she may read")
    }
  })
}

fn own_doubt(db: State, user: User, page_id: Str, revision: Int) -> OwnDoubt {
  entries = access.history(db, user, page_id)
  entry = entries[revision - 1]
  OwnDoubt {
    page_id,
    title: access.page_to_read(db, user, page_id).wording.title,
    day: entry.day,
    reason: entry.note,
    answer: first_answer(db, entries[revision..]),
  }
}

fn first_answer(db: State, later: [ShownEntry]) -> Answer? {
  check = try later.first_where(entry => entry.action.verdict() is not none)
  Answer {
    name: account.name_of(db, check.user_id),
    verdict: try check.action.verdict(),
    note: check.note,
  }
}
