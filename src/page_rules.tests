// These break each rule on purpose. The mutations never do, so nothing else would notice if a rule
// were weakened.
import ../share/wording { Wording }
import ./records { Check, Correction, Entry, Verdict }
import ./state { empty_state, raw_corrections, raw_history, raw_pages }

fn march(day: time.Day) -> Date { Date { year: 2027, month: 3, day } }

// Today is March 20, and this has been due since the 16th.
fn due_page() -> Page {
  Page {
    wording: Wording { title: "Wi-Fi", body: "Ask Jo." },
    topic: "IT",
    schedule: Schedule { earned: 15, since: march(1) },
    revision: 1,
  }
}

fn entry_by(user_id: Str, day: Date) -> Entry {
  Entry { action: :added, user_id, day, note: "", interval_before: 15, interval_after: 15 }
}

// Returns the first rule that Bo breaks by an edit, or "". The State starts with `page` as "wifi".
fn broken_by(page: Page, role: Role, make_edit: fn(edit State, Tx)) -> Text {
  broken_after([], page, role, make_edit)
}

// `past` is who has done what since the page was added.
fn broken_after(
  past: [(Str, Action)],
  page: Page,
  role: Role,
  make_edit: fn(edit State, Tx),
) -> Text {
  var before = empty_state()
  raw_pages(edit before).insert("wifi", page)
  raw_history(edit before).insert(("wifi", 1), entry_by("ann", march(1)))
  for i, (user_id, action) in past {
    raw_history(edit before)
      .insert(("wifi", i + 2), Entry { ..entry_by(user_id, march(1)), action })
  }

  correction = Correction { before: page.wording, after: page.wording }
  raw_corrections(edit before).insert(("wifi", 1), Private("checkers", correction))
  var after = copy before, tx = saved_state.fake_tx("bo", march(20).start_of_day(), role.rank())
  make_edit(edit after, tx)
  saved_state.run_rules(before, after, edit tx)
  if tx.broken_rule is some(rule) { "{rule.text()}" } else { "" }
}

test "everything that's done to a page goes in its history" {
  rule = "everything that's done to a page goes in its history"
  edited = Page { ..due_page(), topic: "Office", revision: each(1, 2) }
  expect broken_by(due_page(), :admin, (db, _) => raw_pages(edit db).put("wifi", edited)) == rule
  expect broken_by(due_page(), :admin, (db, _) => raw_pages(edit db).remove("wifi")) == rule
}

test "the history is never forged or rewritten" {
  rule = "the history is never forged or rewritten"
  (number, entry) = each(
    (1, entry_by("bo", march(20))),
    (2, entry_by("ann", march(20))),
    (2, entry_by("bo", march(19))),
  )
  expect broken_by(due_page(), :admin, (db, _) => raw_history(edit db).put(("wifi", number), entry))
    == rule
  expect broken_by(due_page(), :admin, (db, _) => raw_history(edit db).remove(("wifi", 1))) == rule
  expect broken_by(due_page(), :admin, (db, _) => raw_corrections(edit db).remove(("wifi", 1)))
    == rule
}

fn broken_by_adding(role: Role, schedule: Schedule) -> Text {
  page = Page { ..due_page(), schedule, revision: 0 }
  broken_by(due_page(), role, (db, tx) => db.record(tx, "another", page, :added))
}

test "only a checker adds a page, and it has the starting interval" {
  rule = "only a checker adds a page, and it has the starting interval"
  expect broken_by_adding(:checker, Schedule { earned: 14, since: march(20) }) == ""
  expect broken_by_adding(:reader, Schedule { earned: 14, since: march(20) }) == rule
  expect broken_by_adding(:checker, Schedule { earned: 180, since: march(20) }) == rule
}

fn broken_by_step(was: Page, now: Page, action: Action, role: Role = :checker) -> Text {
  broken_by(was, role, (db, tx) => db.record(tx, "wifi", now, action))
}

fn confirmed(was: Page, earned: Int = 30) -> Page {
  last_check = Check { user_id: "bo", verdict: :confirmed }
  Page { ..was, schedule: Schedule { earned, since: march(20) }, last_check }
}

fn doubted(was: Page, day: time.Day = 20) -> Page {
  Page { ..was, schedule: was.schedule.doubted(march(day)), times_doubted: was.times_doubted + 1 }
}

test "a reader can only flag a doubt" {
  expect broken_by_step(due_page(), doubted(due_page()), :doubted, role: :reader) == ""
  with_more = each(Page { ..due_page(), topic: "Office" }, Page { ..due_page(), is_archived: true })
  expect broken_by_step(due_page(), doubted(with_more), :doubted, role: :reader)
    == "a reader can only flag a doubt"
  expect broken_by_step(due_page(), confirmed(due_page()), :confirmed) == ""
  expect broken_by_step(due_page(), confirmed(due_page()), :confirmed, role: :reader)
    == "a reader can only flag a doubt"
}

test "a confirmation doubles the interval" {
  now = confirmed(due_page(), earned: each(15, 29, 60))
  expect broken_by_step(due_page(), now, :confirmed) == "a confirmation doubles the interval"
}

test "only a page that's due is confirmed" {
  was = Page { ..due_page(), schedule: Schedule { earned: 15, since: march(6) } }
  expect broken_by_step(was, confirmed(was), :confirmed) == "only a page that's due is confirmed"
}

test "only someone else's doubt lets a page be confirmed or lengthened early" {
  rule = "only someone else's doubt lets a page be confirmed or lengthened early"
  cases: List<(List<(Str, Action)>, Str)> = [
    ([("bo", :doubted)], rule),
    ([("bo", :doubted), ("ann", :moved)], rule),
    ([("ann", :doubted), ("ann", :confirmed), ("bo", :doubted)], rule),
    ([("ann", :doubted), ("ann", :corrected), ("bo", :doubted)], rule),
    ([("ann", :doubted), ("ann", :moved), ("bo", :doubted)], ""),
  ]

  (earned, doubled) = each((15, 30), (180, 180))
  early = Page { ..due_page(), schedule: Schedule { earned, since: march(6) } }
  for (past, expected) in cases {
    was = doubted(Page { ..early, revision: past.size + 1 })
    now = confirmed(was, earned: doubled)
    expect broken_after(past, was, :checker, (db, tx) => db.record(tx, "wifi", now, :confirmed))
      == expected
  }

  shorter = Page { ..early, schedule: Schedule { earned: 14, since: march(7) } }
  expect broken_by_step(shorter, corrected(shorter, earned: 15), :corrected) == rule
}

fn corrected(was: Page, earned: Int = 7) -> Page {
  Page {
    ..was,
    wording: Wording { title: "Wi-Fi", body: "Ask Sam." },
    schedule: Schedule { earned, since: march(20) },
    last_check: Check { user_id: "bo", verdict: :corrected },
    corrected_by: "bo",
  }
}

test "a correction halves the interval" {
  expect broken_by_step(due_page(), corrected(due_page()), :corrected) == ""
  now = corrected(due_page(), earned: each(3, 8, 15))
  expect broken_by_step(due_page(), now, :corrected) == "a correction halves the interval"
}

test "new wording is a correction by its writer" {
  (was, rule) = (due_page(), "new wording is a correction by its writer")
  expect broken_by_step(was, Page { ..corrected(was), corrected_by: "ann" }, :corrected) == rule
  expect broken_by_step(was, Page { ..corrected(was), wording: was.wording }, :corrected) == rule
  expect broken_by_step(was, Page { ..confirmed(was), wording: corrected(was).wording }, :confirmed)
    == rule
}

test "a correction changes what readers see" {
  now = Page { ..corrected(due_page()), wording: Wording { title: "Wi-Fi", body: "Ask  Jo." } }
  expect broken_by_step(due_page(), now, :corrected) == "a correction changes what readers see"
}

test "no page is given a blank title, topic or text" {
  (was, rule) = (due_page(), "no page is given a blank title, topic or text")
  wording =
    each(Wording { title: "\u{ad}", body: "Ask Jo." }, Wording { title: "Fax", body: "\u{ad}" })
  expect broken_by_step(was, Page { ..corrected(was), wording }, :corrected) == rule
  expect broken_by_step(was, Page { ..was, topic: "\u{ad}" }, :moved) == rule
  for page in [Page { ..new_page(), wording }, Page { ..new_page(), topic: "\u{ad}" }] {
    expect broken_by(was, :checker, (db, tx) => db.record(tx, "another", page, :added)) == rule
  }

  saved_earlier = Page { ..was, wording, topic: "\u{ad}" }
  expect broken_by_step(saved_earlier, doubted(saved_earlier), :doubted) == ""
  expect broken_by_step(saved_earlier, corrected(saved_earlier), :corrected) == ""
}

test "nobody confirms her own correction" {
  (anns, own) =
    (Page { ..due_page(), corrected_by: "ann" }, Page { ..due_page(), corrected_by: "bo" })
  expect broken_by_step(anns, confirmed(anns), :confirmed) == ""
  expect broken_by_step(own, confirmed(own), :confirmed) == "nobody confirms her own correction"

  fresh = Page { ..own, last_check: Check { user_id: "bo", verdict: :corrected } }
  expect broken_by_step(fresh, confirmed(fresh), :confirmed) == "nobody confirms her own correction"
  seconded = Page { ..own, last_check: Check { user_id: "ann", verdict: :confirmed } }
  expect broken_by_step(seconded, confirmed(seconded), :confirmed) == ""
}

test "only a check starts a new interval" {
  (earned, since) = each((7, march(1)), (15, march(20)))
  now = doubted(Page { ..due_page(), schedule: Schedule { earned, since } })
  expect broken_by_step(due_page(), now, :doubted) == "only a check starts a new interval"
}

test "a doubt stands until the page is checked" {
  rule = "a doubt stands until the page is checked"
  expect broken_by_step(due_page(), due_page(), :doubted) == rule
  expect broken_by_step(doubted(due_page()), due_page(), :added) == rule
}

test "a page says who last checked it, and how" {
  (was, rule) = (due_page(), "a page says who last checked it, and how")
  (now, action, right, wrong) = each(
    (confirmed(was), Action.confirmed, Verdict.confirmed, Verdict.corrected),
    (corrected(was), Action.corrected, Verdict.corrected, Verdict.confirmed),
  )
  last_check: Check? = each(
    none,
    Check { user_id: "ann", verdict: right },
    Check { user_id: "ann", verdict: wrong },
    Check { user_id: "bo", verdict: wrong },
  )
  expect broken_by_step(was, Page { ..now, last_check }, action) == rule
}

test "a page is in doubt from the day of its first waiting doubt" {
  rule = "a page is in doubt from the day of its first waiting doubt"
  misdated = doubted(due_page(), day: each(19, 21))
  expect broken_by_step(due_page(), misdated, :doubted) == rule

  was = doubted(due_page(), day: 2)
  var now = doubted(was)
  expect broken_by_step(was, now, :doubted) == ""
  now.schedule.doubted_on = march(each(1, 20))
  expect broken_by_step(was, now, :doubted) == rule
  expect broken_by_step(was, Page { ..was, topic: "Office", schedule: now.schedule }, :moved)
    == rule
}

test "each doubt is counted, and nothing else is" {
  (was, rule) = (doubted(due_page()), "each doubt is counted, and nothing else is")
  expect broken_by_step(was, Page { ..was, times_doubted: each(1, 3) }, :doubted) == rule
  expect broken_by_step(was, Page { ..confirmed(was), times_doubted: 0 }, :confirmed) == rule
}

fn moved(was: Page) -> Page { Page { ..was, topic: "Office" } }
fn archived(was: Page) -> Page { Page { ..was, is_archived: true } }

test "an archived page can only be restored" {
  was = archived(due_page())
  expect broken_by_step(was, due_page(), :restored) == ""
  (now, action) = each(
    (confirmed(was), Action.confirmed),
    (corrected(was), Action.corrected),
    (doubted(was), Action.doubted),
    (moved(was), Action.moved),
    (archived(was), Action.archived),
  )
  expect broken_by_step(was, now, action) == "an archived page can only be restored"
}

test "an entry names what was done to its page" {
  (was, rule) = (due_page(), "an entry names what was done to its page")
  expect broken_by_step(was, moved(was), :moved) == ""
  expect broken_by_step(was, archived(was), :archived) == ""

  // These do something that the entry doesn't say.
  expect broken_by_step(was, archived(was), :moved) == rule
  expect broken_by_step(was, archived(moved(was)), :moved) == rule
  expect broken_by_step(was, archived(moved(was)), :archived) == rule
  expect broken_by_step(was, archived(moved(confirmed(was))), :confirmed) == rule
  expect broken_by_step(archived(was), moved(was), :restored) == rule

  // These don't do what it says.
  expect broken_by_step(archived(was), archived(was), :restored) == rule
  expect broken_by_step(was, was, each(:added, :moved, :archived, :restored)) == rule
}

fn broken_by_hiding(hidden: List<Int>, action: Action, about: Int?, role: Role = :admin) -> Text {
  was = Page { ..due_page(), hidden: [2, 3] }
  broken_by(
    was,
    role,
    (db, tx) => db.record(tx, "wifi", Page { ..was, hidden }, action, about: about),
  )
}

test "only an admin hides or shows words" {
  (role, rule) = each((Role.admin, ""), (Role.checker, "only an admin hides or shows words"))
  expect broken_by_hiding([2, 3, 4], :words_hidden, 4, role: role) == rule
  expect broken_by_hiding([3], :words_shown, 2, role: role) == rule
}

test "an entry names the words that it hid or showed" {
  rule = "an entry names the words that it hid or showed"
  expect broken_by_hiding([2, 3, 4], :words_hidden, each(none, some(5))) == rule
  expect broken_by_hiding([2, 3, 3], :words_hidden, 3) == rule
  expect broken_by_hiding([3, 4], :words_hidden, 4) == rule
  expect broken_by_hiding([2, 3], each(:words_hidden, :words_shown), each(3, 4)) == rule
  expect broken_by_hiding([], :words_shown, 2) == rule
}

test "a new page has only been added" {
  (page, rule) = (new_page(), "a new page has only been added")
  last_check = Check { user_id: "ann", verdict: :confirmed }
  (with_past, action) = each(
    (Page { ..page, last_check, corrected_by: "ann" }, Action.confirmed),
    (Page { ..page, last_check }, Action.added),
    (Page { ..page, corrected_by: "ann" }, Action.added),
    (Page { ..page, times_doubted: 1 }, Action.added),
    (archived(page), Action.added),
    (page, Action.confirmed),
  )
  expect broken_by(due_page(), :checker, (db, tx) => db.record(tx, "another", with_past, action))
    == rule
}

fn new_page() -> Page {
  Page { ..due_page(), schedule: Schedule { earned: 14, since: march(20) }, revision: 0 }
}

test "each entry comes with a change to its page" {
  rule = "each entry comes with a change to its page"
  entry = Entry { ..entry_by("bo", march(20)), action: :confirmed, interval_after: each(15, 999) }
  (id, number) = each(("wifi", 0), ("wifi", 2), ("wifi", 3), ("no-such-page", 1))
  expect broken_by(due_page(), :reader, (db, _) => raw_history(edit db).insert((id, number), entry))
    == rule

  beside_a_real_one = broken_by(due_page(), :reader, (db, tx) => {
    db.record(tx, "wifi", doubted(due_page()), :doubted)
    raw_history(edit db).insert(("wifi", 3), entry)
  })

  expect beside_a_real_one == rule
}

test "an entry gives its page's intervals" {
  (interval_before, interval_after) = each((15, 999), (15, 15), (30, 30))
  broken = broken_by(due_page(), :checker, (db, tx) => {
    db.record(tx, "wifi", confirmed(due_page()), :confirmed)
    _ = raw_history(edit db)
      .update(("wifi", 2), entry => { entry = Entry { ..entry, interval_before, interval_after } })
  })

  expect broken == "an entry gives its page's intervals"

  past_limits = Page { ..due_page(), schedule: Schedule { earned: each(1, 999), since: march(1) } }
  expect broken_by_step(past_limits, moved(past_limits), :moved) == ""
}

test "each correction has a true copy of what it changed" {
  (was, now, rule) =
    (due_page(), corrected(due_page()), "each correction has a true copy of what it changed")
  true_copy = Private("checkers", Correction { before: was.wording, after: now.wording })
  expect broken_by(
    was,
    :checker,
    (db, _) => raw_corrections(edit db).insert(("wifi", 2), true_copy),
  ) == rule

  wording = each(none, some(was.wording), some(now.wording))
  lost_or_false = broken_by(was, :checker, (db, tx) => {
    db.record(tx, "wifi", now, :corrected)
    raw_corrections(edit db).remove(("wifi", 2))
    if wording is some(both) {
      raw_corrections(edit db)
        .insert(("wifi", 2), Private("checkers", Correction { before: both, after: both }))
    }
  })

  expect lost_or_false == rule
}

// The tests above try the mistakes that someone thought of. This one looks for a field that an
// action leaves free, since a rule that allows too much is proved too.
test "no action can slip in a change to another field" {
  last_check = Check { user_id: "ann", verdict: :corrected }
  page = each(due_page(), doubted(Page { ..due_page(), last_check, corrected_by: "ann" }, day: 2))
  for action in Action.all {
    (was, now) = match action {
      :added => (page, new_page())
      :confirmed => (page, confirmed(page))
      :corrected => (page, corrected(page))
      :doubted => (page, doubted(page))
      :moved => (page, moved(page))
      :archived => (page, archived(page))
      :restored => (archived(page), page)
      :words_hidden => (page, Page { ..page, hidden: [1] })
      :words_shown => (Page { ..page, hidden: [1] }, page)
    }

    id = if action is :added { "another" } else { "wifi" }
    about: Int? = if action is :words_hidden | :words_shown { 1 } else { none }
    expect broken_by(was, :admin, (db, tx) => db.record(tx, id, now, action, about: about)) == ""
    for slipped in with_one_slip(now, action) {
      expect broken_by(was, :admin, (db, tx) => db.record(tx, id, slipped, action, about: about))
        != ""
    }
  }
}

// Each of these differs from `page` in one field that isn't the action's to choose.
fn with_one_slip(page: Page, action: Action) -> List<Page> {
  // A new field won't compile until it's listed here. Give it a slip too.
  Page {
    wording,
    topic: _,
    schedule,
    last_check: _,
    corrected_by: _,
    times_doubted,
    is_archived,
    revision,
    hidden,
  } = page

  Schedule { earned, since: _, doubted_on: _ } = schedule
  var slips: List<Page> = [
    Page { ..page, schedule: Schedule { ..schedule, earned: earned + 1 } },
    Page { ..page, schedule: Schedule { ..schedule, since: march(9) } },
    Page { ..page, schedule: Schedule { ..schedule, doubted_on: march(9) } },
    Page { ..page, last_check: Check { user_id: "cy", verdict: :confirmed } },
    Page { ..page, corrected_by: "cy" },
    Page { ..page, times_doubted: times_doubted + 1 },
    Page { ..page, is_archived: not is_archived },
    Page { ..page, revision: revision + 1 },
    Page { ..page, hidden: hidden + [9] },
  ]

  if action is not :added | :corrected {
    slips.push(Page { ..page, wording: Wording { ..wording, title: "Fax" } })
  }

  if action is not :added | :moved { slips.push(Page { ..page, topic: "Travel" }) }
  slips
}
