import calls { Edit }
import server/access_test { Customer }
import server/scenarios { Reply, TestClient, anonymous }
import server/two_worlds
import ./archive
import ./hiding
import ./main { play }
import ./people
import ./scenes {
  add_page, archive_page, archiving, checker, confirming, correcting, invited, moving_to, reader,
  restore_page, restoring, signed_in,
}
import ./library
import ./pages
import ./doubts
import ./passes
import ./topics

// This fails if someone can use what their role doesn't allow. It finds each export by itself. The
// whole office works on the same pages, so their routes are listed as shared.
test "each route keeps users apart" with scenarios {
  set_time_limit(5m)
  access_test.run(play, set_up_users, [
    :shared("/_calls/reset/*"),
    :shared("/_calls/library/*"),
    :shared("/_calls/pages/*"),
    :shared("/_calls/archive/*"),
    :shared("/_calls/forecast/*"),
    :shared("/_calls/history/*"),
    :shared("/_calls/queue/*"),
    :shared("/_calls/doubts/flag"),
    :shared("/_calls/reviews/*"),
    :shared("/_calls/passes/*"),
    :shared("/_calls/topics/list"),
    :shared("/_calls/topics/all_keepers"),
  ])
}

// The test above lets a `:shared` route send anything. This one plays a scene twice, changing only
// a secret, and fails if any route then sends an outsider something different.
test "only an admin can tell what someone's email address is" with scenarios {
  set_time_limit(5m)
  two_worlds.run(play, worlds => {
    (admin, (bo, _)) = (signed_in("admin"), invited("bo", :checker))
    _ = worlds.secretly_either(
      owner: admin,
      outsiders: [bo, anonymous()],
      () => admin.post_call(Server.people.invite("Ann", "ann@example.com", :reader)),
      () => admin.post_call(Server.people.invite("Ann", "amy@example.com", :reader)),
    )

    // two_worlds can't make up these calls.
    id = add_page(admin, "Wi-Fi")
    admin.send(Server.doubts.flag(id, "Jo has left."))
    for call in [Server.passes.pass(id), Server.passes.take_back(id)] { bo.send(call) }
    archive_page(bo, id)
    restore_page(bo, id)
    try_changing(id, admin, [copy bo, anonymous()])
    for outsider in [copy bo, anonymous()] { _ = outsider.post_call(moving_to("Asia/Tokyo")) }
  })
}

test "a reader can't tell what a correction replaced" with scenarios {
  set_time_limit(5m)
  two_worlds.run(play, worlds => {
    (ann, rae) = (checker("ann"), reader("rae"))
    _ = worlds.secretly_either(
      owner: ann,
      outsiders: [rae, anonymous()],
      () => ann.post_call(correcting(ann, add_page(ann, "Safe", body: "Dial 1234."), "Ask Jo.")),
      () => ann.post_call(correcting(ann, add_page(ann, "Safe", body: "Dial 9876."), "Ask Jo.")),
    )

    try_changing(ann.send(Server.library.search("")).pages[0].id, ann, [copy rae, anonymous()])
  })
}

test "a reader can't tell what an archived page says" with scenarios {
  set_time_limit(5m)
  two_worlds.run(play, worlds => {
    (ann, rae) = (checker("ann"), reader("rae"))
    _ = worlds.secretly_either(
      owner: ann,
      outsiders: [rae, anonymous()],
      () => add_and_archive(ann, "Fax"),
      () => add_and_archive(ann, "Telex"),
    )

    try_changing(ann.send(Server.archive.list())[0].id, ann, [copy rae, anonymous()])
  })
}

fn add_and_archive(author: TestClient, word: Text) -> Reply {
  author.post_call(archiving(author, add_page(author, word, topic: word, body: word)))
}

test "a reader can't tell what was done to an archived page that she had doubted" with scenarios {
  set_time_limit(5m)
  two_worlds.run(play, worlds => {
    (ann, rae) = (checker("ann"), reader("rae"))
    (id, shown_id) = (add_page(ann, "Fax"), add_page(ann, "Wi-Fi"))
    for doubted in [copy id, shown_id] { rae.send(Server.doubts.flag(doubted, "Jo has left.")) }
    _ = worlds.secretly_either(
      owner: ann,
      outsiders: [rae],
      () => {
        ann.send(confirming(ann, id))
        ann.post_call(archiving(ann, id))
      },
      () => {
        _ = ann.send(correcting(ann, id, "Ask Sam.", note: "So she has."))
        ann.post_call(archiving(ann, id))
      },
    )

    try_changing(id, ann, [copy rae])
  })
}

test "a reader can't tell what a hidden reason or note says" with scenarios {
  set_time_limit(5m)
  two_worlds.run(play, worlds => {
    (admin, rae) = (signed_in("admin"), reader("rae"))
    id = add_page(admin, "Safe")
    rae.send(Server.doubts.flag(id, "It won't open."))
    _ = worlds.secretly_either(
      owner: admin,
      outsiders: [rae, anonymous()],
      () => write_and_hide(admin, id, "Dial 1234."),
      () => write_and_hide(admin, id, "Dial 987654."),
    )

    try_changing(id, admin, [copy rae, anonymous()])
    for outsider in [copy rae, anonymous()] { _ = outsider.post_call(moving_to("Asia/Tokyo")) }
  })
}

// The words go in the answer to the page's first doubt, and then in a doubt that's left waiting.
fn write_and_hide(admin: TestClient, id: Str, words: Text) -> Reply {
  _ = admin.send(correcting(admin, id, "Ask Sam.", note: words))
  admin.send(Server.doubts.flag(id, words))
  admin.send(Server.hiding.hide(id, 3))
  admin.post_call(Server.hiding.hide(id, 4))
}

test "a reader can't tell who keeps a topic or has passed a page" with scenarios {
  set_time_limit(5m)
  two_worlds.run(play, worlds => {
    (admin, (ann, ann_id), rae) = (signed_in("admin"), invited("ann", :checker), reader("rae"))
    id = add_page(admin, "Wi-Fi", topic: "IT")
    rae.send(Server.doubts.flag(id, "Jo has left."))
    _ = worlds.secretly_either(
      owner: admin,
      outsiders: [rae, anonymous()],
      () => {
        ann.send(Server.passes.pass(id))
        admin.post_call(Server.topics.name_keeper("IT", ann_id))
      },
      () => {
        admin.send(Server.passes.pass(id))
        admin.post_call(Server.passes.take_back(id))
      },
    )

    try_changing(id, admin, [copy rae, anonymous()])
    for outsider in [copy rae, anonymous()] { _ = outsider.post_call(moving_to("Asia/Tokyo")) }
  })
}

// These calls need arguments that agree with the page, which two_worlds can't make up.
fn try_changing(id: Str, insider: TestClient, outsiders: [TestClient]) {
  for outsider in outsiders {
    _ = outsider.post_call(confirming(insider, id))
    _ = outsider.post_call(correcting(insider, id, "A guess"))
    _ = outsider.post_call(Server.pages.move(id, Edit.of("Fax", "IT")))
    _ = outsider.post_call(restoring(insider, id))
    _ = outsider.post_call(Server.passes.pass(id))
    _ = outsider.post_call(Server.passes.take_back(id))
  }
}

// This lists what a reader may use, so that a route that's added later has to refuse them too.
const not_for_readers = """
  /_calls/* except /_calls/account/* /_calls/reset/* /_calls/sign_out /_calls/session /_calls/live
  /_calls/library/* /_calls/pages/open /_calls/history/of_page /_calls/doubts/*
  """

// This is called for each of two users, on one server. If the test can't make an export work, it
// prints a line to add here, and a release waits for that.
fn set_up_users(name: Str) -> Customer {
  ((user, user_id), (signed_out, _)) = (invited(name, :checker), invited("old-{name}"))
  expect signed_out.post("/_calls/sign_out", "").status() == 204
  (admin, (leaver, leaver_id)) = (signed_in("admin"), invited("left-{name}", :admin))

  // The test can't make up these calls, since their arguments have to agree with the page.
  id = add_page(user, "{name}'s page")
  _ = user.send(correcting(user, id, "Ask {name}.", note: "It's {name} now."))
  admin.send(Server.hiding.hide(id, 2))
  admin.send(Server.hiding.show(id, 2))
  admin.send(Server.topics.name_keeper("Office", user_id))
  doubted = add_page(user, "{name}'s other page")
  admin.send(Server.doubts.flag(doubted, "Jo has left."))
  user.send(Server.passes.pass(doubted))
  user.send(Server.passes.take_back(doubted))

  Customer {
    people: [user],
    staff: [copy admin],
    staff_only: [
      "/_calls/hiding/*",
      "/_calls/people/*",
      "/_calls/office/* except /_calls/office/limits",
      "/_calls/topics/* except /_calls/topics/list /_calls/topics/all_keepers",
    ],
    refused: [(signed_out, "/_calls/account/me"), (reader("reader-{name}"), not_for_readers)],
    leavers: [(leaver, admin.new_call(Server.people.set_disabled(leaver_id, true)))],
  }
}
