import server/access_test { Customer }
import server/scenarios { anonymous }
import server/two_worlds
import ./account { signed_in }
import ./main { play }
import ./office { moving_to }
import ./people { invited }
import ./scenes { add_page, checker, correcting, reader }

// This fails if someone can use what their role doesn't allow. It finds each export by itself. The
// whole office works on the same pages, so their routes are listed as shared.
test "each route keeps users apart" with scenarios {
  set_time_limit(5m)
  access_test.run(play, set_up_users, [
    :shared("/_calls/reset/*"),
    :shared("/_calls/library/*"),
    :shared("/_calls/pages/*"),
    :shared("/_calls/forecast/*"),
    :shared("/_calls/history/*"),
    :shared("/_calls/queue/*"),
    :shared("/_calls/doubts/flag"),
    :shared("/_calls/reviews/*"),
  ])
}

// The test above lets a `:shared` route send anything. This one plays a scene twice, changing only
// a secret, and fails if any route then sends an outsider something different.
test "only an admin can tell what someone's email address is" with scenarios {
  set_time_limit(5m)
  two_worlds.run(play, worlds => {
    (admin, (bo, _)) = (signed_in("admin"), invited("bo", :checker))
    _ = worlds.secretly_either(
      owner: admin,
      outsiders: [bo, anonymous()],
      () => admin.post_call(Server.people.invite("Ann", "ann@example.com", :reader)),
      () => admin.post_call(Server.people.invite("Ann", "amy@example.com", :reader)),
    )

    for outsider in [copy bo, anonymous()] { _ = outsider.post_call(moving_to("Asia/Tokyo")) }
  })
}

test "a reader can't tell what a correction replaced" with scenarios {
  set_time_limit(5m)
  two_worlds.run(play, worlds => {
    (ann, rae) = (checker("ann"), reader("rae"))
    _ = worlds.secretly_either(
      owner: ann,
      outsiders: [rae, anonymous()],
      () => ann.post_call(correcting(ann, add_page(ann, "Safe", body: "Dial 1234."), "Ask Jo.")),
      () => ann.post_call(correcting(ann, add_page(ann, "Safe", body: "Dial 9876."), "Ask Jo.")),
    )
  })
}

// This is called for each of two users, on one server. If the test can't make an export work, it
// prints a line to add here, and a release waits for that.
fn set_up_users(name: Str) -> Customer {
  ((user, _), (signed_out, _)) = (invited(name, :checker), invited("old-{name}"))
  expect signed_out.post("/_calls/sign_out", "").status() == 204
  (admin, (leaver, leaver_id)) = (signed_in("admin"), invited("left-{name}", :admin))
  Customer {
    people: [user],
    staff: [copy admin],
    staff_only: ["/_calls/people/*", "/_calls/office/* except /_calls/office/limits"],
    refused: [(signed_out, "/_calls/account/me")],
    leavers: [(leaver, admin.new_call(Server.people.set_disabled(leaver_id, true)))],
  }
}
