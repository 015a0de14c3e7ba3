import tasks
import test_tabs { css }
import server/scenarios { anonymous, becomes_true, kill, start, wait }
import ./account { signed_in }
import ./main { play }
import ./office { change_limits, moving_to }
import ./scenes { add_page, checker, confirming, open_page, reader, standing, wait_days }

with scenarios

// ## Confirming

test "a confirmation doubles the interval, from the day that it's made" with test_tabs {
  play(() => {
    (ann, rae) = (checker("ann"), reader("rae"))
    id = add_page(ann, "Wi-Fi")
    wait_days(16)
    tab = ann.open_tab("/pages/{id}")
    expect tab.texts(css(".facts dd")) == ["Mar 15, 2027", "2 days ago", "14 days"]
    expect tab.is_visible("Overdue") and tab.is_visible("Not checked yet")
    expect tab.is_visible("The interval goes from 14 to 28 days.")
    tab.click("Confirm it")
    expect tab.texts(css(".facts dd")) == ["Apr 14, 2027", "in 28 days", "28 days"]
    expect not tab.is_visible("Confirm it")
    tab.close()

    wait_days(3)
    readers_tab = rae.open_tab("/pages/{id}")
    expect readers_tab.is_visible("Last checked 3 days ago, on Mar 17, 2027. Confirmed by ann.")
    expect readers_tab.is_visible("Up to date")
  })
}

test "a page can't be confirmed before it's due, or by a reader or a visitor" with test_tabs {
  play(() => {
    (ann, rae) = (checker("ann"), reader("rae"))
    id = add_page(ann, "Wi-Fi")
    call = confirming(ann, id)
    wait_days(13)
    expect ann.send(call) fails e and e.message == "This page isn't due for its first check yet."
    wait_days(1)
    expect not rae.open_tab("/pages/{id}").is_visible("Confirm it")
    expect rae.send(call) fails e and e.kind is :forbidden
    expect anonymous().send(call) fails e and e.kind is :signed_out
    expect standing(ann, id) == "every 14 days, due 2027-03-15"
  })
}

test "four checkers confirm one review at once, and it's lengthened once" {
  play(() => {
    checkers = ["ann", "bo", "cy", "di"].map(name => checker(name))
    id = add_page(checkers[0], "Wi-Fi")
    wait_days(14)
    call = confirming(checkers[0], id)
    simulate(only: [], () => {
      replies = tasks.map_index(checkers.size, i => checkers[i].post_call(call))
      expect replies.count(reply => reply.status() == 200) == 1
    })

    // Looking at the page again doesn't give anyone a second go.
    expect checkers[1].send(confirming(checkers[1], id)) fails e and e.kind is :invalid
    expect standing(checkers[0], id) == "every 28 days, due 2027-04-12"
  })
}

test "the slower of two checkers is told who got there first" with test_tabs {
  play(() => {
    (ann, bo) = (checker("ann"), checker("bo"))
    id = add_page(ann, "Wi-Fi")
    wait_days(14)
    tab = bo.open_tab("/pages/{id}")
    tab.set_network(:late_request(2s))
    tab.click("Confirm it")
    ann.send(confirming(ann, id))
    expect becomes_true(
      10s,
      () => tab.is_visible("ann has already confirmed this page, so it's no longer due."),
    )
    expect standing(ann, id) == "every 28 days, due 2027-04-12"
  })
}

test "a screen left open from one review can't confirm the next" {
  play(() => {
    change_limits(1, 2, 180)
    ann = checker("ann")
    id = add_page(ann, "Wi-Fi")
    wait_days(2)
    call = confirming(ann, id)
    ann.send(call)
    wait_days(4)
    expect ann.send(call) fails e and e.message == changed_meanwhile
  })
}

test "a confirmation counts once, whatever the network does" with test_tabs {
  play(() => {
    ann = checker("ann")
    id = add_page(ann, "Wi-Fi")
    wait_days(14)
    tab = ann.open_tab("/pages/{id}")
    tab.set_network(each(:lost_request(1), :lost_reply(1), :repeat(5s)))
    tab.click("Confirm it")
    expect becomes_true(45s, () => tab.is_visible("Confirmed. Thank you for checking."))
    wait(10s)
    kill()
    start([])
    expect standing(ann, id) == "every 28 days, due 2027-04-12"
  })
}

test "a confirmation counts once, even if the server crashes or its disk fails" {
  play(() => {
    ann = checker("ann")
    id = add_page(ann, "Wi-Fi")
    wait_days(14)
    (same_call, call) = (ann.with_header("idempotency-key", "first"), confirming(ann, id))
    _ = simulate(() => same_call.post_call(call))
    same_call.send(call)
    expect standing(ann, id) == "every 28 days, due 2027-04-12"
  })
}

// ## The office's settings

test "new limits apply at once, and putting them back undoes that" {
  play(() => {
    ann = checker("ann")
    id = add_page(ann, "Wi-Fi")
    change_limits(1, 5, 10)
    expect standing(ann, id) == "every 10 days, due 2027-03-11"
    change_limits(30, 30, 60)
    expect standing(ann, id) == "every 30 days, due 2027-03-31"
    change_limits(3, 14, 20)
    expect standing(ann, id) == "every 14 days, due 2027-03-15"
    wait_days(14)
    ann.send(confirming(ann, id))
    expect standing(ann, id) == "every 20 days, due 2027-04-04"
  })
}

test "a page falls due at the office's midnight" {
  play(() => {
    admin = signed_in("admin")
    _ = admin.send(moving_to("Asia/Tokyo"))
    id = add_page(admin, "Wi-Fi")
    wait_days(13)
    wait(5h)  // It's now just after 23:00 in Tokyo, and 14:00 in UTC.
    expect open_page(admin, id).summary.status is :new
    wait(1h)
    expect open_page(admin, id).summary.status is :due_today
  })
}
