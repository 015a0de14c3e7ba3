import tasks
import test_tabs { css }
import server/scenarios { anonymous, becomes_true, kill, start, wait }
import ../share/wording { Body }
import ./doubts
import ./main { play }
import ./queue
import ./scenes {
  add_page, change_limits, checker, confirming, correct_page, correcting, moving_to, open_page,
  reader, signed_in, standing, wait_days,
}

with scenarios

// ## Confirming

test "a confirmation doubles the interval, from the day that it's made" with test_tabs {
  play(() => {
    (ann, rae) = (checker("ann"), reader("rae"))
    id = add_page(ann, "Wi-Fi")
    wait_days(16)
    tab = ann.open_tab("/pages/{id}")
    expect tab.texts(css(".facts dd")) == ["Mar 15, 2027", "2 days ago", "14 days"]
    expect tab.is_visible("Overdue") and tab.is_visible("Not checked yet")
    expect tab.is_visible("The interval goes from 14 to 28 days.")
    tab.click("Confirm it")
    expect tab.texts(css(".facts dd")) == ["Apr 14, 2027", "in 28 days", "28 days"]
    expect not tab.is_visible("Confirm it")
    tab.close()

    wait_days(3)
    readers_tab = rae.open_tab("/pages/{id}")
    expect readers_tab.is_visible("Last checked 3 days ago, on Mar 17, 2027. Confirmed by ann.")
    expect readers_tab.is_visible("Up to date")
  })
}

test "a page can't be confirmed before it's due, or by a reader or a visitor" with test_tabs {
  play(() => {
    (ann, rae) = (checker("ann"), reader("rae"))
    id = add_page(ann, "Wi-Fi")
    call = confirming(ann, id)
    wait_days(13)
    expect ann.send(call) fails e and e.message == "This page isn't due for its first check yet."
    wait_days(1)
    expect not rae.open_tab("/pages/{id}").is_visible("Confirm it")
    expect rae.send(call) fails e and e.kind is :forbidden
    expect anonymous().send(call) fails e and e.kind is :signed_out
    expect standing(ann, id) == "every 14 days, due 2027-03-15"
  })
}

test "a page says when it fell due, from that day until it's checked" with test_tabs {
  play(() => {
    ann = checker("ann")
    id = add_page(ann, "Wi-Fi")
    for (days, label) in [(13, "Next review"), (1, "Fell due"), (9, "Fell due")] {
      wait_days(days)
      tab = ann.open_tab("/pages/{id}")
      expect tab.texts(css(".facts dt"))[0] == label
      tab.close()
    }

    ann.send(confirming(ann, id))
    expect ann.open_tab("/pages/{id}").texts(css(".facts dt"))[0] == "Next review"
  })
}

test "four checkers confirm one review at once, and it's lengthened once" {
  play(() => {
    checkers = ["ann", "bo", "cy", "di"].map(name => checker(name))
    id = add_page(checkers[0], "Wi-Fi")
    wait_days(14)
    call = confirming(checkers[0], id)
    simulate(only: [], () => {
      replies = tasks.map_index(checkers.size, i => checkers[i].post_call(call))
      expect replies.count(reply => reply.status() == 200) == 1
    })

    // Looking at the page again doesn't give anyone a second go.
    expect checkers[1].send(confirming(checkers[1], id)) fails e and e.kind is :invalid
    expect standing(checkers[0], id) == "every 28 days, due 2027-04-12"
  })
}

test "the slower of two checkers is told who got there first" with test_tabs {
  play(() => {
    (ann, bo) = (checker("ann"), checker("bo"))
    id = add_page(ann, "Wi-Fi")
    wait_days(14)
    tab = bo.open_tab("/pages/{id}")
    tab.set_network(:late_request(2s))
    tab.click("Confirm it")
    ann.send(confirming(ann, id))
    expect becomes_true(
      10s,
      () => tab.is_visible("ann has already confirmed this page, so it's no longer due."),
    )
    expect standing(ann, id) == "every 28 days, due 2027-04-12"
  })
}

test "a screen left open from one review can't confirm the next" {
  play(() => {
    change_limits(1, 2, 180)
    ann = checker("ann")
    id = add_page(ann, "Wi-Fi")
    wait_days(2)
    call = confirming(ann, id)
    ann.send(call)
    wait_days(4)
    expect ann.send(call) fails e and e.message == changed_meanwhile
  })
}

test "a confirmation counts once, whatever the network does" with test_tabs {
  play(() => {
    ann = checker("ann")
    id = add_page(ann, "Wi-Fi")
    wait_days(14)
    tab = ann.open_tab("/pages/{id}")
    tab.set_network(each(:lost_request(1), :lost_reply(1), :repeat(5s)))
    tab.click("Confirm it")
    expect becomes_true(45s, () => tab.is_visible("Confirmed. Thank you for checking."))
    wait(10s)
    kill()
    start([])
    expect standing(ann, id) == "every 28 days, due 2027-04-12"
  })
}

test "a confirmation counts once, even if the server crashes or its disk fails" {
  play(() => {
    ann = checker("ann")
    id = add_page(ann, "Wi-Fi")
    wait_days(14)
    (same_call, call) = (ann.with_header("idempotency-key", "first"), confirming(ann, id))
    _ = simulate(() => same_call.post_call(call))
    same_call.send(call)
    expect standing(ann, id) == "every 28 days, due 2027-04-12"
  })
}

// ## Correcting

const no_change = "You haven't changed anything, so there's no correction to save."

test "a correction halves the interval, and has to change something" with test_tabs {
  play(() => {
    change_limits(3, 15, 180)
    ann = checker("ann")
    id = add_page(ann, "Wi-Fi")
    wait_days(2)
    tab = ann.open_tab("/pages/{id}")
    expect tab.is_visible("The interval goes from 15 to 7 days.")
    tab.click("Correct it")
    expect tab.has_text(css("hgroup"), "The interval goes from 15 to 7 days.")
    tab.type("Text of the page", "Ask Jo. ")
    tab.click("Save correction")
    expect tab.is_visible(no_change)

    tab.type("Text of the page", "Ask Sam.")
    tab.click("Save correction")
    expect tab.texts(css(".prose")) == ["Ask Sam."]
    expect tab.texts(css(".facts dd")) == ["Mar 10, 2027", "in 7 days", "7 days"]
    expect tab.is_visible("Last checked today, on Mar 3, 2027. Corrected by ann.")
  })
}

test "a stray space isn't a correction, so it doesn't let the last corrector confirm" {
  play(() => {
    (ann, bo) = (checker("ann"), checker("bo"))
    id = add_page(ann, "Wi-Fi")
    correct_page(ann, id, "Ask Sam.\nThen wait.")
    bo.send(Server.doubts.flag(id, "Sam has left."))
    expect correct_page(bo, id, "Ask Sam. \nThen wait.") fails e and e.message == no_change
    expect standing(ann, id) == "every 7 days, due 2027-03-01"
    expect ann.send(confirming(ann, id)) fails e and e.kind is :forbidden
  })
}

test "an empty line that no reader sees isn't a correction, so it settles nothing" {
  play(() => {
    (ann, bo, rae) = (checker("ann"), checker("bo"), reader("rae"))
    id = add_page(ann, "Copier")
    wait_days(2)
    correct_page(ann, id, "# Steps\n1. Open the lid\n2. Press Start")
    wait_days(7)
    rae.send(Server.doubts.flag(id, "There's no Start button."))
    expect correct_page(bo, id, "# Steps\n\n1. Open the lid\n2. Press Start") fails e
      and e.message == no_change
    expect open_page(rae, id).summary.status is :doubted
    expect standing(ann, id) == "every 7 days, due 2027-03-10"
    expect ann.send(confirming(ann, id)) fails e and e.kind is :forbidden
  })
}

test "another way to type the same list, heading or note isn't a correction" {
  play(() => {
    ann = checker("ann")
    retypings: [(Body, Body)] = [
      ("Do this:\n- a", "Do this:\n\n- a"),
      ("1. a\n\n> n", "1. a\n> n"),
      ("- a", "* a"),
      ("# a", "## a"),
    ]
    for (was, now) in retypings {
      id = add_page(ann, "Copier", body: was)
      expect correct_page(ann, id, now) fails e and e.message == no_change
    }
  })
}

test "a change that only shows in how the text is drawn is a correction" {
  play(() => {
    ann = checker("ann")
    changes: [(Body, Body)] = [
      ("1.\tOpen\n2.\tPress\n\n•\tA4", "1. Open\n2. Press\n\n• A4"),
      ("Ask Jo\nThen go", "Ask Jo\n\nThen go"),
      ("Ask Jo", "**Ask Jo**"),
      ("1. a\n2. b", "2. a\n3. b"),
      ("Card 1234", "Card ****1234"),
    ]
    for (was, now) in changes {
      id = add_page(ann, "Copier", body: was)
      correct_page(ann, id, now)
      expect standing(ann, id) == "every 7 days, due 2027-03-08"
    }
  })
}

test "a zero-width space isn't a correction" {
  play(() => {
    ann = checker("ann")
    id = add_page(ann, "Wi-Fi", body: "Ask Sam.")
    expect correct_page(ann, id, "Ask Sam\u{200b}.") fails e and e.message == no_change
    expect standing(ann, id) == "every 14 days, due 2027-03-15"
  })
}

test "a reader can't correct a page" with test_tabs {
  play(() => {
    (rae, id) = (reader("rae"), add_page(checker("ann"), "Wi-Fi"))
    expect not rae.open_tab("/pages/{id}").is_visible("Correct it")
    expect rae.open_tab("/pages/{id}/correct").is_visible("You can't correct this page.")
    expect correct_page(rae, id) fails e and e.kind is :forbidden
  })
}

test "nobody confirms her own correction, until someone else's replaces it" with test_tabs {
  play(() => {
    (ann, bo) = (signed_in("admin"), checker("bo"))
    id = add_page(bo, "Wi-Fi")
    correct_page(ann, id)
    wait_days(7)
    (tab, refusal) = (
      ann.open_tab("/pages/{id}"),
      "This is your own correction, so someone else has to confirm it.",
    )
    expect tab.is_visible(refusal) and not tab.is_visible("Confirm it")
    tab.close()
    expect ann.send(confirming(ann, id)) fails e and e.message == refusal

    correct_page(bo, id, "Ask Kim.")
    wait_days(7)
    expect bo.send(confirming(bo, id)) fails e and e.message == refusal
    ann.send(confirming(ann, id))
  })
}

test "a correction stops being her own once a colleague has confirmed it" {
  play(() => {
    (ann, bo) = (checker("ann"), checker("bo"))
    id = add_page(ann, "Wi-Fi")
    correct_page(ann, id)
    expect standing(ann, id) == "every 7 days, due 2027-03-08"
    wait_days(7)
    expect ann.send(confirming(ann, id)) fails e and e.kind is :forbidden
    bo.send(confirming(bo, id))
    expect standing(ann, id) == "every 14 days, due 2027-03-22"

    wait_days(14)
    expect ann.send(Server.queue.next_up()).first?.id == id
    expect open_page(ann, id).choices?.may_confirm == true
    ann.send(confirming(ann, id))
    expect standing(ann, id) == "every 28 days, due 2027-04-19"

    wait_days(1)
    correct_page(ann, id, "Ask Kim.")
    expect standing(ann, id) == "every 14 days, due 2027-04-06"
    wait_days(14)
    ann_in_april = signed_in("ann")
    expect ann_in_april.send(confirming(ann_in_april, id)) fails e and e.kind is :forbidden
  })
}

test "a correction stops a confirmation or a correction of the wording that it replaced" {
  play(() => {
    (ann, bo) = (checker("ann"), checker("bo"))
    id = add_page(ann, "Wi-Fi")
    wait_days(14)
    (confirmation, correction) = (confirming(bo, id), correcting(bo, id, "Ask Kim."))
    correct_page(ann, id, "Ask Sam.")
    expect bo.send(confirmation) fails e and e.message.starts_with("ann has already corrected")
    expect bo.send(correction) fails e and e.code == "changed_elsewhere"
    wait_days(7)
    expect bo.send(confirmation) fails e and e.message == changed_meanwhile
    expect open_page(bo, id).wording.body == "Ask Sam."
  })
}

test "a confirmation doesn't stop a correction that was under way" {
  play(() => {
    (ann, bo) = (checker("ann"), checker("bo"))
    id = add_page(ann, "Wi-Fi")
    wait_days(14)
    correction = correcting(bo, id, "Ask Kim.")
    ann.send(confirming(ann, id))
    _ = bo.send(correction)
    expect standing(bo, id) == "every 14 days, due 2027-03-29"
  })
}

test "of two people who correct a page at once, the second is asked what to keep" with test_tabs {
  play(() => {
    (ann, bo) = (checker("ann"), checker("bo"))
    id = add_page(ann, "Wi-Fi")
    tab = bo.open_tab("/pages/{id}/correct")
    tab.type("Text of the page", "Ask Kim.")
    correct_page(ann, id, "Ask Sam.")
    wait(5s)
    tab.click("Save correction")
    expect open_page(bo, id).wording.body == "Ask Sam."
    tab.click("Keep mine")
    tab.click("Save correction")
    expect open_page(bo, id).wording.body == "Ask Kim."
  })
}

test "a correction whose reply is lost halves the interval once" with test_tabs {
  play(() => {
    ann = checker("ann")
    id = add_page(ann, "Wi-Fi")
    tab = ann.open_tab("/pages/{id}/correct")
    tab.type("Text of the page", "Ask Sam.")
    tab.set_network(:lost_reply(1))
    tab.click("Save correction")
    expect becomes_true(45s, () => tab.address() == "/pages/{id}")
    expect standing(ann, id) == "every 7 days, due 2027-03-08"
  })
}

// ## The office's settings

test "new limits apply at once, and putting them back undoes that" {
  play(() => {
    ann = checker("ann")
    id = add_page(ann, "Wi-Fi")
    change_limits(1, 5, 10)
    expect standing(ann, id) == "every 10 days, due 2027-03-11"
    change_limits(30, 30, 60)
    expect standing(ann, id) == "every 30 days, due 2027-03-31"
    change_limits(3, 14, 20)
    expect standing(ann, id) == "every 14 days, due 2027-03-15"
    wait_days(14)
    ann.send(confirming(ann, id))
    expect standing(ann, id) == "every 20 days, due 2027-04-04"
  })
}

test "a page that's held at a limit says so, and its history agrees" with test_tabs {
  play(() => {
    ann = checker("ann")
    id = add_page(ann, "Wi-Fi")
    change_limits(8, 9, 10)
    wait_days(10)
    tab = ann.open_tab("/pages/{id}")
    expect tab.texts(css(".choice small")) == [
      "The interval stays at 10 days, which is the limit.",
      "The interval goes from 10 to 8 days.",
    ]
    tab.click("Confirm it")
    expect tab.texts(css(".timeline small")) == ["Mar 11, 2027", "Mar 1, 2027"]
  })
}

test "a page falls due at the office's midnight" {
  play(() => {
    admin = signed_in("admin")
    _ = admin.send(moving_to("Asia/Tokyo"))
    id = add_page(admin, "Wi-Fi")
    wait_days(13)
    wait(5h)  // It's now just after 23:00 in Tokyo, and 14:00 in UTC.
    expect open_page(admin, id).summary.status is :new
    wait(1h)
    expect open_page(admin, id).summary.status is :due_today
  })
}
