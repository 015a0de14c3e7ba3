import tasks
import test_tabs { css }
import server/scenarios { anonymous, becomes_true, wait }
import ./main { play }
import ./scenes {
  add_page, archive_page, checker, confirming, correct_page, correcting, open_page, reader,
  signed_in, standing, wait_days,
}

with scenarios

test "a reader's doubt makes a page due at once, and a checker settles it" with test_tabs {
  play(() => {
    (ann, rae) = (checker("ann"), reader("rae"))
    id = add_page(ann, "Wi-Fi")
    wait_days(2)
    (anns_tab, tab) = (ann.open_tab("/pages/{id}"), rae.open_tab("/pages/{id}"))
    tab.click("Flag a doubt")
    tab.click("Send to the checkers")
    expect tab.is_visible("Say what seems wrong, in up to 500 characters.")
    tab.type("What seems wrong?", "Jo has left.")
    tab.click("Send to the checkers")
    expect tab.is_visible("In doubt")
    expect tab.texts(css(".facts dd")) == ["Mar 3, 2027", "today", "14 days"]

    expect becomes_true(5s, () => anns_tab.is_visible("Confirm it"))
    expect anns_tab.texts(css(".doubt > *")) == ["Jo has left.", "rae, today"]
    anns_tab.type("Your answer", "Jo is back.")
    anns_tab.click("Confirm it")
    expect becomes_true(5s, () => tab.is_visible("Up to date"))
    expect tab.count(css(".doubt")) == 0
    expect standing(rae, id) == "every 28 days, due 2027-03-31"
  })
}

test "a reason that can't be seen is blank" with test_tabs {
  play(() => {
    (rae, id) = (reader("rae"), add_page(checker("ann"), "Wi-Fi"))
    tab = rae.open_tab("/pages/{id}")
    tab.click("Flag a doubt")
    tab.type("What seems wrong?", "\u{200e}")
    tab.click("Send to the checkers")
    expect tab.is_visible("Say what seems wrong, in up to 500 characters.")
    expect open_page(rae, id).summary.status is :new
  })
}

test "other readers see each waiting doubt, and how old it is" with test_tabs {
  play(() => {
    (ann, rae) = (checker("ann"), reader("rae"))
    id = add_page(ann, "Wi-Fi")
    rae.send(Server.doubts.flag(id, "Jo has left."))
    wait_days(2)
    ann.send(Server.doubts.flag(id, "So has Sam."))
    wait_days(1)
    tab = reader("uma").open_tab("/pages/{id}")
    expect tab.texts(css(".doubt small")) == ["rae, 3 days ago", "ann, yesterday"]
    expect tab.texts(css(".facts dd")) == ["Mar 1, 2027", "3 days ago", "14 days"]
  })
}

test "nobody settles a doubt that she hasn't seen" {
  play(() => {
    (ann, rae) = (checker("ann"), reader("rae"))
    id = add_page(ann, "Wi-Fi")
    rae.send(Server.doubts.flag(id, "Jo has left."))
    (confirmation, correction) = (confirming(ann, id), correcting(ann, id, "Ask Sam."))
    rae.send(Server.doubts.flag(id, "So has Sam."))
    expect ann.send(confirmation) fails e and e.code == "changed_elsewhere"
    expect ann.send(correction) fails e and e.code == "changed_elsewhere"
    expect open_page(ann, id).doubts.map(doubt => doubt.reason)
      == [:open("Jo has left."), :open("So has Sam.")]
  })
}

test "a doubt that comes during a correction is shown before that's saved" with test_tabs {
  play(() => {
    (ann, rae) = (checker("ann"), reader("rae"))
    id = add_page(ann, "Wi-Fi")
    tab = ann.open_tab("/pages/{id}/correct")
    tab.type("Text of the page", "Ask Sam.")
    rae.send(Server.doubts.flag(id, "Jo has left."))
    expect becomes_true(5s, () => tab.is_visible("Jo has left."))
    wait(2s)
    tab.click("Save correction")
    expect open_page(ann, id).summary.status is :doubted
    tab.click("Save correction")
    expect tab.is_visible("Up to date") and tab.is_visible("Ask Sam.")
  })
}

test "a doubt that comes while a checker is reading stops her next confirmation" with test_tabs {
  play(() => {
    (ann, rae) = (checker("ann"), reader("rae"))
    id = add_page(ann, "Wi-Fi")
    wait_days(14)
    tab = ann.open_tab("/pages/{id}")
    rae.send(Server.doubts.flag(id, "Jo has left."))
    expect becomes_true(5s, () => tab.is_visible("Jo has left."))
    wait(2s)
    tab.click("Confirm it")
    expect open_page(ann, id).summary.status is :doubted
    tab.click("Confirm it")
    expect tab.is_visible("Up to date")
  })
}

test "a doubt that races two confirmations is never lost, and at most one of them counts" {
  play(() => {
    (ann, bo) = (signed_in("admin"), checker("bo"))
    id = add_page(ann, "Wi-Fi")
    reader("rae").send(Server.doubts.flag(id, "Jo has left."))
    confirmation = confirming(ann, id)
    racing = [
      ann.new_call(confirmation),
      bo.new_call(Server.doubts.flag(id, "So has Sam.")),
      bo.new_call(confirmation),
    ]
    replies = simulate(only: [], () => tasks.map_index(racing.size, i => racing[i].send()))

    (page, accepted) = (open_page(ann, id), [0, 2].count(i => replies[i].status() == 200))
    expect (accepted, page.summary.interval) is (0, 14) | (1, 28)
    expect page.summary.status is :doubted and page.doubts.last()?.reason == :open("So has Sam.")
  })
}

test "a checker's own doubt leaves the page for a colleague to confirm" with test_tabs {
  play(() => {
    (ann, bo) = (checker("ann"), checker("bo"))
    id = add_page(ann, "Wi-Fi")
    ann.send(Server.doubts.flag(id, "Is Jo still here?"))
    tab = ann.open_tab("/due")
    tab.click("All")
    expect tab.texts(css("td a")) == ["Wi-Fi"] and not tab.is_visible("Check this page")
    expect tab.is_visible("Your doubt, for a colleague to confirm")

    refusal = "Only you have doubted this page, so a colleague has to confirm it."
    tab.click("Wi-Fi")
    expect tab.is_visible(refusal) and not tab.is_visible("Confirm it")
    expect ann.send(confirming(ann, id)) fails e and e.message == refusal

    bos_tab = bo.open_tab("/due")
    bos_tab.click("Check this page")
    bos_tab.click("Confirm it")
    expect standing(ann, id) == "every 28 days, due 2027-03-29"
  })
}

test "she may confirm beside someone else's doubt, or once the interval has run out" {
  play(() => {
    (ann, rae) = (checker("ann"), reader("rae"))
    (first, second) = (add_page(ann, "Taxis"), add_page(ann, "Wi-Fi"))
    wait_days(1)
    for doubter in each([ann, rae], [rae, ann]) { doubter.send(Server.doubts.flag(first, "Sure?")) }
    ann.send(Server.doubts.flag(second, "Sure?"))
    ann.send(confirming(ann, first))
    expect standing(ann, first) == "every 28 days, due 2027-03-30"
    expect ann.send(Server.doubts.mine()).map(it => it.answer?.verdict) == [none, some(:confirmed)]
    expect rae.send(Server.doubts.mine()).map(it => it.answer?.verdict) == [some(:confirmed)]

    wait_days(12)
    expect ann.send(confirming(ann, second)) fails e and e.kind is :forbidden
    wait_days(1)
    ann.send(confirming(ann, second))
    expect standing(ann, second) == "every 28 days, due 2027-04-12"
  })
}

test "someone else's settled doubt doesn't let her confirm her own, but she may correct it" {
  play(() => {
    (ann, rae) = (checker("ann"), reader("rae"))
    id = add_page(ann, "Wi-Fi")
    rae.send(Server.doubts.flag(id, "Jo has left."))
    ann.send(confirming(ann, id))
    for _ in 0..2 { ann.send(Server.doubts.flag(id, "Or has she?")) }
    expect ann.send(confirming(ann, id)) fails e and e.kind is :forbidden
    correct_page(ann, id)
    expect standing(ann, id) == "every 14 days, due 2027-03-15"
  })
}

test "doubting her own correction doesn't let a checker confirm it" {
  play(() => {
    ann = checker("ann")
    id = add_page(ann, "Wi-Fi")
    correct_page(ann, id)
    ann.send(Server.doubts.flag(id, "Was that right?"))
    expect ann.send(confirming(ann, id)) fails e and e.kind is :forbidden
  })
}

test "each person may have three doubts waiting on a page, and a visitor none" {
  play(() => {
    (ann, rae) = (checker("ann"), reader("rae"))
    id = add_page(ann, "Wi-Fi")
    flagging = Server.doubts.flag(id, "Jo has left.")
    for _ in 0..3 { rae.send(flagging) }
    expect rae.send(flagging) fails e and e.message.starts_with("You already have 3 doubts")
    expect anonymous().send(flagging) fails e and e.kind is :signed_out
    ann.send(flagging)
    correct_page(ann, id)
    rae.send(flagging)
    expect open_page(rae, id).doubts.size == 1
  })
}

test "a reader sees what came of her own doubts" with test_tabs {
  play(() => {
    (ann, bo, rae) = (checker("ann"), checker("bo"), reader("rae"))
    (taxis, wifi) = (add_page(ann, "Taxis"), add_page(ann, "Wi-Fi"))
    correct_page(ann, taxis)
    rae.send(Server.doubts.flag(wifi, "Jo has left."))
    _ = ann.send(correcting(ann, wifi, "Ask Sam.", note: "So she has."))
    ann.send(Server.doubts.flag(wifi, "Is it really Sam?"))
    bo.send(confirming(bo, wifi))
    wait_days(1)
    rae.send(Server.doubts.flag(taxis, "That firm has closed."))

    tab = rae.open_tab("/doubts")
    expect tab.texts(css("article h2")) == ["Taxis", "Wi-Fi"]
    expect tab.texts(css("q")) == ["That firm has closed.", "Jo has left."]
    expect tab.texts(css(".answer span"))
      == ["Waiting for a checker", "Corrected by ann", "So she has."]
  })
}

test "she sees her latest 50 doubts on pages in use, and one day's newest page first"
    with test_tabs {
  play(() => {
    (ann, rae) = (checker("ann"), reader("rae"))
    titles = List.filled_by(51, i => Text("Room {i + 1}"))
    ids = titles.map(title => add_page(ann, title))
    for id in ids.reversed() { rae.send(Server.doubts.flag(id, "It has moved.")) }
    expect rae.open_tab("/doubts").texts(css("article h2")) == titles[1..].reversed()

    archive_page(ann, ids[50])
    expect rae.open_tab("/doubts").texts(css("article h2")) == titles[..50].reversed()
  })
}

test "a reason and its answer may each have 500 characters, and no more" with test_tabs {
  play(() => {
    (ann, rae) = (checker("ann"), reader("rae"))
    id = add_page(ann, "Wi-Fi")
    raes_tab = rae.open_tab("/pages/{id}")
    raes_tab.click("Flag a doubt")
    raes_tab.type("What seems wrong?", "é".repeat(501))
    raes_tab.click("Send to the checkers")
    expect raes_tab.is_visible("Say what seems wrong, in up to 500 characters.")
    expect standing(ann, id) == "every 14 days, due 2027-03-15"
    raes_tab.type("What seems wrong?", "é".repeat(500))
    raes_tab.click("Send to the checkers")
    expect standing(ann, id) == "every 14 days, due 2027-03-01"

    anns_tab = ann.open_tab("/pages/{id}")
    anns_tab.type("Your answer", "é".repeat(501))
    anns_tab.click("Confirm it")
    expect anns_tab.is_visible("Keep the note to 500 characters.")
    expect standing(ann, id) == "every 14 days, due 2027-03-01"
    anns_tab.type("Your answer", "é".repeat(500))
    anns_tab.click("Confirm it")
    expect standing(ann, id) == "every 28 days, due 2027-03-29"
  })
}
