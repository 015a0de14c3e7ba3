import calls { Edit }
import tasks
import test_tabs { css }
import server/scenarios { anonymous, becomes_true, kill, start }
import ./doubts
import ./history
import ./library
import ./main { play }
import ./pages
import ./scenes {
  add_page, archive_page, checker, confirming, correcting, open_page, reader, signed_in, standing,
  wait_days,
}

with scenarios

const reason = "4417 no longer opens it"

test "a hidden reason leaves a reader's screens, and is marked for a checker" with test_tabs {
  play(() => {
    (ada, bo, rae) = (signed_in("admin"), checker("bo"), reader("rae"))
    id = add_page(bo, "Side door")
    rae.send(Server.doubts.flag(id, reason))
    wait_days(2)
    (before, tab) = (open_page(rae, id).summary, rae.open_tab("/pages/{id}"))
    ada.send(Server.hiding.hide(id, 2))
    expect open_page(rae, id).summary == before and before.status is :doubted
    expect standing(rae, id) == "every 14 days, due 2027-03-01"

    expect becomes_true(5s, () => not tab.screen().contains("4417"))
    expect tab.texts(css(".doubt > *")) == ["Hidden by an admin", "rae, 2 days ago"]
    expect tab.texts(css(".timeline p")) == ["Words hidden by Ada", "Doubted by rae", "Added by bo"]
    expect tab.texts(css(".remark > *")) == ["Hidden by an admin"]
    tab.visit("/doubts")
    expect tab.is_visible("Hidden by an admin") and tab.is_visible("Waiting for a checker")

    for insider in [bo, ada] {
      insiders_tab = insider.open_tab("/pages/{id}")
      expect insiders_tab.texts(css(".doubt span")) == [reason, "Hidden from readers"]
      expect insiders_tab.texts(css(".remark > *")) == [reason, "Hidden from readers"]
    }
  })
}

test "a note stays hidden through a restart, until it's shown again" with test_tabs {
  play(() => {
    (ada, bo, rae) = (signed_in("admin"), checker("bo"), reader("rae"))
    id = add_page(bo, "Side door", body: "Press 4417.")
    rae.send(Server.doubts.flag(id, reason))
    ada.send(Server.hiding.hide(id, 2))
    _ = bo.send(correcting(bo, id, "Ask Jo.", note: "Took out 4417"))
    ada.send(Server.hiding.hide(id, 4))
    if each(false, true) {
      kill()
      start([])
    }

    for reply in [
      rae.post_call(Server.pages.open(id)),
      rae.post_call(Server.history.of_page(id)),
      rae.post_call(Server.doubts.mine()),
      rae.post_call(Server.library.search("")),
    ] {
      // The page's id is random, so it could have those digits.
      expect reply.status() == 200 and not reply.body.replace(id, "").contains("4417")
    }

    expect rae.open_tab("/doubts").texts(css(".answer span"))
      == ["Corrected by bo", "Hidden by an admin"]
    expect bo.open_tab("/pages/{id}/changes/4").texts(css("hgroup span"))
      == ["Took out 4417", "Hidden from readers"]

    ada.send(Server.hiding.show(id, 4))
    tab = rae.open_tab("/pages/{id}")
    expect tab.texts(css(".remark > *")) == ["Took out 4417", "Hidden by an admin"]
    expect tab.texts(css(".timeline p")) == [
      "Words shown again by Ada", "Words hidden by Ada", "Corrected by bo", "Words hidden by Ada",
      "Doubted by rae", "Added by bo",
    ]
    expect standing(rae, id) == "every 7 days, due 2027-03-08"
  })
}

test "an admin hides and shows words from the history, and nobody else is offered that"
    with test_tabs {
  play(() => {
    (ada, bo, rae) = (signed_in("admin"), checker("bo"), reader("rae"))
    id = add_page(bo, "Side door")
    rae.send(Server.doubts.flag(id, reason))
    bo.send(confirming(bo, id))
    wait_days(1)
    _ = bo.send(correcting(bo, id, "Ask Sam.", note: "Took out 4417"))
    (tab, buttons) = (ada.open_tab("/pages/{id}"), css(".timeline button"))
    expect tab.texts(buttons) == ["Hide from readers", "Hide from readers"]

    tab.click("Hide from readers: rae's reason of Mar 1, 2027")
    expect tab.texts(buttons) == ["Hide from readers", "Show to readers"]
    expect tab.texts(css(".words_hidden small")) == ["Mar 2, 2027", "rae's reason of Mar 1, 2027"]
    expect rae.send(Server.doubts.mine())[0].reason is :withheld
    for other in [bo, rae] { expect other.open_tab("/pages/{id}").count(buttons) == 0 }

    tab.click("Show to readers: rae's reason of Mar 1, 2027")
    tab.click("Show them")
    expect rae.send(Server.doubts.mine())[0].reason == :open(reason)

    archive_page(bo, id)
    expect becomes_true(5s, () => tab.count(buttons) == 0)
  })
}

test "only an admin hides or shows words, only once, and not on an archived page" {
  play(() => {
    (ada, bo, rae) = (signed_in("admin"), checker("bo"), reader("rae"))
    id = add_page(bo, "Side door")
    for _ in 0..2 { rae.send(Server.doubts.flag(id, reason)) }
    ada.send(Server.hiding.hide(id, 2))
    proper = [Server.hiding.show(id, 2), Server.hiding.hide(id, 3)]
    for call in proper {
      expect bo.send(call) fails e and e.kind is :forbidden
      expect rae.send(call) fails e and e.kind is :forbidden
      expect anonymous().send(call) fails e and e.kind is :signed_out
    }

    expect ada.send(Server.hiding.hide(id, 2)) fails e
      and e.message == "Those words are already hidden."
    expect ada.send(Server.hiding.show(id, 3)) fails e and e.message == "Those words aren't hidden."
    archive_page(bo, id)
    for call in proper {
      expect ada.send(call) fails e and e.message == "That page has been archived."
    }

    expect ada.send(Server.history.of_page(id)).map(event => event.action)
      == [:added, :doubted, :doubted, :words_hidden, :archived]
  })
}

test "an entry with no reason or note can't be hidden" {
  play(() => {
    ada = signed_in("admin")
    id = add_page(ada, "Side door")
    wait_days(14)
    ada.send(confirming(ada, id))
    _ = ada.send(correcting(ada, id, "Ask Sam.", note: "\u{ad}"))
    _ = ada.send(Server.pages.move(id, Edit.of("Office", "Doors")))
    for revision in 1..=4 {
      expect ada.send(Server.hiding.hide(id, revision)) fails e
        and e.message == "That entry has no reason or note."
    }

    for revision in [Int.min_value(), 0, 5] {
      expect ada.send(Server.hiding.hide(id, revision)) fails e and e.kind is :not_found
    }

    expect ada.send(Server.history.of_page(id)).size == 4
  })
}

test "of two requests to hide a reason that race a correction, one counts, and nothing is lost" {
  play(() => {
    (ada, bo) = (signed_in("admin"), checker("bo"))
    id = add_page(bo, "Side door")
    bo.send(Server.doubts.flag(id, reason))
    racing = [
      ada.new_call(Server.hiding.hide(id, 2)),
      bo.new_call(correcting(bo, id, "Ask Sam.")),
      ada.new_call(Server.hiding.hide(id, 2)),
    ]
    replies = simulate(only: [], () => tasks.map_index(racing.size, i => racing[i].send()))
    expect replies.map(reply => reply.status()).sorted() == [200, 200, 400]

    events = bo.send(Server.history.of_page(id))
    expect events.size == 4 and events[1].note == :hidden(reason)
    expect open_page(bo, id).wording.body == "Ask Sam."
  })
}
