import tasks
import test_tabs { css }
import server/scenarios { TestClient, kill, start, wait }
import ./doubts
import ./history
import ./main { play }
import ./people
import ./queue
import ./scenes {
  archive_page, change_limits, confirming, correct_page, move_page, own_due_titles, owners_of,
  restore_page, rows, share_out, signed_in, standing, wait_days,
}

with scenarios

fn passed_by(person: TestClient, id: Str) -> List<Text> {
  all = person.send(Server.queue.due())
  all.first_where(it => it.page.id == id)?.passed_by else panic("it isn't due")
}

test "a keeper's pass hands a page to the others, and isn't a change to it" with test_tabs {
  play(() => {
    var team = share_out()
    wait_days(12)  // March 15
    from_her_screen = confirming(team.ann, team.wifi)
    team.bo.send(Server.passes.pass(team.wifi))
    expect owners_of(team, "Wi-Fi") == ["Ada", "ann"]
    expect team.ann.send(Server.history.of_page(team.wifi)).size == 1

    tab = team.ada.open_tab("/due")
    tab.click("All")
    expect rows(tab) == ["Wi-Fi | IT | today | 14 days | Anyone Passed by bo | Due today"]
    tab.close()

    team.ann.send(from_her_screen)
    expect standing(team.ann, team.wifi) == "every 28 days, due 2027-04-12"
    wait_days(28)
    (team.ada, team.ann, team.bo) = (signed_in("admin"), signed_in("ann"), signed_in("bo"))
    expect owners_of(team, "Wi-Fi") == ["bo"]
  })
}

test "she's led to her next page, and can take her pass back" with test_tabs {
  play(() => {
    team = share_out()
    wait_days(13)
    tab = team.bo.open_tab("/due")
    tab.click("Check this page")
    tab.click("I can't judge this")
    expect tab.is_visible("Confirm it") and not tab.is_visible("I can't judge this")
    wait(1s)
    tab.click("Next due: Parking")
    tab.click("I can't judge this")
    expect tab.is_visible("Nothing is waiting for you to confirm.")
    expect tab.count(css("nav .badge")) == 0

    wait(1s)
    tab.click("Take back your pass")
    expect tab.is_visible("I can't judge this") and own_due_titles(team.bo) == ["Parking"]
    expect standing(team.bo, team.parking) == "every 14 days, due 2027-03-16"
  })
}

test "a page that everyone has passed is the admin's, until someone takes a pass back"
    with test_tabs {
  play(() => {
    team = share_out()
    team.ada.send(Server.people.invite("Cy", "cy@example.com", :checker))
    wait_days(13)  // March 16
    for person in [team.ann, team.bo, team.ada] { person.send(Server.passes.pass(team.parking)) }
    kill()
    start([])
    expect owners_of(team, "Parking") == ["Ada"]

    tab = team.ada.open_tab("/due")
    expect tab.is_visible("Nobody left to check this")
    expect tab.texts(css("nav .badge")) == ["1"] and not tab.is_visible("Check this page")
    tab.click("All")
    expect tab.is_visible("Nobody left to check this") and tab.is_visible("Passed by ann, bo, Ada")

    team.bo.send(Server.passes.take_back(team.parking))
    expect owners_of(team, "Parking") == ["bo"]
    wait(3s)
    expect not tab.is_visible("Nobody left to check this") and tab.is_visible("Passed by ann, Ada")

    team.ann.send(confirming(team.ann, team.parking))
    expect standing(team.ann, team.parking) == "every 28 days, due 2027-04-13"
  })
}

test "a pass is refused unless the page is due, she may confirm it, and it's her first" {
  play(() => {
    team = share_out()
    bo = team.bo
    correct_page(bo, team.expenses)
    wait_days(11)  // March 14
    expect bo.send(Server.passes.pass(team.wifi)) fails e and e.message == "This page isn't due."
    expect bo.send(Server.passes.pass(team.expenses)) fails e
      and e.message == "This is your own correction, so someone else has to confirm it."
    bo.send(Server.doubts.flag(team.parking, "Is it still free?"))
    expect bo.send(Server.passes.pass(team.parking)) fails e
      and e.message == "Only you have doubted this page, so a colleague has to confirm it."

    wait_days(2)
    archive_page(bo, team.parking)
    expect bo.send(Server.passes.pass(team.parking)) fails e
      and e.message == "That page has been archived."
    restore_page(bo, team.parking)
    expect bo.send(Server.passes.pass("nothing")) fails e and e.kind is :not_found

    bo.send(Server.passes.pass(team.wifi))
    expect bo.send(Server.passes.pass(team.wifi)) fails e
      and e.message == "You've already passed this page."
    expect team.ann.send(Server.passes.take_back(team.wifi)) fails e
      and e.message == "You have no pass on this page."
    for call in [Server.passes.pass(team.wifi), Server.passes.take_back(team.wifi)] {
      expect team.rae.send(call) fails e and e.kind is :forbidden
    }

    expect bo.send(Server.queue.due()).flat_map(it => it.passed_by) == ["bo"]
  })
}

test "a pass outlasts everything but a check" {
  play(() => {
    team = share_out()
    (ann, id) = (team.ann, team.wifi)
    wait_days(12)
    team.bo.send(Server.passes.pass(id))

    team.rae.send(Server.doubts.flag(id, "Jo has left."))
    move_page(ann, id, "Office")
    archive_page(ann, id)
    restore_page(ann, id)
    for is_disabled in [true, false] {
      team.ada.send(Server.people.set_disabled(team.bo_id, is_disabled))
    }

    bo = signed_in("bo")
    expect passed_by(ann, id) == ["bo"] and own_due_titles(bo).is_empty()

    if each(true, false) { bo.send(confirming(bo, id)) } else { correct_page(bo, id) }
    team.rae.send(Server.doubts.flag(id, "So has Sam."))
    expect passed_by(ann, id).is_empty()
    expect bo.send(Server.passes.take_back(id)) fails e and e.kind is :invalid
  })
}

test "a pass can be taken back when new limits have left its page no longer due" with test_tabs {
  play(() => {
    team = share_out()
    wait_days(12)
    for person in [team.ann, team.bo] { person.send(Server.passes.pass(team.wifi)) }
    change_limits(30, 30, 180)
    tab = team.bo.open_tab("/pages/{team.wifi}")
    tab.click("Take back your pass")
    expect not tab.is_visible("I can't judge this")
    change_limits(3, 14, 180)
    expect passed_by(team.bo, team.wifi) == ["ann"]
  })
}

test "passes that arrive together all count, each once" {
  play(() => {
    team = share_out()
    wait_days(12)
    racers = [team.ann, team.bo, team.bo]
    simulate(only: [], () => {
      replies =
        tasks.map_index(racers.size, i => racers[i].post_call(Server.passes.pass(team.wifi)))
      expect replies.count(reply => reply.status() == 200) == 2
    })

    expect passed_by(team.ada, team.wifi).sorted() == ["ann", "bo"]
  })
}

test "a pass that races a confirmation isn't left over for the next review" {
  play(() => {
    team = share_out()
    wait_days(12)
    racers = [(team.ann, confirming(team.ann, team.wifi)), (team.bo, Server.passes.pass(team.wifi))]
    simulate(only: [], () => {
      replies = tasks.map_index(racers.size, i => racers[i].0.post_call(racers[i].1))
      expect replies[0].status() == 200
    })

    team.rae.send(Server.doubts.flag(team.wifi, "Jo has left."))
    expect passed_by(team.ada, team.wifi).is_empty()
  })
}
