import tasks
import test_tabs { css }
import server/saved_state
import server/scenarios { kill, start, wait }
import ../share/wording { Wording }
import ./main { play }
import ./people
import ./records { Page }
import ./scenes {
  add_page, archive_page, checker, id_of, listed_topics, move_page, reader, restore_page, rows,
  share_out, wait_days,
}
import ./schedule { Schedule }

with scenarios

test "each topic is listed with its keepers and its pages, after a restart too" {
  play(() => {
    team = share_out()
    team.ada.send(Server.topics.name_keeper(" FINANCE", team.bo_id))
    _ = add_page(team.ann, "VPN", topic: "it")
    archive_page(team.ann, team.parking)
    wait_days(13)
    kill()
    start([])
    expect listed_topics(team.ann) == [
      "Finance (ann, bo): 1 in use, 0 due",
      "IT (bo): 2 in use, 1 due",
      "Office (): 0 in use, 0 due",
    ]
  })
}

test "naming or removing a keeper a second time changes nothing" {
  play(() => {
    team = share_out()
    for _ in 0..2 {
      team.ada.send(Server.topics.name_keeper("Finance", team.bo_id))
    }

    expect listed_topics(team.ann)[0] == "Finance (ann, bo): 1 in use, 0 due"
    for _ in 0..2 {
      team.ada.send(Server.topics.remove_keeper("finance", team.bo_id))
    }

    expect listed_topics(team.ann)[..2]
      == ["Finance (ann): 1 in use, 0 due", "IT (bo): 1 in use, 0 due"]
  })
}

test "someone who's disabled or made a reader loses her topics, and doesn't get them back" {
  play(() => {
    team = share_out()
    (ada, bo_id) = (team.ada, team.bo_id)
    ada.send(Server.topics.name_keeper("Finance", bo_id))

    // None of these stops him being a checker.
    ada.send(Server.people.set_role(bo_id, :admin))
    ada.send(Server.people.set_role(bo_id, :checker))
    ada.send(Server.people.set_disabled(bo_id, false))
    expect listed_topics(ada)[..2]
      == ["Finance (ann, bo): 1 in use, 0 due", "IT (bo): 1 in use, 0 due"]

    leaving_and_returning = if each(true, false) {
      [Server.people.set_disabled(bo_id, true), Server.people.set_disabled(bo_id, false)]
    } else {
      [Server.people.set_role(bo_id, :reader), Server.people.set_role(bo_id, :checker)]
    }

    for call in leaving_and_returning {
      ada.send(call)
      expect listed_topics(ada)[..2] == ["Finance (ann): 1 in use, 0 due", "IT (): 1 in use, 0 due"]
    }
  })
}

test "someone who's named as she's disabled isn't left as a keeper" {
  play(() => {
    team = share_out()
    racing = [
      Server.topics.name_keeper("Office", team.bo_id),
      Server.people.set_disabled(team.bo_id, true),
      Server.topics.name_keeper("Office", team.ann_id),
    ]
    simulate(only: [], () => {
      _ = tasks.map_index(racing.size, i => team.ada.post_call(racing[i]))
    })

    expect listed_topics(team.ada)[2] == "Office (ann): 1 in use, 0 due"
  })
}

test "a topic keeps its keepers while any page has it, even an archived one" {
  play(() => {
    team = share_out()
    bo = team.bo
    archive_page(bo, team.expenses)
    expect listed_topics(bo)[0] == "Finance (ann): 0 in use, 0 due"
    move_page(bo, team.wifi, "finance")
    expect listed_topics(bo) == ["Finance (ann): 1 in use, 0 due", "Office (): 1 in use, 0 due"]
    move_page(bo, team.wifi, "Office")
    expect listed_topics(bo)[0] == "Finance (ann): 0 in use, 0 due"

    restore_page(bo, team.expenses)
    move_page(bo, team.expenses, "Office")
    _ = add_page(bo, "Invoices", topic: "Finance")
    expect listed_topics(bo) == ["Finance (): 1 in use, 0 due", "Office (): 3 in use, 0 due"]
  })
}

test "a topic keeps its keepers through a change of capitals" {
  play(() => {
    team = share_out()
    move_page(team.bo, team.expenses, "FINANCE")
    expect listed_topics(team.bo)[0] == "FINANCE (ann): 1 in use, 0 due"
  })
}

test "only an admin names keepers, who have to be checkers, for a topic that a page has" {
  play(() => {
    team = share_out()
    ada = team.ada
    ada.send(Server.people.invite("Cy", "cy@example.com", :checker))
    ada.send(Server.people.set_disabled(team.bo_id, true))
    before = listed_topics(ada)

    for call in [
      Server.topics.name_keeper("Office", team.ann_id),
      Server.topics.remove_keeper("Finance", team.ann_id),
    ] {
      expect team.ann.send(call) fails e and e.kind is :forbidden
    }

    for id in [id_of(ada, "rae"), id_of(ada, "cy"), copy team.bo_id, Text("nobody")] {
      expect ada.send(Server.topics.name_keeper("Office", id)) fails e
        and e.message == "A keeper has to be a checker who has joined and isn't disabled."
    }

    expect ada.send(Server.topics.name_keeper("Legal", team.ann_id)) fails e
      and e.message == "No page has that topic."
    expect listed_topics(ada) == before
    expect ada.send(Server.topics.candidates()).map(it => it.name) == ["Ada", "ann"]
    expect team.rae.send(Server.topics.list()) fails e and e.kind is :forbidden
  })
}

test "an admin names and removes keepers on the screen that checkers read" with test_tabs {
  play(() => {
    team = share_out()
    wait_days(13)
    (tab, anns_tab) = (team.ada.open_tab("/topics"), team.ann.open_tab("/due"))
    anns_tab.click("Topics")
    expect rows(anns_tab)
      == ["Finance | ann | 1 | 0", "IT | bo | 1 | 1", "Office | No keeper | 1 | 1"]
    expect anns_tab.count(css("tbody input, tbody button")) == 0

    for name in ["bo", "Ada"] {
      tab.type("Keepers of Finance", name)
      tab.click(css("[role=option]", text: name))
      wait(1s)
    }

    tab.click("Remove: ann")
    wait(3s)
    expect rows(anns_tab)[0] == "Finance | bo, Ada | 1 | 0"
    expect tab.count(css(".chip")) == 3
  })
}

test "an office with no pages has no topics, and a reader can't open them" with test_tabs {
  play(() => {
    expect checker("cy").open_tab("/topics").is_visible("There are no topics until a page has one.")
    expect reader("rae").open_tab("/topics").is_visible("Only checkers can do that.")
  })
}

test "a look-alike that an earlier release saved keeps its page and keeper until it's joined" {
  look_alike: Topic = each("Pay  roll", "Pay roll\u{200b}", "Pay\u{a0}roll")
  var db = state.empty_state(), tx = saved_state.fake_tx("ada", Moment.epoch())
  schedule = Schedule { earned: 14, since: db.today(tx.now) }
  for (id, topic) in [("ann", Topic("Pay roll")), ("bo", copy look_alike)] {
    db.record(
      tx,
      id,
      Page { wording: Wording { title: "Pay", body: "Ask Jo." }, topic, schedule },
      :added,
    )
    db.keepers.put(topic_key(topic), [id])
  }

  expect db.keepers_of("Pay roll") == ["ann"] and db.keepers_of(look_alike) == ["bo"]

  renaming.rename(edit db, tx, look_alike, look_alike, true)
  expect db.pages.get("bo")?.topic == "Pay roll" and db.keepers_of("Pay roll") == ["ann", "bo"]
}
