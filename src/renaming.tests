import tasks
import test_tabs { css }
import server/scenarios { kill, start, wait }
import ./archive
import ./doubts
import ./history
import ./library
import ./main { play }
import ./passes
import ./people
import ./queue
import ./scenes {
  Team, add_page, archive_page, checker, confirming, correct_page, correcting, listed_topics,
  move_page, open_page, own_due_titles, reader, restore_page, rows, share_out, signed_in, standing,
  wait_days,
}
import ./topics

with scenarios

// IT gains a second page on March 4, which is due on the 18th. Returns its id too.
fn share_out_with_vpn() -> (Team, Text) {
  team = share_out()
  wait_days(1)
  vpn = add_page(team.ada, "VPN", topic: "IT")
  (team, vpn)
}

fn rename_topic(team: Team, topic: Text, name: Str) {
  team.ada.send(Server.topics.rename(topic, name))
}

fn topic_of(team: Team, id: Str) -> Text { open_page(team.ada, id).summary.topic }

// A page's history after the entry that added it.
fn later_entries(team: Team, id: Str) -> List<Text> {
  team.ada.send(Server.history.of_page(id))[1..].map(event => {
    note = if event.note is :open(words) { words } else { "" }
    "{event.action.name} by {event.name}: {note}"
  })
}

// The topics, and each page's topic and history.
fn everything(team: Team) -> List<Text> {
  all = team.ada.send(Server.library.search("")).pages + team.ada.send(Server.archive.list())
  listed_topics(team.ada) + all.flat_map(page => [Text(page.topic)] + later_entries(team, page.id))
}

test "a topic's pages and its keeper get its new name, and keep it through a restart" {
  play(() => {
    (team, vpn) = share_out_with_vpn()
    wait_days(14)  // March 18
    rename_topic(team, "IT", " Computers ")
    if each(false, true) {
      kill()
      start([])
    }

    expect listed_topics(team.bo) == [
      "Computers (bo): 2 in use, 2 due",
      "Finance (ann): 1 in use, 1 due",
      "Office (): 1 in use, 1 due",
    ]
    expect own_due_titles(team.bo) == ["Wi-Fi", "VPN", "Parking"]
    expect team.rae.send(Server.library.search("computers")).pages.map(page => page.title)
      == ["VPN", "Wi-Fi"]
    for id in [team.wifi, vpn] {
      expect later_entries(team, id) == ["moved by Ada: From IT to Computers"]
      page = open_page(team.rae, id)
      expect page.summary.interval == 14 and page.last_check is none
    }

    // The old name is free again, and has no keeper.
    _ = add_page(team.ann, "Laptops", topic: "it")
    expect listed_topics(team.bo)[2] == "it (): 1 in use, 0 due"
  })
}

test "a change of capitals is a rename, and the very same name changes nothing" {
  play(() => {
    (team, vpn) = share_out_with_vpn()
    rename_topic(team, "IT", "It")
    for id in [team.wifi, vpn] {
      expect topic_of(team, id) == "It"
      expect later_entries(team, id) == ["moved by Ada: From IT to It"]
    }

    expect listed_topics(team.ada)[1] == "It (bo): 2 in use, 0 due"
    expect topic_of(team, add_page(team.ann, "Laptops", topic: "IT")) == "It"

    before = everything(team)
    for name in ["It", " It\u{a0}"] { rename_topic(team, "It", name) }
    expect everything(team) == before
  })
}

test "a topic that's given another's name joins it, and its keepers follow that one's" {
  play(() => {
    (team, _) = share_out_with_vpn()
    team.ada.send(Server.topics.name_keeper("Finance", team.bo_id))
    team.ada.send(Server.topics.name_keeper("IT", team.ada_id))
    rename_topic(team, "IT", "finance")
    expect listed_topics(team.ada)
      == ["Finance (ann, bo, Ada): 3 in use, 0 due", "Office (): 1 in use, 0 due"]
    expect later_entries(team, team.wifi) == ["moved by Ada: From IT to Finance"]
    expect later_entries(team, team.expenses).is_empty()

    // Either of the two may have no keeper.
    (topic, name) = each(("Finance", "Office"), ("Office", "Finance"))
    rename_topic(team, topic, name)
    expect listed_topics(team.ada) == ["{name} (ann, bo, Ada): 4 in use, 0 due"]
  })
}

test "a rename isn't a check, so doubts, passes and a corrector's bar all stand" {
  play(() => {
    (team, vpn) = share_out_with_vpn()
    correct_page(team.ann, vpn)
    wait_days(6)  // March 10
    team.rae.send(Server.doubts.flag(team.wifi, "Jo has left."))
    team.bo.send(Server.passes.pass(team.wifi))
    wait_days(1)
    rename_topic(team, "IT", "Computers")

    expect standing(team.ada, team.wifi) == "every 14 days, due 2027-03-10"
    expect open_page(team.ada, team.wifi).doubts.map(doubt => doubt.name) == ["rae"]
    expect team.ada.send(Server.queue.due()).map(it => it.passed_by.join(", ")) == ["bo", ""]
    expect own_due_titles(team.ann) == ["Wi-Fi"] and own_due_titles(team.ada) == ["Wi-Fi"]
    expect own_due_titles(team.bo) == ["VPN"]

    expect standing(team.ada, vpn) == "every 7 days, due 2027-03-11"
    expect open_page(team.ada, vpn).last_check.map(check => "{check.name}, {check.day}")
      == "ann, 2027-03-04"
    expect team.ann.send(confirming(team.ann, vpn)) fails e and e.kind is :forbidden
  })
}

test "after a rename a checker looks again before she confirms, but a correction is saved" {
  play(() => {
    (team, vpn) = share_out_with_vpn()
    wait_days(12)  // March 16
    confirmation = confirming(team.ann, team.wifi)
    correction = correcting(team.bo, vpn, "Ask Sam.")
    rename_topic(team, "IT", "Computers")

    expect team.ann.send(confirmation) fails e and e.code == "changed_elsewhere"
    team.ann.send(confirming(team.ann, team.wifi))
    expect standing(team.ann, team.wifi) == "every 28 days, due 2027-04-13"

    _ = team.bo.send(correction)
    expect standing(team.bo, vpn) == "every 7 days, due 2027-03-23"
    expect topic_of(team, vpn) == "Computers"
  })
}

test "only an admin renames a topic, which a page has to have, and to a proper name" {
  play(() => {
    (team, _) = share_out_with_vpn()
    before = everything(team)
    for person in [team.bo, team.rae] {
      expect person.send(Server.topics.rename("IT", "Computers")) fails e and e.kind is :forbidden
    }

    for name in ["", "   ", "\u{200b}", "a".repeat(41)] {
      expect rename_topic(team, "IT", name) fails e
        and e.message == "Enter a topic of up to 40 characters."
    }

    for name in ["Trips", "Travel", "Finance"] {
      expect rename_topic(team, "Travel", name) fails e and e.message == "No page has that topic."
    }

    expect everything(team) == before

    longest = each("a", "é").repeat(40)
    rename_topic(team, "IT", each(copy longest, " {longest} "))
    expect topic_of(team, team.wifi) == longest
    renamed = everything(team)
    expect rename_topic(team, "IT", "Computers") fails e and e.message == "No page has that topic."
    expect everything(team) == renamed
  })
}

test "an archived page keeps the old name, and that keeps its keepers" {
  play(() => {
    (team, _) = share_out_with_vpn()
    archive_page(team.ann, team.wifi)
    rename_topic(team, "IT", "Computers")
    expect later_entries(team, team.wifi) == ["archived by ann: "]
    expect listed_topics(team.ada)[..3] == [
      "Computers (bo): 1 in use, 0 due",
      "Finance (ann): 1 in use, 0 due",
      "IT (bo): 0 in use, 0 due",
    ]

    before = everything(team)
    rename_topic(team, "IT", "IT")
    for name in ["Computers", "Finance", "Networks", "It"] {
      expect rename_topic(team, "IT", name) fails e
        and e.message == "All of this topic's pages are archived. Restore one to rename it."
    }

    expect everything(team) == before

    restore_page(team.ann, team.wifi)
    rename_topic(team, "IT", "Computers")
    expect listed_topics(team.ada)[0] == "Computers (bo): 2 in use, 0 due"
    expect listed_topics(team.ada).size == 3
  })
}

test "a topic can join one whose pages are all archived" {
  play(() => {
    (team, _) = share_out_with_vpn()
    archive_page(team.ann, team.expenses)
    rename_topic(team, "IT", "FINANCE")
    expect listed_topics(team.ada)
      == ["Finance (ann, bo): 2 in use, 0 due", "Office (): 1 in use, 0 due"]
  })
}

test "an archived page's old capitals don't undo a rename" {
  play(() => {
    (team, vpn) = share_out_with_vpn()
    archive_page(team.ann, team.wifi)
    rename_topic(team, "IT", "It")
    expect topic_of(team, team.wifi) == "IT" and topic_of(team, vpn) == "It"
    expect listed_topics(team.ada)[1] == "It (bo): 1 in use, 0 due"

    before = everything(team)
    rename_topic(team, "It", "It")
    move_page(team.ann, vpn, each("It", "it"))
    expect everything(team) == before

    expect topic_of(team, add_page(team.ann, "Laptops", topic: "IT")) == "It"
    move_page(team.ann, team.parking, "IT")
    rename_topic(team, "Finance", "IT")
    expect topic_of(team, team.parking) == "It" and topic_of(team, team.expenses) == "It"
    expect listed_topics(team.ada) == ["It (bo, ann): 4 in use, 0 due"]
  })
}

test "a page that's restored with the old capitals is still in the one topic" with test_tabs {
  play(() => {
    (team, vpn) = share_out_with_vpn()
    archive_page(team.ann, team.wifi)
    rename_topic(team, "IT", "It")
    restore_page(team.ann, team.wifi)
    expect listed_topics(team.ada)[1] == "IT (bo): 2 in use, 0 due"

    tab = team.rae.open_tab("/pages/{vpn}")
    tab.click("It")
    expect tab.texts(css(".topics button")) == ["All topics", "Finance", "IT", "Office"]
    expect tab.texts(css(".topics [aria-pressed=true]")) == ["IT"]
    expect tab.texts(css(".row-link")) == ["VPN", "Wi-Fi"]

    if each(true, false) {
      rename_topic(team, "IT", "It")
    } else {
      move_page(team.ann, team.wifi, "it")
    }

    expect listed_topics(team.ada)[1] == "It (bo): 2 in use, 0 due"
    expect topic_of(team, team.wifi) == "It" and later_entries(team, vpn).size == 1
  })
}

test "a topic is spelled by its oldest page in use, or else its oldest archived one" {
  play(() => {
    (ada, ann, rae) = (signed_in("admin"), checker("ann"), reader("rae"))
    payslips = add_page(ann, "Payslips", topic: "Payroll")
    pensions = add_page(ann, "Pensions", topic: "Payroll")
    archive_page(ann, payslips)
    ada.send(Server.topics.rename("Payroll", "PAYROLL"))
    archive_page(ann, pensions)
    expect listed_topics(ann) == ["Payroll (): 0 in use, 0 due"]
    expect open_page(ann, add_page(ann, "Overtime", topic: "payroll")).summary.topic == "Payroll"

    restore_page(ann, pensions)
    expect listed_topics(ann) == ["PAYROLL (): 2 in use, 0 due"]
    expect rae.send(Server.library.topics()) == ["PAYROLL"]
    expect open_page(ann, add_page(ann, "Bonuses", topic: "payroll")).summary.topic == "PAYROLL"
  })
}

// ## At the same time

test "of two admins who rename a topic at once, one does" {
  play(() => {
    (team, vpn) = share_out_with_vpn()
    team.ada.send(Server.people.set_role(team.ann_id, :admin))
    (admins, names) = ([team.ada, team.ann], ["Computers", "Networks"])
    simulate(only: [], () => {
      statuses =
        tasks.map_index(2, i => admins[i].post_call(Server.topics.rename("IT", names[i])).status())
      expect statuses.sorted() == [200, 400]
      winner = names[if statuses[0] == 200 { 0 } else { 1 }]
      expect listed_topics(team.ada).has("{winner} (bo): 2 in use, 0 due")
    })

    for id in [team.wifi, vpn] { expect later_entries(team, id).size == 1 }
  })
}

test "a keeper who's disabled as her topic is renamed doesn't come with it" {
  play(() => {
    (team, _) = share_out_with_vpn()
    team.ada.send(Server.topics.name_keeper("IT", team.ada_id))
    racing = [
      Server.topics.rename("IT", "Finance"),
      Server.people.set_disabled(team.bo_id, true),
      Server.topics.rename("Office", "Finance"),
    ]
    simulate(only: [], () => {
      _ = tasks.map_index(racing.size, i => team.ada.send(racing[i]))
    })

    expect listed_topics(team.ada) == ["Finance (ann, Ada): 4 in use, 0 due"]
  })
}

test "a rename whose reply is lost counts once" with test_tabs {
  play(() => {
    (team, _) = share_out_with_vpn()
    tab = team.ada.open_tab("/topics")
    tab.click("Rename IT")
    tab.type("New name", "Computers")
    tab.set_network(:lost_reply(1))
    tab.click("Save")
    wait(20s)
    expect not tab.is_visible("New name")
    expect later_entries(team, team.wifi) == ["moved by Ada: From IT to Computers"]
  })
}

// ## The screens

test "an admin renames a topic from its row, and open screens follow" with test_tabs {
  play(() => {
    (team, _) = share_out_with_vpn()
    (tab, bos_tab) = (team.ada.open_tab("/topics"), team.bo.open_tab("/topics"))
    raes_tab = team.rae.open_tab("/pages/{team.wifi}")
    expect tab.count(css("tbody button", text: "Rename")) == 3
    expect not bos_tab.screen().contains("Rename")

    // What was typed for one topic isn't offered for another.
    tab.click("Rename Office")
    tab.type("New name", "Building")
    wait(2s)
    if each(true, false) { tab.click("Cancel") } else { tab.reload() }
    tab.click("Rename IT")
    wait(1s)
    expect tab.value("New name") == "IT"
    for name in ["   ", "\u{200b}", "a".repeat(41)] {
      tab.type("New name", name)
      tab.click("Save")
      expect tab.is_visible("Enter a topic of up to 40 characters.")
    }

    tab.type("New name", " Computers ")
    tab.click("Save")
    expect not tab.is_visible("New name")
    expect tab.texts(css("tbody strong")) == ["Computers", "Finance", "Office"]

    wait(3s)
    expect rows(bos_tab)
      == ["Computers | bo | 2 | 0", "Finance | ann | 1 | 0", "Office | No keeper | 1 | 0"]
    expect raes_tab.texts(css(".eyebrow")) == ["Computers"]
    expect raes_tab.is_visible("Moved by Ada") and raes_tab.is_visible("From IT to Computers")
  })
}

const join_warning = "IT will join Finance, and the two will be one topic."

test "the form says that a topic will join another before it's saved" with test_tabs {
  play(() => {
    (team, _) = share_out_with_vpn()
    team.ada.send(Server.topics.name_keeper("Finance", team.bo_id))
    team.ada.send(Server.topics.name_keeper("IT", team.ada_id))
    tab = team.ada.open_tab("/topics")
    tab.click("Rename IT")
    for name in ["IT", "it", "Financ"] {
      tab.type("New name", name)
      expect not tab.screen().contains("will join")
    }

    tab.type("New name", each("finance", " FINANCE "))
    expect tab.is_visible(join_warning)
    expect topic_of(team, team.wifi) == "IT"
    tab.click("Save")
    expect tab.texts(css(".chip")) == ["ann ×", "bo ×", "Ada ×"]
    expect rows(team.bo.open_tab("/topics"))
      == ["Finance | ann, bo, Ada | 3 | 0", "Office | No keeper | 1 | 0"]
  })
}

test "a name that only looks new joins the topic that it looks like" with test_tabs {
  play(() => {
    (team, _) = share_out_with_vpn()
    team.ada.send(Server.topics.name_keeper("Office", team.bo_id))
    tab = team.ada.open_tab("/topics")
    tab.click("Rename Office")
    tab.type("New name", "Finance\u{200b}")
    expect tab.is_visible("Office will join Finance, and the two will be one topic.")
    tab.click("Save")
    expect listed_topics(team.ada)
      == ["Finance (ann, bo): 2 in use, 0 due", "IT (bo): 2 in use, 0 due"]
    expect later_entries(team, team.parking) == ["moved by Ada: From Office to Finance"]
  })
}

test "a topic isn't joined to one that's too new for the form to have said so" with test_tabs {
  play(() => {
    (team, _) = share_out_with_vpn()
    rename_topic(team, "Finance", "Money")
    tab = team.ada.open_tab("/topics")
    tab.click("Rename IT")
    tab.type("New name", "Finance")
    rename_topic(team, "Money", "Finance")
    expect not tab.is_visible(join_warning)
    before = everything(team)
    tab.click("Save")
    expect tab.is_visible("Another topic has just been given that name. Save again to join it.")
    expect everything(team) == before

    wait(3s)
    expect tab.is_visible(join_warning)
    tab.click("Save")
    expect topic_of(team, team.wifi) == "Finance"
  })
}

test "a form for a topic that has since been renamed is refused" with test_tabs {
  play(() => {
    (team, _) = share_out_with_vpn()
    tab = team.ada.open_tab("/topics")
    tab.click("Rename IT")
    tab.type("New name", "Computers")
    rename_topic(team, "IT", "a".repeat(40))
    before = everything(team)
    wait(each(0s, 3s))
    tab.click("Save")
    expect tab.is_visible("No page has that topic.")
    expect everything(team) == before
  })
}

test "a rename stops an open page's first confirmation, and leaves a correction's form alone"
    with test_tabs {
  play(() => {
    (team, vpn) = share_out_with_vpn()
    wait_days(12)  // March 16
    anns_tab = team.ann.open_tab("/pages/{team.wifi}")
    bos_tab = team.bo.open_tab("/pages/{vpn}/correct")
    bos_tab.type("Text of the page", "Ask Sam.")
    rename_topic(team, "IT", "Computers")
    wait(each(0s, 3s))

    anns_tab.click("Confirm it")
    expect standing(team.ann, team.wifi) == "every 14 days, due 2027-03-15"
    wait(3s)
    anns_tab.click("Confirm it")
    expect standing(team.ann, team.wifi) == "every 28 days, due 2027-04-13"

    bos_tab.click("Save correction")
    expect bos_tab.texts(css(".eyebrow")) == ["Computers"] and bos_tab.is_visible("Ask Sam.")
    expect standing(team.bo, vpn) == "every 7 days, due 2027-03-23"
  })
}
