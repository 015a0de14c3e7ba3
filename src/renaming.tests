import calls { Edit }
import tasks
import test_tabs { css }
import server/scenarios { TestClient, kill, start, wait }
import ./doubts
import ./history
import ./library
import ./main { play }
import ./passes
import ./people
import ./queue
import ./scenes {
  add_page, archive_page, checker, confirming, correct_page, correcting, id_of, invited,
  listed_topics, move_page, open_page, own_due_titles, reader, restore_page, rows, signed_in,
  standing, wait_days,
}
import ./topics

with scenarios

// Ada is the admin, Ann and Bo are checkers, and Rae is a reader. The last four are pages' ids.
data Office {
  ada: TestClient,
  ann: TestClient,
  bo: TestClient,
  rae: TestClient,
  ada_id: Text,
  ann_id: Text,
  bo_id: Text,
  wifi: Text,
  vpn: Text,
  expenses: Text,
  parking: Text,
}

// This ends on March 4. Ann keeps Finance, Bo keeps IT, and Office has no keeper.
fn set_up() -> Office {
  (ada, rae) = (signed_in("admin"), reader("rae"))
  ((ann, ann_id), (bo, bo_id)) = (invited("ann", :checker), invited("bo", :checker))
  ada_id = id_of(ada, "admin")

  wifi = add_page(ada, "Wi-Fi", topic: "IT")  // Due on the 15th.
  wait_days(1)
  vpn = add_page(ada, "VPN", topic: "IT")
  wait_days(1)
  expenses = add_page(ada, "Expenses", topic: "Finance")
  wait_days(1)
  parking = add_page(ada, "Parking", topic: "Office")  // Due on the 18th.

  ada.send(Server.topics.name_keeper("Finance", ann_id))
  ada.send(Server.topics.name_keeper("IT", bo_id))
  Office { ada, ann, bo, rae, ada_id, ann_id, bo_id, wifi, vpn, expenses, parking }
}

fn Office.rename(self, topic: Text, name: Str) { @ada.send(Server.topics.rename(topic, name)) }
fn Office.topic_of(self, id: Str) -> Text { open_page(@ada, id).summary.topic }

// A page's history after the entry that added it.
fn Office.later_entries(self, id: Str) -> List<Text> {
  @ada.send(Server.history.of_page(id))[1..].map(event => {
    note = if event.note is :open(words) { words } else { "" }
    "{event.action.name} by {event.name}: {note}"
  })
}

// The topics, and each page's topic and history.
fn Office.everything(self) -> List<Text> {
  listed_topics(@ada)
    + [@wifi, @vpn, @expenses, @parking].flat_map(id => [@topic_of(id)] + @later_entries(id))
}

test "a topic's pages and its keeper get its new name, and keep it through a restart" {
  play(() => {
    office = set_up()
    wait_days(13)  // March 17
    office.rename("IT", " Computers ")
    if each(false, true) {
      kill()
      start([])
    }

    expect listed_topics(office.bo) == [
      "Computers (bo): 2 in use, 2 due",
      "Finance (ann): 1 in use, 1 due",
      "Office (): 1 in use, 0 due",
    ]
    expect own_due_titles(office.bo) == ["Wi-Fi", "VPN"]
    expect office.rae.send(Server.library.search("computers")).pages.map(page => page.title)
      == ["VPN", "Wi-Fi"]
    for id in [office.wifi, office.vpn] {
      expect office.later_entries(id) == ["moved by Ada: From IT to Computers"]
      page = open_page(office.rae, id)
      expect page.summary.interval == 14 and page.last_check is none
    }

    // The old name is free again, and has no keeper.
    _ = add_page(office.ann, "Laptops", topic: "it")
    expect listed_topics(office.bo)[2] == "it (): 1 in use, 0 due"
  })
}

test "a change of capitals is a rename, and the very same name changes nothing" {
  play(() => {
    office = set_up()
    office.rename("IT", "It")
    for id in [office.wifi, office.vpn] {
      expect office.topic_of(id) == "It"
      expect office.later_entries(id) == ["moved by Ada: From IT to It"]
    }

    expect listed_topics(office.ada)[1] == "It (bo): 2 in use, 0 due"
    expect office.topic_of(add_page(office.ann, "Laptops", topic: "IT")) == "It"

    before = office.everything()
    for name in ["It", " It\u{a0}"] { office.rename("It", name) }
    expect office.everything() == before
  })
}

test "a topic that's given another's name joins it, and its keepers follow that one's" {
  play(() => {
    office = set_up()
    office.ada.send(Server.topics.name_keeper("Finance", office.bo_id))
    office.ada.send(Server.topics.name_keeper("IT", office.ada_id))
    office.rename("IT", "finance")
    expect listed_topics(office.ada)
      == ["Finance (ann, bo, Ada): 3 in use, 0 due", "Office (): 1 in use, 0 due"]
    expect office.later_entries(office.wifi) == ["moved by Ada: From IT to Finance"]
    expect office.later_entries(office.expenses).is_empty()

    // Either of the two may have no keeper.
    (topic, name) = each(("Finance", "Office"), ("Office", "Finance"))
    office.rename(topic, name)
    expect listed_topics(office.ada) == ["{name} (ann, bo, Ada): 4 in use, 0 due"]
  })
}

test "a rename isn't a check, so doubts, passes and a corrector's bar all stand" {
  play(() => {
    office = set_up()
    correct_page(office.ann, office.vpn)
    wait_days(6)  // March 10
    office.rae.send(Server.doubts.flag(office.wifi, "Jo has left."))
    office.bo.send(Server.passes.pass(office.wifi))
    wait_days(1)
    office.rename("IT", "Computers")

    expect standing(office.ada, office.wifi) == "every 14 days, due 2027-03-10"
    expect open_page(office.ada, office.wifi).doubts.map(doubt => doubt.name) == ["rae"]
    expect office.ada.send(Server.queue.due()).map(it => it.passed_by.join(", ")) == ["bo", ""]
    expect own_due_titles(office.ann) == ["Wi-Fi"] and own_due_titles(office.ada) == ["Wi-Fi"]
    expect own_due_titles(office.bo) == ["VPN"]

    expect standing(office.ada, office.vpn) == "every 7 days, due 2027-03-11"
    expect open_page(office.ada, office.vpn).last_check.map(check => "{check.name}, {check.day}")
      == "ann, 2027-03-04"
    expect office.ann.send(confirming(office.ann, office.vpn)) fails e and e.kind is :forbidden
  })
}

test "after a rename a checker looks again before she confirms, but a correction is saved" {
  play(() => {
    office = set_up()
    wait_days(12)  // March 16
    confirmation = confirming(office.ann, office.wifi)
    correction = correcting(office.bo, office.vpn, "Ask Sam.")
    office.rename("IT", "Computers")

    expect office.ann.send(confirmation) fails e and e.code == "changed_elsewhere"
    office.ann.send(confirming(office.ann, office.wifi))
    expect standing(office.ann, office.wifi) == "every 28 days, due 2027-04-13"

    _ = office.bo.send(correction)
    expect standing(office.bo, office.vpn) == "every 7 days, due 2027-03-23"
    expect office.topic_of(office.vpn) == "Computers"
  })
}

test "only an admin renames a topic, which a page has to have, and to a proper name" {
  play(() => {
    office = set_up()
    before = office.everything()
    for person in [office.bo, office.rae] {
      expect person.send(Server.topics.rename("IT", "Computers")) fails e and e.kind is :forbidden
    }

    for name in ["", "   ", "\u{200b}", "a".repeat(41)] {
      expect office.rename("IT", name) fails e
        and e.message == "Enter a topic of up to 40 characters."
    }

    for name in ["Trips", "Travel", "Finance"] {
      expect office.rename("Travel", name) fails e and e.message == "No page has that topic."
    }

    expect office.everything() == before

    longest = each("a", "é").repeat(40)
    office.rename("IT", each(copy longest, " {longest} "))
    expect office.topic_of(office.wifi) == longest
    renamed = office.everything()
    expect office.rename("IT", "Computers") fails e and e.message == "No page has that topic."
    expect office.everything() == renamed
  })
}

test "an archived page keeps the old name, and that keeps its keepers" {
  play(() => {
    office = set_up()
    archive_page(office.ann, office.wifi)
    office.rename("IT", "Computers")
    expect office.later_entries(office.wifi) == ["archived by ann: "]
    expect listed_topics(office.ada)[..3] == [
      "Computers (bo): 1 in use, 0 due",
      "Finance (ann): 1 in use, 0 due",
      "IT (bo): 0 in use, 0 due",
    ]

    before = office.everything()
    office.rename("IT", "IT")
    for name in ["Computers", "Finance", "Networks", "It"] {
      expect office.rename("IT", name) fails e
        and e.message == "All of this topic's pages are archived. Restore one to rename it."
    }

    expect office.everything() == before

    restore_page(office.ann, office.wifi)
    office.rename("IT", "Computers")
    expect listed_topics(office.ada)[0] == "Computers (bo): 2 in use, 0 due"
    expect listed_topics(office.ada).size == 3
  })
}

test "a topic can join one whose pages are all archived" {
  play(() => {
    office = set_up()
    archive_page(office.ann, office.expenses)
    office.rename("IT", "FINANCE")
    expect listed_topics(office.ada)
      == ["Finance (ann, bo): 2 in use, 0 due", "Office (): 1 in use, 0 due"]
  })
}

test "an archived page's old capitals don't undo a rename" {
  play(() => {
    office = set_up()
    archive_page(office.ann, office.wifi)
    office.rename("IT", "It")
    expect office.topic_of(office.wifi) == "IT" and office.topic_of(office.vpn) == "It"
    expect listed_topics(office.ada)[1] == "It (bo): 1 in use, 0 due"

    before = office.everything()
    office.rename("It", "It")
    move_page(office.ann, office.vpn, each("It", "it"))
    expect office.everything() == before

    expect office.topic_of(add_page(office.ann, "Laptops", topic: "IT")) == "It"
    move_page(office.ann, office.parking, "IT")
    office.rename("Finance", "IT")
    expect office.topic_of(office.parking) == "It" and office.topic_of(office.expenses) == "It"
    expect listed_topics(office.ada) == ["It (bo, ann): 4 in use, 0 due"]
  })
}

test "a page that's restored with the old capitals is still in the one topic" with test_tabs {
  play(() => {
    office = set_up()
    archive_page(office.ann, office.wifi)
    office.rename("IT", "It")
    restore_page(office.ann, office.wifi)
    expect listed_topics(office.ada)[1] == "IT (bo): 2 in use, 0 due"

    tab = office.rae.open_tab("/pages/{office.vpn}")
    tab.click("It")
    expect tab.texts(css(".topics button")) == ["All topics", "Finance", "IT", "Office"]
    expect tab.texts(css(".topics [aria-pressed=true]")) == ["IT"]
    expect tab.texts(css(".row-link")) == ["VPN", "Wi-Fi"]

    if each(true, false) {
      office.rename("IT", "It")
    } else {
      move_page(office.ann, office.wifi, "it")
    }

    expect listed_topics(office.ada)[1] == "It (bo): 2 in use, 0 due"
    expect office.topic_of(office.wifi) == "It" and office.later_entries(office.vpn).size == 1
  })
}

test "a topic is spelled by its oldest page in use, or else its oldest archived one" {
  play(() => {
    (ada, ann, rae) = (signed_in("admin"), checker("ann"), reader("rae"))
    payslips = add_page(ann, "Payslips", topic: "Payroll")
    pensions = add_page(ann, "Pensions", topic: "Payroll")
    archive_page(ann, payslips)
    ada.send(Server.topics.rename("Payroll", "PAYROLL"))
    archive_page(ann, pensions)
    expect listed_topics(ann) == ["Payroll (): 0 in use, 0 due"]
    expect open_page(ann, add_page(ann, "Overtime", topic: "payroll")).summary.topic == "Payroll"

    restore_page(ann, pensions)
    expect listed_topics(ann) == ["PAYROLL (): 2 in use, 0 due"]
    expect rae.send(Server.library.topics()) == ["PAYROLL"]
    expect open_page(ann, add_page(ann, "Bonuses", topic: "payroll")).summary.topic == "PAYROLL"
  })
}

// ## At the same time

test "of two admins who rename a topic at once, one does" {
  play(() => {
    office = set_up()
    office.ada.send(Server.people.set_role(office.ann_id, :admin))
    (admins, names) = ([office.ada, office.ann], ["Computers", "Networks"])
    simulate(only: [], () => {
      statuses =
        tasks.map_index(2, i => admins[i].post_call(Server.topics.rename("IT", names[i])).status())
      expect statuses.sorted() == [200, 400]
      winner = names[if statuses[0] == 200 { 0 } else { 1 }]
      expect listed_topics(office.ada).has("{winner} (bo): 2 in use, 0 due")
    })

    for id in [office.wifi, office.vpn] { expect office.later_entries(id).size == 1 }
  })
}

test "a keeper who's disabled as her topic is renamed doesn't come with it" {
  play(() => {
    office = set_up()
    office.ada.send(Server.topics.name_keeper("IT", office.ada_id))
    racing = [
      Server.topics.rename("IT", "Finance"),
      Server.people.set_disabled(office.bo_id, true),
      Server.topics.rename("Office", "Finance"),
    ]
    simulate(only: [], () => {
      _ = tasks.map_index(racing.size, i => office.ada.send(racing[i]))
    })

    expect listed_topics(office.ada) == ["Finance (ann, Ada): 4 in use, 0 due"]
  })
}

test "a rename whose reply is lost counts once" with test_tabs {
  play(() => {
    office = set_up()
    tab = office.ada.open_tab("/topics")
    tab.click("Rename IT")
    tab.type("New name", "Computers")
    tab.set_network(:lost_reply(1))
    tab.click("Save")
    wait(20s)
    expect not tab.is_visible("New name")
    expect office.later_entries(office.wifi) == ["moved by Ada: From IT to Computers"]
  })
}

// ## The screens

test "an admin renames a topic from its row, and open screens follow" with test_tabs {
  play(() => {
    office = set_up()
    (tab, bos_tab) = (office.ada.open_tab("/topics"), office.bo.open_tab("/topics"))
    raes_tab = office.rae.open_tab("/pages/{office.wifi}")
    expect tab.count(css("tbody button", text: "Rename")) == 3
    expect not bos_tab.screen().contains("Rename")

    // What was typed for one topic isn't offered for another.
    tab.click("Rename Office")
    tab.type("New name", "Building")
    wait(2s)
    if each(true, false) { tab.click("Cancel") } else { tab.reload() }
    tab.click("Rename IT")
    wait(1s)
    expect tab.value("New name") == "IT"
    for name in ["   ", "\u{200b}", "a".repeat(41)] {
      tab.type("New name", name)
      tab.click("Save")
      expect tab.is_visible("Enter a topic of up to 40 characters.")
    }

    tab.type("New name", " Computers ")
    tab.click("Save")
    expect not tab.is_visible("New name")
    expect tab.texts(css("tbody strong")) == ["Computers", "Finance", "Office"]

    wait(3s)
    expect rows(bos_tab)
      == ["Computers | bo | 2 | 0", "Finance | ann | 1 | 0", "Office | No keeper | 1 | 0"]
    expect raes_tab.texts(css(".eyebrow")) == ["Computers"]
    expect raes_tab.is_visible("Moved by Ada") and raes_tab.is_visible("From IT to Computers")
  })
}

const join_warning = "IT will join Finance, and the two will be one topic."

test "the form says that a topic will join another before it's saved" with test_tabs {
  play(() => {
    office = set_up()
    office.ada.send(Server.topics.name_keeper("Finance", office.bo_id))
    office.ada.send(Server.topics.name_keeper("IT", office.ada_id))
    tab = office.ada.open_tab("/topics")
    tab.click("Rename IT")
    for name in ["IT", "it", "Financ"] {
      tab.type("New name", name)
      expect not tab.screen().contains("will join")
    }

    tab.type("New name", each("finance", " FINANCE "))
    expect tab.is_visible(join_warning)
    expect office.topic_of(office.wifi) == "IT"
    tab.click("Save")
    expect tab.texts(css(".chip")) == ["ann ×", "bo ×", "Ada ×"]
    expect rows(office.bo.open_tab("/topics"))
      == ["Finance | ann, bo, Ada | 3 | 0", "Office | No keeper | 1 | 0"]
  })
}

test "a name that only looks new joins the topic that it looks like" with test_tabs {
  play(() => {
    office = set_up()
    office.ada.send(Server.topics.name_keeper("Office", office.bo_id))
    tab = office.ada.open_tab("/topics")
    tab.click("Rename Office")
    tab.type("New name", "Finance\u{200b}")
    expect tab.is_visible("Office will join Finance, and the two will be one topic.")
    tab.click("Save")
    expect listed_topics(office.ada)
      == ["Finance (ann, bo): 2 in use, 0 due", "IT (bo): 2 in use, 0 due"]
    expect office.later_entries(office.parking) == ["moved by Ada: From Office to Finance"]
  })
}

test "a topic isn't joined to one that's too new for the form to have said so" with test_tabs {
  play(() => {
    office = set_up()
    office.rename("Finance", "Money")
    tab = office.ada.open_tab("/topics")
    tab.click("Rename IT")
    tab.type("New name", "Finance")
    office.rename("Money", "Finance")
    expect not tab.is_visible(join_warning)
    before = office.everything()
    tab.click("Save")
    expect tab.is_visible("Another topic has just been given that name. Save again to join it.")
    expect office.everything() == before

    wait(3s)
    expect tab.is_visible(join_warning)
    tab.click("Save")
    expect office.topic_of(office.wifi) == "Finance"
  })
}

test "a form for a topic that has since been renamed is refused" with test_tabs {
  play(() => {
    office = set_up()
    tab = office.ada.open_tab("/topics")
    tab.click("Rename IT")
    tab.type("New name", "Computers")
    office.rename("IT", "a".repeat(40))
    before = office.everything()
    wait(each(0s, 3s))
    tab.click("Save")
    expect tab.is_visible("No page has that topic.")
    expect office.everything() == before
  })
}

test "a rename stops an open page's first confirmation, and leaves a correction's form alone"
    with test_tabs {
  play(() => {
    office = set_up()
    wait_days(12)  // March 16
    anns_tab = office.ann.open_tab("/pages/{office.wifi}")
    bos_tab = office.bo.open_tab("/pages/{office.vpn}/correct")
    bos_tab.type("Text of the page", "Ask Sam.")
    office.rename("IT", "Computers")
    wait(each(0s, 3s))

    anns_tab.click("Confirm it")
    expect standing(office.ann, office.wifi) == "every 14 days, due 2027-03-15"
    wait(3s)
    anns_tab.click("Confirm it")
    expect standing(office.ann, office.wifi) == "every 28 days, due 2027-04-13"

    bos_tab.click("Save correction")
    expect bos_tab.texts(css(".eyebrow")) == ["Computers"] and bos_tab.is_visible("Ask Sam.")
    expect standing(office.bo, office.vpn) == "every 7 days, due 2027-03-23"
  })
}
