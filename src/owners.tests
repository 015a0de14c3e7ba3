import test_tabs { css }
import server/scenarios { wait }
import ./doubts
import ./main { play }
import ./people
import ./queue
import ./scenes {
  confirming, correct_page, move_page, own_due_titles, owners_of, rows, share_out, signed_in,
  standing, wait_days,
}
import ./topics

with scenarios

test "a page is its keepers', or everyone's if it has none, and anyone may confirm it"
    with test_tabs {
  play(() => {
    team = share_out()
    wait_days(14)  // March 17
    expect own_due_titles(team.bo) == ["Wi-Fi", "Parking"]
      and own_due_titles(team.ada) == ["Parking"]

    tab = team.ann.open_tab("/due")
    expect rows(tab) == [
      "Expenses | Finance | today | 14 days | Due today",
      "Parking | Office | yesterday | 14 days | Overdue",
    ]
    expect tab.texts(css("nav .badge")) == ["2"] and tab.texts(css(".next h2")) == ["Expenses"]

    tab.click("All")
    expect rows(tab) == [
      "Wi-Fi | IT | 2 days ago | 14 days | bo | Overdue",
      "Parking | Office | yesterday | 14 days | Anyone | Overdue",
      "Expenses | Finance | today | 14 days | ann | Due today",
    ]
    expect tab.texts(css("nav .badge")) == ["2"] and tab.is_visible("3 pages to check")

    tab.click("Wi-Fi")
    tab.click("Confirm it")
    expect standing(team.ann, team.wifi) == "every 28 days, due 2027-04-14"
    expect tab.is_visible("Next due: Expenses")
  })
}

test "a page is everyone's from seven days after it fell due" {
  play(() => {
    team = share_out()
    wait_days(18)  // March 21
    expect own_due_titles(team.ann) == ["Expenses", "Parking"]
    wait_days(1)
    expect own_due_titles(team.ann) == ["Expenses", "Wi-Fi", "Parking"]
    expect team.ann.send(Server.queue.due())[0].waiting_for == :anyone
    wait_days(1)
    expect own_due_titles(team.bo) == ["Wi-Fi", "Parking"]
    wait_days(1)
    expect own_due_titles(team.bo) == ["Wi-Fi", "Parking", "Expenses"]
    expect own_due_titles(team.ann) == ["Expenses", "Wi-Fi", "Parking"]
  })
}

test "a keeper's own correction goes to the other keepers, or else to everyone else"
    with test_tabs {
  play(() => {
    team = share_out()
    wait_days(1)
    correct_page(team.ann, team.expenses)
    wait_days(7)  // March 11
    expect owners_of(team, "Expenses") == ["Ada", "bo"]

    tab = team.ann.open_tab("/due")
    expect tab.is_visible("Nothing is waiting for you") and tab.count(css("nav .badge, .next")) == 0
    tab.click("See the 1 other page that's due")
    expect tab.is_visible("Your correction, for a colleague to confirm")
    tab.close()

    team.ada.send(Server.topics.name_keeper("Finance", team.ada_id))
    expect owners_of(team, "Expenses") == ["Ada"]
    expect team.bo.send(Server.queue.due())[0].waiting_for == :keepers(["Ada"])
    team.ada.send(confirming(team.ada, team.expenses))
    expect standing(team.ada, team.expenses) == "every 14 days, due 2027-03-25"
    wait_days(14)
    expect owners_of(team, "Expenses") == ["Ada", "ann"]
  })
}

test "a keeper's own doubt goes to everyone else, until someone else doubts the page too" {
  play(() => {
    team = share_out()
    team.bo.send(Server.doubts.flag(team.wifi, "Is Jo still here?"))
    expect owners_of(team, "Wi-Fi") == ["Ada", "ann"]
    team.rae.send(Server.doubts.flag(team.wifi, "Jo has left."))
    expect owners_of(team, "Wi-Fi") == ["bo"]
  })
}

test "a page follows its keepers at once, and goes by the topic that it's moved to" with test_tabs {
  play(() => {
    var team = share_out()
    wait_days(12)  // March 15
    tab = team.ann.open_tab("/due")
    team.ada.send(Server.people.set_disabled(team.bo_id, true))
    expect own_due_titles(team.ada) == ["Wi-Fi"] and own_due_titles(team.ann) == ["Wi-Fi"]
    wait(3s)
    expect tab.texts(css("td a")) == ["Wi-Fi"] and tab.texts(css("nav .badge")) == ["1"]

    team.ada.send(Server.people.set_disabled(team.bo_id, false))
    team.bo = signed_in("bo")
    expect owners_of(team, "Wi-Fi") == ["Ada", "ann", "bo"]
    move_page(team.bo, team.wifi, "finance")
    expect owners_of(team, "Wi-Fi") == ["ann"]
  })
}

test "a page that nobody may confirm is the admin's, and isn't her next" with test_tabs {
  play(() => {
    team = share_out()
    correct_page(team.ada, team.wifi)
    team.ada.send(Server.people.set_disabled(team.bo_id, true))
    team.ada.send(Server.people.set_role(team.ann_id, :reader))
    wait_days(7)
    tab = team.ada.open_tab("/due")
    expect tab.texts(css("td a")) == ["Wi-Fi"] and tab.is_visible("Nobody left to check this")
    expect tab.texts(css("nav .badge")) == ["1"] and not tab.is_visible("Check this page")
  })
}
