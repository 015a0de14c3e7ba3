import test_tabs { css }
import server/scenarios { TestClient, wait }
import ./doubts
import ./main { play }
import ./scenes { add_page, checker, correct_page, reader, rows, wait_days }

with scenarios

// This ends on March 17, with four of its five pages due.
fn fall_behind(ann: TestClient) {
  _ = add_page(ann, "Parking")                            // Due on the 15th.
  correct_page(ann, add_page(ann, "Wi-Fi", topic: "IT"))  // Due on the 8th.
  wait_days(2)
  _ = add_page(ann, "Post")  // Due on the 17th.
  wait_days(14)
  _ = add_page(ann, "Keys")
  reader("rae").send(Server.doubts.flag(add_page(ann, "Taxis"), "That firm has closed."))
}

test "the most overdue page comes first, and a doubt breaks a tie" with test_tabs {
  play(() => {
    (ann, bo) = (checker("ann"), checker("bo"))
    fall_behind(ann)
    tab = bo.open_tab("/due")
    expect rows(tab) == [
      "Wi-Fi | IT | 9 days ago | 7 days | Overdue",
      "Parking | Office | 2 days ago | 14 days | Overdue",
      "Taxis | Office | today | 14 days | In doubt",
      "Post | Office | today | 14 days | Due today",
    ]
    expect tab.is_visible("4 pages to check, 1 in doubt")
    expect tab.texts(css("nav .badge")) == ["4"]
    expect tab.texts(css(".next h2")) == ["Wi-Fi"] and tab.is_visible("IT · Fell due 9 days ago")
  })
}

test "of two pages that fell due together, the one with the shorter interval comes first" {
  play(() => {
    ann = checker("ann")
    _ = add_page(ann, "Every 14 days")
    wait_days(7)
    correct_page(ann, add_page(ann, "Every 7 days"))
    wait_days(7)
    expect ann.send(Server.queue.due()).map(it => it.page.title)
      == ["Every 7 days", "Every 14 days"]
  })
}

test "a checker works through the queue, past her own correction" with test_tabs {
  play(() => {
    ann = checker("ann")
    fall_behind(ann)
    tab = ann.open_tab("/due")
    tab.click("Check this page")
    for next in ["Taxis", "Post"] {
      tab.click("Confirm it")
      wait(1s)
      tab.click("Next due: {next}")
    }

    tab.click("Confirm it")
    expect tab.is_visible("Nothing is waiting for you to confirm.")
    tab.visit("/due")
    expect tab.is_visible("Nothing is waiting for you")
    tab.click("All")
    expect tab.texts(css("td a")) == ["Wi-Fi"] and not tab.is_visible("Check this page")
    expect tab.is_visible("Your correction, for a colleague to confirm")
  })
}

test "an empty queue says so, and a reader has none" with test_tabs {
  play(() => {
    expect checker("ann").open_tab("/due").is_visible("Nothing is due")
    rae = reader("rae")
    expect rae.open_tab("/").texts(css("nav a")) == ["Pages", "Your doubts"]
    expect rae.send(Server.queue.due()) fails e and e.kind is :forbidden
    expect rae.send(Server.queue.next_up()) fails e and e.kind is :forbidden
  })
}
