import calls { Seen }
import test_tabs { css }
import server/scenarios
import ./doubts
import ./main { play }
import ./reviews
import ./scenes {
  add_page, archive_page, checker, correct_page, correcting, invited, open_page, reader, wait_days,
}
import ./summary { Status }

with scenarios

test "a page's history says who did what, and how its interval changed" with test_tabs {
  play(() => {
    (ann, bo, rae) = (checker("ann"), checker("bo"), reader("rae"))
    id = add_page(ann, "Wi-Fi")
    wait_days(1)
    rae.send(Server.doubts.flag(id, "Jo has left."))
    bo.send(Server.reviews.confirm(Seen.of(open_page(bo, id).version), "Not until Friday."))
    wait_days(3)
    _ = ann.send(correcting(ann, id, "Ask Sam.", note: "Sam has taken over."))
    correct_page(bo, id, "Ask Kim.")

    tab = rae.open_tab("/pages/{id}")
    expect tab.texts(css(".timeline p")) == [
      "Corrected by bo", "Corrected by ann", "Confirmed by bo", "Doubted by rae", "Added by ann",
    ]
    expect tab.texts(css(".timeline small")) == [
      "Mar 5, 2027 · 14 → 7 days",
      "Mar 5, 2027 · 28 → 14 days",
      "Mar 2, 2027 · 14 → 28 days",
      "Mar 2, 2027",
      "Mar 1, 2027",
    ]
    expect tab.texts(css(".timeline q"))
      == ["Sam has taken over.", "Not until Friday.", "Jo has left."]
    expect tab.texts(css(".bars li")) == ["14", "28", "14", "7"]
    expect tab.attribute(css(".bars .confirmed"), "data-tip") == "Confirmed on Mar 2, 2027"
    expect tab.bounding_boxes(css(".bars span")).map(bar => bar.height) == [30.0, 60.0, 30.0, 15.0]
  })
}

test "a long history starts with its latest part" with test_tabs {
  play(() => {
    ann = checker("ann")
    id = add_page(ann, "Wi-Fi")
    for room in 1..=10 { correct_page(ann, id, "Ask in room {room}.") }
    tab = ann.open_tab("/pages/{id}")
    expect tab.texts(css(".bars li")).join(" ") == "7 3 3 3 3 3 3 3 3 3"
    expect tab.count(css(".timeline li")) == 6 and not tab.is_visible("Added by ann")
    tab.click("Show all 11")
    expect tab.count(css(".timeline li")) == 11
  })
}

test "a checker sees what a correction changed, and a reader can't" with test_tabs {
  play(() => {
    (ann, rae) = (checker("ann"), reader("rae"))
    id = add_page(ann, "Wi-Fi", body: "Ask Jo at the front desk for the password.")
    correct_page(ann, id, "Ask Sam at the front desk for the password.")
    tab = ann.open_tab("/pages/{id}")
    tab.click("See what changed")
    expect tab.is_visible("Corrected by ann on Mar 1, 2027.")
    expect tab.texts(css("del")) == ["Jo"] and tab.texts(css("ins")) == ["Sam"]
    expect ann.send(Server.history.correction(id, 1)) fails e and e.kind is :not_found

    expect not rae.open_tab("/pages/{id}").is_visible("See what changed")
    expect rae.send(Server.history.correction(id, 2)) fails e and e.kind is :forbidden
  })
}

test "an address that names no page or no correction says so" with test_tabs {
  play(() => {
    ann = checker("ann")
    expect ann.open_tab("/pages/nothing").is_visible("There's no such page.")
    id = add_page(ann, "Wi-Fi")
    for revision in [1, 9] {
      expect ann.open_tab("/pages/{id}/changes/{revision}")
        .is_visible("There's no such correction.")
    }
  })
}

test "a checker sees what changed on an archived page too" with test_tabs {
  play(() => {
    ann = checker("ann")
    id = add_page(ann, "Fax")
    correct_page(ann, id)
    archive_page(ann, id)
    tab = ann.open_tab("/pages/{id}")
    expect tab.is_visible("See what changed")
    tab.click("See what changed")
    expect tab.is_visible("Corrected by ann on Mar 1, 2027.")
  })
}

test "a page links to a correction for just those who may open it, however it stands"
    with test_tabs {
  play(() => {
    (ann, (viewer, _)) = (checker("ann"), invited("vi", each(:reader, :checker, :admin)))
    id = add_page(ann, "Fax")
    correct_page(ann, id)
    for status in [Status.up_to_date, :overdue, :doubted, :archived] {
      match status {
        :overdue => wait_days(8)
        :doubted => ann.send(Server.doubts.flag(id, "We have none."))
        :archived => archive_page(ann, id)
        else => {}
      }

      expect open_page(ann, id).summary.status == status
      may_open = viewer.post_call(Server.history.correction(id, 2)).status() == 200
      tab = viewer.open_tab("/pages/{id}")
      expect tab.is_visible("See what changed") == may_open
      tab.close()
    }
  })
}
