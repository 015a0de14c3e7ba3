import test_tabs { css }
import server/scenarios { becomes_true }
import ./doubts
import ./forecast
import ./history
import ./library
import ./main { play }
import ./people
import ./queue
import ./scenes {
  add_page, archive_page, archiving, checker, confirming, correct_page, invited, open_page, reader,
  restoring, signed_in, wait_days,
}

with scenarios

test "an archived page is out of every list, and comes back as overdue as it has become"
    with test_tabs {
  play(() => {
    ann = checker("ann")
    id = add_page(ann, "Fax")
    tab = ann.open_tab("/pages/{id}")
    tab.click("More for this page")
    tab.click("Archive")
    tab.click("Archive it")
    expect tab.is_visible("This page is archived") and not tab.is_visible("Correct it")
    tab.close()

    wait_days(20)
    expect ann.send(Server.library.search("")).pages.is_empty()
    expect ann.send(Server.library.topics()).is_empty()
    expect ann.send(Server.queue.due()).is_empty()
    expect ann.send(Server.forecast.load()).weeks.all(week => week.scheduled + week.repeats == 0)

    later_tab = ann.open_tab("/")
    later_tab.click("Archived pages")
    later_tab.click("Fax")
    later_tab.click("Restore it")
    expect later_tab.texts(css(".facts dd")) == ["Mar 15, 2027", "6 days ago", "14 days"]
  })
}

test "the archive lists its pages by title, and may leave a reader with none" with test_tabs {
  play(() => {
    ann = checker("ann")
    ids = ["Wi-Fi", "Parking", "Expenses"].map(title => add_page(ann, title))
    tab = ann.open_tab("/")
    tab.click("Archived pages")
    expect tab.is_visible("Nothing has been archived.")

    for id in ids { archive_page(ann, id) }
    tab.reload()
    expect tab.texts(css("main li a")) == ["Expenses", "Parking", "Wi-Fi"]
    expect not tab.is_visible("Nothing has been archived.")
    expect reader("rae").open_tab("/").is_visible("There are no pages yet.")
  })
}

test "an archived page can't be checked or doubted, and a reader can't open it" {
  play(() => {
    (ann, rae) = (checker("ann"), reader("rae"))
    id = add_page(ann, "Fax")
    rae.send(Server.doubts.flag(id, "We have no fax."))
    archive_page(ann, id)
    refusal = "That page has been archived."
    expect ann.send(confirming(ann, id)) fails e and e.message == refusal
    expect correct_page(ann, id) fails e and e.message == refusal
    expect ann.send(Server.doubts.flag(id, "Why?")) fails e and e.message == refusal
    expect open_page(rae, id) fails e and e.message == refusal
    expect rae.send(Server.history.of_page(id)) fails e and e.message == refusal
    expect rae.send(Server.doubts.mine()).is_empty()
  })
}

test "a page leaves a reader's open screens when it's archived" with test_tabs {
  play(() => {
    (ann, rae) = (checker("ann"), reader("rae"))
    id = add_page(ann, "Fax")
    rae.send(Server.doubts.flag(id, "We have none."))
    tab = rae.open_tab(each("/pages/{id}", "/", "/doubts"))
    expect tab.screen().contains("Fax")
    archive_page(ann, id)
    expect becomes_true(10s, () => not tab.screen().contains("Fax"))
  })
}

test "a checker who is made a reader no longer sees the archive" {
  play(() => {
    (ann, ann_id) = invited("ann", :checker)
    id = add_page(ann, "Fax")
    archive_page(ann, id)
    signed_in("admin").send(Server.people.set_role(ann_id, :reader))
    expect open_page(ann, id) fails e and e.kind is :not_found
    expect ann.send(Server.archive.list()) fails e and e.kind is :forbidden
  })
}

test "only a checker who has seen the page as it is can archive or restore it" with test_tabs {
  play(() => {
    (ann, rae) = (checker("ann"), reader("rae"))
    id = add_page(ann, "Fax")
    expect not rae.open_tab("/pages/{id}").is_visible("More for this page")
    putting_away = archiving(ann, id)
    expect rae.send(putting_away) fails e and e.kind is :forbidden
    ann.send(putting_away)

    bringing_back = restoring(ann, id)
    expect rae.send(bringing_back) fails e and e.kind is :forbidden
    expect rae.send(Server.archive.list()) fails e and e.kind is :forbidden
    ann.send(bringing_back)
    expect ann.send(bringing_back) fails e and e.message == "That page isn't in the archive."
    expect ann.send(putting_away) fails e and e.code == "changed_elsewhere"
  })
}
