import test_tabs { css, open_tab, role }
import server/scenarios
import ../share/wording { Body }
import ./doubts
import ./main { play }
import ./scenes {
  add_page, checker, confirming, correct_page, reader, rows, sign_in_by_form, wait_days,
}

with scenarios

test "a new office has no pages, and signing out clears every tab" with test_tabs {
  play(() => {
    tab = open_tab("/")
    sign_in_by_form(tab, "admin", "a-password")
    expect tab.is_visible("There are no pages yet.")
    other_tab = open_tab("/")
    other_tab.click("Account and settings")
    other_tab.click("Sign out")
    expect tab.is_visible("Sign in") and not tab.is_visible("There are no pages yet.")
  })
}

test "a reader sees when each page was last checked" with test_tabs {
  play(() => {
    (ann, rae) = (checker("ann"), reader("rae"))
    (wifi, parking) = (add_page(ann, "Wi-Fi", topic: "IT"), add_page(ann, "parking"))
    _ = add_page(ann, "Keys")
    wait_days(14)
    ann.send(confirming(ann, wifi))
    wait_days(2)
    correct_page(ann, parking)
    wait_days(1)
    rae.send(Server.doubts.flag(parking, "The gate has moved."))
    _ = add_page(ann, "Taxis")
    expect rows(rae.open_tab("/")) == [
      "Keys | Office | not yet | Overdue",
      "parking | Office | yesterday | In doubt",
      "Taxis | Office | not yet | New",
      "Wi-Fi | IT | 3 days ago | Up to date",
    ]
  })
}

test "a search looks for every word in the whole page, and a topic narrows it" with test_tabs {
  play(() => {
    ann = checker("ann")
    _ = add_page(ann, "Guests", body: "Give them the Wi-Fi password, in the café.")
    _ = add_page(ann, "Wi-Fi password", topic: "IT")
    _ = add_page(ann, "Reset a password", topic: "IT")
    tab = ann.open_tab("/")
    tab.type("Search", "PASSWORD wi-fi")
    expect tab.texts(css("td a")) == ["Wi-Fi password", "Guests"]
    tab.click(role(:button, "IT"))
    expect tab.texts(css("td a")) == ["Wi-Fi password"]
    tab.type("Search", "cafe")
    expect tab.is_visible("No page matches that.")
    tab.click("All topics")
    expect tab.texts(css("td a")) == ["Guests"]
  })
}

test "a search looks for its first ten words, and ignores the rest" {
  play(() => {
    (ann, words) = (checker("ann"), "a1 b2 c3 d4 e5 f6 g7 h8 i9 j10")
    _ = add_page(ann, "Codes", body: Body(words))
    expect ann.send(Server.library.search("{words} zebra")).pages.map(it => it.title) == ["Codes"]
    expect ann.send(Server.library.search("zebra {words}")).pages.is_empty()
    expect ann.send(Server.library.search(words.replace("j10", "zebra"))).pages.is_empty()
  })
}

test "a long list is in pages, and a search starts again from the first" with test_tabs {
  play(() => {
    ann = checker("ann")
    for number in 10..=36 { _ = add_page(ann, "Room {number}") }
    tab = ann.open_tab("/")
    expect tab.count(css("td a")) == 25
    tab.click("Next page")
    expect tab.texts(css("td a")) == ["Room 35", "Room 36"]
    tab.type("Search", "room")
    expect tab.texts(css("td a"))[0] == "Room 10"
  })
}

test "a checker's links fit in the bar on any screen" with test_tabs {
  play(() => {
    alexandra = checker("alexandra-featherstonehaugh")
    _ = add_page(alexandra, "Wi-Fi")
    wait_days(14)  // The number beside "Due now" takes room too.
    tab = alexandra.open_tab("/")
    for width in [360, 660, 720, 765, 780, 900, 930, 1_060, 1_090, 1_220] {
      tab.resize(width, 800)
      expect not tab.bounding_box("Your doubts").overlaps(tab.bounding_box("Account and settings"))
    }
  })
}
