import test_tabs { BrowserTab, css }
import server/scenarios { TestClient }
import ./doubts
import ./main { play }
import ./passes
import ./scenes { add_page, checker, correct_page, reader, rows, share_out, wait_days }
import ./topics

with scenarios

// This ends on Sunday, March 7. The eighth week ends on Sunday, April 25.
fn add_four_pages(ann: TestClient) {
  _ = add_page(ann, "Parking")  // Due on March 15, and again on April 12.
  taxis = add_page(ann, "Taxis")
  wait_days(6)
  ann.send(Server.doubts.flag(taxis, "That firm has closed."))  // Due now, and again on April 4.
  correct_page(ann, add_page(ann, "Wi-Fi", topic: "IT"))  // March 14, March 28 and April 25.
  _ = add_page(ann, "Keys")  // Due on March 21, and again on April 18.
}

// One review is about 80 pixels high if the busiest week has two.
fn bar_heights(tab: BrowserTab, selector: Str) -> Text {
  tab.bounding_boxes(css(selector)).map(bar => (bar.height / 80.0).to_fixed(0)).join(" ")
}

test "each review is counted in its own week, and drawn to scale" with test_tabs {
  play(() => {
    ann = checker("ann")
    add_four_pages(ann)
    tab = ann.open_tab("/weeks")
    expect tab.texts(css(".chart b")).join(" ") == "1 0 1 2 1 1 0 2 1"
    expect bar_heights(tab, ".chart .due") == "1"
    expect bar_heights(tab, ".chart .scheduled") == "0 1 2 0 0 0 0 0"
    expect bar_heights(tab, ".chart .repeat") == "0 0 0 1 1 0 2 1"

    // It opens on the first week that has a review.
    expect tab.texts(css(".chart [aria-pressed=true] .name, main h2")) == ["Next week", "Next week"]
    expect rows(tab) == ["Wi-Fi | IT | Sun, Mar 14 | Scheduled"]

    tab.click("Rest of this week: 0 scheduled, 0 expected again")
    expect tab.is_visible("No page falls due then.")
    tab.click("Week of Mar 15: 2 scheduled, 0 expected again")
    expect rows(tab)
      == ["Parking | Office | Mon, Mar 15 | Scheduled", "Keys | Office | Sun, Mar 21 | Scheduled"]
    tab.click("Week of Apr 19: 0 scheduled, 1 expected again")
    expect rows(tab) == ["Wi-Fi | IT | Sun, Apr 25 | Expected again"]
  })
}

test "an office with no pages has no load, and a reader can't see it" with test_tabs {
  play(() => {
    tab = checker("ann").open_tab("/weeks")
    expect tab.texts(css(".chart b")).join("") == "000000000"
    expect tab.texts(css("main h2")) == ["Rest of this week"]
    rae = reader("rae")
    expect rae.send(Server.forecast.load()) fails e and e.kind is :forbidden
    expect rae.send(Server.forecast.reviews_in(0)) fails e and e.kind is :forbidden
  })
}

test "a shared topic counts in full for each keeper, and once for everyone" with test_tabs {
  play(() => {
    team = share_out()
    team.ada.send(Server.topics.name_keeper("Finance", team.bo_id))
    tab = team.ann.open_tab("/weeks")
    expect tab.texts(css("header option")) == ["Everyone", "ann", "bo", "Topics with no keeper"]
    for (choice, bars, titles) in [
      ("Everyone", "0 0 0 3 0 0 0 3 0", "Wi-Fi, Parking, Expenses"),
      ("ann", "0 0 0 1 0 0 0 1 0", "Expenses"),
      ("bo", "0 0 0 2 0 0 0 2 0", "Wi-Fi, Expenses"),
      ("Topics with no keeper", "0 0 0 1 0 0 0 1 0", "Parking"),
    ] {
      tab.type("Whose load", choice)
      expect tab.texts(css(".chart b")).join(" ") == bars
      expect tab.texts(css("main h2")) == ["Week of Mar 15"]
      expect tab.texts(css("td a")).join(", ") == titles
    }

    tab.click("Week of Apr 12: 0 scheduled, 1 expected again")
    expect rows(tab) == ["Parking | Office | Tue, Apr 13 | Expected again"]

    tab.visit("/weeks?keeper={team.ada_id}")
    expect tab.texts(css(".chart b")).join("") == "000000000"
    expect tab.texts(css("header option")).has("Someone who keeps no topic")
  })
}

test "a keeper's load has her topics' due pages, whoever they belong to" with test_tabs {
  play(() => {
    team = share_out()
    correct_page(team.ann, team.expenses)
    wait_days(20)
    team.bo.send(Server.passes.pass(team.wifi))
    loads: [Whose] = [
      :everyone,
      :keeper(team.ann_id),
      :keeper(team.bo_id),
      :keeper(team.ada_id),
      :no_keeper,
    ]
    expect loads.map(whose => team.ada.send(Server.forecast.load(whose)).due_now) == [3, 1, 1, 0, 1]

    tab = team.ann.open_tab("/weeks?keeper={team.bo_id}")
    expect rows(tab) == ["Wi-Fi | IT | Tue, Apr 20 | Expected again"]
    tab.click(css("a.column"))
    expect tab.texts(css("td a")) == ["Expenses", "Wi-Fi", "Parking"]
  })
}

type Few = Int where 1 <= it <= 70

test "the forecast is what happens if every check confirms the page on time" (
  earned: Few,
  age: Few,
  a: Few,
  b: Few,
  is_doubted: Bool,
) {
  limits = Limits { shortest: min(a, b), starting: a, longest: max(a, b) }
  (since, today) = (Date.from_day_number(21_000), Date.from_day_number(20_999 + age))
  start = Schedule { earned, since, doubted_on: if is_doubted { since } else { none } }

  var schedule = start, lived = List<Date>()
  for day in today.through(Date.from_day_number(today.monday().day_number() + 55)) {
    if not schedule.is_due(limits, day) { continue }
    if day != today { lived.push(day) }
    schedule = schedule.confirmed(limits, day)
  }

  expect review_days(start, limits, today) == lived
}
