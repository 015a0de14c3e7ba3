import test_tabs { css }
import server/scenarios
import ./main { play }
import ./scenes { add_page, invited, moving_to, signed_in, wait_days }

with scenarios

test "an admin sees where new limits would lead, and saves them" with test_tabs {
  play(() => {
    admin = signed_in("admin")
    tab = admin.open_tab("/settings")
    expect tab.texts(css(".ladders dd")) == ["14 → 28 → 56 → 112 → 180 days", "14 → 7 → 3 days"]
    tab.type("Shortest", "2")
    tab.type("For a new page", "11")
    tab.type("Longest", "30")
    expect tab.texts(css(".ladders dd")) == ["11 → 22 → 30 days", "11 → 5 → 2 days"]
    tab.click("Save limits")
    expect admin.send(Server.office.limits()) == Limits { shortest: 2, starting: 11, longest: 30 }
  })
}

test "an admin is warned if new limits would change what's due" with test_tabs {
  play(() => {
    admin = signed_in("admin")
    for title in ["15 days old", "10 days old", "5 days old"] {
      _ = add_page(admin, title)
      wait_days(5)
    }

    tab = admin.open_tab("/settings")
    tab.type("For a new page", "10")
    expect tab.count(css(".alert")) == 0
    tab.type("Longest", "10")
    expect tab.is_visible("These limits would leave 2 pages due now, instead of 1.")
  })
}

test "limits that make no sense are explained, and not saved" with test_tabs {
  play(() => {
    admin = signed_in("admin")
    tab = admin.open_tab("/settings")
    tab.type("Shortest", "0")
    tab.click("Save limits")
    expect tab.is_visible("Enter a whole number of days, from 1 to 3,650.")
    tab.type("Shortest", "200")
    tab.click("Save limits")
    expect tab.is_visible("A new page's interval has to be between the shortest and the longest.")
    expect admin.send(Server.office.limits()).shortest == 3
  })
}

test "an admin picks the time zone, which has to be a real one" with test_tabs {
  play(() => {
    admin = signed_in("admin")
    tab = admin.open_tab("/settings")
    expect admin.send(moving_to("Mars/Olympus")) fails e
      and e.message == "Choose a time zone from the list."
    tab.type("Time zone", "new york")
    tab.click("America/New York")
    tab.click("Save time zone")
    expect admin.send(Server.office.time_zone()) == "America/New_York"
  })
}

test "nobody else can change the settings" with test_tabs {
  play(() => {
    (ann, _) = invited("ann", each(:reader, :checker))
    expect ann.open_tab("/settings").texts(css("h1")) == ["You don't have permission to do that."]
    saved = signed_in("admin").send(Server.office.limits())
    change = Edit.of(saved, Limits { ..saved, longest: 999 })
    expect ann.send(Server.office.set_limits(change)) fails e and e.kind is :forbidden
    expect ann.send(moving_to("Asia/Tokyo")) fails e and e.kind is :forbidden
  })
}
