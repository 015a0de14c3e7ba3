import test_tabs { open_tab }
import server/scenarios
import ./account { sign_in_by_form }
import ./main { play }

with scenarios

test "a new office has no pages, and signing out clears every tab" with test_tabs {
  play(() => {
    tab = open_tab("/")
    sign_in_by_form(tab, "admin", "a-password")
    expect tab.is_visible("There are no pages yet.")
    other_tab = open_tab("/")
    other_tab.click("Account and settings")
    other_tab.click("Sign out")
    expect tab.is_visible("Sign in") and not tab.is_visible("There are no pages yet.")
  })
}
