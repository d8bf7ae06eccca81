import test_tabs { open_tab }
import server/scenarios
import ./account { join_by_form }
import ./main { play }

with scenarios, test_tabs

test "a visitor sees the sale, joins, and is brought back to it" {
  play(() => {
    tab = open_tab("/")
    expect tab.is_visible("Nothing is on sale right now")
    tab.click("Sign in")
    join_by_form(tab, "ann")
    expect tab.address() == "/" and tab.is_visible("Your account")
  })
}
