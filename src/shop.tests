import test_tabs { css }
import server/scenarios { anonymous, wait }
import ./fixtures { change_settings, invited, joined, signed_in }
import ./main { play }

with scenarios

test "the maker renames the shop and changes its sizes" with test_tabs {
  play(() => {
    tab = signed_in("admin").open_tab("/")
    tab.click("Settings")
    tab.type("Shop name", "Fernery")
    tab.type("Time zone", "Europe/Lisbon")
    tab.click("Remove size 2")
    tab.click("Add a size")
    tab.type("Name of size 3", "Crate")
    tab.type("Spaces in size 3", "40")
    tab.type("Postage for size 3", "19.50")
    tab.click("Save settings")
    expect tab.texts(css(".brand")) == ["Fernery"]

    shop = anonymous().send(Server.shop.front())
    expect shop.time_zone == "Europe/Lisbon"
    expect shop.sizes.map(size => "{size.name} {size.capacity} {size.postage}")
      == ["Small 6 5.00", "Large 24 12.00", "Crate 40 19.50"]
  })
}

test "sizes that are out of order are explained, and not saved" with test_tabs {
  play(() => {
    tab = signed_in("admin").open_tab("/settings")
    tab.type("Spaces in size 2", "6")
    tab.click("Save settings")
    expect tab.has_text(css("form"), "Each size has to hold more than the one before it")
    expect anonymous().send(Server.shop.front()).sizes[1].capacity == 12
  })
}

test "the day changes at the shop's midnight" {
  play(() => {
    change_settings(it => it.time_zone = "Pacific/Auckland")  // where it's 22:00
    expect "{anonymous().send(Server.shop.front()).today}" == "2027-03-01"
    wait(2h)
    expect "{anonymous().send(Server.shop.front()).today}" == "2027-03-02"
    expect change_settings(it => it.time_zone = "Moon/Tycho") fails e
      and e.message == "Choose a time zone from the list."
  })
}

test "neither a buyer nor a helper can read or change the settings" {
  play(() => {
    change = Edit.of(Settings {}, Settings { name: "Mine" })
    for person in [joined("ann"), invited("sam", :staff).0] {
      expect person.send(Server.shop.settings()) fails e and e.kind is :forbidden
      expect person.send(Server.shop.save_settings(change)) fails e and e.kind is :forbidden
    }
  })
}
