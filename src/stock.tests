import test_tabs { BrowserTab, css }
import server/scenarios
import ../share/cutting { Name }
import ../share/sizes { BoxSize }
import ./fixtures {
  as_stocked, change_settings, edit_listing, joined, listed, names_on_sale, signed_in,
}
import ./main { play }

with scenarios

fn fill_in(tab: BrowserTab, space: Str) {
  tab.type("Name", "Lemon button fern")
  tab.type("Price in USD", "6.50")
  tab.type("Spaces it takes", space)
  tab.type("Days it can wait", "5")
}

test "the maker lists a cutting, copies it, and edits the copy" with test_tabs {
  play(() => {
    tab = signed_in("admin").open_tab("/cuttings")
    expect tab.is_visible("Nothing is listed yet")
    tab.click("List a cutting")
    fill_in(tab, "2")
    tab.click("Put on sale")
    tab.click("List another like it")
    tab.type("Price in USD", "7")
    tab.click("Save")
    expect tab.texts(css("tbody tr"))
      == ["Lemon button fern $7.00 2 5 days On sale", "Lemon button fern $6.50 2 5 days On sale"]
  })
}

test "a mistake in a listing is explained, and what was typed stays" with test_tabs {
  play(() => {
    tab = signed_in("admin").open_tab("/cuttings/new")
    fill_in(tab, "0")
    tab.click("Put on sale")
    expect tab.is_visible("Enter a whole number from 1 to 200.")
    tab.type("Spaces it takes", "25")
    tab.click("Put on sale")
    expect tab.is_visible("That won't fit in the largest box, which holds 24.")
    expect tab.value("Price in USD") == "6.50" and names_on_sale().is_empty()
  })
}

test "the maker takes a cutting off sale, puts it back, and deletes it" with test_tabs {
  play(() => {
    (_, fern) = (listed("Moss"), listed("Fern"))
    tab = signed_in("admin").open_tab("/cuttings/{fern.id}")
    tab.click("Take off sale")
    expect names_on_sale() == ["Moss"]
    tab.click("Put on sale")
    expect names_on_sale() == ["Fern", "Moss"]
    tab.click("Delete")
    tab.click("Delete it")
    expect tab.texts(css("tbody tr")) == ["Moss $4.00 1 7 days On sale"]
  })
}

test "whatever is on sale fits in the largest box" {
  play(() => {
    (maker, palm) = (signed_in("admin"), listed("Palm", space: 20))
    expect edit_listing(palm, it => it.space = 25) fails e and e.field == "space"

    tin = BoxSize { name: "Tin", capacity: 19, postage: 3 }
    expect change_settings(it => it.sizes = [tin]) fails e
      and e.message.starts_with("Palm is on sale")
    maker.send(Server.stock.set_on_sale(as_stocked(palm), false))
    change_settings(it => it.sizes = [tin])
    expect maker.send(Server.stock.set_on_sale(as_stocked(palm), true)) fails e
      and e.message == "That won't fit in the largest box, which holds 19."
  })
}

test "a buyer can't list, edit or delete a cutting" {
  play(() => {
    (ann, fern) = (joined("ann"), listed("Fern"))
    free = Details { ..fern.details, price: 0 }
    expect ann.send(Server.stock.add(free)) fails e and e.kind is :forbidden
    expect ann.send(Server.stock.update(fern.id, Edit.of(fern.details, free))) fails e
      and e.kind is :forbidden
    expect ann.send(Server.stock.delete(as_stocked(fern))) fails e and e.kind is :forbidden
  })
}
