// Nothing goes on sale from a cutting's screen while it shows something other than what's saved.
import test_tabs { BrowserTab, css }
import server/scenarios { anonymous, wait }
import ./fixtures { buyer, claiming, listed, names_on_sale, newest_box, signed_in }
import ./main { play }
import ./sale

with scenarios, test_tabs

fn fern_screen() -> BrowserTab { signed_in("admin").open_tab("/cuttings/{listed("Fern").id}") }

// Presses a button, and returns the prices that are then on sale.
fn on_sale_after(tab: BrowserTab, button: Str) -> List<Text> {
  wait(1s)
  tab.click(button)
  anonymous().send(Server.sale.listings()).map(it => "{it.details.price}")
}

fn says_save_first(tab: BrowserTab) -> Bool { tab.has_text(css("body"), "Save your changes first") }

test "a price that's typed over has to be saved before the cutting is copied or put on sale" {
  play(() => {
    tab = fern_screen()
    screen = tab.address()
    tab.type("Price in USD", "40")
    expect on_sale_after(tab, "List another like it") == ["4.00"] and says_save_first(tab)
    expect tab.value("Price in USD") == "40" and tab.address() == screen
    tab.click("Dismiss")
    expect on_sale_after(tab, "Take off sale") == [] and not says_save_first(tab)
    expect tab.value("Price in USD") == "40"
    expect on_sale_after(tab, "Put on sale") == [] and says_save_first(tab)
    expect tab.value("Price in USD") == "40"
    tab.click("Save")
    tab.visit(screen)
    expect on_sale_after(tab, "Put on sale") == ["40.00"]
    expect on_sale_after(tab, "List another like it") == ["40.00", "40.00"]
  })
}

// Each field of the form, and something else to type there, which may not be valid.
const typings: [(Str, Str)] = [
  ("Name", "Moss"),
  ("Name", ""),
  ("Kind", "Moss"),
  ("Description", "Rooted"),
  ("Price in USD", "40"),
  ("Price in USD", "4x"),
  ("Spaces it takes", "2"),
  ("Days it can wait", "0"),
]

type Afterward = nothing | reloads | types_it_back | save_is_late

test "either button lists something just when every field shows what's saved, and keeps the typing" {
  set_time_limit(5m)
  ((field, text), afterward) = (each(typings), each(Afterward.all))
  button = each("Put on sale", "List another like it")
  play(() => {
    tab = fern_screen()
    tab.click("Take off sale")
    (saved, screen) = (tab.value(field), tab.address())
    tab.type(field, text)
    typed = tab.value(field)
    wait(2s)
    match afterward {
      :nothing => {}
      :reloads => tab.reload()
      :types_it_back => tab.type(field, if field == "Kind" { "Fern" } else { saved })
      :save_is_late => {
        tab.set_network(:late_request(20s), optional: true)  // What isn't valid isn't sent.
        tab.click("Save")
      }
    }

    is_saved = afterward is :types_it_back
    expect on_sale_after(tab, button).size == (if is_saved { 1 } else { 0 })
    if not is_saved { expect tab.address() == screen and tab.value(field) == typed }
    wait(30s)  // for a late Save to arrive
  })
}

test "what's typed while a copy is being listed isn't lost" {
  play(() => {
    tab = fern_screen()
    screen = tab.address()
    tab.set_network(:late_request(5s))
    tab.click("List another like it")
    tab.type("Price in USD", "40")
    wait(10s)
    expect names_on_sale() == ["Fern", "Fern"]
    expect tab.address() == screen and tab.value("Price in USD") == "40"
  })
}

test "a claimed cutting can be copied, and stays in its buyer's box" {
  play(() => {
    (ann, fern) = (buyer("ann"), listed("Fern"))
    ann.send(claiming(fern))
    tab = signed_in("admin").open_tab("/cuttings/{fern.id}")
    expect on_sale_after(tab, "List another like it") == ["4.00"] and names_on_sale() == ["Fern"]
    expect tab.is_visible("Another one is on sale. This is the new one.")
    expect tab.address() == "/cuttings/{ann.send(Server.sale.listings())[0].id}"
    parcel = newest_box(ann).parcel
    expect parcel.items.map(it => it.cutting_id) == [fern.id] and parcel.total() == 9
  })
}
