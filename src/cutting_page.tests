// Nothing goes on sale from a cutting's screen while it shows something other than what's saved.
import test_tabs { BrowserTab, css }
import server/scenarios { anonymous, wait }
import ./account { signed_in }
import ./main { play }
import ./stock { listed }
import ./sale

with scenarios, test_tabs

fn fern_screen() -> BrowserTab { signed_in("admin").open_tab("/cuttings/{listed("Fern").id}") }

// Presses a button, and returns the prices that are then on sale.
fn on_sale_after(tab: BrowserTab, button: Str) -> List<Text> {
  wait(2s)
  tab.click(button)
  anonymous().send(Server.sale.listings()).map(it => "{it.details.price}")
}

fn says_save_first(tab: BrowserTab) -> Bool { tab.has_text(css("body"), "Save your changes first") }

test "a price that's typed over has to be saved before the cutting is copied or put on sale" {
  play(() => {
    tab = fern_screen()
    screen = tab.address()
    tab.type("Price in USD", "40")
    expect on_sale_after(tab, "List another like it") == ["4.00"] and says_save_first(tab)
    expect tab.value("Price in USD") == "40" and tab.address() == screen
    tab.click("Dismiss")
    expect on_sale_after(tab, "Take off sale") == [] and not says_save_first(tab)
    expect tab.value("Price in USD") == "40"
    expect on_sale_after(tab, "Put on sale") == [] and says_save_first(tab)
    expect tab.value("Price in USD") == "40"
    tab.click("Save")
    tab.visit(screen)
    expect on_sale_after(tab, "Put on sale") == ["40.00"]
    expect on_sale_after(tab, "List another like it") == ["40.00", "40.00"]
  })
}
