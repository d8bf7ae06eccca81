// The sale, as a visitor and a buyer see it.
import test_tabs { BrowserTab, css, open_tab }
import server/scenarios
import ./main { play }
import ./stock { listed }

with scenarios, test_tabs

fn names(tab: BrowserTab) -> List<Text> { tab.texts(css(".listing h3")) }

test "a listing shows its price, its space and how long it can wait" {
  play(() => {
    _ = listed("Moss", price: 3.5, space: 1, wait_days: 14)
    _ = listed("Orchid", price: 1200, space: 4, wait_days: 0)
    expect open_tab("/").texts(css(".listing .about"))
      == ["Orchid $1,200.00 4 spaces Ships the same day", "Moss $3.50 1 space Can wait 14 days"]
  })
}

test "a visitor searches, filters and sorts the sale" {
  play(() => {
    _ = listed("Cushion moss", kind: :moss, price: 3, space: 2, wait_days: 9)
    _ = listed("Moss fern", price: 12, space: 1, wait_days: 4)
    _ = listed("Pothos", kind: :vine, price: 5, space: 3, wait_days: 21)
    tab = open_tab("/")
    expect names(tab) == ["Pothos", "Moss fern", "Cushion moss"]
    tab.type("Order", "Cheapest first")
    expect names(tab) == ["Cushion moss", "Pothos", "Moss fern"]
    tab.type("Order", "Smallest first")
    expect names(tab) == ["Moss fern", "Cushion moss", "Pothos"]
    tab.type("Order", "Longest wait first")
    expect names(tab) == ["Pothos", "Cushion moss", "Moss fern"]
    tab.type("Search", "MOSS")
    expect names(tab) == ["Cushion moss", "Moss fern"]
    tab.type("Kind", "Fern")
    expect names(tab) == ["Moss fern"]
    tab.type("Kind", "Vine")
    expect tab.is_visible("No cutting matches that.")
  })
}
