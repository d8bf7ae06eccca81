// The staff's list of who owes and who's in credit.
import test_tabs { BrowserTab, css }
import server/scenarios { wait }
import ./fixtures {
  buyer_with_box, claiming, id_of, invited, joined, orchid, pay, reference_of, signed_in,
}
import ./main { play, play_from_before_payments }
import ./people

with scenarios, test_tabs

fn balances(tab: BrowserTab) -> List<Text> {
  tab.texts(css("tbody .row-link, tbody td:last-child"))
}

fn found_by(tab: BrowserTab, typed: Str) -> List<Text> {
  tab.type("Reference, name or email", typed)
  wait(1s)
  tab.texts(css("tbody .row-link"))
}

test "those who owe come first and then those in credit, each with the most first" {
  play(() => {
    tab = invited("sam", :staff).0.open_tab("/")
    tab.click("Payments")
    expect tab.is_visible("Everyone is paid up.")
    expect tab.texts(css(".stats > div")) == ["Owed $0.00", "In credit $0.00"]

    buyers = ["ann", "bo", "cy", "di", "ed"].map(name => buyer_with_box(name))
    buyers[4].send(claiming(orchid()))
    pay("ann", 11)
    pay("bo", 9)
    pay("di", 109)
    wait(3s)
    expect balances(tab) == [
      "ed", "Owes $32.00", "cy", "Owes $9.00", "di", "In credit $100.00", "ann", "In credit $2.00",
    ]
    expect tab.texts(css(".stats > div")) == ["Owed $41.00", "In credit $102.00"]

    // A search doesn't change the sums.
    expect found_by(tab, "bo@") == ["bo"] and balances(tab) == ["bo", "Paid up"]
    expect tab.texts(css(".stats > div")) == ["Owed $41.00", "In credit $102.00"]
    expect buyers[0].open_tab("/payments").is_visible("Go to the sale")
  })
}

test "a search finds anyone by reference, name or email address, in either case" {
  play(() => {
    (_, _, maker) = (invited("z.quill", called: "Émile Quill"), joined("ann"), signed_in("admin"))
    maker.send(Server.people.set_disabled(id_of(maker, "z.quill"), true))
    (reference, tab) = (reference_of("z.quill"), maker.open_tab("/payments"))
    for typed in [
      reference.lower_ascii(),
      " {reference} ",
      "éMILE",
      "quill",
      "Z.QUILL@Example.com",
    ] {
      expect found_by(tab, typed) == ["Émile Quill"]
    }

    expect found_by(tab, "nobody").is_empty() and found_by(tab, "").is_empty()
  })
}

test "with data from before payments, someone with no box is found and paid for, and listed last" {
  play_from_before_payments(() => {
    (reference, tab) = (reference_of("cy"), signed_in("admin").open_tab("/payments"))
    expect found_by(tab, reference) == ["cy"] and found_by(tab, reference.lower_ascii()) == ["cy"]
    tab.click("cy")
    tab.click("Record a payment")
    tab.type("Amount in USD", "5")
    tab.click("Record payment")
    tab.click("Payments")
    expect balances(tab) == ["bo", "Owes $32.00", "ann", "Owes $25.00", "cy", "In credit $5.00"]
    expect tab.texts(css(".stats > div")) == ["Owed $57.00", "In credit $5.00"]
  })
}
