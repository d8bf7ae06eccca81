// The example in README.md, step by step. If this has to change, so does that.
import test_tabs { css, in_row, open_tab }
import server/scenarios { checkpoint, last_as_reply, wait }
import ./fixtures { join_by_form, sign_in_by_form }
import ./main { play }

with scenarios, test_tabs

test "the README's example goes from a first start to a shipped, paid box" {
  set_time_limit(2m)
  play(() => {
    maker = open_tab("/")
    maker.click("Sign in")
    sign_in_by_form(maker, "admin", "a-password")
    for (name, price, space, days) in [("Fern", "4", "1", "7"), ("Orchid", "20", "6", "2")] {
      maker.click("Cuttings")
      maker.click("List a cutting")
      maker.type("Name", name)
      maker.type("Price in USD", price)
      maker.type("Spaces it takes", space)
      maker.type("Days it can wait", days)
      maker.click("Put on sale")
    }

    ann = open_tab("/", browser: "private")
    ann.click("Sign in")
    join_by_form(ann, "ann")
    ann.click("Add Fern to my box")
    ann.type("Name on the parcel", "Ann Ames")
    ann.type("Address", "1 Fern Way")
    ann.click("Save and claim")
    expect ann.texts(css(".room, .total")) == ["Small box, 1 of 6 spaces", "Total $9.00"]
    expect ann.texts(in_row("Orchid", css(".effect")))[0]
      == "Moves up to Medium, $3.00 more postage"
    ann.click("Add Orchid to my box")
    expect ann.texts(css(".deadline .badge, .total")) == ["In 2 days", "Total $32.00"]
    ann.click("My boxes")
    ann.click("I'm done, close my box")
    expect ann.texts(css(".paid")) == ["Owes $32.00"]

    maker.click("To ship")
    maker.click("Entries for ann")
    maker.click("Record a payment")
    expect maker.value("Amount in USD") == "32.00"
    maker.click("Record payment")
    expect maker.is_visible("Paid up")
    maker.click("To ship")
    maker.click("Start packing ann's box")
    maker.click("Ship ann's box")
    since = checkpoint()
    maker.click("Mark shipped")
    maker.click("Shipped")
    expect maker.texts(css("tbody tr")) == ["ann Mar 1, 2027 Fern, Orchid $32.00 Paid"]

    wait(20s)
    mail = last_as_reply(since.outgoing_calls("MAIL ann@example.com"))
    expect mail.contains("Total: 32.00 USD") and mail.contains("You're paid up.")
  })
}
