// Recording and striking out, as staff do it.
import test_tabs { BrowserTab, css, open_blank_tab }
import server/scenarios { TestClient, becomes_true, wait }
import ./fixtures {
  account_for, buyer_with_box, claiming, id_of, invited, marking_shipped, newest_box, orchid, pay,
  recording, reference_of, sign_in_by_form, signed_in, balance_line_of,
}
import ./main { play }

with scenarios, test_tabs

const amount = "Amount in USD"

fn anns_entries(staff: TestClient) -> BrowserTab {
  staff.open_tab("/payments/{id_of(staff, "ann")}")
}

fn payment_form(staff: TestClient) -> BrowserTab {
  tab = anns_entries(staff)
  tab.click("Record a payment")
  tab
}

test "a helper goes from a box to its buyer's entries, and records a payment of what's owed" {
  play(() => {
    (ann, (helper, _)) = (buyer_with_box("ann"), invited("sam", :staff))
    tab = helper.open_tab(each("/shipping", "/shipping/{newest_box(ann).id}"))
    tab.click("Entries for ann")
    expect tab.texts(css(".buyer-account")) == ["ann@example.com {reference_of("ann")}"]
    expect tab.is_visible("Owes $9.00") and not tab.is_visible("Give an allowance")
    tab.click("Record a payment")
    expect tab.value(amount) == "9.00"
    tab.type("Note for staff, if any", "seen on statement")
    tab.click("Record payment")
    expect tab.is_visible("Paid up")
    expect tab.texts(css("tbody tr")) == ["Mar 1, 2027 Payment $9.00 sam seen on statement"]
    tab.click("Record a payment")
    expect tab.value(amount) == "" and tab.value("Note for staff, if any") == ""
  })
}

test "a form's amount doesn't follow a box that grows, and is read as it's shown in any language" {
  play(() => {
    (ann, tab) = (buyer_with_box("ann"), open_blank_tab())
    tab.set_language(each("en-US", "de-DE"))
    tab.visit("/payments/{id_of(signed_in("admin"), "ann")}")
    sign_in_by_form(tab, "admin", "a-password")
    tab.click("Record a payment")
    ann.send(claiming(orchid()))
    wait(3s)
    tab.click("Record payment")
    expect balance_line_of(ann) == "owes 23.00, credit 0.00 [23.00 of 32.00]"
  })
}

test "a form explains an amount that's refused" {
  play(() => {
    _ = buyer_with_box("ann")
    tab = payment_form(signed_in("admin"))
    for typed in ["0", "-1", "1.005", "100,000.01", "100000.01", ""] {
      tab.type(amount, typed)
      tab.click("Record payment")
      expect tab.attribute(amount, "aria-invalid") == "true"
    }

    tab.click("Cancel")
    tab.click("Record a refund")
    tab.type(amount, "4")
    tab.click("Record refund")
    expect tab.is_visible("A refund can't be more than their credit, which is 0.00 USD.")
    expect account_for("ann").remarks.is_empty()
  })
}

test "of two who enter one transfer, the second is told, and can still enter another" {
  play(() => {
    (ann, (helper, _)) = (buyer_with_box("ann"), invited("sam", :staff))
    (first, second) = (payment_form(signed_in("admin")), payment_form(helper))
    has_heard = each(true, false)
    if not has_heard { second.set_network(:offline) }
    first.click("Record payment")
    wait(3s)
    expect second.is_visible("Paid up") == has_heard
    if not has_heard { second.set_network(:ok) }
    second.click("Record payment")
    expect second.has_text(css("form"), "This buyer's entries have changed")
    expect second.count(css("tbody tr")) == 1 and account_for("ann").remarks.size == 1

    wait(1s)
    second.type(amount, "2")
    second.click("Record payment")
    expect balance_line_of(ann) == "owes 0.00, credit 2.00 [0.00 of 9.00]"
  })
}

test "a payment is recorded once, and reported as recorded, whatever the network does" {
  play(() => {
    _ = buyer_with_box("ann")
    tab = payment_form(signed_in("admin"))
    tab.set_network(each(:lost_request(1), :lost_reply(1), :repeat(5s)))
    tab.click("Record payment")
    expect becomes_true(45s, () => tab.is_visible("The payment is recorded."))
    wait(10s)
    expect account_for("ann").remarks.size == 1
  })
}

test "the maker gives an allowance and strikes out mistakes, which a helper isn't offered" {
  play(() => {
    (ann, maker, (helper, _)) = (buyer_with_box("ann"), signed_in("admin"), invited("sam", :staff))
    maker.send(marking_shipped(newest_box(ann)))
    pay("ann", 90)
    helper.send(recording("ann", :refund, 81))
    expect anns_entries(helper).count(css("tbody button")) == 0

    tab = maker.open_tab("/shipping/{newest_box(ann).id}")
    tab.click("Entries for ann")
    for (what, balance) in [
      ("payment of $90.00", "Paid up"),
      ("refund of $81.00", "In credit $81.00"),
      ("payment of $90.00", "Owes $9.00"),
    ] {
      tab.click("Strike out the {what} on Mar 1, 2027")
      tab.click("Strike it out")
      expect tab.texts(css(".bottom-line")) == [balance]
      expect tab.has_text(css("body"), "That can't be struck out") == (balance == "Paid up")
    }

    tab.click("Give an allowance")
    tab.type(amount, "4")
    tab.click("Record allowance")
    expect tab.is_visible("Owes $5.00")
      and tab.texts(css("tbody tr")) == [
        "Mar 1, 2027 Allowance $4.00 Admin Strike out",
        "Mar 1, 2027 Refund $81.00 sam Struck out",
        "Mar 1, 2027 Payment $90.00 Admin Struck out",
      ]
  })
}

test "on their own balance, a helper is told to ask someone else, and the maker isn't" {
  play(() => {
    (maker, (helper, helper_id)) = (signed_in("admin"), invited("sam", :staff))
    advice = "You can't record a payment or a refund for yourself. Ask someone else to."
    tab = helper.open_tab("/payments/{helper_id}")
    expect tab.is_visible(advice) and tab.count(css("main button")) == 0

    office = maker.open_tab("/payments/{id_of(maker, "admin")}")
    expect office.is_visible("Record a payment") and not office.is_visible(advice)
  })
}
