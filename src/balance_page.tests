// A balance, as its buyer sees it.
import test_tabs { BrowserTab, css }
import server/scenarios { wait }
import ./boxes
import ./fixtures {
  buyer, buyer_with_box, change_settings, claiming, id_of, invited, joined, listed, marking_shipped,
  newest_box, orchid, pay, recording, reference_of, signed_in, striking_out,
}
import ./main { play, play_from_before_payments }

with scenarios, test_tabs

// The balance on My boxes, and then what each box reads.
fn figures(tab: BrowserTab) -> List<Text> {
  wait(3s)
  tab.texts(css("main > header a, .paid"))
}

test "a buyer's box and balance follow what they claim, pay and put back" {
  play(() => {
    ann = buyer("ann")
    ann.send(claiming(listed("Fern")))
    tab = ann.open_tab("/boxes")
    expect figures(tab) == ["Your balance: Owes $9.00", "Owes $9.00"]
    pay("ann", 9)
    expect figures(tab) == ["Your balance: Paid up", "Paid"]
    ann.send(claiming(orchid()))
    expect figures(tab) == ["Your balance: Owes $23.00", "Owes $23.00"]
    tab.click("Put back Orchid")
    expect figures(tab) == ["Your balance: Paid up", "Paid"]
    tab.click("Put back Fern")
    expect figures(tab) == ["Your balance: In credit $9.00"]
    ann.send(claiming(listed("Moss")))
    expect figures(tab) == ["Your balance: Paid up", "Paid"]
  })
}

test "each of a buyer's boxes reads for itself, and the open one does beside the sale too" {
  play(() => {
    ann = buyer_with_box("ann")
    signed_in("admin").send(marking_shipped(newest_box(ann)))
    ann.send(claiming(listed("Moss")))
    ann.send(Server.boxes.close(newest_box(ann).id))
    ann.send(claiming(orchid()))
    pay("ann", 10)
    tab = ann.open_tab("/boxes")
    expect figures(tab) == ["Your balance: Owes $33.00", "Owes $25.00", "Owes $8.00", "Paid"]
    tab.click("Sale")
    expect figures(tab) == ["Owes $25.00"]
  })
}

test "a buyer sees their reference with how to pay, even with no box or no note" {
  play(() => {
    (ann, cy) = (buyer_with_box("ann"), joined("cy"))
    expect ann.open_tab("/boxes").texts(css(".how-to-pay p"))
      == ["Your reference is {reference_of("ann")}"]
    change_settings(it => it.payment_note = "Pay in acorns.")
    tab = cy.open_tab("/boxes")
    tab.click("Your balance: Paid up")
    expect tab.texts(css(".how-to-pay p"))
      == ["Pay in acorns.", "Your reference is {reference_of("cy")}"]
    expect tab.is_visible("Paid up") and tab.is_visible("Nothing has been recorded yet.")
  })
}

test "a buyer is sent their entries without the notes or who made them, and nothing of another's" {
  play(() => {
    (ann, bo) = (buyer_with_box("ann"), buyer_with_box("bo"))
    (helper, helper_id) = invited("hal", :staff, called: "Halcyon")
    pay("ann", 90)
    signed_in("admin").send(striking_out("ann", 0))
    wait(24h)
    helper.send(recording("ann", :payment, 12.34, note: "seen on statement"))
    (hers, his) = (ann.open_tab("/boxes/balance"), bo.open_tab("/boxes/balance"))
    expect hers.texts(css("tbody tr"))
      == ["Mar 2, 2027 Payment $12.34", "Mar 1, 2027 Payment $90.00 Struck out"]
    expect hers.is_visible("In credit $3.34") and his.is_visible("Owes $9.00")

    for address in ["/boxes/balance", "/boxes", "/", "/account"] {
      for tab in [hers, his] { tab.visit(address) }
      for secret in [Text("seen on statement"), "Halcyon", copy helper_id] {
        expect not hers.received_text().contains(secret)
          and not his.received_text().contains(secret)
      }

      for secret in [reference_of("ann"), "12.34"] {
        expect hers.received_text().contains(secret) and not his.received_text().contains(secret)
      }
    }
  })
}

// The balance, the boxes and the money, which Ann's screen and the staff's have to agree on.
fn anns_sums() -> List<Text> {
  (ann, maker, sums) = (signed_in("ann"), signed_in("admin"), css(".bottom-line, .balance dd"))
  hers = ann.open_tab("/boxes/balance").texts(sums)
  expect maker.open_tab("/payments/{id_of(maker, "ann")}").texts(sums) == hers
  hers
}

test "a balance shows the sums of the boxes and of the money, to its buyer and to staff" {
  play(() => {
    (ann, _, maker) = (buyer("ann"), buyer_with_box("bo"), signed_in("admin"))
    expect anns_sums() == ["Paid up", "$0.00", "$0.00"]
    ann.send(claiming(listed("Fern")))
    maker.send(marking_shipped(newest_box(ann)))
    ann.send(claiming(orchid()))
    pay("ann", 90)
    expect anns_sums() == ["In credit $56.00", "$34.00", "$90.00"]
    maker.send(striking_out("ann", 0))
    pay("ann", 26)
    maker.send(recording("ann", :allowance, 4))
    expect anns_sums() == ["Owes $4.00", "$34.00", "$30.00"]
    expect ann.open_tab("/boxes/balance").texts(css(".balance dl > div")) == [
      "Boxes that count Their cuttings and postage $34.00",
      "Money Payments and allowances, less refunds $30.00",
    ]
  })
}

test "a buyer's box that shipped before there were balances reads neither way" {
  play_from_before_payments(() => {
    tab = signed_in("ann").open_tab("/boxes")
    expect figures(tab) == ["Your balance: Owes $25.00", "Owes $25.00"]
    expect tab.texts(css("summary")) == ["Shipped Mon, Mar 1 Fern $9.00"]
    expect anns_sums() == ["Owes $25.00", "$25.00", "$0.00"]
  })
}
