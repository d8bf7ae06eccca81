// A realistic sale, for tests of the layout and for screenshots.
import test_tabs { css }
import server/scenarios { TestClient, wait }
import ../share/cutting { Details, Kind }
import ../share/money { Price }
import ./boxes
import ./fixtures {
  change_settings, claiming, id_of, joined, listed, marking_shipped, move_to, newest_box, pay,
  recording, signed_in, start_packing_for, striking_out,
}
import ./main { play }
import ./people
import ./sale
import ./stock

table Sample | title: Str              | kind: Kind | price: Price | space: Int | wait_days: Int | note: Str {
  cushion    | "Cushion moss"          | :moss      | 4.5          | 2          | 21             | "A palm-sized pad, rinsed and free of pests."
  begonia    | "Begonia amphioxus"     | :foliage   | 18           | 3          | 3              | "Rooted tip with red spots. It sulks in dry air."
  turtles    | "String of turtles"     | :vine      | 6            | 1          | 14             | "Three strands, each about 10 cm."
  lemon      | "Lemon button fern"     | :fern      | 7            | 4          | 8              | "A division with plenty of root."
  jewel      | "Jewel orchid"          | :flowering | 22           | 3          | 6              | "Macodes petola, with gold veins that glitter."
  haworthia  | "Haworthia cooperi"     | :succulent | 9            | 2          | 30             | "For an open terrarium only."
  fittonia   | "Fittonia ‘White Anne’" | :foliage   | 4            | 2          | 5              | "Faints when it's thirsty, and always recovers."
  oakleaf    | "Oakleaf creeping fig"  | :vine      | 5.5          | 1          | 10             | "Tiny leaves that will cover a back wall."
  rabbit     | "Rabbit's foot fern"    | :fern      | 14           | 8          | 12             | "A large piece, with furry rhizomes."
  sinningia  | "Sinningia pusilla"     | :flowering | 12           | 1          | 2              | "Fits in a thimble, and flowers all year."
  mood       | "Mood moss"             | :moss      | 5            | 2          | 18             | ""
  marcgravia | "Marcgravia sintenisii" | :vine      | 28           | 2          | 4              | "A shingling vine whose new leaves are orange."
  pilea      | "Pilea ‘Moon Valley’"   | :foliage   | 5            | 2          | 9              | "Deeply quilted leaves."
  heart      | "Heart fern"            | :fern      | 11           | 5          | 7              | "Glossy fronds on black stems."
}

fn stock_the_shop() {
  maker = signed_in("admin")
  change_settings(it => {
    it.name = "Fern & Glass"
    it.payment_note =
      "Pay by bank transfer to Fern & Glass, account 12-3456-78, before your box ships."
  })

  for it in Sample.all {
    (kind, price, space, wait_days) = (it.kind, it.price, it.space, it.wait_days)
    details = Details { name: it.title, kind, description: it.note, price, space, wait_days }
    _ = maker.send(Server.stock.add(details))
  }
}

// Four buyers fill their boxes over three days. Ann, who is returned, has also had one shipped.
// Ann has paid for that one, Bartholomew is paid up, and Dana is in credit.
pub fn run_the_sale() -> TestClient {
  stock_the_shop()
  ann = buyer_of("Ann", [:mood, :oakleaf])
  signed_in("admin").send(marking_shipped(newest_box(ann), tracking: "RR123456785GB"))
  claim_all(ann, [:cushion, :lemon])
  bartholomew = buyer_of("Bartholomew", [:sinningia])
  wait(24h)
  _ = buyer_of("Chidi", [:begonia])
  dana = buyer_of("Dana", [:rabbit, :heart])
  dana.send(Server.boxes.close(newest_box(dana).id))
  wait(48h)
  claim_all(ann, [:jewel])
  _ = start_packing_for(bartholomew)
  pay("Ann", 155)
  signed_in("admin").send(striking_out("Ann", 0))
  signed_in("admin").send(recording("Ann", :payment, 15.5, note: "Seen on the March statement"))
  pay("Bartholomew", 17)
  pay("Dana", 40)
  ann
}

fn buyer_of(name: Str, wanted: [Sample]) -> TestClient {
  person = joined(name)
  _ = move_to(
    person,
    "14 Greenhouse Lane\nLittle Mossing\nLM4 2QT",
    recipient: "{name} Fairweather",
  )
  claim_all(person, wanted)
  person
}

fn claim_all(person: TestClient, wanted: [Sample]) {
  for listing in person.send(Server.sale.listings()) {
    if wanted.any(it => it.title == listing.details.name) { person.send(claiming(listing)) }
  }
}

test "every screen fits on a phone" with scenarios, test_tabs {
  set_time_limit(2m)
  play(() => {
    ann = run_the_sale()
    expect_to_fit(ann, ["/", "/boxes", "/boxes/balance", "/account"])
    expect_to_fit(signed_in("admin"), [
      "/",
      "/shipping",
      "/shipping?tab=shipped",
      "/shipping/{newest_box(ann).id}",
      "/payments",
      "/payments/{id_of(signed_in("admin"), "Ann")}",
      "/cuttings",
      "/cuttings/new",
      "/settings",
      "/people",
    ])
  })
}

test "a link in the welcome message fits on a phone" with scenarios, test_tabs {
  set_time_limit(2m)
  play(() => {
    link = "https://www.example.com/fernandglass/terrarium_care_notes"
    change_settings(it => it.welcome = "Care notes: {link}")
    expect_to_fit(joined("ann"), ["/"])
  })
}

test "every screen fits on a phone when each text is one word of the longest length"
    with scenarios, test_tabs {
  set_time_limit(2m)
  play(() => {
    change_settings(it => {
      (it.name, it.welcome, it.payment_note) = (word(40), word(400), word(400))
      it.sizes[0].name = word(20)
    })

    (ann, maker, unclaimed) = (joined("w".repeat(60)), signed_in("admin"), listed(word(80)))
    expect_to_fit(ann, ["/"])
    _ = move_to(ann, word(400), recipient: word(100))
    ann.send(claiming(listed(word(80))))
    sent = newest_box(ann)
    maker.send(marking_shipped(sent, tracking: word(100)))
    ann.send(claiming(listed(word(80))))
    packed_id = start_packing_for(ann)
    _ = move_to(ann, word(399), recipient: word(100))
    claimed = listed(word(80))
    ann.send(claiming(claimed))
    maker.send(recording("w".repeat(60), :payment, 100_000, note: word(400)))
    expect_to_fit(ann, ["/", "/boxes", "/boxes/balance", "/account"])
    open_id = newest_box(ann).id
    maker.send(Server.people.set_disabled(id_of(maker, "w".repeat(60)), true))
    expect_to_fit(maker, [
      "/shipping",
      "/shipping?tab=shipped",
      "/shipping/{sent.id}",
      "/shipping/{packed_id}",
      "/shipping/{open_id}",
      "/payments",
      "/payments/{id_of(maker, "w".repeat(60))}",
      "/cuttings",
      "/cuttings/{unclaimed.id}",
      "/cuttings/{claimed.id}",
      "/settings",
      "/people",
    ])
  })
}

test "a box's cuttings have room for their names at every width, for its buyer and for staff"
    with scenarios, test_tabs {
  set_time_limit(2m)
  play(() => {
    stock_the_shop()
    ann = buyer_of("Ann", [:cushion, :marcgravia])
    for tab in [
      ann.open_tab("/boxes"),
      signed_in("admin").open_tab("/shipping/{newest_box(ann).id}"),
    ] {
      for width in [320, 360, 480, 640, 641, 720, 832, 833, 900, 960, 1024, 1100, 1280] {
        tab.resize(width, 900)
        names = tab.bounding_boxes(css(".what strong"))
        expect names.size == 2 and names.all(name => name.width >= 110.0)
        expect names[1].height < 30.0  // "Cushion moss" is on one line.
      }
    }
  })
}

test "the maker's links all fit in the bar at every width" with scenarios, test_tabs {
  play(() => {
    tab = signed_in("admin").open_tab("/payments")
    for width in [320, 760, 768, 769, 800, 900, 993, 1024] {
      tab.resize(width, 600)
      expect not tab.overflows_horizontally(css("header nav"))
    }
  })
}

fn word(length: Int) -> Text { "W".repeat(length) }

fn expect_to_fit(person: TestClient, addresses: [Text]) {
  tab = person.open_tab("/")
  tab.resize(360, 740)
  for address in addresses {
    tab.visit(address)
    expect not tab.overflows_horizontally(css("html"))
  }
}
