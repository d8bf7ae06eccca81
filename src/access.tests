import calls { Seen }
import server/access_test { Customer }
import server/scenarios { Reply, TestClient, anonymous }
import server/two_worlds
import ./boxes
import ./fixtures {
  buyer, buyer_with_box, claiming, close_with, invited, joined, listed, marking_shipped, move_to,
  newest_box, open_with, recording, signed_in, start_packing_for,
}
import ./main { play }
import ./people
import ./photos { photographing }
import ./shipping

// This fails if a user can see or change what's another's, or use what's only for staff. It finds
// each export by itself. What the app is meant to share is listed here.
test "each route keeps users apart" with scenarios {
  set_time_limit(5m)
  access_test.run(play, set_up_users, [
    :shared("/_calls/account/join"),
    :shared("/_calls/reset/*"),
    :shared("/_calls/sale/listings"),
    :shared("/_calls/shop/front"),
    :shared("GET /photos/:id"),
    :shared("/_calls/sale/claim_cutting"),
  ])
}

// The test above lets a `:shared` route send anything. This one plays a scene twice, changing only
// a secret, and fails if any route then sends an outsider something different.
test "only staff can tell what a member's email address is" with scenarios {
  set_time_limit(5m)
  two_worlds.run(play, worlds => {
    (admin, (bo, _)) = (signed_in("admin"), invited("bo"))
    _ = worlds.secretly_either(
      owner: admin,
      outsiders: [bo, anonymous()],
      () => admin.post_call(Server.people.invite("Ann", "ann@example.com", :member)),
      () => admin.post_call(Server.people.invite("Ann", "amy@example.com", :member)),
    )
  })
}

test "no other buyer or visitor can tell where someone lives" with scenarios {
  set_time_limit(5m)
  two_worlds.run(play, worlds => {
    (ann, bo) = (joined("ann"), buyer("bo"))
    _ = worlds.secretly_either(
      owner: ann,
      outsiders: [bo, anonymous()],
      () => move_to(ann, "1 Fern Way"),
      () => move_to(ann, "2 Moss Lane"),
    )
  })
}

test "nobody but staff can tell who claimed a cutting" with scenarios {
  set_time_limit(5m)
  two_worlds.run(play, worlds => {
    (ann, bo, cy, fern) = (buyer("ann"), buyer("bo"), buyer("cy"), listed("Fern"))
    _ = worlds.secretly_either(
      owner: signed_in("admin"),
      outsiders: [copy cy, anonymous()],
      () => ann.post_call(claiming(fern)),
      () => bo.post_call(claiming(fern)),
    )
    expect cy.send(claiming(fern)) fails _
  })
}

test "no other buyer or visitor can tell whose box is being packed, or where it goes"
    with scenarios {
  set_time_limit(5m)
  two_worlds.run(play, worlds => {
    (ann, bo) = (buyer_with_box("ann"), buyer_with_box("bo"))
    _ = start_packing_for(bo)
    _ = worlds.secretly_either(
      owner: signed_in("admin"),
      outsiders: [copy bo, anonymous()],
      () => move_and_pack(ann, "1 Fern Way"),
      () => move_to(ann, "2 Moss Lane"),
    )
    expect bo.send(Server.boxes.close(newest_box(ann).id)) fails e and e.kind is :not_found
    expect bo.send(Server.boxes.join(newest_box(ann).id, newest_box(bo).id)) fails e
      and e.kind is :not_found
  })
}

fn move_and_pack(person: TestClient, lines: Str) -> Reply {
  _ = move_to(person, lines)
  signed_in("admin").post_call(Server.shipping.start_packing(newest_box(person).id))
}

test "no other buyer or visitor can tell whether someone's box has shipped" with scenarios {
  set_time_limit(5m)
  two_worlds.run(play, worlds => {
    (ann, bo, maker) = (buyer_with_box("ann"), buyer_with_box("bo"), signed_in("admin"))
    box = newest_box(ann)
    _ = worlds.secretly_either(
      owner: copy ann,
      outsiders: [copy bo, anonymous()],
      () => ann.post_call(Server.boxes.close(box.id)),
      () => maker.post_call(marking_shipped(box, tracking: "AB123")),
    )
    expect bo.send(Server.boxes.put_back(box.id, box.parcel.items[0].cutting_id)) fails _
  })
}

test "no other buyer or visitor can tell what someone has paid" with scenarios {
  set_time_limit(5m)
  two_worlds.run(play, worlds => {
    (ann, bo, maker) = (buyer_with_box("ann"), buyer_with_box("bo"), signed_in("admin"))
    (paying, forgiving) = (recording("ann", :payment, 4), recording("ann", :allowance, 90))
    _ = worlds.secretly_either(
      owner: ann,
      outsiders: [bo, anonymous()],
      () => maker.post_call(paying),
      () => maker.post_call(forgiving),
    )
  })
}

test "a buyer can't tell who made an entry of theirs, or what its note says" with scenarios {
  set_time_limit(5m)
  two_worlds.run(play, worlds => {
    (ann, maker, (helper, _)) = (buyer_with_box("ann"), signed_in("admin"), invited("sam", :staff))
    (plain, noted) =
      (recording("ann", :payment, 9), recording("ann", :payment, 9, note: "late again"))
    _ = worlds.secretly_either(
      owner: copy maker,
      outsiders: [ann, anonymous()],
      () => maker.post_call(plain),
      () => helper.post_call(noted),
    )
  })
}

// List what a lower role may use after `except`, so that a route that's added later is refused too.
const only_for_admins = """
  /_calls/people/* /_calls/shop/* /_calls/payments/strike_out except /_calls/people/list /_calls/people/invite /_calls/people/withdraw
  /_calls/people/set_disabled /_calls/shop/front /_calls/shop/time_zones
  """

// This is called for each of two users, on one server. If the test can't make an export work, it
// prints a line to add here, and a release waits for that.
fn set_up_users(name: Str) -> Customer {
  (user, signed_out, admin) = (buyer(name), joined("old-{name}"), signed_in("admin"))
  expect signed_out.post("/_calls/sign_out", "").status() == 204
  ((clerk, _), (leaver, leaver_id)) =
    (invited("clerk-{name}", :staff), invited("left-{name}", :staff))
  user.send(claiming(listed("Vine")))
  box = newest_box(user)
  admin.send(Server.shipping.mark_shipped(Seen.of(box), "{name}-tracking", first_seen: box))
  closed_id = close_with(user, listed("Palm"))
  _ = user.send(Server.boxes.join(closed_id, open_with(user, listed("Fern"))))
  for number in 1..=4 { _ = listed("Moss {number}") }  // The test uses some of these up.
  admin.send(photographing(listed("Orchid").id))
  clerk.send(recording(name, :payment, 5, note: "{name}-note"))
  admin.send(recording(name, :allowance, 30))
  clerk.send(recording(name, :refund, 1))
  Customer {
    people: [user],
    staff: [copy admin, copy clerk],  // They may see every user's data.
    staff_only: [
      "/_calls/payments/*",
      "/_calls/people/*",
      "/_calls/photos/*",
      "/_calls/stock/*",
      "/_calls/shipping/*",
      "/_calls/shop/* except /_calls/shop/front",
    ],
    refused: [(signed_out, "/_calls/boxes/mine"), (clerk, only_for_admins)],
    leavers: [(leaver, admin.new_call(Server.people.set_disabled(leaver_id, true)))],
  }
}
