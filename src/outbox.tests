// Whatever the relay does, each buyer's emails reach them in the order that things happened.
import server/scenarios {
  Behavior, Checkpoint, PeerResponse, checkpoint, kill, set_peer, set_peer_behavior, start, wait,
}
import ./fixtures {
  account_for, buyer_with_box, change_settings, claiming, listed, marking_shipped, newest_box, pay,
  signed_in, striking_out,
}
import ./main { play, play_from_before_outbox }
import ./shipping

with scenarios

// The balance in each email that has reached them since then. Like a mailbox, this hides a copy
// that comes straight after its original.
fn balances_mailed(name: Str, since: Checkpoint) -> List<Text> {
  var mails = since.outgoing_calls("MAIL {name}@example.com")
  mails.dedup_by(it => it.header("message-id"))
  mails.map(mail => {
    lines = mail.body.lines().filter(it => it.starts_with("You owe") or it.starts_with("You're"))
    Text(lines[0])
  })
}

const owes_9 = "You owe 9.00 USD in all."
const has_81 = "You're 81.00 USD in credit."

test "an email from an outage goes before one from after it" {
  play(() => {
    (box, since) = (newest_box(buyer_with_box("ann")), checkpoint())
    set_peer("smtp", :down)
    signed_in("admin").send(marking_shipped(box))
    wait(5m)
    set_peer("smtp", :ok)
    pay("ann", 9)
    wait(20s)
    expect balances_mailed("ann", since) == [owes_9, "You're paid up."]
  })
}

test "two emails from an outage keep their order across a restart" {
  (outage, is_killed) = (each(0s, 1m, 2m, 5m), each(true, false))
  play(() => {
    (_, since) = (buyer_with_box("ann"), checkpoint())
    set_peer("smtp", :down)
    pay("ann", 90)
    wait(1m)
    signed_in("admin").send(striking_out("ann", 0))
    wait(outage)
    if is_killed { kill() }
    start([])
    set_peer("smtp", :ok)
    wait(20m)
    expect balances_mailed("ann", since) == [has_81, owes_9]
  })
}

fn answer_for(name: Str, response: PeerResponse) {
  behavior = Behavior { response, path: "{name}@example.com" }
  set_peer_behavior("smtp", behavior, optional: true)
}

test "emails that are refused for good are logged and never sent, and the next still goes" {
  play(() => {
    (_, since) = (buyer_with_box("ann"), checkpoint())
    set_peer("smtp", :down)
    for _ in 0..each(1, 2) { pay("ann", 45) }
    wait(1m)
    set_peer("smtp", :status(550))
    start([])
    wait(10m)
    set_peer("smtp", :ok)
    signed_in("admin").send(marking_shipped(newest_box(signed_in("ann"))))
    wait(20m)
    expect since.outgoing_calls("MAIL").map(it => it.header("subject")) == ["Your box has shipped"]
    expect since.was_logged("gave up on")
  })
}

test "an email that keeps failing holds up no other buyer's, and is given up after three days" {
  set_time_limit(2m)
  play(() => {
    (_, _, since) = (buyer_with_box("ann"), buyer_with_box("bo"), checkpoint())
    answer_for("ann", :status(450))
    pay("ann", 90)
    wait(71h)
    signed_in("admin").send(striking_out("ann", 0))
    pay("bo", 90)
    wait(20s)
    expect balances_mailed("bo", since) == [has_81] and not since.was_logged("gave up on")
    wait(2h)
    answer_for("ann", :ok)
    wait(20m)
    expect balances_mailed("ann", since) == [owes_9] and since.was_logged("gave up on")
  })
}

test "an email is given up after three days even if the relay only ever hangs" {
  set_time_limit(2m)
  play(() => {
    (_, since) = (buyer_with_box("ann"), checkpoint())
    set_peer("smtp", :stall)
    pay("ann", 90)
    signed_in("admin").send(striking_out("ann", 0))
    wait(73h)
    expect balances_mailed("ann", since) == [has_81, owes_9] and since.was_logged("gave up on")
  })
}

test "emails that the last release left waiting go once each, in order, and before any new one" {
  is_down = each(false, true)
  play_from_before_outbox(() => {
    since = Checkpoint {}
    if is_down { set_peer("smtp", :down) }
    wait(25h)  // A test's requests repeat the keys of those in that store, which last a day.
    pay("ann", 9)
    start([])
    set_peer("smtp", :ok)
    wait(30m)
    expect balances_mailed("ann", since) == [owes_9, has_81, owes_9, "You're paid up."]
    expect balances_mailed("bo", since) == ["You owe 6.00 USD in all."]
  })
}

type Buyer = Int where 0 <= it < 2
type Minutes = Int where 0 <= it <= 8
type News = payment | striking_out | shipping | taking_out

type Step =
  | tell(Buyer, News)
  | pass(Minutes)
  | relay_up
  | relay_down
  | relay_busy
  | relay_drops
  | relay_stalls
  | relay_slow
  | restart
  | crash

const names = ["ann", "bo"]

// Each of these sends one email. Returns the balance that it has to give.
fn tell(name: Str, news: News) -> List<Text> {
  (maker, person) = (signed_in("admin"), signed_in(name))
  if news is :shipping | :taking_out { person.send(claiming(listed("Moss"))) }
  entries = account_for(name).statement.entries
  box = newest_box(person)
  match news {
    :payment => pay(name, 7)
    :striking_out => {
      position = entries.find_where(it => not it.is_struck_out) else return []
      maker.send(striking_out(name, position))
    }
    :shipping => maker.send(marking_shipped(box))
    :taking_out => _ = maker.send(Server.shipping.take_out(box.id, box.parcel.items[0].cutting_id))
  }

  balance = account_for(name).statement.balance
  if balance.owed > 0 { return ["You owe {balance.owed} USD in all."] }
  if balance.credit > 0 { ["You're {balance.credit} USD in credit."] } else { ["You're paid up."] }
}

test "whatever the relay and the server do, each buyer is mailed every balance, in order" (
  steps: [Step; 16],
) {
  set_time_limit(5m)
  play(() => {
    (_, _, since) = (buyer_with_box("ann"), buyer_with_box("bo"), checkpoint())
    var wanted: List<List<Text>> = [[], []]
    set_peer("smtp", :down, optional: true)
    opening: List<Step> = [:tell(0, :payment), :pass(1), :tell(0, :shipping)]
    for step in opening + steps {
      match step {
        :tell(who, news) => wanted[who].extend(tell(names[who], news))
        :pass(minutes) => wait(minutes * 1m)
        :relay_up => set_peer("smtp", :ok, optional: true)
        :relay_down => set_peer("smtp", :down, optional: true)
        :relay_busy => set_peer("smtp", :status(421), optional: true)
        :relay_drops => set_peer("smtp", :drop, optional: true)
        :relay_stalls => set_peer("smtp", :stall, optional: true)
        :relay_slow => set_peer("smtp", :slow(40s), optional: true)
        :restart => start([])
        :crash => {
          kill()
          start([])
        }
      }
    }

    set_peer("smtp", :ok, optional: true)
    wait(30m)
    for who, name in names { expect balances_mailed(name, since) == wanted[who] }
  })
}

test "an email that waits keeps the shop's name, the balance and how to pay from when it was written" {
  play(() => {
    change_settings(it => it.payment_note = "Pay in acorns.")
    (_, since) = (buyer_with_box("ann"), checkpoint())
    set_peer("smtp", :down)
    pay("ann", 4)
    change_settings(it => (it.name, it.payment_note) = ("Fernery", "Pay in cash."))
    pay("ann", 1)
    wait(1m)
    set_peer("smtp", :ok)
    wait(20m)
    expect balances_mailed("ann", since) == ["You owe 5.00 USD in all.", "You owe 4.00 USD in all."]
    mails = since.outgoing_calls("MAIL ann@example.com")
    expect mails.map(it => it.header("from"))
      == ["Keep My Box Open <app@example.com>", "Fernery <app@example.com>"]
    expect mails[0].body.contains("Pay in acorns.") and mails[1].body.contains("Pay in cash.")
  })
}
