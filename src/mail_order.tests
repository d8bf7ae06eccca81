// Whatever the relay does, each buyer's emails reach them in the order that things happened.
import server/scenarios { Checkpoint, checkpoint, kill, set_peer, start, wait }
import ./account { signed_in }
import ./boxes { newest_box }
import ./main { play }
import ./payments { pay, striking_out }
import ./shipping { buyer_with_box, shipping }

with scenarios

// The balance in each email that has reached them since then. Like a mailbox, this hides a copy
// that comes straight after its original.
fn balances_mailed(name: Str, since: Checkpoint) -> List<Text> {
  var mails = since.outgoing_calls("MAIL {name}@example.com")
  mails.dedup_by(it => it.header("message-id"))
  mails.map(mail => {
    lines = mail.body.lines().filter(it => it.starts_with("You owe") or it.starts_with("You're"))
    Text(lines[0])
  })
}

const owes_9 = "You owe 9.00 USD in all."
const has_81 = "You're 81.00 USD in credit."

test "an email from an outage goes before one from after it" {
  play(() => {
    (box, since) = (newest_box(buyer_with_box("ann")), checkpoint())
    set_peer("smtp", :down)
    signed_in("admin").send(shipping(box))
    wait(5m)
    set_peer("smtp", :ok)
    pay("ann", 9)
    wait(20s)
    expect balances_mailed("ann", since) == [owes_9, "You're paid up."]
  })
}

test "two emails from an outage keep their order across a restart" {
  (outage, is_killed) = (each(0s, 1m, 2m, 5m), each(true, false))
  play(() => {
    (_, since) = (buyer_with_box("ann"), checkpoint())
    set_peer("smtp", :down)
    pay("ann", 90)
    wait(1m)
    signed_in("admin").send(striking_out("ann", 0))
    wait(outage)
    if is_killed { kill() }
    start([])
    set_peer("smtp", :ok)
    wait(20m)
    expect balances_mailed("ann", since) == [has_81, owes_9]
  })
}
