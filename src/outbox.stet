// Sends each buyer's letters, one at a time and oldest first.
//
// Jobs run in any order, and a buyer's letters mustn't. So those wait in the outbox, and whoever
// has any there has just one job, which sends their oldest.
import error
import smtp
import system { LogRecord }
import server/backend { Tx }
import server/jobs
import server/mail
import server/private_rows { Private }
import ./mail_settings
import ./state { database, Letter, Outbox, State, Unsent }
import ./valid { only_adds_letters }

// A job holds a buyer's id.
data Rounds {}
Rounds is jobs.Queue { name = "outbox" }

// Post a letter in the change that it's about, so that none is sent for one that wasn't saved.
//
// Writing it is a step of its own, since that reads the whole State, and this only edits the
// outbox. If one function did both, each mutation's proofs would have to show that it leaves the
// other tables alone, which made them slow and unsteady.
pub fn post(edit outbox: Outbox, edit tx: Tx, buyer_id: Str, letter: Letter) {
  claim only_adds_letters(old outbox, outbox)

  line_up(edit outbox, edit tx, buyer_id, Unsent { letter, mail_key: tx.new_id() })
}

pub fn line_up(edit outbox: Outbox, edit tx: Tx, buyer_id: Str, unsent: Unsent) {
  claim only_adds_letters(old outbox, outbox)

  newest = outbox.all().under(buyer_id).reversed().limit(1).keys().first()
  outbox.insert((buyer_id, (newest?.1 else 0) + 1), Private(buyer_id, unsent))
  if newest is none {
    Rounds {}.add(edit tx, buyer_id, buyer_id)
  } else {
    Rounds {}.retry_now_for(edit tx, buyer_id)  // The relay may be back.
  }
}

fn oldest(db: State, buyer_id: Str) -> ((Text, Int), Private<Unsent>)? {
  db.outbox.all().under(buyer_id).limit(1).to_list().first()
}

// Sends the letters until the server stops. The queue never gives up a job, since that would strand
// the buyer's later letters. A try outlasts the relay's time limits, so that it sees them run out.
pub fn send_all() {
  options = jobs.Options { give_up: :not_ever, try_timeout: 5m }
  Rounds {}.run(database, :one_peer, send_oldest, move_on, options)
}

// Returns the letter's number once it has been sent or given up. It's given up if it's refused for
// good, or still fails after three days.
fn send_oldest(job: jobs.Job<Text>) -> Int {
  ((_, number), stored) =
    oldest(database.state(), job.value) else panic("a job has a letter to send")
  unsent = copy stored.read(private_rows.read_as(job.value)) else panic("a letter is its buyer's")
  verdict = send(unsent) catch e { :retry(e) }
  jobs.require_sent(verdict) catch e {
    if verdict is not :give_up(..) and Clock.now() - job.added_at < 72h { fail e }
    Log.record(
      LogRecord.with_level(:error, "letters: gave up on {unsent.mail_key}, for {job.value}: {e}")
    )
  }

  number
}

fn move_on(edit db: State, edit tx: Tx, buyer_id: Text, number: Int) {
  db.outbox.remove((buyer_id, number))
  if oldest(db, buyer_id) is not none { Rounds {}.add(edit tx, buyer_id, buyer_id) }
}

fn send(unsent: Unsent) -> error.Verdict<Text> {
  (letter, mailer) = (unsent.letter, mail_settings.mailer())
  address = smtp.Address.parse_international(letter.to)
    else return :give_up(error.other("that isn't an email address"), none)
  link: Href = "{mail_settings.site_url()}/boxes"
  message = smtp.Mail {
    sender: smtp.Mailbox { name: letter.shop_name, address: mailer.sender },
    to: [smtp.Mailbox { name: "", address }],
    subject: letter.subject,
    text: "{letter.text}\nYour boxes: {link}\n",
  }

  mail.try_send_smtp(mailer.relay, unsent.mail_key, message, mail.Options { command_timeout: 1m })
}
