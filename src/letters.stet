// Emails that tell a buyer what staff have done to their box or their entries. Post each in
// the change that it's about, so that none is sent for a change that wasn't saved. Each ends with
// their balance, so pass the State once it has been changed.
//
// Jobs run in any order, and a buyer's letters mustn't. So those wait in the outbox, and whoever
// has any there has just one job, which sends their oldest.
import error
import smtp
import system { LogRecord }
import server/backend { Staff, Tx, User }
import server/jobs
import server/mail
import server/private_rows { Private }
import server/rules
import ../share/ledger { Entry }
import ../share/money { Money }
import ../share/parcel { Item, Parcel }
import ./mail_settings
import ./state { database, Letter, Outbox, SavedBox, State, Unsent }
import ./statements { statement }
import ./valid { only_adds_letters }

// A job holds a buyer's id.
data Rounds {}
Rounds is jobs.Queue { name = "outbox" }

pub fn shipped(db: State, tx: Tx, staff: Staff, box: SavedBox, tracking: Str) -> Letter {
  var text = "Your box is on its way.\n\n{receipt(db, box.parcel)}"
  if not tracking.is_blank() { text.add("\nTracking number: {tracking}\n") }
  written(db, tx, staff, box.buyer_id, "Your box has shipped", text)
}

// `box` is as it was with the item still in it.
pub fn taken_out(db: State, tx: Tx, staff: Staff, box: SavedBox, item: Item) -> Letter {
  outcome = match box.parcel.minus(item.cutting_id) {
    some(rest) => "Your box now ships by {rest.deadline()}.\n\n{receipt(db, rest)}"
    none => "It was the only cutting in that box, so there's no postage to pay either.\n"
  }

  text = "We've taken {item.name} out of your box, and you don't owe anything for it. {outcome}"
  written(db, tx, staff, box.buyer_id, "A change to your box", text)
}

pub fn recorded(db: State, tx: Tx, staff: Staff, buyer_id: Str, entry: Entry) -> Letter {
  text = "We've recorded {entry.kind.noun} of {price(db, entry.amount)}.\n"
  written(db, tx, staff, buyer_id, "We've recorded {entry.kind.noun}", text)
}

pub fn struck_out(db: State, tx: Tx, staff: Staff, buyer_id: Str, entry: Entry) -> Letter {
  what = "{entry.kind.noun} of {price(db, entry.amount)}"
  text = "We've struck out {what}, which was recorded by mistake on {entry.day}.\n"
  written(db, tx, staff, buyer_id, "A correction to your balance", text)
}

fn receipt(db: State, parcel: Parcel) -> Text {
  var text = ""
  for item in parcel.items { text.add(line(db, item.name, item.price)) }
  text
    + line(db, "Postage, {parcel.size().name}", parcel.postage())
    + line(db, "Total", parcel.total())
}

fn line(db: State, label: Str, amount: Money) -> Text { "{label}: {price(db, amount)}\n" }

fn price(db: State, amount: Money) -> Text { "{amount} {db.settings.currency.code}" }

fn standing(db: State, staff: Staff, buyer_id: Str) -> Text {
  theirs = statement(db, User.of_staff(staff), buyer_id)
  (owed, credit) = (theirs.balance.owed, theirs.balance.credit)
  if credit > 0 { return "You're {price(db, credit)} in credit.\n" }
  if owed == 0 { return "You're paid up.\n" }
  var text = "You owe {price(db, owed)} in all.\nYour reference: {theirs.reference}\n"
  if not db.settings.payment_note.is_blank() {
    text.add("How to pay: {db.settings.payment_note}\n")
  }

  text
}

fn written(db: State, tx: Tx, staff: Staff, buyer_id: Str, subject: Str, news: Str) -> Letter {
  text = "{news}\n{standing(db, staff, buyer_id)}"
  to = tx.members.get(buyer_id)?.name else panic("a buyer's account is never removed")
  Letter { to, shop_name: db.settings.name, subject, text }
}

pub fn post(edit outbox: Outbox, edit tx: Tx, buyer_id: Str, letter: Letter) {
  claim only_adds_letters(old outbox, outbox)

  line_up(edit outbox, edit tx, buyer_id, Unsent { letter, mail_key: tx.new_id() })
}

fn line_up(edit outbox: Outbox, edit tx: Tx, buyer_id: Str, unsent: Unsent) {
  claim only_adds_letters(old outbox, outbox)

  newest = outbox.all().under(buyer_id).reversed().limit(1).keys().first()
  outbox.insert((buyer_id, (newest?.1 else 0) + 1), Private(buyer_id, unsent))
  if newest is none {
    Rounds {}.add(edit tx, buyer_id, buyer_id)
  } else {
    Rounds {}.retry_now_for(edit tx, buyer_id)  // The relay may be back.
  }
}

fn oldest(db: State, buyer_id: Str) -> ((Text, Int), Private<Unsent>)? {
  db.outbox.all().under(buyer_id).limit(1).to_list().first()
}

// Sends the letters until the server stops. The queue never gives up a job, since that would strand
// the buyer's later letters. A try outlasts the relay's time limits, so that it sees them run out.
pub fn send_all() {
  options = jobs.Options { give_up: :not_ever, try_timeout: 5m }
  Rounds {}.run(database, :one_peer, send_oldest, move_on, options)
}

// Returns the letter's number once it has been sent or given up. It's given up if it's refused for
// good, or still fails after three days.
fn send_oldest(job: jobs.Job<Text>) -> Int {
  ((_, number), stored) =
    oldest(database.state(), job.value) else panic("a job has a letter to send")
  unsent = copy stored.read(private_rows.read_as(job.value)) else panic("a letter is its buyer's")
  verdict = send(unsent) catch e { :retry(e) }
  jobs.require_sent(verdict) catch e {
    if verdict is not :give_up(..) and Clock.now() - job.added_at < 72h { fail e }
    Log.record(
      LogRecord.with_level(:error, "letters: gave up on {unsent.mail_key}, for {job.value}: {e}")
    )
  }

  number
}

fn move_on(edit db: State, edit tx: Tx, buyer_id: Text, number: Int) {
  db.outbox.remove((buyer_id, number))
  if oldest(db, buyer_id) is not none { Rounds {}.add(edit tx, buyer_id, buyer_id) }
}

fn send(unsent: Unsent) -> error.Verdict<Text> {
  (letter, mailer) = (unsent.letter, mail_settings.mailer())
  address = smtp.Address.parse_international(letter.to)
    else return :give_up(error.other("that isn't an email address"), none)
  link: Href = "{mail_settings.site_url()}/boxes"
  message = smtp.Mail {
    sender: smtp.Mailbox { name: letter.shop_name, address: mailer.sender },
    to: [smtp.Mailbox { name: "", address }],
    subject: letter.subject,
    text: "{letter.text}\nYour boxes: {link}\n",
  }

  mail.try_send_smtp(mailer.relay, unsent.mail_key, message, mail.Options { command_timeout: 1m })
}

// Before there was an outbox, each letter was a job in this queue.
data OldLetters {}

OldLetters is jobs.Queue {
  name = "letters"
  Value = Letter
}

// Moves those that are still waiting to the outbox. This runs before the server takes any calls.
pub fn adopt_old_letters() {
  all = database.jobs()
  if all.count(OldLetters {}) + all.count_given_up(OldLetters {}) == 0 { return }
  for batch in database.state().names.all().keys().chunks(1_000) {
    database.change(rules.no_caller(), (db, tx) => {
      for buyer_id in batch { adopt_for(edit db, edit tx, buyer_id) }
    })
  }
}

fn adopt_for(edit db: State, edit tx: Tx, buyer_id: Str) {
  var waiting: List<jobs.Job<Letter>> = []
  while OldLetters {}.first_for(tx, buyer_id) is some(job) {
    OldLetters {}.cancel(edit tx, job)
    waiting.push(job)
  }

  OldLetters {}.remove_for(edit tx, buyer_id)  // The rest had been given up.
  waiting.sort_by(job => job.added_at)
  for job in waiting {
    line_up(edit db.outbox, edit tx, buyer_id, Unsent {
      letter: job.value,
      mail_key: job.idempotency_key,
    })
  }
}
