// Emails that tell a buyer what staff have done to their box or their entries. Each is queued in
// the change that it's about, so none is sent for a change that wasn't saved. Each ends with their
// balance, so pass the State once it has been changed.
import error
import json { Json }
import smtp
import server/backend { Staff, Tx, User }
import server/jobs
import server/mail
import ../share/ledger { Entry }
import ../share/money { Money }
import ../share/parcel { Item, Parcel }
import ./mail_settings
import ./state { database, SavedBox, State }
import ./statements { statement }

data Letter { to: Text, shop_name: Text, subject: Text, text: Text }
Letter is Json { is_saved = true }

data Letters {}

Letters is jobs.Queue {
  name = "letters"
  Value = Letter
}

pub fn say_shipped(db: State, edit tx: Tx, staff: Staff, box: SavedBox, tracking: Str) {
  var text = "Your box is on its way.\n\n{receipt(db, box.parcel)}"
  if not tracking.is_blank() { text.add("\nTracking number: {tracking}\n") }
  post(db, edit tx, staff, box.buyer_id, "Your box has shipped", text)
}

// `box` is as it was with the item still in it.
pub fn say_taken_out(db: State, edit tx: Tx, staff: Staff, box: SavedBox, item: Item) {
  outcome = match box.parcel.minus(item.cutting_id) {
    some(rest) => "Your box now ships by {rest.deadline()}.\n\n{receipt(db, rest)}"
    none => "It was the only cutting in that box, so there's no postage to pay either.\n"
  }

  text = "We've taken {item.name} out of your box, and you don't owe anything for it. {outcome}"
  post(db, edit tx, staff, box.buyer_id, "A change to your box", text)
}

pub fn say_recorded(db: State, edit tx: Tx, staff: Staff, buyer_id: Str, entry: Entry) {
  text = "We've recorded {entry.kind.noun} of {price(db, entry.amount)}.\n"
  post(db, edit tx, staff, buyer_id, "We've recorded {entry.kind.noun}", text)
}

pub fn say_struck_out(db: State, edit tx: Tx, staff: Staff, buyer_id: Str, entry: Entry) {
  what = "{entry.kind.noun} of {price(db, entry.amount)}"
  text = "We've struck out {what}, which was recorded by mistake on {entry.day}.\n"
  post(db, edit tx, staff, buyer_id, "A correction to your balance", text)
}

fn receipt(db: State, parcel: Parcel) -> Text {
  var text = ""
  for item in parcel.items { text.add(line(db, item.name, item.price)) }
  text
    + line(db, "Postage, {parcel.size().name}", parcel.postage())
    + line(db, "Total", parcel.total())
}

fn line(db: State, label: Str, amount: Money) -> Text { "{label}: {price(db, amount)}\n" }

fn price(db: State, amount: Money) -> Text { "{amount} {db.settings.currency.code}" }

fn standing(db: State, staff: Staff, buyer_id: Str) -> Text {
  theirs = statement(db, User.of_staff(staff), buyer_id)
  (owed, credit) = (theirs.balance.owed, theirs.balance.credit)
  if credit > 0 { return "You're {price(db, credit)} in credit.\n" }
  if owed == 0 { return "You're paid up.\n" }
  var text = "You owe {price(db, owed)} in all.\nYour reference: {theirs.reference}\n"
  if not db.settings.payment_note.is_blank() {
    text.add("How to pay: {db.settings.payment_note}\n")
  }

  text
}

fn post(db: State, edit tx: Tx, staff: Staff, buyer_id: Str, subject: Str, news: Str) {
  text = "{news}\n{standing(db, staff, buyer_id)}"
  to = tx.members.get(buyer_id)?.name else panic("a buyer's account is never removed")
  Letters {}.add(edit tx, buyer_id, Letter { to, shop_name: db.settings.name, subject, text })
}

// Sends the letters until the server stops. One that can't be sent is tried again for three days.
pub fn send_all() { Letters {}.run_calls(database, :one_peer, send) }

fn send(job: jobs.Job<Letter>) {
  (letter, mailer) = (job.value, mail_settings.mailer())
  address = smtp.Address.parse_international(letter.to)
    else fail jobs.give_up(error.other("that isn't an email address"))
  link: Href = "{mail_settings.site_url()}/boxes"
  message = smtp.Mail {
    sender: smtp.Mailbox { name: letter.shop_name, address: mailer.sender },
    to: [smtp.Mailbox { name: "", address }],
    subject: letter.subject,
    text: "{letter.text}\nYour boxes: {link}\n",
  }

  jobs.require_sent(mail.try_send_smtp(mailer.relay, job.idempotency_key, message))
}
