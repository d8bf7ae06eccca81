// The wording of the emails that tell a buyer what staff have done to their box or their entries.
// Each ends with their balance, so pass the State once it has been changed, and then give the
// letter to `outbox.post`.
import server/backend { Staff, Tx, User }
import ../share/ledger { Entry }
import ../share/money { Money }
import ../share/parcel { Item, Parcel }
import ./state { Letter, SavedBox, State }
import ./statements { statement }

pub fn shipped(db: State, tx: Tx, staff: Staff, box: SavedBox, tracking: Str) -> Letter {
  var text = "Your box is on its way.\n\n{receipt(db, box.parcel)}"
  if not tracking.is_blank() { text.add("\nTracking number: {tracking}\n") }
  written(db, tx, staff, box.buyer_id, "Your box has shipped", text)
}

// `box` is as it was with the item still in it.
pub fn taken_out(db: State, tx: Tx, staff: Staff, box: SavedBox, item: Item) -> Letter {
  outcome = match box.parcel.minus(item.cutting_id) {
    some(rest) => "Your box now ships by {rest.deadline()}.\n\n{receipt(db, rest)}"
    none => "It was the only cutting in that box, so there's no postage to pay either.\n"
  }

  text = "We've taken {item.name} out of your box, and you don't owe anything for it. {outcome}"
  written(db, tx, staff, box.buyer_id, "A change to your box", text)
}

pub fn recorded(db: State, tx: Tx, staff: Staff, buyer_id: Str, entry: Entry) -> Letter {
  text = "We've recorded {entry.kind.noun} of {price(db, entry.amount)}.\n"
  written(db, tx, staff, buyer_id, "We've recorded {entry.kind.noun}", text)
}

pub fn struck_out(db: State, tx: Tx, staff: Staff, buyer_id: Str, entry: Entry) -> Letter {
  what = "{entry.kind.noun} of {price(db, entry.amount)}"
  text = "We've struck out {what}, which was recorded by mistake on {entry.day}.\n"
  written(db, tx, staff, buyer_id, "A correction to your balance", text)
}

fn receipt(db: State, parcel: Parcel) -> Text {
  var text = ""
  for item in parcel.items { text.add(line(db, item.name, item.price)) }
  text
    + line(db, "Postage, {parcel.size().name}", parcel.postage())
    + line(db, "Total", parcel.total())
}

fn line(db: State, label: Str, amount: Money) -> Text { "{label}: {price(db, amount)}\n" }

fn price(db: State, amount: Money) -> Text { "{amount} {db.settings.currency.code}" }

fn balance_lines(db: State, staff: Staff, buyer_id: Str) -> Text {
  theirs = statement(db, User.of_staff(staff), buyer_id)
  (owed, credit) = (theirs.balance.owed, theirs.balance.credit)
  if credit > 0 { return "You're {price(db, credit)} in credit.\n" }
  if owed == 0 { return "You're paid up.\n" }
  var text = "You owe {price(db, owed)} in all.\nYour reference: {theirs.reference}\n"
  if not db.settings.payment_note.is_blank() {
    text.add("How to pay: {db.settings.payment_note}\n")
  }

  text
}

fn written(db: State, tx: Tx, staff: Staff, buyer_id: Str, subject: Str, news: Str) -> Letter {
  text = "{news}\n{balance_lines(db, staff, buyer_id)}"
  to = tx.members.get(buyer_id)?.name else panic("a buyer's account is never removed")
  Letter { to, shop_name: db.settings.name, subject, text }
}
