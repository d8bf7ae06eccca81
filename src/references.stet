// The reference that a buyer puts on a transfer. Every account has one, since staff can buy too.
import server/backend { Tx }
import server/private_rows { Private }
import server/rules
import ./state { database, Reference, State }

// No two of these look alike in handwriting, and with no vowels they can't spell a word.
const alphabet = "3479CDFHJKMNPRTWX"

// Does nothing if they have one.
pub fn give(edit db: State, edit tx: Tx, user_id: Str) {
  if db.references.has(user_id) { return }
  db.references.insert(user_id, Private(user_id, unused(db, edit tx)))
}

// It's random, so that a slip of the pen is unlikely to give someone else's.
fn unused(db: State, edit tx: Tx) -> Reference {
  loop {
    // The end of an id can't be guessed.
    reference = spelled(tx.new_id().bytes[20..].parse_digits(16) else panic("an id is in hex"))
    if db.references.count_by(it => it.text, reference) == 0 { return reference }
  }
}

fn spelled(number: Int) -> Reference {
  var text = "", left = number
  for _ in 0..6 {
    text.push(alphabet[left % alphabet.size])
    left /= alphabet.size
  }

  Reference.of(text) else panic("six characters fit")
}

// For those who joined before there were references. This runs before the server takes any calls.
pub fn give_to_everyone() {
  saved = database.state()
  missing = saved.names.all().keys().filter(id => not saved.references.has(id))
  for batch in missing.chunks(5_000) {
    database.change(rules.no_caller(), (db, tx) => {
      for id in batch { give(edit db, edit tx, id) }
    })
  }
}
