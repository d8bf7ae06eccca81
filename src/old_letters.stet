// A one-time upgrade, for data from before there was an outbox. Each letter was then a job in a
// queue of its own.
import server/backend { Tx }
import server/jobs
import server/rules
import ./outbox { line_up }
import ./state { database, Letter, Outbox, Unsent }
import ./valid { only_adds_letters }

data OldLetters {}

OldLetters is jobs.Queue {
  name = "letters"
  Value = Letter
}

// This runs before the server takes any calls, so these letters go before any new one.
pub fn move_to_outbox() {
  all = database.jobs()
  if all.count(OldLetters {}) + all.count_given_up(OldLetters {}) == 0 { return }
  for batch in database.state().names.all().keys().chunks(1_000) {
    database.change(rules.no_caller(), (db, tx) => move_batch(edit db.outbox, edit tx, batch))
  }
}

fn move_batch(edit outbox: Outbox, edit tx: Tx, buyer_ids: [Text]) {
  claim only_adds_letters(old outbox, outbox)

  for buyer_id in buyer_ids { move_for(edit outbox, edit tx, buyer_id) }
}

fn move_for(edit outbox: Outbox, edit tx: Tx, buyer_id: Str) {
  claim only_adds_letters(old outbox, outbox)

  var waiting: List<jobs.Job<Letter>> = []
  while OldLetters {}.first_for(tx, buyer_id) is some(job) {
    OldLetters {}.cancel(edit tx, job)
    waiting.push(job)
  }

  OldLetters {}.remove_for(edit tx, buyer_id)  // The rest had been given up.
  waiting.sort_by(job => job.added_at)
  for job in waiting {
    line_up(edit outbox, edit tx, buyer_id, Unsent {
      letter: job.value,
      mail_key: job.idempotency_key,
    })
  }
}
