// Scenes run the real main on a simulated network, disk and clock.
import server/scenarios
import ./fixtures { joined }  // so that stet eval has it

// Starts the server and runs a scene.
pub fn play(scene: fn()) { play_on([], scene) }

// A release from before payments saved these files on March 1. Ann has a box of $9 that has
// shipped, and an open one of $25. Bo has a closed one of $32, and Cy has none.
const old_head: [u8] = embed "../test/before_payments/state.0"
const old_log: [u8] = embed "../test/before_payments/state.1"
const old_end: [u8] = embed "../test/before_payments/state.end"

pub fn play_from_before_payments(scene: fn()) {
  play_on(
    [("data/state.0", old_head), ("data/state.1", old_log), ("data/state.end", old_end)],
    scene,
  )
}

// A release from before the outbox was killed during a mail outage. Ann's box of $9 had shipped,
// and then a payment of $90 was recorded and struck out. Bo had paid $1, whose email was refused
// for good, and then $2.
const outage_log: [u8] = embed "../test/before_outbox/state.0"
const outage_head: [u8] = embed "../test/before_outbox/state.1"

pub fn play_from_before_outbox(scene: fn()) {
  play_on([("data/state.0", outage_log), ("data/state.1", outage_head)], scene)
}

fn play_on(files: [(Str, [u8])], scene: fn()) {
  settings: [Str] = [
    "ADMIN_EMAIL=admin@example.com",
    "ADMIN_PASSWORD=a-password",
    "SMTP={scenarios.mail_relay_address("smtp")}",
    "MAIL_FROM=app@example.com",
    "SITE_URL=https://app.example",
  ]

  scenarios.run(main, settings: settings, files: files, scene)
}
