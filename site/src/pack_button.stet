import icons { Icon }
import widgets/dialog
import ../../src/shipping { Order }
import ../../src/shop { Shop }
import ./words

// Locks a waiting box, or unlocks one that's being packed.
pub view PackButton(order: Order, shop: Shop) {
  fn start() {
    deadline = order.box.parcel.deadline()
    var warnings = List<Text>()
    if order.box.stage is :open and deadline > shop.today {
      warnings.push(
        "{words.could_wait(deadline)} If it's packed now, anything more will need new postage."
      )
    }

    if words.still_owes(order.owed, shop) is some(warning) { warnings.push(warning) }
    if not warnings.is_empty() {
      is_sure = await dialog.confirm(
        "Start packing {order.buyer}'s box?",
        warnings.join(" "),
        accept: "Start packing",
        decline: "Not yet",
      )
      if not is_sure { return }
    }

    await Server.shipping.start_packing(order.box.id)
  }

  fn stop() {
    if await dialog.confirm(
      "Stop packing {order.buyer}'s box?",
      "Throw the slip away, since its buyer will be able to change the box again.",
      accept: "Stop packing",
      decline: "Keep packing",
    ) {
      await Server.shipping.stop_packing(order.box.id)
    }
  }

  if order.box.stage is :packing(_) {
    <button aria-label="Stop packing {order.buyer}'s box" on.click={await stop()}>
      <Icon name={icons.lock_open}/> "Stop packing"
    </button>
  } else {
    <button aria-label="Start packing {order.buyer}'s box" on.click={await start()}>
      <Icon name={icons.lock}/> "Start packing"
    </button>
  }
}
