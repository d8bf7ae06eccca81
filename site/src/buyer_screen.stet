// One buyer's balance and entries, where staff record money.
import calls { Seen }
import widgets/dialog
import widgets/toasts
import ../../share/ledger { Amount, EntryKind }
import ../../share/money { Money }
import ../../src/account
import ../../src/payments { Revision }
import ../../src/shop
import ./balance_views { EntryTable, BalanceSummary }
import ./layout { Field, Wide }
import ./words

// These are fixed as the form opens. The amount mustn't follow a box that grows meanwhile, since it
// may already have been checked against a transfer.
data OpenForm { kind: EntryKind, amount: Money?, revision: Revision }

view BuyerScreen(id: Text) at "/payments/{id}" in Wide {
  live me = await Server.account.me()
  live shop = await Server.shop.front()
  live buyer = await Server.payments.one(id)
  live balance = @buyer.statement.balance
  live is_maker = @me?.is_admin == true
  var open: OpenForm? = none

  fn open_form(kind: EntryKind) {
    amount = if kind is :payment and @balance.owed > 0 { some(@balance.owed) } else { none }
    @open = OpenForm { kind, amount, revision: @buyer.revision }
  }

  fn record(amount: Amount, note: Text) {
    sent = @open else return

    // allow(unchecked-edit): The revision is the one that the form opened on, and no refresh moves it.
    await Server.payments.record(Seen.of(sent.revision), sent.kind, amount, note) catch e {
      // Once they've been told, and can see the new entries, they may send it again.
      if e.code == "entries_changed" and @open is not none {
        @open = OpenForm { ..sent, revision: @buyer.revision }
      }

      fail e
    }

    @open = none
    toasts.show("The {sent.kind.name} is recorded.", kind: :success)
  }

  fn strike_out(position: Int) {
    if await dialog.confirm(
      "Strike out the {words.entry(@buyer.statement.entries[position], @shop)}?",
      "It stays listed and stops counting, and {@buyer.name} is emailed. This can't be undone.",
      accept: "Strike it out",
      is_destructive: true,
    ) {
      await Server.payments.strike_out(id, position)
    }
  }

  <title>"{@buyer.name}'s balance"</title>
  <header>
    <hgroup>
      <h1>"{@buyer.name}'s balance"</h1>
      <p class="buyer-account">
        <span>{@buyer.email}</span>
        <span class="reference">{@buyer.statement.reference}</span>
      </p>
    </hgroup>
    if not @buyer.may_record {
      <p class="muted">
        "You can't record a payment or a refund for yourself. Ask someone else to."
      </p>
    } else if @open is none {
      <div class="row">
        <button class="primary" on.click={open_form(:payment)}>"Record a payment"</button>
        <button on.click={open_form(:refund)}>"Record a refund"</button>
        if @is_maker {
          <button on.click={open_form(:allowance)}>"Give an allowance"</button>
        }
      </div>
    }
  </header>
  <BalanceSummary balance={@balance} shop={@shop}/>
  if @open is some(open) {
    // allow(unchecked-edit): This adds an entry, and replaces nothing.
    <form class="card entry-form" on.submit={await record(form)}>
      <h2>"Record {open.kind.noun}"</h2>
      <Field
        label="Amount in {@shop.currency.code}"
        name="amount"
        value={open.amount}
        inputmode="decimal"
        autocomplete="off"
        autofocus
      />
      <Field label="Note for staff, if any" name="note" autocomplete="off"/>
      <footer>
        <button type="button" on.click={@open = none}>"Cancel"</button>
        <button class="primary">"Record {open.kind.name}"</button>
      </footer>
    </form>
  }
  <EntryTable
    entries={@buyer.statement.entries}
    remarks={@buyer.remarks}
    shop={@shop}
    may_strike_out={@is_maker}
    on.strike_out={await strike_out(value)}
  />
}
