// A buyer's own balance and entries.
import ../../src/boxes
import ../../src/shop
import ../../src/statements
import ./balance_views { EntryTable, HowToPay, BalanceSummary }
import ./layout { Narrow }

view BalanceScreen() at "/boxes/balance" in Narrow {
  live shop = await Server.shop.front()
  live statement = await Server.statements.mine()
  live payment_note = await Server.boxes.payment_note()

  <title>"Your balance"</title>
  <h1>"Your balance"</h1>
  <div class="card fields notes">
    <div>
      <BalanceSummary balance={@statement.balance} shop={@shop}/>
      <small class="muted">
        "A transfer shows here once the shop has recorded it. Any credit goes toward your next box."
      </small>
    </div>
    <HowToPay note={@payment_note} reference={@statement.reference}/>
  </div>
  <h2>"Entries"</h2>
  <EntryTable entries={@statement.entries} remarks={none} shop={@shop}/>
}
