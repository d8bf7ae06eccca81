// Who owes and who's in credit, with a search that finds any buyer.
import fields
import extra/data_table { Query }
import ../../share/money { Money }
import ../../src/payments { Buyer }
import ../../src/shop
import ./layout { Wide }
import ./words

data Row { id: Text, name: Text, email: Text, reference: Text, owed: Money, credit: Money }
Row is fields.Fields

fn row_for(buyer: Buyer) -> Row {
  Buyer { id, name, email, reference, owed, credit } = buyer
  Row { id, name, email, reference, owed, credit }
}

view PaymentsScreen(edit search: Text = "") at "/payments" in Wide {
  live shop = await Server.shop.front()
  live buyers = await Server.payments.everyone()
  var paging = Query {}

  // Only a search finds those who are paid up.
  live listed = @buyers.filter(it => not @search.is_blank() or it.owed > 0 or it.credit > 0)
  live columns = [
    data_table.column("name", "Buyer", sortable: false, cell_class: "wrap"),
    data_table.column("email", "Account", sortable: false, cell_class: "wrap", also_shows: [
      "reference",
    ]),
    data_table.column("owed", "Balance", sortable: false, searchable: false),
  ]
  live table = data_table.table(
    @listed.map(row_for),
    row => row.id,
    @columns,
    Query { ..@paging, search: @search },
    on.query: (@search, @paging) = (value.search, value),
  )

  <title>"Payments"</title>
  <h1>"Payments"</h1>
  <dl class="stats">
    <div><dt>"Owed"</dt><dd>{words.price(@buyers.sum(it => it.owed), @shop)}</dd></div>
    <div><dt>"In credit"</dt><dd>{words.price(@buyers.sum(it => it.credit), @shop)}</dd></div>
  </dl>
  <div class="card stack table-card">
    <div class="buyer-search">
      <data_table.Search table={@table} label="Reference, name or email"/>
    </div>
    <data_table.Table table={@table} label="Balances" empty="Everyone is paid up.">
      view cell(row, field) {
        match field {
          "name" => <a class="row-link" href="/payments/{row.id}">{row.name}</a>
          "email" => <span>
            "{row.email} " <span class="reference muted">{row.reference}</span>
          </span>
          "owed" => "{words.balance(row.owed, row.credit, @shop)}"
          else => "{@table.cell_text(row, field)}"
        }
      }
    </data_table.Table>
    <data_table.Footer table={@table}/>
  </div>
}
