// Every cutting that staff have listed.
import fields
import icons { Icon }
import extra/data_table { DataTable, FilterOption }
import ../../share/cutting { Details }
import ../../share/money { Money }
import ../../src/shop
import ../../src/stock { Standing, Stocked }
import ./layout { Wide }
import ./words

table label_of(standing: Standing) -> Str {
  :on_sale  => "On sale"
  :off_sale => "Off sale"
  :claimed  => "Claimed"
  :shipped  => "Shipped"
}

data Row {
  id: Text,
  name: Text,
  price: Money,
  space: Int,
  wait_days: Int,
  standing: Standing,
  buyer: Text,
}

Row is fields.Fields

fn row_for(cutting: Stocked) -> Row {
  Details { name, price, space, wait_days, .. } = cutting.details
  buyer = cutting.holder?.buyer else ""
  Row { id: cutting.id, name, price, space, wait_days, standing: cutting.standing, buyer }
}

view StockScreen() at "/cuttings" in Wide {
  live shop = await Server.shop.front()
  live cuttings = await Server.stock.all()
  live standings = Standing.all.map(it => FilterOption { value: it.name, label: label_of(it) })
  live columns = [
    data_table.column("name", "Cutting", cell_class: "wrap"),
    data_table.column("price", "Price"),
    data_table.column("space", "Spaces"),
    data_table.column("wait_days", "Can wait"),
    data_table.column("standing", "Status", options: @standings),
    data_table.column("buyer", "Buyer"),
  ]
  live table = data_table.table(@cuttings.map(row_for), row => row.id, @columns)

  <title>"Cuttings"</title>
  <header>
    <h1>"Cuttings"</h1>
    <a class="button primary" href="/cuttings/new"><Icon name={icons.plus}/>"List a cutting"</a>
  </header>
  if @cuttings.is_empty() {
    <div class="empty">
      <h2>"Nothing is listed yet"</h2>
      <p>"List your first cutting, and it goes on sale straight away."</p>
    </div>
  } else {
    <div class="card table-card">
      <DataTable table={@table} label="Cuttings">
        view cell(row, field) {
          match field {
            "name" => <a class="row-link" href="/cuttings/{row.id}">{row.name}</a>
            "price" => "{words.price(row.price, @shop)}"
            "wait_days" => "{words.days(row.wait_days)}"
            "standing" => <StandingBadge standing={row.standing}/>
            else => "{@table.cell_text(row, field)}"
          }
        }
      </DataTable>
    </div>
  }
}

pub view StandingBadge(standing: Standing) {
  <span class="badge" class.success={standing is :on_sale} class.warning={standing is :claimed}>
    {label_of(standing)}
  </span>
}
