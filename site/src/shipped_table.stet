// The boxes that staff have shipped.
import fields
import locale
import time { Date }
import extra/data_table { DataTable }
import ../../share/money { Money }
import ../../src/shipping { Order }
import ../../src/shop { Shop }
import ./parcel_views { PaidBadge }
import ./words

data Row {
  id: Text,
  buyer: Text,
  day: Date,
  contents: Text,
  tracking: Text,
  total: Money,
  owed: Money?,
}

Row is fields.Fields

fn row_for(order: Order) -> Row? {
  box = order.box
  :shipped(day) = box.stage else return none
  contents = words.contents(box.parcel)
  Row {
    id: box.id,
    buyer: order.buyer,
    day,
    contents,
    tracking: box.tracking,
    total: box.parcel.total(),
    owed: order.owed,
  }
}

pub view ShippedTable(shop: Shop) {
  live orders = Server.shipping.shipped()
  live columns = [
    data_table.column("buyer", "Buyer"),
    data_table.column("day", "Shipped"),
    data_table.column("contents", "Contents", sortable: false, cell_class: "wrap"),
    data_table.column("tracking", "Tracking", sortable: false),
    data_table.column("total", "Total"),
    data_table.column("owed", "Payment", searchable: false),
  ]
  live table =
    data_table.table(@orders.map(all => all.filter_map(row_for)), row => row.id, @columns)

  if @orders?.size == 0 {
    <p class="empty">"Nothing has shipped yet."</p>
  } else {
    <div class="card table-card">
      <DataTable table={@table} label="Shipped boxes">
        view cell(row, field) {
          match field {
            "buyer" => <a class="row-link" href="/shipping/{row.id}">{row.buyer}</a>
            "day" => "{locale.date(row.day)}"
            "total" => "{words.price(row.total, shop)}"
            "owed" => <PaidBadge owed={row.owed} shop={shop}/>
            else => "{@table.cell_text(row, field)}"
          }
        }
      </DataTable>
    </div>
  }
}
