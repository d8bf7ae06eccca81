// The parts that show a balance, for its buyer and for staff alike.
import fields
import locale
import time { Date }
import extra/data_table { Column }
import ../../share/ledger { Entry }
import ../../share/money { Money }
import ../../src/balance { Balance }
import ../../src/payments { ShownRemark }
import ../../src/shop { Shop }
import ../../src/statements { Statement }
import ./words

// This is none for a box that's outside the balance.
pub fn owed_on(statement: Statement, box_id: Str) -> Money? {
  statement.balance.shares.first_where(it => it.bill.box_id == box_id)?.owed
}

// A balance, and the two sums that it can be checked against.
pub view BalanceSummary(balance: Balance, shop: Shop) {
  <div class="balance">
    <p class="bottom-line">{words.balance(balance.owed, balance.credit, shop)}</p>
    <dl class="receipt">
      <div>
        <dt>"Boxes that count " <small class="muted">"Their cuttings and postage"</small></dt>
        <dd>{words.price(balance.billed, shop)}</dd>
      </div>
      <div>
        <dt>"Money " <small class="muted">"Payments and allowances, less refunds"</small></dt>
        <dd>{words.price(balance.money, shop)}</dd>
      </div>
    </dl>
  </div>
}

pub view HowToPay(note: Str, reference: Str) {
  <div class="how-to-pay">
    <h3>"How to pay"</h3>
    if not note.is_blank() { <p>{note}</p> }
    <p>"Your reference is " <strong class="reference">{reference}</strong></p>
  </div>
}

data Row {
  position: Int,
  day: Date,
  kind: Text,
  amount: Money,
  is_struck_out: Bool,
  made_by: Text,
  note: Text,
}

Row is fields.Fields

// The newest comes first.
fn rows_for(entries: [Entry], remarks: [ShownRemark]) -> List<Row> {
  rows = List.filled_by(entries.size, position => {
    Entry { kind, amount, day, is_struck_out } = entries[position]
    (made_by, note) = (remarks.get(position)?.made_by else "", remarks.get(position)?.note else "")
    Row { position, day, kind: kind.label, amount, is_struck_out, made_by, note }
  })

  rows.reversed()
}

// Only staff have `remarks`. `on.strike_out` is given the entry's position.
pub view EntryTable(
  entries: List<Entry>,
  remarks: List<ShownRemark>?,
  shop: Shop,
  may_strike_out: Bool = false,
  on.strike_out: Int,
) {
  live columns = columns_for(remarks is not none)
  live table =
    data_table.table(rows_for(entries, remarks else []), row => "{row.position}", @columns)

  if entries.is_empty() {
    <p class="empty">"Nothing has been recorded yet."</p>
  } else {
    <div class="card stack table-card">
      <data_table.Table table={@table} label="Entries">
        view cell(row, field) {
          match field {
            "day" => "{locale.date(row.day)}"
            "amount" if row.is_struck_out => <s>{words.price(row.amount, shop)}</s>
            "amount" => "{words.price(row.amount, shop)}"
            "is_struck_out" if row.is_struck_out => <span class="badge">"Struck out"</span>
            "is_struck_out" => if may_strike_out {
              <button
                class="ghost small"
                aria-label="Strike out the {words.entry(entries[row.position], shop)}"
                on.click={await on.strike_out(row.position)}
              >
                "Strike out"
              </button>
            }
            else => "{@table.cell_text(row, field)}"
          }
        }
      </data_table.Table>
      <data_table.Footer table={@table}/>
    </div>
  }
}

fn columns_for(has_remarks: Bool) -> List<Column> {
  var columns: List<Column> = [
    data_table.column("day", "Day"),
    data_table.column("kind", "Kind"),
    data_table.column("amount", "Amount"),
  ]
  if has_remarks {
    columns.push(data_table.column("made_by", "Made by", cell_class: "wrap"))
    columns.push(data_table.column("note", "Note", sortable: false, cell_class: "wrap"))
  }

  columns + [data_table.column("is_struck_out", "Correction", sortable: false)]
}
