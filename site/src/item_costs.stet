// What each item of the list costs at each store.
import fields
import extra/data_table { column }
import ../../share/money { dollars }
import ../../src/comparison { Comparison, Line }

data Row { id: Text, name: Text, amount: Text }
Row is fields.Fields

pub view ItemCosts(compared: Comparison) {
  live rows = compared.lines.map(line => Row {
    id: line.item.staple.id,
    name: line.item.staple.details.name,
    amount: line.item.amount.label(),
  })

  live store_columns = compared.costs.map(
    cost => column(cost.store.id, cost.store.details.name, numeric: true, has_data: false)
  )
  live columns =
    [column("name", "Staple"), column("amount", "You need", sortable: false)] + @store_columns
  live table = data_table.table(@rows, row => row.id, @columns)

  <data_table.Table table={@table} label="Item by item" class="pin-first by-store">
    view cell(row, field) {
      match field {
        "name" => <a class="row-link" href="/prices/{row.id}">{row.name}</a>
        "amount" => "{row.amount}"
        else => {
          line = compared.lines.first_where(it => it.item.staple.id == row.id) else return
          <CostCell line={line} store_id={field}/>
        }
      }
    }
  </data_table.Table>
  <data_table.Footer table={@table}/>
}

view CostCell(line: Line, store_id: Str) {
  if line.baskets.get(store_id) is some(basket) {
    is_lowest = line.baskets.all((_, other) => basket.cost <= other.cost)
    if is_lowest { <mark>{dollars(basket.cost)}</mark> } else { {dollars(basket.cost)} }
  } else {
    <span class="muted">"No price"</span>
  }
}
