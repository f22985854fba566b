// The price book itself: every staple's unit price at every store.
import fields
import extra/data_table { DataTable, column }
import ../../share/money { unit_price_label }
import ../../src/price_book { UnitPrices }
import ./layout { EmptyBook, Shell }

// What the table searches and sorts by. `position` finds the row's prices.
data Row { id: Text, name: Text, aisle: Text, position: Int }
Row is fields.Fields

view PricesScreen() at "/prices" in Shell {
  live book = await Server.price_book.overview()
  live rows = List.filled_by(@book.rows.size, position => {
    staple = @book.rows[position].staple
    Row { id: staple.id, name: staple.details.name, aisle: staple.details.aisle.label, position }
  })

  live store_columns =
    @book.stores.map(store => column(store.id, store.details.name, numeric: true, has_data: false))
  live columns = [
    column("name", "Staple"),
    column("aisle", "Aisle", filter: true, cell_class: "wide-only"),
  ] + @store_columns
  live table = data_table.table(@rows, row => row.id, @columns)

  <title>"Prices"</title>
  <header>
    <hgroup>
      <h1>"Prices"</h1>
      <p>"Each store's best unit price from the last month, with the lowest marked."</p>
    </hgroup>
  </header>
  if @book.stores.is_empty() or @rows.is_empty() {
    <EmptyBook/>
  } else {
    <DataTable table={@table} label="Unit prices" class="pin-first by-store">
      view cell(row, field) {
        match field {
          "name" => <a class="row-link" href="/prices/{row.id}">{row.name}</a>
          "aisle" => <span class="muted">{row.aisle}</span>
          else => {
            prices = @book.rows.get(row.position) else return
            store = @book.stores.find_where(it => it.id == field) else return
            <UnitPriceCell prices={prices} store={store}/>
          }
        }
      }
    </DataTable>
  }
}

view UnitPriceCell(prices: UnitPrices, store: Size) {
  if prices.lowest.get(store) is some(some(price)) {
    label = unit_price_label(price, prices.staple.details.usual.unit)
    is_lowest = price == prices.lowest.filter_map(it => it).min()
    if is_lowest { <mark>{label}</mark> } else { {label} }
  } else {
    <span class="muted">"No price"</span>
  }
}
