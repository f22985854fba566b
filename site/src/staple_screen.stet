// One staple's packs at every store, and the reports behind them.
import fields
import locale
import extra/data_table { DataTable, column }
import widgets/dialog
import ../../share/money { Price, dollars }
import ../../src/price_book
import ../../src/reports { PastReport }
import ./layout { Shell }
import ./shelf { ShelfRow }

view StapleScreen(id: Text) at "/prices/{id}" in Shell {
  live found = await Server.price_book.of_staple(id)
  live history = await Server.reports.history(id)
  live emails = await Server.reports.reporter_emails(id)

  <title>{@found.staple.details.name}</title>
  <header>
    <hgroup><h1>{@found.staple.details.name}</h1><p>{@found.staple.details.aisle.label}</p></hgroup>
  </header>
  <ul class="shelves">
    for shelf in @found.shelves key shelf.store.id {
      <ShelfRow shelf={shelf}>
        <a href="/stores/{shelf.store.id}">{shelf.store.details.name}</a>
      </ShelfRow>
    }
  </ul>
  <section>
    <h2>"Latest reports"</h2>
    <History history={@history} emails={@emails}/>
  </section>
}

data Row {
  id: Text,
  store: Text,
  pack: Text,
  price: Price?,
  reporter: Text,
  email: Text?,
  reported_at: Moment,
  may_remove: Bool,
}

Row is fields.Fields

fn Row.new(report: PastReport, emails: Map<Text, Text>) -> Row {
  PastReport { id, store, pack, price, reporter, reported_at, may_remove } = report
  Row {
    id,
    store,
    pack: pack.label(),
    price,
    reporter,
    email: emails.get(id),
    reported_at,
    may_remove,
  }
}

// `emails` is by report id, and is empty for a shopper.
view History(history: [PastReport], emails: Map<Text, Text>) {
  live rows = history.map(report => Row(report, emails))
  live columns = [
    column("store", "Store", filter: true),
    column("pack", "Pack", sortable: false),
    column("price", "Price"),
    column("reporter", "Reported by", cell_class: "wrap", also_shows: ["email"]),
    column("reported_at", "Date"),
    data_table.actions_column("Remove", width: 104),
  ]
  live table = data_table.table(@rows, row => row.id, @columns)

  <DataTable table={@table} label="Latest reports" empty="Nobody has reported this yet.">
    view cell(row, field) {
      match field {
        "price" => if row.price is some(price) { {dollars(price)} } else { "No longer sold" }
        "reporter" => <Reporter row={row}/>
        "reported_at" => "{locale.moment_date(row.reported_at)}"
        "actions" => if row.may_remove { <RemoveButton row={row}/> }
        else => "{@table.cell_text(row, field)}"
      }
    }
  </DataTable>
}

view Reporter(row: Row) {
  <span class="reporter">
    {row.reporter}
    if row.email is some(email) { " " <span>"({email})"</span> }
  </span>
}

view RemoveButton(row: Row) {
  live subject = "{row.reporter}'s report of {row.pack} at {row.store}"

  <button
    class="ghost small"
    aria-label="Remove {@subject}"
    on.click={
      detail = "The pack's price will be the latest one that's left."
      if await dialog.confirm(
        "Remove {@subject}?",
        detail,
        accept: "Remove it",
        is_destructive: true,
      ) {
        await Server.reports.remove(row.id)
      }
    }
  >
    "Remove"
  </button>
}
