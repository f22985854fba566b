// The neighborhood's stores, and one store's shelves, for a shopper who is standing in it.
import text_search
import ../../share/aisles { Aisle }
import ../../src/price_book { Coverage }
import ./layout { EmptyBook, Shell }
import ./shelf { ShelfRow }

view StoresScreen() at "/stores" in Shell {
  live listed = await Server.price_book.coverage()

  <title>"Stores"</title>
  <header>
    <hgroup>
      <h1>"Stores"</h1><p>"Out shopping? Pick your store, and report what you see."</p>
    </hgroup>
  </header>
  if @listed.is_empty() { <EmptyBook/> }
  <ul class="store-cards">
    for coverage in @listed key coverage.store.id { <StoreCard coverage={coverage}/> }
  </ul>
}

view StoreCard(coverage: Coverage) {
  Coverage { store, priced, staple_count } = coverage

  <li class="card stack">
    <hgroup><h2>{store.details.name}</h2><p>{store.details.address}</p></hgroup>
    <label>
      "{priced} of {staple_count.with_noun("staple", "staples")} priced in the last month"
      <progress value={priced} max={max(staple_count, 1)}></progress>
    </label>
    <a class="button" href="/stores/{store.id}" aria-label="Report prices at {store.details.name}">
      "Report prices"
    </a>
  </li>
}

view StoreScreen(id: Text, edit search: Text = "") at "/stores/{id}" in Shell {
  live found = await Server.price_book.at_store(id)
  live matches =
    @found.shelves.filter(shelf => text_search.contains(shelf.staple.details.name, @search))

  <title>{@found.store.details.name}</title>
  <header>
    <hgroup><h1>{@found.store.details.name}</h1><p>{@found.store.details.address}</p></hgroup>
    <input
      type="search"
      class="shelf-search"
      aria-label="Find a staple"
      placeholder="Find a staple"
      value={edit @search}
    />
  </header>
  if @found.shelves.is_empty() {
    <EmptyBook/>
  } else if @matches.is_empty() {
    <p class="empty">"No staple matches. An organizer can add one."</p>
  }
  for aisle in Aisle.all {
    shelves = @matches.filter(shelf => shelf.staple.details.aisle == aisle)
    if shelves.is_empty() { continue }
    <section class="aisle">
      <h2>{aisle.label}</h2>
      <ul class="shelves">
        for shelf in shelves key shelf.staple.id {
          <ShelfRow shelf={shelf}>
            <a href="/prices/{shelf.staple.id}">{shelf.staple.details.name}</a>
          </ShelfRow>
        }
      </ul>
    </section>
  }
}
