// The neighborhood's stores.
import ../../src/stores
import ./layout { Shell }

view StoresScreen() at "/" in Shell {
  live listed = await Server.stores.list()

  <title>"Stores"</title>
  <h1>"Stores"</h1>
  <ul class="list">
    for store in @listed { <li><h2>{store.details.name}</h2></li> }
  </ul>
}
