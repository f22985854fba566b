// Where an organizer lists the neighborhood's stores.
import editing { Draft }
import widgets/dialog { Dialog }
import ../../src/sample
import ../../src/staples
import ../../src/stores { Details, Store }
import ./layout { Field, FormButtons }
import ./organize { CatalogRow, Organize }

view OrganizeStores() at "/organize" in Organize {
  live listed = await Server.stores.list()
  var is_adding = false
  var edited_id: Text? = none

  <title>"Organize stores"</title>
  <div class="row">
    <p class="muted">"A retired store is left out of every comparison, until you restore it."</p>
    <button class="primary end" on.click={@is_adding = true}>"Add a store"</button>
  </div>
  if @listed.is_empty() { <NoStores/> }
  <ul class="list">
    for store in @listed {
      <CatalogRow
        name={store.details.name}
        note={store.details.address}
        is_retired={store.is_retired}
        on.open={@edited_id = store.id}
        on.retire={await Server.stores.set_retired(store.id, value)}
      />
    }
  </ul>
  if @is_adding { <NewStore on.close={@is_adding = false}/> }
  if @listed.first_where(it => it.id == @edited_id) is some(store) {
    <StoreEditor store={store} on.close={@edited_id = none}/>
  }
}

view NoStores() {
  live groceries = Server.staples.list()

  <div class="empty">
    <p>"Add the stores that your neighbors shop at."</p>
    if @groceries?.size == 0 {
      <p>"Or try the app with four made-up stores, which you can retire afterward."</p>
      <button on.click={await Server.sample.load()}>"Load sample data"</button>
    }
  </div>
}

view NewStore(on.close) {
  var draft = Draft<Details>.blank()

  <Dialog aria-label="New store" on.close={on.close()}>
    <form
      edits={edit @draft}
      key={1}
      on.submit={
        _ = await Server.stores.add(form)
        on.close()
      }
    >
      <h2>"New store"</h2>
      <StoreFields store={edit @draft}/>
      <FormButtons accept="Add store" on.cancel={on.close()}/>
    </form>
  </Dialog>
}

view StoreEditor(store: Store, on.close) {
  var draft = Draft.of(store.details)

  <Dialog aria-label="Edit store" on.close={on.close()}>
    <form
      edits={edit @draft}
      key={store.id}
      on.submit={
        await Server.stores.update(store.id, form)
        on.close()
      }
    >
      <h2>"Edit store"</h2>
      <StoreFields store={edit @draft}/>
      <FormButtons accept="Save" on.cancel={on.close()}/>
    </form>
  </Dialog>
}

view StoreFields(edit store: Draft<Details>) {
  <Field label="Name" value={edit @store.name} required autofocus/>
  <Field label="Address" value={edit @store.address}/>
}
