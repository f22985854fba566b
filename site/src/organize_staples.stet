// Where an organizer lists the groceries whose prices the book follows.
import editing { Draft }
import widgets/dialog { Dialog }
import ../../share/aisles { Aisle }
import ../../share/amounts { Amount, Unit }
import ../../src/staples { Details, Staple }
import ./amount_fields { AmountFields }
import ./layout { Field, FormButtons }
import ./organize { CatalogRow, Organize }

view OrganizeStaples() at "/organize/staples" in Organize {
  live listed = await Server.staples.list()
  var is_adding = false
  var edited_id: Text? = none

  <title>"Organize staples"</title>
  <div class="row">
    <p class="muted">"A retired staple takes no more reports, and can't be added to a list."</p>
    <button class="primary end" on.click={@is_adding = true}>"Add a staple"</button>
  </div>
  if @listed.is_empty() {
    <p class="empty">"Add the groceries that most households buy."</p>
  }
  <ul class="list">
    for staple in @listed {
      <CatalogRow
        name={staple.details.name}
        note="{staple.details.aisle.label} · usually {staple.details.usual.label()}"
        is_retired={staple.is_retired}
        on.open={@edited_id = staple.id}
        on.retire={await Server.staples.set_retired(staple.id, value)}
      />
    }
  </ul>
  if @is_adding { <NewStaple on.close={@is_adding = false}/> }
  if @listed.first_where(it => it.id == @edited_id) is some(staple) {
    <StapleEditor staple={staple} on.close={@edited_id = none}/>
  }
}

view NewStaple(on.close) {
  var draft = Draft<Details>.blank().preset((edit new) => {
    new.aisle.set(:pantry)
    new.usual.set(Amount { quantity: 1, unit: :lb })
  })

  <Dialog aria-label="New staple" on.close={on.close()}>
    <form
      edits={edit @draft}
      key={1}
      on.submit={
        _ = await Server.staples.add(form)
        on.close()
      }
    >
      <h2>"New staple"</h2>
      <StapleFields units={Unit.all} staple={edit @draft}/>
      <FormButtons accept="Add staple" on.cancel={on.close()}/>
    </form>
  </Dialog>
}

view StapleEditor(staple: Staple, on.close) {
  var draft = Draft.of(staple.details)

  <Dialog aria-label="Edit staple" on.close={on.close()}>
    <form
      edits={edit @draft}
      key={staple.id}
      on.submit={
        await Server.staples.update(staple.id, form)
        on.close()
      }
    >
      <h2>"Edit staple"</h2>
      <StapleFields units={staple.details.usual.unit.measure.units()} staple={edit @draft}/>
      <FormButtons accept="Save" on.cancel={on.close()}/>
    </form>
  </Dialog>
}

view StapleFields(units: [Unit], edit staple: Draft<Details>) {
  <Field label="Name" value={edit @staple.name} required autofocus/>
  <label>
    "Aisle"
    <select value={edit @staple.aisle}>
      for aisle in Aisle.all { <option value={aisle.name}>{aisle.label}</option> }
    </select>
  </label>
  <AmountFields label="Usual amount" units={units} amount={edit @staple.usual}/>
  <p class="muted">"Lists start with this amount, and prices are compared in its unit."</p>
}
