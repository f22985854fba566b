// Reporting a pack's price, or that it's gone.
import editing { Draft }
import widgets/dialog { Dialog }
import widgets/toasts
import ../../share/amounts { Amount }
import ../../share/money { dollars, unit_price, unit_price_label }
import ../../src/price_book { Shelf }
import ../../src/reports { Sighting }
import ./amount_fields { AmountFields }
import ./layout { Field, FormButtons }

pub action offer_undo(thanks: Text, report_id: Text) {
  restart if running

  if await toasts.show_with_button(thanks, "Undo", kind: :success) {
    Server.reports.remove(report_id)
  }
}

// `changed` is the pack whose price has changed, or none for a new one.
pub view ReportDialog(shelf: Shelf, changed: Sighting?, on.close) {
  live unit = shelf.staple.details.usual.unit
  var draft = Draft<Sighting>.blank().preset((edit new) => {
    if changed is some(before) { new.pack.set(before.pack) } else { new.pack.unit.set(@unit) }
  })

  fn mark_gone(pack: Amount) {
    id = await Server.reports.mark_gone(shelf.store.id, shelf.staple.id, pack)
    offer_undo("Thanks. That pack no longer counts.", id)
    await on.close()
  }

  <Dialog aria-label="Report a price" on.close={on.close()}>
    <form
      edits={edit @draft}
      key={changed?.pack.label() else "new"}
      on.submit={
        id = await Server.reports.add(shelf.store.id, shelf.staple.id, form)
        offer_undo("Thanks. Your neighbors can see that price now.", id)
        on.close()
      }
    >
      <h2>"{shelf.staple.details.name} at {shelf.store.details.name}"</h2>
      if changed is some(before) {
        <div class="row">
          <p>"{before.pack.label()} was {dollars(before.price)}."</p>
          <button type="button" class="small end" on.click={await mark_gone(before.pack)}>
            "No longer sold"
          </button>
        </div>
      } else {
        <AmountFields label="Pack size" units={@unit.measure.units()} amount={edit @draft.pack}/>
      }
      <Field
        label="Price of one pack ($)"
        inputmode="decimal"
        value={edit @draft.price}
        required
        autofocus={changed is not none}
      />

      // A slip of the decimal point shows up here, against the unit price on the real tag.
      <p class="muted" role="status">
        if @draft.value() is some(typed) {
          "That's {unit_price_label(unit_price(typed.price, typed.pack, @unit), @unit)}."
        } else {
          "If several brands come in this size, report the cheapest."
        }
      </p>
      <FormButtons accept="Report price" on.cancel={on.close()}/>
    </form>
  </Dialog>
}
