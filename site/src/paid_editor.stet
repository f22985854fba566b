// Typing what a checked item came to. It's at the foot of the screen, where a thumb can reach it.
import editing { Draft }
import widgets/dialog { Sheet }
import ../../src/shopping { TripPick }
import ./layout { Field, FormButtons }

pub view PaidEditor(trip_id: Text, pick: TripPick, on.close) {
  live staple = pick.item.staple
  var draft = Draft.of(pick.paid)

  <Sheet side={:bottom} class="paid-sheet" aria-label="What I paid" on.close={on.close()}>
    <form
      class="paid-form"
      edits={edit @draft}
      key={@staple.id}
      on.submit={
        await Server.shopping.set_paid(trip_id, @staple.id, form)
        on.close()
      }
    >
      <h2>"What did you pay for {@staple.details.name}?"</h2>
      <p class="muted">"Leave it blank to use the planned cost. This doesn't report a price."</p>
      <Field
        label="Paid in all ($)"
        inputmode="decimal"
        autocomplete="off"
        value={edit @draft}
        autofocus
      />
      <FormButtons accept="Save" on.cancel={on.close()}/>
    </form>
  </Sheet>
}
