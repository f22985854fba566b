// Adding staples to one's own list, and saying how much of each is needed.
import calls
import icons { Icon }
import text_search
import widgets/combobox { Combobox }
import widgets/toasts
import ../../share/amounts { Amount }
import ../../src/lists { Item }
import ../../src/staples { Staple }

const suggestion_count = 8

pub view ListEditor(items: [Item], catalog: [Staple]) {
  live unlisted = catalog.filter(
    staple => not staple.is_retired and not items.any(item => item.staple.id == staple.id)
  )

  <div class="picker"><StaplePicker unlisted={@unlisted}/></div>
  if not items.is_empty() {
    <ul class="items" tabindex="-1">
      for item in items key item.staple.id { <ItemRow item={item}/> }
    </ul>
  }
  <div class="row suggestions">
    for staple in @unlisted[..min(suggestion_count, @unlisted.size)] {
      <button
        class="small"
        aria-label="Add {staple.details.name}"
        on.click={await Server.lists.add(staple.id, staple.details.usual)}
      >
        <Icon name={icons.plus}/>{staple.details.name}
      </button>
    }
  </div>
}

view StaplePicker(unlisted: [Staple]) {
  var typed = ""
  live matches = unlisted.filter(staple => text_search.contains(staple.details.name, @typed))

  <Combobox
    aria-label="Add a staple"
    placeholder="Add a staple…"
    mode={:auto_highlight}
    text={@typed}
    options={@matches}
    no_options="No other staple matches. An organizer can add one."
    on.input={@typed = value}
    on.pick={
      @typed = ""
      Server.lists.add(value.id, value.details.usual)
    }
  >
    view row(staple) { {staple.details.name} }
  </Combobox>
}

// A row submits its number and its unit together, when either one changes or Enter is pressed.
// - If they suit, they're sent, and the form is reset. Its fields then show what's being saved
//   until the server replies, and after that what's saved, so a refusal puts them back.
// - If they don't, nothing is sent or reset. Both fields keep what was entered, with the reason, so
//   that changing either one can make it right. Until then, leaving the number submits it again,
//   since typing clears the reason, and isn't a change if it ends at the same text.
// What's entered isn't stored on the device, so a reload shows what's saved.
view ItemRow(item: Item) {
  live id = item.staple.id
  live name = item.staple.details.name
  live amount = Server.lists.set_amount.pending_for(@id)?.amount else item.amount
  var has_unsent_change = false

  <li>
    <form
      class="item"
      data-never-store=""
      on.submit={
        entered = refuse_unless_whole(@name, form)
        send_amount(@id, entered)
        form.reset()
      }
      on.reset={@has_unsent_change = false}
    >
      <span class="name">
        {@name}
        if item.staple.is_retired { " " <span class="badge warning">"Retired"</span> }
        if item.is_for_later { " " <span class="badge">"Later"</span> }
      </span>
      <input
        name="quantity"
        aria-label="Amount of {@name}"
        inputmode="decimal"
        autocomplete="off"
        value={@amount.number()}
        on.change={
          @has_unsent_change = true
          form.submit()
        }
        on.blur={if @has_unsent_change { form.submit() }}
      />
      <select
        name="unit"
        aria-label="Unit of {@name}"
        value={@amount.unit}
        on.change={
          @has_unsent_change = true
          form.submit()
        }
      >
        for unit in item.amount.unit.measure.units() key unit {
          <option value={unit.name}>{unit.label}</option>
        }
      </select>
      <button
        type="button"
        class="ghost icon"
        aria-label="Remove {@name}"
        on.click={
          form.reset()  // Otherwise a refused number's message would outlast the row.
          remove(item.staple)
        }
      >
        <Icon name={icons.x}/>
      </button>
      <LaterButton item={item} class="link"/>
    </form>
  </li>
}

// The server would refuse half an egg too, but only after the row had been reset.
fn refuse_unless_whole(name: Str, amount: Amount) -> Amount {
  if amount.splits_an_item() {
    fail calls.invalid(amounts.whole_number_message(name), field: "quantity")
  }

  amount
}

// This is apart from the form. If that waited, it would drop the unit that's picked next, and if it
// made the call, a slow reply would clear the message about a number that was typed since.
action send_amount(id: Text, amount: Amount) {
  overlap if running

  await Server.lists.set_amount(id, amount)
}

pub view LaterButton(item: Item, ...button) {
  live label = if item.is_for_later { "Buy now" } else { "Buy later" }

  <button
    type="button"
    aria-label="{@label}: {item.staple.details.name}"
    on.click={await Server.lists.set_for_later(item.staple.id, not item.is_for_later)}
    ...
  >
    {@label}
  </button>
}

// This is outside the row, which is gone before its toast is.
action remove(staple: Staple) {
  overlap if running

  removed = (await Server.lists.remove(staple.id)) else return
  if staple.is_retired { return }
  if await toasts.show_with_button("{staple.details.name} removed.", "Undo") {
    await Server.lists.restore(staple.id, removed)
  }
}
