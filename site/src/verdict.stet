// The answer that a shopper came for: is a second store worth the trip?
import editing { Draft }
import widgets/dialog { Dialog }
import ../../share/money { dollars }
import ../../src/comparison { Comparison, Route }
import ../../src/lists { Saving }
import ../../src/staples { Staple }
import ./layout { Field, FormButtons }
import ./wording { some_names }

// `children` is drawn at the end, for a link to the next step.
pub view VerdictBanner(compared: Comparison, children: view()) {
  <div class="verdict" class.unanswered={compared.verdict is :not_covered}>
    <div>
      <h2 aria-live="polite">{headline(compared)}</h2>
      if reason(compared) is some(why) { <p>{why}</p> }
      if compared.later_count > 0 {
        <p>"Leaves out {compared.later_count.with_noun("item", "items")} for later."</p>
      }
      for staple in unpriced_staples(compared) if staple.is_retired {
        <RetiredStaple staple={staple}/>
      }
      if compared.verdict is :worth_it(_) | :not_worth_it(_) {
        <LeastSaving saving={compared.least_saving}/>
      }
    </div>
    children()
  </div>
}

pub view AllForLaterBanner() {
  <div class="verdict"><div><h2>"Everything on your list is for later."</h2></div></div>
}

fn headline(compared: Comparison) -> Text {
  match compared.verdict {
    :worth_it(saving) => "Worth the trip: a second stop saves {dollars(saving)}"
    :not_worth_it(saving) => "Not worth the trip: a second stop saves only {dollars(saving)}"
    :saves_nothing => "One stop is enough: a second saves nothing"
    :needs_two_stops => "This list takes two stops"
    :not_covered => "There aren't enough recent prices to say"
  }
}

fn reason(compared: Comparison) -> Text? {
  match (compared.one_stop, compared.two_stops) {
    (some(alone), some(paired)) => "It's {cost_at(paired)}, or {cost_at(alone)} alone."
    (some(alone), none) => "It's {cost_at(alone)}."
    (none, some(paired)) =>
      "It's {cost_at(paired)}. No one store has a recent price for everything."
    (none, none) => what_is_missing(compared)
  }
}

fn cost_at(route: Route) -> Text {
  "{dollars(route.total)} at {route.stops.map(stop => stop.store.details.name).join(" and ")}"
}

fn unpriced_staples(compared: Comparison) -> List<Staple> {
  compared.lines.filter(line => line.baskets.is_empty()).map(line => line.item.staple)
}

// Returns none if only retired staples lack a price, since each has a sentence of its own.
fn what_is_missing(compared: Comparison) -> Text? {
  unpriced = unpriced_staples(compared)
  if unpriced.is_empty() {
    return "No store or pair has a price from the last month for everything."
  }

  reportable = unpriced.filter(staple => not staple.is_retired)
  if reportable.is_empty() { return none }
  names = some_names(reportable.map(staple => staple.details.name))
  "No store has a price from the last month for {names}. Report what's missing, or take it off your list."
}

view RetiredStaple(staple: Staple) {
  <div class="retired-staple">
    <p>"{staple.details.name} has been retired, so nobody can report its price."</p>
    <button on.click={_ = await Server.lists.remove(staple.id)}>
      "Take {staple.details.name} off my list"
    </button>
  </div>
}

view LeastSaving(saving: Saving) {
  var is_editing = false

  <small>
    "An extra stop has to save you at least {dollars(saving)}. "
    <button class="link" on.click={@is_editing = true}>"Change that"</button>
  </small>
  if @is_editing {
    <LeastSavingEditor saving={saving} on.close={@is_editing = false}/>
  }
}

view LeastSavingEditor(saving: Saving, on.close) {
  var draft = Draft.of(saving)

  <Dialog aria-label="What's an extra stop worth?" on.close={on.close()}>
    <form
      edits={edit @draft}
      key={1}
      on.submit={
        await Server.lists.set_least_saving(form)
        on.close()
      }
    >
      <h2>"What's an extra stop worth?"</h2>
      <p class="muted">"Think of your time, and the gas or the bus fare."</p>
      <Field
        label="It has to save at least ($)"
        inputmode="decimal"
        value={edit @draft}
        required
        autofocus
      />
      <FormButtons accept="Save" on.cancel={on.close()}/>
    </form>
  </Dialog>
}
