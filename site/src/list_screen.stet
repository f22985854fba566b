// The first screen: a shopper's list, and what it costs.
import icons { Icon }
import ../../src/comparison
import ../../src/lists
import ../../src/shopping
import ../../src/staples
import ./cost_chart { CostChart }
import ./layout { EmptyBook, Shell }
import ./list_editor { ListEditor }
import ./verdict { AllForLaterBanner, VerdictBanner }

view ListScreen() at "/" in Shell {
  live items = await Server.lists.mine()
  live catalog = await Server.staples.list()
  live compared = await Server.comparison.mine()
  live trip = await Server.shopping.mine()

  <title>"My list"</title>
  <header>
    <hgroup><h1>"My list"</h1><p><Icon name={icons.lock}/>" Only you can see it."</p></hgroup>
  </header>
  if @trip is not none {
    <div class="card row">
      <p>"You're on a trip, which keeps its own stores and prices. This page has the latest."</p>
      <a class="button primary end" href="/trip">"Back to my trip"</a>
    </div>
  }
  if @catalog.is_empty() {
    <EmptyBook/>
  } else {
    if @compared is some(compared) {
      <VerdictBanner compared={compared}>
        if @trip is none {
          <a class="button primary" href="/trip">
            if compared.verdict is :not_covered { "See what's missing" } else { "See what to buy" }
          </a>
        }
      </VerdictBanner>
    } else if @items.any(item => item.is_for_later) {
      <AllForLaterBanner/>
    } else {
      <div class="verdict">
        <div>
          <h2>"What do you need?"</h2>
          <p>
            "Add a few staples to see what they cost at each store, and whether a second stop pays."
          </p>
        </div>
      </div>
    }
    <div class="list-and-costs">
      <div class="card stack"><ListEditor items={@items} catalog={@catalog}/></div>
      if @compared is some(compared) { <CostChart compared={compared}/> }
    </div>
  }
}
