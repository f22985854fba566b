// The first screen: a shopper's list, and what it costs.
import icons { Icon }
import ../../src/comparison
import ../../src/lists
import ../../src/staples
import ./cost_chart { CostChart }
import ./layout { EmptyBook, Shell }
import ./list_editor { ListEditor }

view ListScreen() at "/" in Shell {
  live items = await Server.lists.mine()
  live catalog = await Server.staples.list()
  live compared = await Server.comparison.mine()

  <title>"My list"</title>
  <header>
    <hgroup><h1>"My list"</h1><p><Icon name={icons.lock}/>" Only you can see it."</p></hgroup>
  </header>
  if @catalog.is_empty() {
    <EmptyBook/>
  } else {
    <div class="list-and-costs">
      <div class="card stack"><ListEditor items={@items} catalog={@catalog}/></div>
      if @compared is some(compared) { <CostChart compared={compared}/> }
    </div>
  }
}
