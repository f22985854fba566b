// Each test plays a scene twice, changing only a secret, and fails if any route then sends an
// outsider anything different.
import calls { Edit }
import test_tabs
import server/scenarios { Reply, TestClient, anonymous, checkpoint }
import server/two_worlds { Worlds }
import ./helpers/book { amount, report }
import ./helpers/shoppers { go_shopping }
import ./helpers/town { set_up_town }
import ./helpers/users { invited, joined, joined_as, mailed_code, signed_in }
import ./main { play }
import ./people
import ./reports
import ./reset
import ./sample
import ./shopping
import ./staples
import ./stores

with scenarios

// Mal is a prankster, and `code` is from an invitation that hasn't been accepted yet.
data Cast {
  ann: TestClient,
  bo: TestClient,
  mal: TestClient,
  admin: TestClient,
  visitor: TestClient,
  ann_id: Text,
  mal_id: Text,
  code: Text,
}

fn Cast.new() -> Cast {
  ((ann, ann_id), (mal, mal_id)) = (invited("ann"), invited("mal"))
  (admin, since) = (signed_in("admin"), checkpoint())
  admin.send(Server.people.invite("Cy", "cy@example.com", :shopper))
  code = mailed_code("cy", since)
  Cast { ann, bo: joined("bo"), mal, admin, visitor: anonymous(), ann_id, mal_id, code }
}

fn Cast.outsiders(self) -> List<TestClient> { [@bo, @admin, @visitor] }

// Returns the ids of two staples. Mal has the best price for the first, and Bo needs some.
fn Cast.fill_the_book(self) -> (Text, Text) {
  @admin.send(Server.sample.load())
  by_weight = @admin.send(Server.staples.list()).filter(it => it.details.usual.unit == :lb)
  (first, second) = (by_weight[0].id, by_weight[1].id)
  _ = report(@mal, @mal.send(Server.stores.list())[0].id, first, amount(1, :lb), 0.01)
  @admin.send(Server.people.set_disabled(@mal_id, true))
  @bo.send(Server.lists.add(first, amount(2, :lb)))
  (first, second)
}

// two_worlds can't make up arguments for these.
fn Cast.send_the_hard_writes(self) {
  @visitor.send(Server.reset.set_password(@code, "a-password"))
  @admin.send(Server.reports.remove_all_by(@mal_id))
  expect @admin.send(Server.reports.remove_all_by(@ann_id)) fails _
  expect @admin.send(Server.sample.load()) fails _
  @bo.send(Server.shopping.cancel(go_shopping(@bo)))
}

fn ask_to_save(ann: TestClient, saving: lists.Saving) -> Reply {
  ann.post_call(Server.lists.set_least_saving(Edit.of(5.00, saving)))
}

test "nobody else can tell whether a shopper has a list, not even an admin" {
  set_time_limit(5m)
  two_worlds.run(play, worlds => {
    cast = Cast()
    (staple, _) = cast.fill_the_book()
    _ = worlds.secretly(
      owner: cast.ann,
      outsiders: cast.outsiders(),
      () => cast.ann.post_call(Server.lists.add(staple, amount(3, :lb))),
    )
    cast.send_the_hard_writes()
  })
}

// The sample only loads into an empty book, where a list has nothing but its least saving.
test "nobody else can tell a shopper's least saving, even by loading the sample" {
  set_time_limit(5m)
  two_worlds.run(play, worlds => {
    cast = Cast()
    _ = worlds.secretly_either(
      owner: cast.ann,
      outsiders: cast.outsiders(),
      () => ask_to_save(cast.ann, 0),
      () => ask_to_save(cast.ann, 999.99),
    )
    cast.ann.send(Server.lists.add(cast.fill_the_book().0, amount(3, :lb)))
    cast.send_the_hard_writes()
  })
}

type Secret = staple | amount | check_mark | later

fn change(secret: Secret, ann: TestClient, listed: (Text, Text), is_first: Bool) -> Reply {
  match secret {
    :staple => ann.post_call(Server.lists.remove(if is_first { listed.0 } else { listed.1 }))
    :amount => {
      needed = if is_first { amount(1, :lb) } else { amount(900, :kg) }
      ann.post_call(Server.lists.set_amount(listed.0, needed))
    }
    :check_mark => ann.post_call(Server.lists.set_in_cart(listed.0, amount(3, :lb), is_first))
    :later => ann.post_call(Server.lists.set_for_later(listed.0, is_first))
  }
}

fn vary(secret: Secret, edit worlds: Worlds) {
  cast = Cast()
  listed = cast.fill_the_book()
  for staple in [listed.0, listed.1] { cast.ann.send(Server.lists.add(staple, amount(3, :lb))) }
  _ = worlds.secretly_either(
    owner: cast.ann,
    outsiders: cast.outsiders(),
    () => change(secret, cast.ann, listed, is_first: true),
    () => change(secret, cast.ann, listed, is_first: false),
  )
  cast.send_the_hard_writes()
}

// These are four tests, so that they run side by side.
test "nobody else can tell which staple is on a list" {
  set_time_limit(5m)
  two_worlds.run(play, worlds => vary(:staple, edit worlds))
}

test "nobody else can tell an item's amount" {
  set_time_limit(5m)
  two_worlds.run(play, worlds => vary(:amount, edit worlds))
}

test "nobody else can tell whether an item is checked off" {
  set_time_limit(5m)
  two_worlds.run(play, worlds => vary(:check_mark, edit worlds))
}

test "nobody else can tell whether an item is marked for later" {
  set_time_limit(5m)
  two_worlds.run(play, worlds => vary(:later, edit worlds))
}

test "nobody else can tell whether a shopper has gone shopping, or only looked" {
  set_time_limit(5m)
  two_worlds.run(play, worlds => {
    cast = Cast()
    cast.ann.send(Server.lists.add(cast.fill_the_book().0, amount(3, :lb)))
    _ = worlds.secretly_either(
      owner: cast.ann,
      outsiders: cast.outsiders(),
      () => {
        _ = go_shopping(cast.ann)
        cast.ann.post_call(Server.shopping.mine())
      },
      () => cast.ann.post_call(Server.lists.mine()),
    )
    cast.send_the_hard_writes()
  })
}

test "nothing reaches another person's open page at any step of a trip" with test_tabs {
  play(() => {
    town = set_up_town()
    tabs = [town.bo.open_tab("/trip"), town.admin.open_tab("/prices/{town.beans}")]
    scenarios.wait(5s)
    before = tabs.map(tab => tab.received_text())
    _ = go_shopping(town.ann)
    scenarios.wait(5s)
    expect tabs.map(tab => tab.received_text()) == before
  })
}

test "only organizers can tell what a shopper's email address is" {
  set_time_limit(5m)
  two_worlds.run(play, worlds => {
    cast = Cast()
    _ = cast.fill_the_book()
    _ = worlds.secretly_either(
      owner: cast.admin,
      outsiders: [cast.bo, cast.visitor],
      () => cast.admin.post_call(Server.people.invite("Di", "di@example.com", :shopper)),
      () => cast.admin.post_call(Server.people.invite("Di", "dy@example.com", :shopper)),
    )
    cast.send_the_hard_writes()
  })
}

test "no shopper can tell which address a report came from, even one who was an organizer" {
  set_time_limit(5m)
  two_worlds.run(play, worlds => {
    (cast, (olga, olga_id)) = (Cast(), invited("olga", :organizer))
    cast.admin.send(Server.people.set_role(olga_id, :shopper))
    (di, other_di) = (joined_as("Di", mailbox: "di"), joined_as("Di", mailbox: "dy"))
    (staple, _) = cast.fill_the_book()
    store = di.send(Server.stores.list())[0].id
    _ = worlds.secretly_either(
      owner: cast.admin,
      outsiders: [cast.bo, olga, cast.visitor],
      () => di.post_call(Server.reports.mark_gone(store, staple, amount(1, :lb))),
      () => other_di.post_call(Server.reports.mark_gone(store, staple, amount(1, :lb))),
    )
    cast.send_the_hard_writes()
  })
}
