import calls { Edit }
import server/access_test { Customer }
import server/scenarios { TestClient }
import ./helpers/book { amount, mart_and_rice, report }
import ./helpers/shoppers { go_shopping }
import ./helpers/users { invited, joined, signed_in }
import ./lists
import ./main { play }
import ./people
import ./reports
import ./staples
import ./stores

// This fails if a shopper can see or change what's another's, or use what's only for organizers. It
// finds each export by itself, so list here whatever is meant to be shared. It lets a `:shared`
// route send anything, so privacy.tests checks that none gives a secret away.
test "each route keeps users apart" with scenarios {
  set_time_limit(5m)
  access_test.run(play_with_catalog, set_up_users, [
    :shared("/_calls/account/join"),
    :shared("/_calls/reset/*"),
    :shared("/_calls/stores/list"),
    :shared("/_calls/staples/list"),
    :shared("/_calls/reports/history"),
    :shared("/_calls/price_book/*"),
    // The stores and staples are a common catalog.
    :shared_input("/_calls/*", "store_id"),
    :shared_input("/_calls/*", "staple_id"),
  ])
}

const only_for_organizers: List<Text> = [
  "/_calls/people/*",
  "/_calls/reports/remove_all_by",
  "/_calls/sample/load",
  "/_calls/stores/add",
  "/_calls/stores/update",
  "/_calls/stores/set_retired",
  "/_calls/staples/add",
  "/_calls/staples/update",
  "/_calls/staples/set_retired",
]

// List what a lower role may use after `except`, so that a route that's added later is refused too.
const only_for_admins = """
  /_calls/people/* except /_calls/people/list /_calls/people/invite /_calls/people/withdraw
  /_calls/people/set_disabled
  """

// This is called for each of two users, on one server. If the test can't make an export work, it
// prints a line to add here, and a release waits for that.
fn set_up_users(name: Str) -> Customer {
  (user, signed_out, admin) = (joined(name), joined("old-{name}"), signed_in("admin"))
  expect signed_out.post("/_calls/sign_out", "").status() == 204
  ((clerk, _), (leaver, leaver_id)) =
    (invited("clerk-{name}", :organizer), invited("left-{name}", :organizer))
  (store, staple) = common_store_and_staple(admin)
  _ = report(user, store, staple, amount(1, :lb), 1.00)
  _ = user.send(Server.reports.mark_gone(store, staple, amount(2, :lb)))
  user.send(Server.lists.add(staple, amount(3, :lb)))
  user.send(Server.lists.set_amount(staple, amount(4, :lb)))
  for to in [true, false] { user.send(Server.lists.set_for_later(staple, to)) }
  removed = user.send(Server.lists.remove(staple)) else panic("it was listed")
  user.send(Server.lists.restore(staple, removed))
  _ = go_shopping(user)
  Customer {
    people: [user],
    staff: [copy admin, copy clerk],  // They may see every user's data.
    staff_only: only_for_organizers,
    refused: [(signed_out, "/_calls/account/my_name"), (clerk, only_for_admins)],
    leavers: [(leaver, admin.new_call(Server.people.set_disabled(leaver_id, true)))],
  }
}

// Runs a scene on a server with one store and one staple, which all its users share.
fn play_with_catalog(scene: fn()) {
  play(() => {
    _ = mart_and_rice()
    scene()
  })
}

fn common_store_and_staple(admin: TestClient) -> (Text, Text) {
  (admin.send(Server.stores.list())[0].id, admin.send(Server.staples.list())[0].id)
}
