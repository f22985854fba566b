import tasks
import test_tabs
import server/scenarios { anonymous, kill, start }
import ./comparison
import ./helpers/book { add_staple, amount, mart_and_rice, pound, report }
import ./helpers/town { set_up_town }
import ./helpers/users { invited, joined, signed_in }
import ./main { play }
import ./staples
import ./stores

with scenarios

test "a report can be removed by just those who are offered that" {
  play(() => {
    ((mart, rice), ann) = (mart_and_rice(), joined("ann"))
    for (person, is_allowed) in [
      (copy ann, true),
      (signed_in("admin"), true),
      (joined("bo"), false),
    ] {
      id = report(ann, mart, rice, pound, 1.00)
      expect person.send(Server.reports.history(rice))[0].may_remove == is_allowed
      expect (person.send(Server.reports.remove(id)) fails e and e.kind is :forbidden) != is_allowed
      expect ann.send(Server.reports.history(rice)).is_empty() == is_allowed
    }
  })
}

test "a report that makes no sense is refused, with the reason" {
  play(() => {
    ((mart, rice), ann, admin) = (mart_and_rice(), joined("ann"), signed_in("admin"))
    eggs = add_staple(admin, "Eggs", :dozen)
    expect report(anonymous(), mart, rice, pound, 1.00) fails e and e.kind is :signed_out
    expect report(ann, rice, rice, pound, 1.00) fails e
      and e.message == "That store isn't in the price book."
    expect report(ann, mart, mart, pound, 1.00) fails e
      and e.message == "That staple isn't in the price book."
    expect report(ann, mart, rice, amount(1, :liter), 1.00) fails e
      and e.message == "Measure Rice by weight."
    expect report(ann, mart, eggs, amount(2.5, :count), 1.00) fails e
      and e.message == "Enter a whole number of Eggs."
    _ = report(ann, mart, eggs, amount(1.5, :dozen), 1.00)

    admin.send(Server.staples.set_retired(rice, true))
    expect report(ann, mart, rice, pound, 1.00) fails e
      and e.message == "An organizer has retired Rice."
    admin.send(Server.stores.set_retired(mart, true))
    expect report(ann, mart, eggs, amount(1, :dozen), 1.00) fails e
      and e.message == "An organizer has retired Mart."
  })
}

test "a staple lists its last 200 reports, and an older one still counts" {
  play(() => {
    town = set_up_town()
    ids = List.filled_by(200, _ => report(town.bo, town.mart, town.rice, pound, 4.00))
    expect town.ann.send(Server.reports.history(town.rice)).map(past => past.id) == ids.reversed()
    compared = town.ann.send(Server.comparison.mine())
    expect compared?.one_stop?.total == 18.00 and compared?.two_stops?.total == 11.00
  })
}

test "neighbors who report at the same moment are all recorded" {
  play(() => {
    (mart, rice) = mart_and_rice()
    shoppers = ["ann", "bo", "cy"].map(name => joined(name))
    simulate(only: [], () => {
      _ = tasks.map_index(3, i => report(shoppers[i], mart, rice, pound, 1.00))
    })

    reporters = shoppers[0].send(Server.reports.history(rice)).map(past => past.reporter)
    expect reporters.sorted() == ["ann", "bo", "cy"]
  })
}

test "a report is saved once, even if it's sent again after a restart" {
  play(() => {
    ((mart, rice), ann) = (mart_and_rice(), joined("ann"))
    same_call = ann.with_header("idempotency-key", "first-report")
    id = report(same_call, mart, rice, pound, 1.00)
    kill()
    start([])
    expect report(same_call, mart, rice, pound, 1.00) == id
    expect ann.send(Server.reports.history(rice)).size == 1
  })
}

test "an organizer disables a prankster, and then removes just their reports" with test_tabs {
  play(() => {
    ((mart, rice), ann, admin) = (mart_and_rice(), joined("ann"), signed_in("admin"))
    (mal, mal_id) = invited("mal")
    for shopper in [copy mal, copy ann, mal] { _ = report(shopper, mart, rice, pound, 1.00) }
    expect admin.send(Server.reports.remove_all_by(mal_id)) fails e
      and e.message.starts_with("Disable their account")

    tab = admin.open_tab("/organize/people")
    tab.click("Disable mal@example.com")
    expect ann.send(Server.reports.remove_all_by(mal_id)) fails e and e.kind is :forbidden
    tab.click("Remove the reports of mal@example.com")
    tab.click("Remove them")
    expect ann.send(Server.reports.history(rice)).map(past => past.reporter) == ["ann"]
  })
}
