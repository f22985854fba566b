// What the comparison says about a retired staple that is still on a list.
import test_tabs { BrowserTab, css }
import server/scenarios { wait }
import ./helpers/book { add_staple, add_store, mart_and_rice, pound, report }
import ./helpers/screens { banner, chart }
import ./helpers/users { joined, signed_in }
import ./lists
import ./main { play }
import ./reports
import ./staples
import ./stores

with scenarios, test_tabs

const no_verdict = "There aren't enough recent prices to say"
const oats_is_retired = "Oats has been retired, so nobody can report its price."

fn banner_and_buttons(tab: BrowserTab) -> List<Text> {
  tab.texts(css(".verdict h2, .verdict p, .verdict button"))
}

test "a retired staple with no price holds up a list, until its owner takes it off" {
  play(() => {
    ((mart, rice), ann, admin) = (mart_and_rice(), joined("ann"), signed_in("admin"))
    (oats, beans) = (add_staple(admin, "Oats", :lb), add_staple(admin, "Beans", :lb))
    _ = report(ann, mart, rice, pound, 1.00)
    for staple in [rice, oats, beans] { ann.send(Server.lists.add(staple, pound)) }
    admin.send(Server.staples.set_retired(oats, true))
    tab = ann.open_tab("/")
    expect banner_and_buttons(tab) == [
      no_verdict,
      "No store has a price from the last month for Beans. Report what's missing, or take it off your list.",
      oats_is_retired,
      "Take Oats off my list",
    ]
    expect chart(tab) == ["Mart | $1.00 for part of it"]

    tab.click("Remove Beans")
    tab.click(each("My list", "My trip"))
    expect banner_and_buttons(tab) == [no_verdict, oats_is_retired, "Take Oats off my list"]
    tab.click("Take Oats off my list")
    expect banner_and_buttons(tab)[1..] == ["It's $1.00 at Mart."]
    tab.click("My list")
    expect chart(tab) == ["Mart | Cheapest store | $1.00"]
  })
}

test "a retired staple is costed like any other, until its price lapses" {
  play(() => {
    ((mart, rice), ann, admin) = (mart_and_rice(), joined("ann"), signed_in("admin"))
    oats = add_staple(admin, "Oats", :lb)
    _ = report(ann, mart, rice, pound, 1.00)
    _ = report(ann, mart, oats, pound, 2.00)
    for staple in [rice, oats] { ann.send(Server.lists.add(staple, pound)) }
    admin.send(Server.staples.set_retired(oats, true))
    tab = ann.open_tab("/")
    expect banner_and_buttons(tab)[1..] == ["It's $3.00 at Mart."]
    expect chart(tab) == ["Mart | Cheapest store | $3.00"]
    tab.close()

    wait(24h * 31)
    ann_later = signed_in("ann")
    _ = report(ann_later, mart, rice, pound, 1.00)
    later_tab = ann_later.open_tab("/")
    expect banner_and_buttons(later_tab) == [no_verdict, oats_is_retired, "Take Oats off my list"]
    expect chart(later_tab) == ["Mart | $1.00 for part of it"]
  })
}

test "if a list would take three stops, that's said once its retired staple is off it" {
  play(() => {
    admin = signed_in("admin")
    for name in ["Barn", "Deli", "Mart"] {
      staple = add_staple(admin, "{name} bread", :lb)
      _ = report(admin, add_store(admin, name), staple, pound, 1.00)
      admin.send(Server.lists.add(staple, pound))
    }

    oats = add_staple(admin, "Oats", :lb)
    admin.send(Server.lists.add(oats, pound))
    admin.send(Server.staples.set_retired(oats, true))
    tab = admin.open_tab("/")
    expect banner_and_buttons(tab) == [no_verdict, oats_is_retired, "Take Oats off my list"]
    tab.click("Take Oats off my list")
    expect banner_and_buttons(tab)
      == [no_verdict, "No store or pair has a price from the last month for everything."]
  })
}

type Pricing = recent | unreported | gone | at_a_retired_store
data Wanted { is_retired: Bool, pricing: Pricing }

test "all that the banner advises can be done, and then a store is named" (
  wanted: [Wanted; 3],
  is_on_my_trip: Bool,
) {
  set_time_limit(2m)
  play(() => {
    ((mart, rice), admin) = (mart_and_rice(), signed_in("admin"))
    deli = add_store(admin, "Deli")
    _ = report(admin, mart, rice, pound, 1.00)
    admin.send(Server.lists.add(rice, pound))
    names = ["Beans", "Jam", "Oats"]
    ids = names.map(name => add_staple(admin, name, :lb))
    for at, id in ids {
      admin.send(Server.lists.add(id, pound))
      pricing = wanted[at].pricing
      if pricing is :recent | :gone { _ = report(admin, mart, id, pound, 1.00) }
      if pricing is :gone { _ = admin.send(Server.reports.mark_gone(mart, id, pound)) }
      if pricing is :at_a_retired_store { _ = report(admin, deli, id, pound, 1.00) }
      admin.send(Server.staples.set_retired(id, wanted[at].is_retired))
    }

    admin.send(Server.stores.set_retired(deli, true))
    tab = admin.open_tab(if is_on_my_trip { "/trip" } else { "/" })
    for at, name in names {
      advice = banner(tab).filter(sentence => sentence.contains(name))
      if wanted[at].pricing is :recent {
        expect advice.is_empty()
        continue
      }

      expect banner(tab)[0] == no_verdict
      if wanted[at].is_retired {
        expect advice == ["{name} has been retired, so nobody can report its price."]
        tab.click("Take {name} off my list")
      } else {
        expect advice.size == 1 and advice[0].contains("Report what's missing")
        _ = report(admin, mart, ids[at], pound, 1.00)
        wait(5s)
      }
    }

    kept = 1 + wanted.count(it => it.pricing is :recent or not it.is_retired)
    expect banner_and_buttons(tab)[1..] == ["It's ${kept}.00 at Mart."]
  })
}
