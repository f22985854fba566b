import tasks
import server/scenarios
import ./account { signed_in }
import ./main { play }
import ./shopping { Town, pound, set_up_town }

with scenarios

fn listed(town: Town) -> List<Text> {
  town.ann.send(Server.lists.mine()).map(item => {
    "{item.amount.label()} {item.staple.details.name}{if item.is_in_cart { ", checked" } else { "" }}"
  })
}

test "a trip that's finished on two devices at once is recorded once" {
  play(() => {
    town = set_up_town()
    (trip_id, devices) = (town.start(), [copy town.ann, signed_in("ann")])
    expect town.ann.send(Server.past_trips.finish(trip_id)) fails e
      and e.message == "Check off something that you've bought first."

    town.ann.send(Server.lists.set_in_cart(town.coffee, pound, true))
    simulate(only: [], () => {
      replies = tasks.map_index(2, i => devices[i].post_call(Server.past_trips.finish(trip_id)))
      expect replies.count(reply => reply.status() == 200) == 1
      expect replies.count(reply => reply.contains("That trip has already ended.")) == 1
    })

    expect town.ann.send(Server.past_trips.mine()).map(trip => trip.paid) == [7.00]
    expect town.trip() is none and listed(town) == ["1 lb Beans", "2 lb Rice"]
  })
}

test "case 8: the last 50 trips are kept, newest first, and any can be deleted" {
  play(() => {
    town = set_up_town()
    ann = town.ann
    var ids = List<Text>()
    for _ in 0..51 {
      ids.insert(0, town.start())
      ann.send(Server.lists.set_in_cart(town.coffee, pound, true))
      ann.send(Server.past_trips.finish(ids[0]))
      ann.send(Server.lists.add(town.coffee, pound))
    }

    expect ann.send(Server.past_trips.mine()).map(trip => trip.id) == ids[..50]
    ann.send(Server.past_trips.delete(ids[20]))
    expect ann.send(Server.past_trips.mine()).map(trip => trip.id) == ids[..20] + ids[21..50]
  })
}
