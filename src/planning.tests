import ./delivery { Delivery }
import ./needs { Status }

fn day(number: Int) -> Moment { Moment.epoch() + 24h * number }

// If it's in transit, the other drive is expected on day 10.
fn need(id: Str, status: Status, is_urgent: Bool = false) -> Need {
  title = Title { name: id, edition: 2, bytes: 10, sha256: "0".repeat(64) }
  other = Delivery { trip: "t", progress: :in_transit, expected_at: day(10), overdue_at: day(40) }
  Need { id, title, is_urgent, status, delivery: if status is :in_transit { other } else { none } }
}

fn leg(on_day: Int, needs: List<Need>) -> Leg {
  Leg { school: "s", expected_at: day(on_day), needs, no_space: Set() }
}

test "a title's demand counts the stops where it's due" {
  route = [
    leg(1, [need("math", :waiting), need("poems", :probably_delivered, is_urgent: true)]),
    leg(2, [need("atlas", :waiting), need("math", :overdue, is_urgent: true)]),
    leg(3, [need("atlas", :in_transit), need("math", :confirmed, is_urgent: true)]),
  ]
  expect candidates(route).map(it => "{it.id} {it.stops} {it.urgent_stops}")
    == ["atlas 1 0", "math 2 1"]
}

test "an urgent title that's in transit is due again only on a drive that gets there sooner" {
  urgent = need("math", :in_transit, is_urgent: true)
  expect candidates([leg(9, [urgent])]).size == 1
  expect candidates([leg(10, [urgent])]).is_empty()
}

test "a stop installs what's on the drive, unless it's confirmed there" {
  status = each(Status.all)
  load = packing.pack(10, candidates([leg(1, [need("math", :waiting)])]))
  stop = stop_for(leg(2, [need("atlas", :waiting), need("math", status)]), load, none, day(5))
  expect stop.install.keys() == if status is :confirmed { List<Text>() } else { ["math"] }
  expect stop.expected_at == day(2) and stop.overdue_at == day(35)
}

test "the drive that brings a new edition doesn't have the old one removed" {
  here = leg(1, [need("math", :waiting)])
  var stored = Inventory(day(0))
  stored.add("math", 1, true)
  held = Holdings { stored, reports: Map() }
  stop = stop_for(here, packing.pack(10, candidates([here])), held, day(1))
  expect stop.install.get("math") == 2 and stop.remove.is_empty()
}
