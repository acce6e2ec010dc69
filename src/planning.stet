// Turns the needs of the schools on a route into titles to pack and instructions for each stop.
import ./delivery { Stop }
import ./inventory { Inventory }
import ./needs { Need }
import ./packing { Candidate, Load }

// How long after a route's last stop its drive has to come back with the inventories.
const time_to_return = 24h * 30

// A school on the route.
pub data Leg { school: Text, expected_at: Moment, needs: List<Need> }

// Whether a need earns a title room on a drive that would get there at `expected_at`.
fn is_due(need: Need, expected_at: Moment) -> Bool {
  claim if need.status is :waiting | :overdue { result }
  claim if need.status is :confirmed | :probably_delivered { not result }

  match need.status {
    :waiting | :overdue => true
    :in_transit =>
      need.is_urgent and need.delivery is some(other) and expected_at < other.expected_at
    :probably_delivered | :confirmed => false
  }
}

// Returns one candidate for each title that's due anywhere on the route, in the order of their ids.
pub fn candidates(route: [Leg]) -> List<Candidate> {
  var by_id = Map<Text, Candidate>()
  for leg in route {
    for need in leg.needs {
      if not is_due(need, leg.expected_at) { continue }
      edit candidate = by_id.get_or_insert_by(need.id, () => {
        Candidate { id: need.id, title: need.title, stops: 0, urgent_stops: 0 }
      })

      candidate.stops += 1
      if need.is_urgent { candidate.urgent_stops += 1 }
    }
  }

  by_id.values().sorted_by(candidate => candidate.id[..])
}

// Writes a stop's instructions. If a title is on the drive anyway, a school that hasn't confirmed
// it installs it too, in case its own delivery fails. That takes no more room.
pub fn stop_for(leg: Leg, load: Load, inventory: Inventory?, last_stop_at: Moment) -> Stop {
  claim every title, edition in result.install {
    load.contents.get(title)?.title.edition == edition
  }

  claim every removal in result.remove {
    removal.edition < removal.replaced_by
      and inventory is some(seen)
      and seen.editions.get((removal.title, removal.replaced_by)) == true
  }

  var install = Map<Text, Int>()
  for need in leg.needs {
    if need.status is not :confirmed and load.contents.get(need.id) is some(packed) {
      install[need.id] = packed.title.edition
    }
  }

  Stop {
    expected_at: leg.expected_at,
    overdue_at: last_stop_at + time_to_return,
    install,
    remove: if inventory is some(seen) { seen.removals() } else { [] },
  }
}
