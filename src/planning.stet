// Turns the needs of the schools on a route into titles to pack and instructions for each stop.
import ./catalog { ByteCount, Title }
import ./delivery { NoSpace, Stop }
import ./inventory { Inventory }
import ./needs { Need }
import ./packing { Candidate, Load }
import ./rationing
import ./space { Space }

// How long after a route's last stop its drive has to come back with the inventories.
const time_to_return = 24h * 30

// A school on the route. `no_space` has the ids of the titles that are due there but don't fit.
pub data Leg { school: Text, expected_at: Moment, needs: List<Need>, no_space: Set<Text> }

// Whether a need earns a title room on a drive that would get there at `expected_at`.
pub fn is_due(need: Need, expected_at: Moment) -> Bool {
  claim if need.status is :waiting | :overdue { result }
  claim if need.status is :confirmed | :probably_delivered { not result }
  claim if need.status is :in_transit {
    result == (need.is_urgent and need.delivery is some(other) and expected_at < other.expected_at)
  }

  match need.status {
    :waiting | :overdue => true
    :in_transit =>
      need.is_urgent and need.delivery is some(other) and expected_at < other.expected_at
    :probably_delivered | :confirmed => false
  }
}

// Returns the ids of the titles that are due at a stop, but have no space there.
pub fn without_space(
  needs: [Need],
  expected_at: Moment,
  disk: Space?,
  capacity: ByteCount,
) -> Set<Text> {
  space = disk else return Set()
  bids = needs.filter_map(need => {
    is_bidding = is_due(need, expected_at) and rationing.needs_room(need, space, capacity)
    if is_bidding { rationing.bid_for(need, space) } else { none }
  })

  rationing.refuse(bids, space.room_bytes(), space.reserve_bytes)
}

pub fn Leg.chooses(self, need: Need) -> Bool {
  is_due(need, @expected_at) and not @no_space.has(need.id)
}

// How many of these needs the stop chooses for the title. A school has at most one for each.
spec fn count_chosen(needs: [Need], leg: Leg, id: Text, only_urgent: Bool) -> Int {
  needs.count(need => need.id == id and leg.chooses(need) and (need.is_urgent or not only_urgent))
}

pub spec fn stops_choosing(route: [Leg], id: Text, only_urgent: Bool) -> Int {
  route.sum(leg => count_chosen(leg.needs, leg, id, only_urgent))
}

spec fn is_chosen_at(leg: Leg, candidate: Candidate) -> Bool {
  any need in leg.needs {
    need.id == candidate.id and need.title == candidate.title and leg.chooses(need)
  }
}

// Whether a candidate is a title that's chosen on the route, with the right counts.
pub spec fn is_demanded(candidate: Candidate, route: [Leg]) -> Bool {
  candidate.stops == stops_choosing(route, candidate.id, only_urgent: false)
    and candidate.urgent_stops == stops_choosing(route, candidate.id, only_urgent: true)
    and any leg in route { is_chosen_at(leg, candidate) }
}

// Returns one candidate for each title that any stop chooses, in the order of their ids.
pub fn candidates(route: [Leg]) -> List<Candidate> {
  claim every candidate in result { is_demanded(candidate, route) }
  claim every j in 0..result.size {
    every i in 0..j { result[i].id != result[j].id }
  }

  // No title that's chosen is dropped, or loses its urgency.
  claim every leg in route {
    every need in leg.needs {
      if leg.chooses(need) {
        any candidate in result {
          candidate.id == need.id and (candidate.urgent_stops > 0 or not need.is_urgent)
        }
      }
    }
  }

  var by_id = Map<Text, Candidate>()
  for at, leg in route {
    invariant every id: Text, only_urgent: Bool {
      counted(by_id, id, only_urgent) == stops_choosing(route[..at], id, only_urgent)
    }

    invariant every id, candidate in by_id {
      candidate.id == id and any done in route { is_chosen_at(done, candidate) }
    }

    invariant every done in route[..at] { has_all_chosen(by_id, done) }

    add_demand(edit by_id, leg)
  }

  prove every id, candidate in by_id {
    counted(by_id, id, false) == candidate.stops
      and counted(by_id, id, true) == candidate.urgent_stops
  }

  by_id.values().sorted_by(candidate => candidate.id[..])
}

spec fn has_all_chosen(by_id: Map<Text, Candidate>, leg: Leg) -> Bool {
  every need in leg.needs {
    if leg.chooses(need) {
      by_id.get(need.id) is some(candidate) and (candidate.urgent_stops > 0 or not need.is_urgent)
    }
  }
}

spec fn counted(by_id: Map<Text, Candidate>, id: Text, only_urgent: Bool) -> Int {
  candidate = by_id.get(id) else return 0
  if only_urgent { candidate.urgent_stops } else { candidate.stops }
}

// Whether each candidate is the title that it was before, or is new and chosen at this stop.
spec fn has_no_strays(by_id: Map<Text, Candidate>, before: Map<Text, Candidate>, leg: Leg) -> Bool {
  every id: Text {
    match (before.get(id), by_id.get(id)) {
      (some(was), some(candidate)) => candidate.id == was.id and candidate.title == was.title
      (none, some(candidate)) => candidate.id == id and is_chosen_at(leg, candidate)
      (was, none) => was is none
    }
  }
}

// Counts one more stop for each title that this one chooses.
fn add_demand(edit by_id: Map<Text, Candidate>, leg: Leg) {
  claim every id: Text, only_urgent: Bool {
    counted(by_id, id, only_urgent)
      == counted(old by_id, id, only_urgent) + count_chosen(leg.needs, leg, id, only_urgent)
  }

  claim has_all_chosen(by_id, leg) and has_no_strays(by_id, old by_id, leg)

  for at, need in leg.needs {
    invariant has_no_strays(by_id, old by_id, leg)
    invariant every id: Text, only_urgent: Bool {
      counted(by_id, id, only_urgent)
        == counted(old by_id, id, only_urgent) + count_chosen(leg.needs[..at], leg, id, only_urgent)
    }

    if not leg.chooses(need) { continue }
    edit candidate = by_id.get_or_insert_by(need.id, () => {
      Candidate { id: need.id, title: need.title, stops: 0, urgent_stops: 0 }
    })

    candidate.stops += 1
    if need.is_urgent { candidate.urgent_stops += 1 }
  }
}

// Whether a stop installs just the titles on the drive that its school wants, hasn't confirmed
// and has space for, in the editions that were packed.
pub spec fn installs_needs(stop: Stop, leg: Leg, load: Load) -> Bool {
  (every title, edition in stop.install {
    load.contents.get(title)?.title.edition == edition
      and not leg.no_space.has(title)
      and any need in leg.needs { need.id == title and need.status is not :confirmed }
  })
    and every need in leg.needs {
      if need.status is not :confirmed
          and load.contents.has(need.id)
          and not leg.no_space.has(need.id) {
        stop.install.has(need.id)
      }
    }
}

// Writes a stop's instructions. If a title is on the drive anyway, a school that hasn't confirmed
// it installs it too, in case its own delivery fails. That takes no more room, on the drive or on
// the disk, where it's already promised.
pub fn stop_for(leg: Leg, load: Load, inventory: Inventory?, last_stop_at: Moment) -> Stop {
  claim installs_needs(result, leg, load)
  claim result.expected_at == leg.expected_at and result.overdue_at == last_stop_at + 24h * 30

  claim every removal in result.remove {
    removal.edition < removal.replaced_by
      and inventory is some(seen)
      and seen.editions.get((removal.title, removal.replaced_by)) == true
  }

  // Every edition that has been replaced is removed.
  claim if inventory is some(seen) { result.remove == seen.removals() }

  var install = Map<Text, Int>()
  add_installs(edit install, leg, load, is_urgent: true)
  add_installs(edit install, leg, load, is_urgent: false)

  Stop {
    expected_at: leg.expected_at,
    overdue_at: last_stop_at + time_to_return,
    install,
    remove: if inventory is some(seen) { seen.removals() } else { [] },
    no_space: leg.needs.filter(need => leg.no_space.has(need.id)).map(no_space_for),
  }
}

fn add_installs(edit install: Map<Text, Int>, leg: Leg, load: Load, is_urgent: Bool) {
  for need in leg.needs {
    if need.is_urgent != is_urgent or need.status is :confirmed { continue }
    if leg.no_space.has(need.id) { continue }
    if load.contents.get(need.id) is some(packed) { install[need.id] = packed.title.edition }
  }
}

fn no_space_for(need: Need) -> NoSpace {
  Title { edition, bytes, .. } = need.title
  NoSpace { title: need.id, edition, bytes, is_urgent: need.is_urgent }
}
