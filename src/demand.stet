// Counts the stops on a route that choose each title.
import ./legs { Leg }
import ./needs { Need }
import ./packing { Candidate }

// How many of these needs the stop chooses for the title. A school has at most one for each.
spec fn count_chosen(needs: [Need], leg: Leg, id: Text, only_urgent: Bool) -> Int {
  needs.count(need => need.id == id and leg.chooses(need) and (need.is_urgent or not only_urgent))
}

pub spec fn stops_choosing(route: [Leg], id: Text, only_urgent: Bool) -> Int {
  route.sum(leg => count_chosen(leg.needs, leg, id, only_urgent))
}

spec fn is_chosen_at(leg: Leg, candidate: Candidate) -> Bool {
  any need in leg.needs {
    need.id == candidate.id and need.title == candidate.title and leg.chooses(need)
  }
}

// Whether a candidate is a title that's chosen on the route, with the right counts.
pub spec fn is_demanded(candidate: Candidate, route: [Leg]) -> Bool {
  candidate.stops == stops_choosing(route, candidate.id, only_urgent: false)
    and candidate.urgent_stops == stops_choosing(route, candidate.id, only_urgent: true)
    and any leg in route { is_chosen_at(leg, candidate) }
}

// Returns one candidate for each title that any stop chooses, in the order of their ids.
pub fn candidates(route: [Leg]) -> List<Candidate> {
  claim every candidate in result { is_demanded(candidate, route) }
  claim every j in 0..result.size {
    every i in 0..j { result[i].id != result[j].id }
  }

  // No title that's chosen is dropped, or loses its urgency.
  claim every leg in route {
    every need in leg.needs {
      if leg.chooses(need) {
        any candidate in result {
          candidate.id == need.id and (candidate.urgent_stops > 0 or not need.is_urgent)
        }
      }
    }
  }

  var by_id = Map<Text, Candidate>()
  for at, leg in route {
    invariant every id: Text, only_urgent: Bool {
      counted(by_id, id, only_urgent) == stops_choosing(route[..at], id, only_urgent)
    }

    invariant every id, candidate in by_id {
      candidate.id == id and any done in route { is_chosen_at(done, candidate) }
    }

    invariant every done in route[..at] { has_all_chosen(by_id, done) }

    add_demand(edit by_id, leg)
  }

  prove every id, candidate in by_id {
    counted(by_id, id, false) == candidate.stops
      and counted(by_id, id, true) == candidate.urgent_stops
  }

  by_id.values().sorted_by(candidate => candidate.id[..])
}

spec fn has_all_chosen(by_id: Map<Text, Candidate>, leg: Leg) -> Bool {
  every need in leg.needs {
    if leg.chooses(need) {
      by_id.get(need.id) is some(candidate) and (candidate.urgent_stops > 0 or not need.is_urgent)
    }
  }
}

spec fn counted(by_id: Map<Text, Candidate>, id: Text, only_urgent: Bool) -> Int {
  candidate = by_id.get(id) else return 0
  if only_urgent { candidate.urgent_stops } else { candidate.stops }
}

// Whether each candidate is the title that it was before, or is new and chosen at this stop.
spec fn has_no_strays(by_id: Map<Text, Candidate>, before: Map<Text, Candidate>, leg: Leg) -> Bool {
  every id: Text {
    match (before.get(id), by_id.get(id)) {
      (some(was), some(candidate)) => candidate.id == was.id and candidate.title == was.title
      (none, some(candidate)) => candidate.id == id and is_chosen_at(leg, candidate)
      (was, none) => was is none
    }
  }
}

// Counts one more stop for each title that this one chooses.
fn add_demand(edit by_id: Map<Text, Candidate>, leg: Leg) {
  claim every id: Text, only_urgent: Bool {
    counted(by_id, id, only_urgent)
      == counted(old by_id, id, only_urgent) + count_chosen(leg.needs, leg, id, only_urgent)
  }

  claim has_all_chosen(by_id, leg) and has_no_strays(by_id, old by_id, leg)

  for at, need in leg.needs {
    invariant has_no_strays(by_id, old by_id, leg)
    invariant every id: Text, only_urgent: Bool {
      counted(by_id, id, only_urgent)
        == counted(old by_id, id, only_urgent) + count_chosen(leg.needs[..at], leg, id, only_urgent)
    }

    if not leg.chooses(need) { continue }
    edit candidate = by_id.get_or_insert_by(need.id, () => {
      Candidate { id: need.id, title: need.title, stops: 0, urgent_stops: 0 }
    })

    candidate.stops += 1
    if need.is_urgent { candidate.urgent_stops += 1 }
  }
}
