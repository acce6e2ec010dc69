// What each school should have, and where each of those titles stands.
import ./catalog { Title }
import ./delivery { Deliveries, Delivery }
import ./holdings { Holdings }
import ./state { School, State }

// `waiting` means that no drive has been packed with it for this school.
pub type Status = waiting | overdue | in_transit | probably_delivered | confirmed

// A title that's assigned to a school, or that someone has requested for it.
pub data Need { id: Text, title: Title, is_urgent: Bool, status: Status, delivery: Delivery? }

spec fn is_in(state: State, collection: Text, title: Text) -> Bool {
  state.collections.row(collection) is some(found) and found.titles.has(title)
}

spec fn is_assigned(state: State, school: School, title: Text) -> Bool {
  any collection, _ in school.assignments { is_in(state, collection, title) }
}

spec fn is_urgently_assigned(state: State, school: School, title: Text) -> Bool {
  any collection, assignment in school.assignments {
    assignment.is_urgent and is_in(state, collection, title)
  }
}

// Whether the school has a working copy of the title, in this edition or a later one.
spec fn has_reached(state: State, id: Str, title: Text, edition: Int) -> Bool {
  any later: Int { later >= edition and state.has_working(id, (title, later)) }
}

spec fn has_urgent_request(state: State, id: Str, title: Text, requester: Text) -> Bool {
  state.requests.row((id, title, requester)) is some(asked)
    and asked.is_urgent
    and not has_reached(state, id, title, asked.edition)
}

pub spec fn is_wanted(state: State, id: Str, school: School, title: Text) -> Bool {
  is_assigned(state, school, title)
    or any requester: Text { state.requests.row((id, title, requester)) is not none }
}

pub spec fn is_urgently_wanted(state: State, id: Str, school: School, title: Text) -> Bool {
  is_urgently_assigned(state, school, title)
    or any requester: Text { has_urgent_request(state, id, title, requester) }
}

spec fn follows_delivery(need: Need) -> Bool {
  match need.status {
    :confirmed | :waiting => need.delivery is none
    :overdue => need.delivery?.progress is some(:overdue)
    :in_transit => need.delivery?.progress is some(:in_transit)
    :probably_delivered => need.delivery?.progress is some(:probably_delivered)
  }
}

// Whether all that a need says follows from the stored data.
spec fn is_accurate(need: Need, state: State, id: Str, school: School, now: Moment) -> Bool {
  seen_at = state.inventories.row(id)?.taken_at
  key = (need.id, need.title.edition)
  state.titles.row(need.id) == need.title
    and need.is_urgent == is_urgently_wanted(state, id, school, need.id)
    and (need.status is :confirmed) == state.has_working(id, key)
    and follows_delivery(need)
    and (need.status is :confirmed or is_best_delivery(need.delivery, state, id, key, seen_at, now))
}

// Whether there's one accurate need for each title that the school should have, and no other.
pub spec fn are_needs_of(all: [Need], state: State, id: Str, school: School, now: Moment) -> Bool {
  (every title: Text {
    is_wanted(state, id, school, title) == any need in all { need.id == title }
  })
    and (every j in 0..all.size {
      every i in 0..j { all[i].id != all[j].id }
    })
    and every need in all { is_accurate(need, state, id, school, now) }
}

// Whether a drive may yet turn out to have delivered this edition: its deadline hasn't passed, it
// didn't skip the school, and no inventory has been taken since its visit. If the copy is reported
// damaged, the stop also has to be a repair.
pub spec fn is_awaited(state: State, school: Str, title: Text, edition: Int, now: Moment) -> Bool {
  any trip: Text {
    state.stops.row((school, trip)) is some(stop)
      and stop.install.get(title) == edition
      and now < stop.overdue_at
      and (if state.damaged_at(school, (title, edition)) is some(reported_at) {
        stop.expected_at.ms() > reported_at.ms()
          and if state.visits.row((school, trip)) is some(:made(visited)) {
            visited.ms() > reported_at.ms()
          }
      })
      and match state.visits.row((school, trip)) {
        some(:skipped) => false
        some(:made(visited)) =>
          not (state.inventories.row(school) is some(stored) and stored.taken_at >= visited)
        some(:awaited) | none => true
      }
  }
}

// Returns the school's needs, in the order of their ids.
pub fn of_school(state: State, id: Str, school: School, now: Moment) -> List<Need> {
  claim are_needs_of(result, state, id, school, now)

  // No school is kept waiting for a delivery that has failed, or that was for something else.
  claim every need in result {
    if need.status is :in_transit | :probably_delivered {
      is_awaited(state, id, need.id, need.title.edition, now)
    }
  }

  held = state.holdings(id)
  deliveries = deliveries_to(state, id, held?.stored.taken_at, now)
  wanted = wanted_titles(state, id, school, held)
  wanted.keys().sorted().map(title_id => {
    title = state.titles.get(title_id) else panic("titles are never removed")
    need(title_id, title, wanted[title_id], held, deliveries.find(title_id, title.edition))
  })
}

// Whether `chosen` is the most hopeful of the stops at this school that install this edition, or is
// none because there's no such stop.
spec fn is_best_delivery(
  chosen: Delivery?,
  state: State,
  school: Str,
  key: (Text, Int),
  seen_at: Moment?,
  now: Moment,
) -> Bool {
  (if chosen is some(best) {
    state.stops.row((school, best.trip)) is some(stop)
      and stop.install.get(key.0) == key.1
      and best.is_of(
        stop,
        state.visit(school, best.trip),
        seen_at,
        state.damaged_at(school, key),
        now,
      )
  })
    and every trip: Text {
      if state.stops.row((school, trip)) is some(stop) and stop.install.get(key.0) == key.1 {
        chosen is some(best)
          and best.is_as_hopeful_as(
            stop.progress(state.visit(school, trip), seen_at, state.damaged_at(school, key), now),
            stop.expected_at,
          )
      }
    }
}

fn deliveries_to(state: State, school: Str, seen_at: Moment?, now: Moment) -> Deliveries {
  claim every key: (Text, Int) {
    is_best_delivery(result.best.get(key), state, school, key, seen_at, now)
  }

  reports = state.standing_reports(school)
  var deliveries = Deliveries()
  for row in state.stops.all().under(school) {
    invariant every key, best in deliveries.best {
      state.stops.row((school, best.trip)) is some(stop)
        and stop.install.get(key.0) == key.1
        and best.is_of(
          stop,
          state.visit(school, best.trip),
          seen_at,
          state.damaged_at(school, key),
          now,
        )
    }

    invariant every trip: Text, key: (Text, Int) {
      if state.stops.row((school, trip)) is some(stop)
          and stop.install.get(key.0) == key.1
          and not _rest.rows_left().has((school, trip)) {
        deliveries.best.get(key) is some(best)
          and best.is_as_hopeful_as(
            stop.progress(state.visit(school, trip), seen_at, state.damaged_at(school, key), now),
            stop.expected_at,
          )
      }
    }

    trip = row.key().1
    deliveries.add(trip, row.value(), state.visit(school, trip), seen_at, reports, now)
  }

  deliveries
}

// Returns whether each title that the school should have is urgent.
fn wanted_titles(state: State, id: Str, school: School, held: Holdings?) -> Map<Text, Bool> {
  proved require state.are_holdings_of(id, held)
  claim every title: Text { result.has(title) == is_wanted(state, id, school, title) }
  claim every title: Text {
    (result.get(title) == true) == is_urgently_wanted(state, id, school, title)
  }

  var wanted = assigned_titles(state, school)
  spec assigned = wanted

  // A request stops being urgent once it's been met, or every later edition would jump the queue.
  installed = held?.latest_working() else Map()
  for row in state.requests.all().under(id) {
    invariant every title: Text {
      wanted.has(title)
        == (assigned.has(title) or any requester: Text {
          state.requests.row((id, title, requester)) is not none
            and not _rest.rows_left().has((id, title, requester))
        })
    }

    invariant every title: Text {
      (wanted.get(title) == true)
        == (assigned.get(title) == true or any requester: Text {
          has_urgent_request(state, id, title, requester)
            and not _rest.rows_left().has((id, title, requester))
        })
    }

    (title, asked) = (row.key().1, row.value())
    is_met = installed.get(title) is some(edition) and edition >= asked.edition
    prove is_met == has_reached(state, id, title, asked.edition)
    want(edit wanted, title, asked.is_urgent and not is_met)
  }

  wanted
}

fn assigned_titles(state: State, school: School) -> Map<Text, Bool> {
  claim every title: Text { result.has(title) == is_assigned(state, school, title) }
  claim every title: Text {
    (result.get(title) == true) == is_urgently_assigned(state, school, title)
  }

  var wanted = Map<Text, Bool>()
  for collection_id, assignment in school.assignments {
    collection = state.collections.get(collection_id) else panic("collections are never removed")
    want_all(edit wanted, collection.titles, assignment.is_urgent)
  }

  wanted
}

fn want_all(edit wanted: Map<Text, Bool>, titles: [Text], is_urgent: Bool) {
  claim every title: Text {
    wanted.has(title) == ((old wanted).has(title) or titles.has(title))
  }

  claim every title: Text {
    (wanted.get(title) == true)
      == ((old wanted).get(title) == true or (is_urgent and titles.has(title)))
  }

  for title in titles { want(edit wanted, title, is_urgent) }
}

fn want(edit wanted: Map<Text, Bool>, title: Str, is_urgent: Bool) {
  edit was_urgent = wanted.get_or_insert(title, false)
  was_urgent = was_urgent or is_urgent
}

fn need(id: Text, title: Title, is_urgent: Bool, held: Holdings?, delivery: Delivery?) -> Need {
  claim (result.status is :confirmed)
    == (held is some(found) and found.is_working((id, title.edition)))

  if held is some(found) and found.has_working(id, title.edition) {
    return Need { id, title, is_urgent, status: :confirmed, delivery: none }
  }

  status: Status = match delivery?.progress {
    none => :waiting
    some(:overdue) => :overdue
    some(:in_transit) => :in_transit
    some(:probably_delivered) => :probably_delivered
  }

  Need { id, title, is_urgent, status, delivery }
}
