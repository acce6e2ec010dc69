// What follows for a school from the claims on `plan` and `dispatch.save` together.
part of planning

spec fn is_new_install(need: Need, stop: Stop, space: Space) -> Bool {
  stop.install.has(need.id) and not space.is_promised_or_in_place(need)
}

// Whether what a stop installs, beyond what was promised or is replaced in place, fits in its
// school's room, and leaves the reserve unless all of it is urgent or a new edition.
pub spec fn fits_on_disk(stop: Stop, leg: Leg, space: Space) -> Bool {
  added =
    leg.needs.sum(need => if is_new_install(need, stop, space) { need.title.bytes } else { 0 })
  added <= space.room() and every need in leg.needs {
    if is_new_install(need, stop, space) and group_of(need, space) is :other {
      added + space.reserve_bytes <= space.room()
    }
  }
}

// A stop also installs titles that aren't due there, so its choices alone don't show that it fits.
pub proof fn installs_fit(stop: Stop, leg: Leg, space: Space, load: Load) {
  require keeps_to_disk(leg, space, load.capacity) and installs_needs(stop, leg, load)
  require every j in 0..leg.needs.size {
    every i in 0..j { leg.needs[i].id != leg.needs[j].id }
  }

  require every need in leg.needs {
    (if need.status is :in_transit | :probably_delivered { space.is_promised_or_in_place(need) })
      and if load.contents.get(need.id) is some(packed) { packed.title == need.title }
  }

  claim fits_on_disk(stop, leg, space)

  // What's on the drive isn't larger than it.
  prove every _, packed in load.contents { packed.title.bytes <= load.capacity }

  // What isn't due is promised. So each new install was given room.
  prove every need in leg.needs {
    if is_new_install(need, stop, space) {
      must_find_room(need, leg.expected_at, space, load.capacity) and not leg.no_space.has(need.id)
    }
  }
}

// Given what `plan` and `dispatch.save` claim, no stop overfills its school's disk or misspends its
// reserve.
pub proof fn stops_fit_their_disks(
  state: State,
  stops: [StopInput],
  route: [Leg],
  load: Load,
  at: Int,
  saved: Stop,
  now: Moment,
) {
  require route.size == stops.size and 0 <= at < route.size
  require every i in 0..route.size { is_leg_for(route[i], stops[i], state, load.capacity, now) }
  require every _, packed in load.contents { demand.is_demanded(packed, route) }
  require installs_needs(saved, route[at], load)
  claim state.schools.row(route[at].school) is some(school) and any disk: Space? {
    space.is_space_of(disk, state, route[at].school, school)
      and if disk is some(limited) { fits_on_disk(saved, route[at], limited) }
  }

  leg = route[at]
  school = state.schools.row(leg.school) else return
  prove every id, packed in load.contents { state.titles.row(id) == packed.title }
  prove every need in leg.needs {
    if need.status is :in_transit | :probably_delivered {
      needs.is_awaited(state, leg.school, need.id, need.title.edition, now)
    }
  }

  prove every limited: Space {
    if space.is_space_of(limited, state, leg.school, school)
        and keeps_to_disk(leg, limited, load.capacity) {
      fits_on_disk(saved, leg, limited)
    }
  } by {
    installs_fit(saved, leg, limited, load)
  }
}

// A school that wants a damaged title chooses it, unless a repair may yet turn out to have brought
// it, or it has no space and no whole copy to replace. `dispatch.save` claims that what's chosen is
// installed, or is listed as left out.
pub proof fn damaged_copies_are_chosen(
  state: State,
  stop: StopInput,
  leg: Leg,
  capacity: Int,
  title: Text,
  edition: Int,
  now: Moment,
) {
  require is_leg_for(leg, stop, state, capacity, now)
  require state.schools.row(leg.school) is some(school)
    and needs.is_wanted(state, leg.school, school, title)
  require state.titles.row(title)?.edition == edition
    and state.is_damaged(leg.school, (title, edition))
  claim (any need in leg.needs { need.id == title and leg.chooses(need) })
    or (leg.no_space.has(title)
      and state.inventories.row(leg.school) is some(stored)
      and stored.editions.get((title, edition)) != true)
    or needs.is_awaited(state, leg.school, title, edition, now)
}
