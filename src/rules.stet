// What every change to the stored data has to pass, whichever route makes it.
part of state

pub State is saved_state.Stored {
  // A key may be revoked while a request that used it is still running.
  fn check_caller(self, user: saved_state.AppUser, _now: Moment) {
    hash = user.key_hash else return
    if @keys.count_by(it => it.hash, hash) == 0 { fail error.new(401, code: "key_revoked") }
  }

  fn add_to_change(before: State, edit after: State, edit _tx: Tx) {
    if not after.has_same_needs(before) { after.needs_revision += 1 }
  }

  fn rules(before: State, after: State, edit tx: Tx) {
    kept_editions =
      tx.keeps_rule("a published edition never changes", editions_only_rise(before, after))
    proved require kept_editions

    kept_newest = tx.keeps_rule(
      "only a newer inventory replaces a school's inventory",
      inventories_only_get_newer(before, after),
    )
    proved require kept_newest

    kept_refusals =
      tx.keeps_rule("a time that was refused stays refused", refusals_stay(before, after))
    proved require kept_refusals

    kept_out = tx.keeps_rule(
      "no inventory is stored under a refused time",
      refused_times_stay_out(before, after),
    )
    proved require kept_out

    kept_reports =
      tx.keeps_rule("a damage report is never dropped or backdated", reports_stay(before, after))
    proved require kept_reports

    kept_load = tx.keeps_rule(
      "a load is packed for its own drive, and never changes",
      loads_are_fixed(before, after),
    )
    proved require kept_load

    kept_capacity =
      tx.keeps_rule("a drive that's out keeps its capacity", capacities_are_fixed(before, after))
    proved require kept_capacity

    kept_ended = tx.keeps_rule(
      "a trip that has checked in never goes out again",
      trips_stay_ended(before, after),
    )
    proved require kept_ended

    if not tx.skips_proof {
      proved require if before.loads_fit() { after.loads_fit() }
    }

    kept_removals = tx.keeps_rule(
      "an edition is removed only once a later one is complete",
      removals_are_safe(before, after),
    )
    proved require kept_removals

    kept_discards =
      tx.keeps_rule("only an incomplete file is discarded", discards_are_partial(before, after))
    proved require kept_discards

    kept_rows =
      tx.keeps_rule("no collection, school or drive is deleted", nothing_is_deleted(before, after))
    proved require kept_rows

    guard_quotas(before, after, edit tx)
  }
}

// Whether nothing has changed in the tables that a school's needs are worked out from.
fn State.has_same_needs(self, before: State) -> Bool {
  // A new table won't compile until it's listed here. It may need a rule or a quota too.
  State {
    titles,
    collections,
    schools,
    keys: _,
    drives: _,
    trips: _,
    histories: _,
    requests,
    inventories,
    refused_times: _,
    damage_reports,
    unrepaired,
    stops,
    visits,
    needs_revision: _,
  } = self

  titles.all_changes(before.titles, (_, _, _) => false)
    and collections.all_changes(before.collections, (_, _, _) => false)
    and schools.all_changes(before.schools, (_, _, _) => false)
    and requests.all_changes(before.requests, (_, _, _) => false)
    and stops.all_changes(before.stops, (_, _, _) => false)
    and visits.all_changes(before.visits, (_, _, _) => false)
    and inventories.all_changes(before.inventories, (_, _, _) => false)
    and damage_reports.all_changes(before.damage_reports, (_, _, _) => false)
    and unrepaired.all_changes(before.unrepaired, (_, _, _) => false)
}

fn editions_only_rise(before: State, after: State) -> Bool {
  after.titles.all_changes(before.titles, (_, earlier, later) => {
    was = earlier else return true
    later is some(title) and was.may_become(title)
  })
}

fn inventories_only_get_newer(before: State, after: State) -> Bool {
  after.inventories.all_changes(before.inventories, (_, earlier, later) => {
    was = earlier else return true
    later is some(stored) and (stored.taken_at > was.taken_at or stored == was)
  })
}

fn refusals_stay(before: State, after: State) -> Bool {
  after.refused_times.all_changes(before.refused_times, (_, _, later) => later is not none)
}

// A stored inventory's own time can be refused later, if the server's clock is set back.
fn refused_times_stay_out(before: State, after: State) -> Bool {
  after.inventories.all_changes(before.inventories, (school, earlier, later) => {
    stored = later else return true
    earlier == later or not after.refused_times.has((school, stored.taken_at))
  })
}

// Otherwise an inventory from before a report could end it.
fn reports_stay(before: State, after: State) -> Bool {
  after.damage_reports.all_changes(before.damage_reports, (_, earlier, later) => {
    was = earlier else return true
    later is some(reported_at) and reported_at >= was
  })
}

// A Load is never over the capacity that it was packed for, so that has to be its drive's.
fn loads_are_fixed(before: State, after: State) -> Bool {
  after.trips.all_changes(before.trips, (_, earlier, later) => {
    trip = later else return false
    if earlier is some(was) {
      trip.drive == was.drive and trip.load == was.load
    } else {
      after.drives.get(trip.drive)?.capacity == trip.load.capacity
    }
  })
}

// A load could also be put over its drive's capacity by shrinking the drive.
fn capacities_are_fixed(before: State, after: State) -> Bool {
  after.drives.all_changes(before.drives, (id, earlier, later) => {
    earlier is none
      or later?.capacity == earlier?.capacity
      or after.trips.count_by(it => it.drive_out, id) == 0
  })
}

// A drive may have been made smaller since its trip ended.
fn trips_stay_ended(before: State, after: State) -> Bool {
  after.trips.all_changes(before.trips, (_, earlier, later) => {
    earlier?.checked_in_at is none or later?.checked_in_at is not none
  })
}

// Every drive that's out can hold what its trip carries. The rules prove that each change keeps
// this true.
spec fn State.loads_fit(self) -> Bool {
  every id: Text {
    if @trips.row(id) is some(trip) and trip.checked_in_at is none {
      @drives.row(trip.drive) is some(drive)
        and trip.load.contents.values().sum(packed => packed.title.bytes) <= drive.capacity
    }
  }
}

pub proof fn loads_fit_at_first() { claim State {}.loads_fit() }

fn removals_are_safe(before: State, after: State) -> Bool {
  after.stops.all_changes(before.stops, ((school, _), earlier, later) => {
    stop = later else return true
    if earlier is some(was) { return stop.remove == was.remove }
    held = after.holdings(school)
    stop.remove.all(removal => {
      removal.edition < removal.replaced_by
        and held?.has_working(removal.title, removal.replaced_by) == true
    })
  })
}

fn discards_are_partial(before: State, after: State) -> Bool {
  after.stops.all_changes(before.stops, ((school, _), earlier, later) => {
    stop = later else return true
    if earlier is some(was) { return stop.discard == was.discard }
    stop.discard.all(file => {
      after.inventories.read(school, it => it.editions.get((file.title, file.edition)) == false)
        == true
    })
  })
}

// Other rows refer to these by id, and planning panics if one is missing. The rules above already
// keep titles and trips.
fn nothing_is_deleted(before: State, after: State) -> Bool {
  after.collections.all_changes(before.collections, (_, _, later) => later is not none)
    and after.schools.all_changes(before.schools, (_, _, later) => later is not none)
    and after.drives.all_changes(before.drives, (_, _, later) => later is not none)
}

// These have a message, so a request that goes over one gets 409.
fn guard_quotas(before: State, after: State, edit tx: Tx) {
  State { titles, collections, schools, drives, keys, requests, .. } = after
  tx.guard_rule("titles", titles.size() <= 5_000, message: "the limit is 5,000 titles")
  tx.guard_rule(
    "collections",
    collections.size() <= 1_000,
    message: "the limit is 1,000 collections",
  )
  tx.guard_rule("schools", schools.size() <= 5_000, message: "the limit is 5,000 schools")
  tx.guard_rule("drives", drives.size() <= 5_000, message: "the limit is 5,000 drives")
  tx.guard_rule("keys", keys.size() <= 100_000, message: "the limit is 100,000 keys")
  tx.guard_rule(
    "assignments",
    schools.all_new_values(before.schools, school => school.assignments.size, n => n <= 100),
    message: "the limit is 100 collections for each school",
  )
  tx.guard_rule(
    "requests",
    requests.all_changes(
      before.requests,
      ((school, _, _), _, _) => requests.count_under(school) <= 10_000,
    ),
    message: "the limit is 10,000 requests for each school",
  )
}
