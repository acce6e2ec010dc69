// The stored data, and the rules that every change has to follow.
part damage_reports

import error
import server/saved_state { Tx }
import server/store
import ./catalog { ByteCount, Collection, DiskBytes, Edition, History, Title }
import ./delivery { Reports, Stop, Visit }
import ./holdings { Holdings }
import ./inventory { Inventory }
import ./names { Name }
import ./packing { Candidate, Load }

pub data Assignment { is_urgent: Bool }

// `assignments` is by collection. `reserve_bytes` of its disk is kept for urgent titles and new
// editions.
pub data School {
  name: Name,
  assignments: Map<Text, Assignment> = Map(),
  reserve_bytes: DiskBytes = 0,
}

// `edition` is the one that was current when the request was made.
pub data TitleRequest { edition: Edition, is_urgent: Bool, by_name: Text, at: Moment }

// A teacher belongs to one school.
pub type Holder = courier | teacher(Text)

// `hash` is the token's SHA-256. The token itself is never stored.
pub data AccessKey { name: Name, holder: Holder, hash: Text }
pub data KeyIndexes { hash: store.Index<Text> }

pub KeyIndexes is store.Indexes<Text, AccessKey> {
  fn add_keys(edit self, _id: Text, key: AccessKey) { @hash.add_unique(key.hash) }
}

pub data Drive { capacity: ByteCount }

// `schools` is the route, and each of them has a Stop. `left_out` was chosen, but didn't fit.
pub data Trip {
  drive: Text,
  packed_at: Moment,
  schools: List<Text>,
  load: Load,
  left_out: List<Candidate>,
  checked_in_at: Moment? = none,
}

pub data TripIndexes { drive_out: store.Index<Text> }

// A drive is out on one trip at a time.
pub TripIndexes is store.Indexes<Text, Trip> {
  fn add_keys(edit self, _id: Text, trip: Trip) {
    if trip.checked_in_at is none { @drive_out.add_unique(trip.drive) }
  }
}

pub type State {
  pub titles: store.Table<Text, Title> = store.Table(),
  pub collections: store.Table<Text, Collection> = store.Table(),
  pub schools: store.Table<Text, School> = store.Table(),
  pub keys: store.Table<Text, AccessKey, store.InMemory, KeyIndexes> = store.Table(),
  pub drives: store.Table<Text, Drive> = store.Table(),
  pub trips: store.Table<Text, Trip, store.InMemory, TripIndexes> = store.Table(),

  // By title, for each that has had more than one edition.
  pub histories: store.Table<Text, History> = store.Table(),

  // By school, title and requester.
  pub requests: store.Table<(Text, Text, Text), TitleRequest> = store.Table(),

  // The newest of each school. An inventory or a visit can end a damage report, so other modules
  // store them through damage_reports.stet.
  pub readonly inventories: store.Table<Text, Inventory> = store.Table(),

  // By school and time, each that an inventory was refused for because it was in the future.
  pub refused_times: store.Table<(Text, Moment), ()> = store.Table(),

  // By school, title and edition, when that copy was last reported damaged. A report that has ended
  // is kept, so use `standing_reports` for those that stand.
  pub readonly damage_reports: store.Table<(Text, Text, Int), Moment> = store.Table(),

  // By school, the titles and editions whose reports stand even if its inventory is a later one.
  // Older builds saved none, so the reports that they ended stay ended.
  pub readonly unrepaired: store.Table<Text, Set<(Text, Int)>> = store.Table(),

  // Both by school and trip. They're apart so that a check-in doesn't rewrite the instructions.
  pub stops: store.Table<(Text, Text), Stop> = store.Table(),
  pub readonly visits: store.Table<(Text, Text), Visit> = store.Table(),

  // Goes up with any change to what a school needs or has been sent, which puts a plan out of date.
  pub needs_revision: Int = 0,
}

pub State is store.Tables { needs_revision as "delivery_revision" }

pub fn State.new() -> State { State {} }

// Every drive that's out can hold what its trip carries. The rules prove that each change keeps
// this true.
spec fn State.loads_fit(self) -> Bool {
  every id: Text {
    if @trips.row(id) is some(trip) and trip.checked_in_at is none {
      @drives.row(trip.drive) is some(drive)
        and trip.load.contents.values().sum(packed => packed.title.bytes) <= drive.capacity
    }
  }
}

pub proof fn loads_fit_at_first() { claim State {}.loads_fit() }

pub const database = saved_state.Database<State>.new()

// A stop has no visit saved until its drive checks in.
pub fn State.visit(self, school: Str, trip: Str) -> Visit {
  // The claims about deliveries call this too, so they wouldn't notice a mistake in it.
  claim if @visits.row((school, trip)) is some(saved) {
    result == saved
  } else {
    result is :awaited
  }

  @visits.get((school, trip)) else :awaited
}

// Whether the school's stored inventory has this edition complete, and no report on it stands.
pub spec fn State.has_working(self, school: Str, key: (Text, Int)) -> Bool {
  @inventories.row(school) is some(stored)
    and stored.editions.get(key) == true
    and not @is_damaged(school, key)
}

// Whether `found` has the school's stored inventory and its standing reports, or is none because it
// has no inventory.
pub spec fn State.are_holdings_of(self, school: Str, found: Holdings?) -> Bool {
  stored = @inventories.row(school) else return found is none
  found is some(held)
    and identical(held.stored, stored)
    and every key: (Text, Int) { held.reports.get(key) == @damaged_at(school, key) }
}

// Returns none if the school has no inventory.
pub fn State.holdings(self, school: Str) -> Holdings? {
  claim @are_holdings_of(school, result)

  Holdings { stored: try @inventories.get(school), reports: @standing_reports(school) }
}

pub fn State.open_trip(self, drive: Str) -> Text? {
  @trips.all_with_key(it => it.drive_out, drive).keys().first()
}

pub fn State.check_drive_is_home(self, drive: Str) {
  if @trips.count_by(it => it.drive_out, drive) > 0 {
    fail error.conflict("the drive is out on a trip, so check it in first", code: "drive_is_out")
  }
}

// Other modules can't build a State, so their claims use these three to say what's left alone.
pub spec fn State.differs_only_by_refusals(self, before: State) -> Bool {
  identical(self, State { ..before, refused_times: @refused_times })
}

pub spec fn State.differs_only_by_inventories(self, before: State) -> Bool {
  identical(self, State {
    ..before,
    inventories: @inventories,
    refused_times: @refused_times,
    unrepaired: @unrepaired,
  })
}

pub spec fn State.differs_only_by_reports(self, before: State) -> Bool {
  identical(self, State { ..before, damage_reports: @damage_reports })
}

// Whether nothing has changed in the tables that a school's needs are worked out from.
fn State.has_same_needs(self, before: State) -> Bool {
  @titles.all_changes(before.titles, (_, _, _) => false)
    and @collections.all_changes(before.collections, (_, _, _) => false)
    and @schools.all_changes(before.schools, (_, _, _) => false)
    and @requests.all_changes(before.requests, (_, _, _) => false)
    and @stops.all_changes(before.stops, (_, _, _) => false)
    and @visits.all_changes(before.visits, (_, _, _) => false)
    and @inventories.all_changes(before.inventories, (_, _, _) => false)
    and @damage_reports.all_changes(before.damage_reports, (_, _, _) => false)
    and @unrepaired.all_changes(before.unrepaired, (_, _, _) => false)
}

pub State is saved_state.Stored {
  // A key may be revoked while a request that used it is still running.
  fn check_caller(self, user: saved_state.AppUser, _now: Moment) {
    hash = user.key_hash else return
    if @keys.count_by(it => it.hash, hash) == 0 { fail error.new(401, code: "key_revoked") }
  }

  fn add_to_change(before: State, edit after: State, edit _tx: Tx) {
    if not after.has_same_needs(before) { after.needs_revision += 1 }
  }

  fn rules(before: State, after: State, edit tx: Tx) {
    // A new table won't compile until it's listed here. It may belong in `has_same_needs` too.
    State {
      titles,
      collections,
      schools,
      keys,
      drives,
      trips,
      histories: _,
      requests,
      inventories,
      refused_times,
      damage_reports,
      unrepaired: _,
      stops,
      visits: _,
      needs_revision: _,
    } = after

    editions_only_rise = titles.all_changes(before.titles, (_, earlier, later) => {
      was = earlier else return true
      later is some(title) and was.may_become(title)
    })

    kept_editions = tx.keeps_rule("a published edition never changes", editions_only_rise)
    proved require kept_editions

    only_newer = inventories.all_changes(before.inventories, (_, earlier, later) => {
      was = earlier else return true
      later is some(inventory) and (inventory.taken_at > was.taken_at or inventory == was)
    })

    kept_newest = tx.keeps_rule("only a newer inventory replaces a school's inventory", only_newer)
    proved require kept_newest

    refusals_stay =
      refused_times.all_changes(before.refused_times, (_, _, later) => later is not none)

    kept_refusals = tx.keeps_rule("a time that was refused stays refused", refusals_stay)
    proved require kept_refusals

    // A stored inventory's own time can be refused later, if the server's clock is set back.
    no_refused_time = inventories.all_changes(before.inventories, (school, earlier, later) => {
      inventory = later else return true
      earlier == later or not refused_times.has((school, inventory.taken_at))
    })

    kept_out = tx.keeps_rule("no inventory is stored under a refused time", no_refused_time)
    proved require kept_out

    // Otherwise an inventory from before a report could end it.
    reports_stay = damage_reports.all_changes(before.damage_reports, (_, earlier, later) => {
      was = earlier else return true
      later is some(reported_at) and reported_at >= was
    })

    kept_reports = tx.keeps_rule("a damage report is never dropped or backdated", reports_stay)
    proved require kept_reports

    // A Load is never over the capacity that it was packed for, so that has to be its drive's.
    load_fits = trips.all_changes(before.trips, (_, earlier, later) => {
      trip = later else return false
      if earlier is some(was) {
        trip.drive == was.drive and trip.load == was.load
      } else {
        drives.get(trip.drive)?.capacity == trip.load.capacity
      }
    })

    kept_load = tx.keeps_rule("a load is packed for its own drive, and never changes", load_fits)
    proved require kept_load

    // A load could also be put over its drive's capacity by shrinking the drive, or by sending an
    // old trip out again after that.
    capacity_is_fixed = drives.all_changes(before.drives, (id, earlier, later) => {
      earlier is none
        or later?.capacity == earlier?.capacity
        or trips.count_by(it => it.drive_out, id) == 0
    })

    kept_capacity = tx.keeps_rule("a drive that's out keeps its capacity", capacity_is_fixed)
    proved require kept_capacity

    trips_stay_ended = trips.all_changes(before.trips, (_, earlier, later) => {
      earlier?.checked_in_at is none or later?.checked_in_at is not none
    })

    kept_ended = tx.keeps_rule("a trip that has checked in never goes out again", trips_stay_ended)
    proved require kept_ended

    if not tx.skips_proof {
      proved require if before.loads_fit() { after.loads_fit() }
    }

    removals_are_safe = stops.all_changes(before.stops, ((school, _), earlier, later) => {
      stop = later else return true
      if earlier is some(was) { return stop.remove == was.remove }
      held = after.holdings(school)
      stop.remove.all(removal => {
        removal.edition < removal.replaced_by
          and held?.has_working(removal.title, removal.replaced_by) == true
      })
    })

    kept_removals =
      tx.keeps_rule("an edition is removed only once a later one is complete", removals_are_safe)
    proved require kept_removals

    discards_are_partial = stops.all_changes(before.stops, ((school, _), earlier, later) => {
      stop = later else return true
      if earlier is some(was) { return stop.discard == was.discard }
      stop.discard.all(file => {
        inventories.read(school, it => it.editions.get((file.title, file.edition)) == false) == true
      })
    })

    kept_discards = tx.keeps_rule("only an incomplete file is discarded", discards_are_partial)
    proved require kept_discards

    // Other rows refer to these by id, and planning panics if one is missing. The rules above
    // already keep titles and trips.
    nothing_is_deleted = collections.all_changes(
      before.collections,
      (_, _, later) => later is not none,
    )
      and schools.all_changes(before.schools, (_, _, later) => later is not none)
      and drives.all_changes(before.drives, (_, _, later) => later is not none)

    kept_rows = tx.keeps_rule("no collection, school or drive is deleted", nothing_is_deleted)
    proved require kept_rows

    // The rest are quotas. They have a message, so a request that goes over one gets 409.
    tx.guard_rule("titles", titles.size() <= 5_000, message: "the limit is 5,000 titles")
    tx.guard_rule(
      "collections",
      collections.size() <= 1_000,
      message: "the limit is 1,000 collections",
    )
    tx.guard_rule("schools", schools.size() <= 5_000, message: "the limit is 5,000 schools")
    tx.guard_rule("drives", drives.size() <= 5_000, message: "the limit is 5,000 drives")
    tx.guard_rule("keys", keys.size() <= 100_000, message: "the limit is 100,000 keys")
    tx.guard_rule(
      "assignments",
      schools.all_new_values(before.schools, school => school.assignments.size, n => n <= 100),
      message: "the limit is 100 collections for each school",
    )
    tx.guard_rule(
      "requests",
      requests.all_changes(
        before.requests,
        ((school, _, _), _, _) => requests.count_under(school) <= 10_000,
      ),
      message: "the limit is 10,000 requests for each school",
    )
  }
}
