// The stored data. rules.stet has what every change to it has to pass.
part damage_reports, rules

import error
import server/saved_state { Tx }
import server/store
import ./catalog { ByteCount, Collection, DiskBytes, Edition, History, Title }
import ./delivery { Reports, Stop, Visit }
import ./holdings { Holdings }
import ./inventory { Inventory }
import ./names { Name }
import ./packing { Candidate, Load }

pub data Assignment { is_urgent: Bool }

// `assignments` is by collection. `reserve_bytes` of its disk is kept for urgent titles and new
// editions.
pub data School {
  name: Name,
  assignments: Map<Text, Assignment> = Map(),
  reserve_bytes: DiskBytes = 0,
}

// `edition` is the one that was current when the request was made.
pub data TitleRequest { edition: Edition, is_urgent: Bool, by_name: Text, at: Moment }

// A teacher belongs to one school.
pub type Holder = courier | teacher(Text)

// `hash` is the token's SHA-256. The token itself is never stored.
pub data AccessKey { name: Name, holder: Holder, hash: Text }
pub data KeyIndexes { hash: store.Index<Text> }

pub KeyIndexes is store.Indexes<Text, AccessKey> {
  fn add_keys(edit self, _id: Text, key: AccessKey) { @hash.add_unique(key.hash) }
}

pub data Drive { capacity: ByteCount }

// `schools` is the route, and each of them has a Stop. `left_out` was chosen, but didn't fit.
pub data Trip {
  drive: Text,
  packed_at: Moment,
  schools: List<Text>,
  load: Load,
  left_out: List<Candidate>,
  checked_in_at: Moment? = none,
}

pub data TripIndexes { drive_out: store.Index<Text> }

// A drive is out on one trip at a time.
pub TripIndexes is store.Indexes<Text, Trip> {
  fn add_keys(edit self, _id: Text, trip: Trip) {
    if trip.checked_in_at is none { @drive_out.add_unique(trip.drive) }
  }
}

pub type State {
  pub titles: store.Table<Text, Title> = store.Table(),
  pub collections: store.Table<Text, Collection> = store.Table(),
  pub schools: store.Table<Text, School> = store.Table(),
  pub keys: store.Table<Text, AccessKey, store.InMemory, KeyIndexes> = store.Table(),
  pub drives: store.Table<Text, Drive> = store.Table(),
  pub trips: store.Table<Text, Trip, store.InMemory, TripIndexes> = store.Table(),

  // By title, for each that has had more than one edition.
  pub histories: store.Table<Text, History> = store.Table(),

  // By school, title and requester.
  pub requests: store.Table<(Text, Text, Text), TitleRequest> = store.Table(),

  // The newest of each school. An inventory or a visit can end a damage report, so other modules
  // store them through damage_reports.stet.
  pub readonly inventories: store.Table<Text, Inventory> = store.Table(),

  // By school and time, each that an inventory was refused for because it was in the future.
  pub refused_times: store.Table<(Text, Moment), ()> = store.Table(),

  // By school, title and edition, when that copy was last reported damaged. A report that has ended
  // is kept, so use `standing_reports` for those that stand.
  pub readonly damage_reports: store.Table<(Text, Text, Int), Moment> = store.Table(),

  // By school, the titles and editions whose reports stand even if its inventory is a later one.
  // Older builds saved none, so the reports that they ended stay ended.
  pub readonly unrepaired: store.Table<Text, Set<(Text, Int)>> = store.Table(),

  // Both by school and trip. They're apart so that a check-in doesn't rewrite the instructions.
  pub stops: store.Table<(Text, Text), Stop> = store.Table(),
  pub readonly visits: store.Table<(Text, Text), Visit> = store.Table(),

  // Goes up with any change to what a school needs or has been sent, which puts a plan out of date.
  pub needs_revision: Int = 0,
}

pub State is store.Tables { needs_revision as "delivery_revision" }

pub fn State.new() -> State { State {} }

pub const database = saved_state.Database<State>.new()

// A stop has no visit saved until its drive checks in.
pub fn State.visit(self, school: Str, trip: Str) -> Visit {
  // The claims about deliveries call this too, so they wouldn't notice a mistake in it.
  claim if @visits.row((school, trip)) is some(saved) {
    result == saved
  } else {
    result is :awaited
  }

  @visits.get((school, trip)) else :awaited
}

// Whether the school's stored inventory has this edition complete, and no report on it stands.
pub spec fn State.has_working(self, school: Str, key: (Text, Int)) -> Bool {
  @inventories.row(school) is some(stored)
    and stored.editions.get(key) == true
    and not @is_damaged(school, key)
}

// Whether `found` has the school's stored inventory and its standing reports, or is none because it
// has no inventory.
pub spec fn State.are_holdings_of(self, school: Str, found: Holdings?) -> Bool {
  stored = @inventories.row(school) else return found is none
  found is some(held)
    and identical(held.stored, stored)
    and every key: (Text, Int) { held.reports.get(key) == @damaged_at(school, key) }
}

// Returns none if the school has no inventory.
pub fn State.holdings(self, school: Str) -> Holdings? {
  claim @are_holdings_of(school, result)

  Holdings { stored: try @inventories.get(school), reports: @standing_reports(school) }
}

pub fn State.open_trip(self, drive: Str) -> Text? {
  @trips.all_with_key(it => it.drive_out, drive).keys().first()
}

pub fn State.check_drive_is_home(self, drive: Str) {
  if @trips.count_by(it => it.drive_out, drive) > 0 {
    fail error.conflict("the drive is out on a trip, so check it in first", code: "drive_is_out")
  }
}

// Other modules can't build a State, so their claims use these three to say what's left alone.
pub spec fn State.differs_only_by_refusals(self, before: State) -> Bool {
  identical(self, State { ..before, refused_times: @refused_times })
}

pub spec fn State.differs_only_by_inventories(self, before: State) -> Bool {
  identical(self, State {
    ..before,
    inventories: @inventories,
    refused_times: @refused_times,
    unrepaired: @unrepaired,
  })
}

pub spec fn State.differs_only_by_reports(self, before: State) -> Bool {
  identical(self, State { ..before, damage_reports: @damage_reports })
}
