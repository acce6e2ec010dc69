// The life of a damage report. It's opened on one copy at one school, and while it stands that copy
// doesn't count as working. It ends, for good, once an inventory from after it shows the copy gone
// or repaired. Other modules can't write those tables, so they store inventories and visits here.
part of state

// Opens a report on the school's copy of this title and edition, or renews it. Returns its time.
pub fn State.open_report(
  edit self,
  school: Text,
  title: Text,
  edition: Int,
  now: Moment,
) -> Moment {
  // If the server's clock has been set back, `now` alone would let an older inventory end it.
  key = (school, title, edition)
  seen_at = @inventories.read(school, it => it.taken_at)
  reported_at = max(max(now, seen_at else now), @damage_reports.get(key) else now)
  @damage_reports.put(key, reported_at)
  reported_at
}

// Whether a damage report stands on the school's copy of this title and edition.
pub spec fn State.is_damaged(self, school: Str, key: (Text, Int)) -> Bool {
  @damage_reports.row((school, key.0, key.1)) is some(reported_at)
    and (not (@inventories.row(school) is some(stored) and stored.taken_at > reported_at)
      or (@unrepaired.row(school) is some(copies) and copies.has(key)))
}

// The time of the report that stands on that copy.
pub spec fn State.damaged_at(self, school: Str, key: (Text, Int)) -> Moment? {
  if @is_damaged(school, key) { @damage_reports.row((school, key.0, key.1)) } else { none }
}

pub fn State.standing_reports(self, school: Str) -> Reports {
  claim every key: (Text, Int) { result.get(key) == @damaged_at(school, key) }

  var standing = Reports()
  seen_at = @inventories.read(school, it => it.taken_at)
  unrepaired = @unrepaired.get(school) else Set()
  for row in @damage_reports.all().under(school) {
    invariant every key: (Text, Int) {
      standing.get(key)
        == if _rest.rows_left().has((school, key.0, key.1)) {
          none
        } else {
          @damaged_at(school, key)
        }
    }

    (_, title, edition) = row.key()
    if not (seen_at is some(seen) and seen > row.value()) or unrepaired.has((title, edition)) {
      standing[(title, edition)] = row.value()
    }
  }

  standing
}

// Whether the stored inventory was taken after this copy's last report, and either doesn't list it
// as complete or follows a repair.
pub spec fn State.is_report_answered(self, school: Str, key: (Text, Int)) -> Bool {
  @damage_reports.row((school, key.0, key.1)) is some(reported_at)
    and @inventories.row(school) is some(stored)
    and stored.taken_at > reported_at
    and (stored.editions.get(key) != true
      or any trip: Text { @shows_repair(school, trip, key, reported_at) })
}

// Whether this trip's stop installs the edition, was both expected and made after the report, and
// was made by the time of the stored inventory.
spec fn State.shows_repair(
  self,
  school: Str,
  trip: Text,
  key: (Text, Int),
  reported_at: Moment,
) -> Bool {
  @stops.row((school, trip)) is some(stop)
    and stop.install.get(key.0) == key.1
    and stop.expected_at.ms() > reported_at.ms()
    and @visits.row((school, trip)) is some(:made(visited))
    and visited.ms() > reported_at.ms()
    and @inventories.row(school) is some(stored)
    and stored.taken_at >= visited
}

// Stores a school's inventory, and ends the reports that it answers.
pub fn State.store_inventory(edit self, school: Str, take inventory: Inventory) {
  // An older one would bring back the reports that the stored one has ended.
  proved require if @inventories.row(school) is some(was) { inventory.taken_at > was.taken_at }
  claim identical(@inventories.row(school), some(old inventory))
  claim every key: (Text, Int) {
    @is_damaged(school, key)
      == ((old self).is_damaged(school, key) and not @is_report_answered(school, key))
  }

  claim identical(self, State { ..old self, inventories: @inventories, unrepaired: @unrepaired })
  claim every other: Text {
    other == school
      or (identical(@inventories.row(other), (old self).inventories.row(other))
        and identical(@unrepaired.row(other), (old self).unrepaired.row(other)))
  }

  stood = @standing_reports(school)
  @inventories.put(school, inventory)
  @end_answered_reports(school, stood)
}

// Stores a visit that was made. If its inventory came first, it's the visit that ends a report.
pub fn State.store_visit(edit self, school: Str, trip: Str, made: Visit) {
  claim every key: (Text, Int) {
    @is_damaged(school, key)
      == ((old self).is_damaged(school, key) and not @is_report_answered(school, key))
  }

  claim identical(self, State { ..old self, visits: @visits, unrepaired: @unrepaired })

  stood = @standing_reports(school)
  @visits.put((school, trip), made)
  @end_answered_reports(school, stood)
}

// A stop that was skipped repairs nothing, so it ends no report.
pub fn State.skip_visit(edit self, school: Str, trip: Str) { @visits.put((school, trip), :skipped) }

// `stood` has the reports that stood before the school's inventory or visit changed, so that none
// that had ended comes back.
fn State.end_answered_reports(edit self, school: Str, stood: Reports) {
  proved require every key: (Text, Int) {
    if stood.get(key) is some(reported_at) {
      @damage_reports.row((school, key.0, key.1)) == reported_at
    } else {
      not @is_damaged(school, key)
    }
  }

  claim every key: (Text, Int) {
    @is_damaged(school, key) == (stood.has(key) and not @is_report_answered(school, key))
  }

  claim identical(self, State { ..old self, unrepaired: @unrepaired })
  claim every other: Text {
    other == school or identical(@unrepaired.row(other), (old self).unrepaired.row(other))
  }

  if stood.is_empty() { return }
  @unrepaired.put(school, Set.of(@reports_awaiting_repair(school, stood).keys()))
}

// Returns the reports on copies that the stored inventory lists as complete, but follows no repair
// of.
fn State.reports_awaiting_repair(self, school: Str, reports: Reports) -> Reports {
  claim every key: (Text, Int) {
    result.has(key)
      == (reports.get(key) is some(reported_at)
        and @inventories.row(school) is some(stored)
        and stored.editions.get(key) == true
        and not any trip: Text { @shows_repair(school, trip, key, reported_at) })
  }

  stored = @inventories.get(school) else return Reports()
  var left = reports.filter(((title, edition), _) => stored.has_complete(title, edition))
  for row in @stops.all().under(school) {
    invariant every key: (Text, Int) {
      if left.get(key) is some(reported_at) {
        reports.get(key) == reported_at and stored.editions.get(key) == true
      } else if reports.get(key) is some(reported_at) and stored.editions.get(key) == true {
        any trip: Text { @shows_repair(school, trip, key, reported_at) }
      }
    }

    invariant every trip: Text, key: (Text, Int) {
      if left.get(key) is some(reported_at) and @shows_repair(school, trip, key, reported_at) {
        _rest.rows_left().has((school, trip))
      }
    }

    visit = @visit(school, row.key().1)
    if visit is :made(visited) and visited <= stored.taken_at {
      stop = row.value()
      left.retain(((title, edition), reported_at) => {
        not (stop.can_repair(visit, reported_at) and stop.install.get(title) == edition)
      })
    }
  }

  left
}
