// A drive's stop at a school, and how far its deliveries have got.

// `made` has the time by which the drive is known to have been there.
pub type Visit = awaited | skipped | made(Moment)

// Returns the visit once a check-in has listed it. The inventory that the drive brought dates it,
// unless that's from outside the trip, as when an old one was left on the drive.
pub fn Visit.checked_in(self, taken_at: Moment?, packed_at: Moment, now: Moment) -> Visit {
  // A visit is never dated later than a check-in that lists it, or later than the inventory that it
  // brought. Otherwise that inventory couldn't show that an install had failed.
  claim result is :made(at)
    and at <= now
    and if taken_at is some(taken) and taken >= packed_at { at <= taken }
  claim if self is :made(earlier) { result is :made(at) and at <= earlier }

  // Nor is it dated before the drive was packed, unless the server's clock has been set back.
  claim if self is not :made(_) and now >= packed_at { result is :made(at) and at >= packed_at }

  visited = if taken_at is some(taken) and packed_at <= taken <= now { taken } else { now }
  :made(if self is :made(earlier) { min(earlier, visited) } else { visited })
}

// Whether an inventory from `seen_at` shows all that this visit will ever have put on the disk.
pub fn Visit.is_accounted_for(self, seen_at: Moment) -> Bool {
  match self {
    :awaited => false
    :skipped => true
    :made(visited) => seen_at >= visited
  }
}

// An edition that's to be deleted, since the school has a later one that works.
pub data Removal { title: Text, edition: Int, replaced_by: Int }

// A title that was due at a stop, but that the school's disk had no room for.
pub data NoSpace { title: Text, edition: Int, bytes: Int, is_urgent: Bool }

// A partial file that's to be deleted, so that its retry can have that room.
pub data Discard { title: Text, edition: Int }

// `install` is the edition of each title, in the order that they're to be installed.
pub data Stop {
  expected_at: Moment,
  overdue_at: Moment,
  install: Map<Text, Int>,
  remove: List<Removal>,
  no_space: List<NoSpace> = [],
  discard: List<Discard> = [],
}

// When each copy at one school was reported damaged, by title and edition.
pub type Reports = Map<(Text, Int), Moment>

// Whether the stop is a repair of a reported copy, if it installs it. It has to come after the
// report, to the millisecond. A visit may be dated by a late check-in, so it has to be expected
// later too.
pub fn Stop.can_repair(self, visit: Visit, reported_at: Moment) -> Bool {
  earliest = if visit is :made(visited) { min(visited, @expected_at) } else { @expected_at }
  earliest.ms() > reported_at.ms()
}

// How far a delivery has got, if no inventory has confirmed it. Later cases are more hopeful.
pub type Progress = overdue | in_transit | probably_delivered

// `seen_at` is when the school's newest inventory was taken. The answer is for a title that it
// lacks, which only counts against the delivery if the drive had been there by then.
// `reported_at` is the time of any damage report that stands on it.
pub fn Stop.progress(
  self,
  visit: Visit,
  seen_at: Moment?,
  reported_at: Moment?,
  now: Moment,
) -> Progress {
  // Only a repair keeps a school waiting for a copy that it has reported.
  spec is_no_repair = reported_at is some(reported)
    and (@expected_at.ms() <= reported.ms()
      or (visit is :made(visited) and visited.ms() <= reported.ms()))

  // No school waits forever for a drive that's lost, passed it by or failed to install. Nor is a
  // delivery given up on for any other reason, or called delivered before the drive is due.
  spec due_at = if visit is :made(visited) { visited } else { @expected_at }
  claim (result is :overdue)
    == (is_no_repair
      or now >= @overdue_at
      or visit is :skipped
      or (seen_at is some(seen) and seen >= due_at))
  claim if result is not :overdue { (result is :probably_delivered) == (now >= due_at) }

  if reported_at is some(reported) and not @can_repair(visit, reported) { return :overdue }

  arrived_at = match visit {
    :awaited => @expected_at
    :skipped => return :overdue
    :made(visited) => visited
  }

  if now >= @overdue_at or (seen_at is some(seen) and seen >= arrived_at) { return :overdue }
  if now < arrived_at { :in_transit } else { :probably_delivered }
}

pub data Delivery { trip: Text, progress: Progress, expected_at: Moment, overdue_at: Moment }

// Whether this is where that stop's delivery stands.
pub spec fn Delivery.is_of(
  self,
  stop: Stop,
  visit: Visit,
  seen_at: Moment?,
  reported_at: Moment?,
  now: Moment,
) -> Bool {
  @progress == stop.progress(visit, seen_at, reported_at, now)
    and @expected_at == stop.expected_at
    and @overdue_at == stop.overdue_at
}

// Whether this has got at least as far as another delivery, or will get there no later.
pub spec fn Delivery.is_as_hopeful_as(self, progress: Progress, expected_at: Moment) -> Bool {
  match progress {
    :overdue => true
    :in_transit =>
      @progress is :probably_delivered or (@progress is :in_transit and @expected_at <= expected_at)
    :probably_delivered => @progress is :probably_delivered
  }
}

// Of two that are overdue, the later trip is the one to show.
fn Delivery.is_better_than(self, other: Delivery) -> Bool {
  if @progress != other.progress { return Int(@progress) > Int(other.progress) }
  if @progress is :overdue { @trip > other.trip } else { @expected_at < other.expected_at }
}

// The most hopeful delivery to one school of each title and edition.
pub type Deliveries { pub readonly best: Map<(Text, Int), Delivery> = Map() }

pub fn Deliveries.new() -> Deliveries { Deliveries {} }

pub fn Deliveries.add(
  edit self,
  trip: Str,
  stop: Stop,
  visit: Visit,
  seen_at: Moment?,
  reports: Reports,
  now: Moment,
) {
  // Each edition that the stop installs ends up with this delivery or the one that it had,
  // whichever is more hopeful. The others are left alone.
  claim every key: (Text, Int) {
    if stop.install.get(key.0) == key.1 {
      @best.get(key) is some(chosen)
        and ((old @best).get(key) == chosen
          or (chosen.trip == trip and chosen.is_of(stop, visit, seen_at, reports.get(key), now)))
        and chosen.is_as_hopeful_as(
          stop.progress(visit, seen_at, reports.get(key), now),
          stop.expected_at,
        )
        and if (old @best).get(key) is some(was) {
          chosen.is_as_hopeful_as(was.progress, was.expected_at)
        }
    } else {
      @best.get(key) == (old @best).get(key)
    }
  }

  Stop { expected_at, overdue_at, .. } = stop
  var delivery = Delivery { trip, progress: :overdue, expected_at, overdue_at }
  for title, edition in stop.install {
    invariant every key: (Text, Int) {
      if stop.install.get(key.0) == key.1 and not _rest.has(key.0) {
        offered = Delivery {
          ..delivery,
          progress: stop.progress(visit, seen_at, reports.get(key), now),
        }

        @best.get(key)
          == if (old @best).get(key) is some(was) and not offered.is_better_than(was) {
            was
          } else {
            offered
          }
      } else {
        @best.get(key) == (old @best).get(key)
      }
    }

    file = (title, edition)
    delivery.progress = stop.progress(visit, seen_at, reports.get(file), now)
    edit best = @best.get_or_insert_by(file, () => delivery)
    if delivery.is_better_than(best) { best = copy delivery }
  }
}

pub fn Deliveries.find(self, title: Text, edition: Int) -> Delivery? { @best.get((title, edition)) }
