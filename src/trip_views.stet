// What clients are shown of a trip.
import json { Json }
import ./delivery { Discard, NoSpace, Removal, Stop, Visit }
import ./packing { Candidate }
import ./state { State, Trip }

pub data TripSummary is Json {
  id: Text,
  drive: Text,
  schools: List<Text>,
  packed_at: Moment,
  checked_in_at: Moment?,
}

pub fn summary(id: Str, trip: Trip) -> TripSummary {
  TripSummary {
    id,
    drive: trip.drive,
    schools: trip.schools,
    packed_at: trip.packed_at,
    checked_in_at: trip.checked_in_at,
  }
}

pub data FileView is Json { title: Text, edition: Int, bytes: Int, sha256: Text }

spec fn FileView.is_of(self, packed: Candidate) -> Bool {
  @title == packed.id
    and @edition == packed.title.edition
    and @bytes == packed.title.bytes
    and @sha256 == packed.title.sha256
}

fn file_view(packed: Candidate) -> FileView {
  title = packed.title
  FileView { title: packed.id, edition: title.edition, bytes: title.bytes, sha256: title.sha256 }
}

pub type Reason = no_room | larger_than_drive
pub data LeftOutView is Json { title: Text, bytes: Int, urgent: Bool, reason: Reason }

fn left_out_view(left: Candidate, capacity: Int) -> LeftOutView {
  reason: Reason = if left.title.bytes > capacity { :larger_than_drive } else { :no_room }
  LeftOutView { title: left.id, bytes: left.title.bytes, urgent: left.urgent_stops > 0, reason }
}

pub type VisitView = awaited | skipped | made

pub data StopView is Json {
  school: Text,
  expected_at: Moment,
  visit: VisitView,
  installs: Int,
  removals: Int,
  no_space: Int,
}

fn stop_view(school: Str, stop: Stop, outcome: Visit) -> StopView {
  visit: VisitView = match outcome {
    :awaited => :awaited
    :skipped => :skipped
    :made(_) => :made
  }

  StopView {
    school,
    expected_at: stop.expected_at,
    visit,
    installs: stop.install.size,
    removals: stop.remove.size,
    no_space: stop.no_space.size,
  }
}

pub data TripView is Json {
  id: Text,
  drive: Text,
  packed_at: Moment,
  checked_in_at: Moment?,
  capacity: Int,
  used_bytes: Int,
  contents: List<FileView>,
  left_out: List<LeftOutView>,
  stops: List<StopView>,
}

pub fn whole(state: State, id: Str, trip: Trip) -> TripView {
  // The list that the drive is filled from is the whole load, with each title once, and it fits.
  claim result.contents.size == trip.load.contents.size
  claim every _, packed in trip.load.contents {
    any file in result.contents { file.is_of(packed) }
  }

  claim every j in 0..result.contents.size {
    every i in 0..j { result.contents[i].title != result.contents[j].title }
  }

  claim result.contents.sum(file => file.bytes) == result.used_bytes
  claim result.used_bytes <= result.capacity and result.capacity == trip.load.capacity

  stops = trip.schools.map(school => {
    visit = state.visit(school, id)
    state.stops.read((school, id), stop => stop_view(school, stop, visit))
      else panic("a stop is missing")
  })

  TripView {
    id,
    drive: trip.drive,
    packed_at: trip.packed_at,
    checked_in_at: trip.checked_in_at,
    capacity: trip.load.capacity,
    used_bytes: trip.load.used_bytes(),
    contents: trip.load.contents.map((_, packed) => file_view(packed)),
    left_out: trip.left_out.map(left => left_out_view(left, trip.load.capacity)),
    stops,
  }
}

pub data RemovalView is Json { title: Text, edition: Int, replaced_by: Int }

spec fn RemovalView.is_of(self, removal: Removal) -> Bool {
  @title == removal.title and @edition == removal.edition and @replaced_by == removal.replaced_by
}

pub data DiscardView is Json { title: Text, edition: Int }

pub data NoSpaceView is Json { title: Text, edition: Int, bytes: Int, urgent: Bool }

fn no_space_view(listed: NoSpace) -> NoSpaceView {
  NoSpace { title, edition, bytes, is_urgent } = listed
  NoSpaceView { title, edition, bytes, urgent: is_urgent }
}

pub data Instructions is Json {
  trip: Text,
  school: Text,
  steps: List<Text>,
  install: List<FileView>,
  remove: List<RemovalView>,
  discard: List<DiscardView>,
  no_space: List<NoSpaceView>,
}

// The inventory behind a deletion is weeks old by the time it's carried out, so the stop checks its
// files again.
const steps: List<Text> = [
  "Install each file in `install` unless the copy here matches its sha256, first deleting a bad copy of that same edition, and check it afterwards.",
  "Delete each edition in `remove`, but only if its `replaced_by` edition is still complete here.",
  "Delete each file in `discard`, but only if it's still incomplete here.",
  "Check this server's date and time, and correct them if they're wrong.",
  "Take an inventory last, with the disk's free space, and save it on the drive.",
]

pub fn instructions(state: State, id: Str, trip: Trip, school: Str, stop: Stop) -> Instructions {
  // However long ago the drive was packed, no school is told to remove an edition unless its newest
  // inventory has the replacement complete, and that isn't reported damaged.
  claim every told in result.remove { state.has_working(school, (told.title, told.replaced_by)) }

  // Otherwise it's told just what was stored for its stop, which is what the rules are about.
  claim result.install.size == stop.install.size
  claim every title, _ in stop.install {
    trip.load.contents.get(title) is some(packed)
      and any file in result.install { file.is_of(packed) }
  }

  claim every told in result.remove {
    any removal in stop.remove { told.is_of(removal) }
  }

  claim every removal in stop.remove {
    if state.has_working(school, (removal.title, removal.replaced_by)) {
      any told in result.remove { told.is_of(removal) }
    }
  }

  // It's told to discard just those stored files that its newest inventory doesn't have complete.
  claim every file: Discard {
    (any told in result.discard { told.title == file.title and told.edition == file.edition })
      == (stop.discard.has(file)
        and not (state.inventories.row(school) is some(stored)
          and stored.editions.get((file.title, file.edition)) == true))
  }

  held = state.holdings(school)
  partial = stop.discard.filter(it => held?.stored.has_complete(it.title, it.edition) != true)
  safe = stop.remove.filter(it => held?.has_working(it.title, it.replaced_by) == true)
  Instructions {
    trip: id,
    school,
    steps,
    install: stop.install.map((title, _) => file_view(trip.load.contents[title])),
    remove: safe.map(it => RemovalView {
      title: it.title,
      edition: it.edition,
      replaced_by: it.replaced_by,
    }),
    discard: partial.map(it => DiscardView { title: it.title, edition: it.edition }),
    no_space: stop.no_space.map(no_space_view),
  }
}
