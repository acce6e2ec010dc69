// Chooses what goes on a drive.
import server/store
import ./catalog { ByteCount, Title }

// A title that's due on the route. `stops` counts the schools that need it and have chosen it, and
// `urgent_stops` those of them that need it urgently.
pub data Candidate { id: Text, title: Title, stops: Size, urgent_stops: Size }

// Lower goes first. Among equals the smaller title wins, so that more of them fit.
fn Candidate.rank(self) -> (Int, Int, Int) { (-@urgent_stops, -@stops, @title.bytes) }

// What one drive carries.
pub type Load { pub readonly capacity: ByteCount, pub readonly contents: Map<Text, Candidate> }
  claim @contents.values().sum(packed => packed.title.bytes) <= @capacity

  // Each title is under its own id, so none is here twice.
  claim every id, packed in @contents { packed.id == id }

pub Load is store.Row

pub fn Load.used_bytes(self) -> Int { @contents.values().sum(packed => packed.title.bytes) }

spec fn is_as_pressing(a: Candidate, b: Candidate) -> Bool {
  a.urgent_stops > b.urgent_stops or (a.urgent_stops == b.urgent_stops and a.stops >= b.stops)
}

// The room taken by the titles that have at least as good a claim to it as `left`.
pub spec fn bytes_ahead(contents: Map<Text, Candidate>, left: Candidate) -> Int {
  contents.values().sum(packed => if is_as_pressing(packed, left) { packed.title.bytes } else { 0 })
}

// The room taken by the titles that some school needs urgently.
pub spec fn urgent_bytes(contents: Map<Text, Candidate>) -> Int {
  contents.values().sum(packed => if packed.urgent_stops > 0 { packed.title.bytes } else { 0 })
}

// Takes the titles in order of rank, and passes over one only if it doesn't fit.
pub fn pack(capacity: ByteCount, candidates: [Candidate]) -> Load {
  claim result.capacity == capacity
  claim every _, packed in result.contents { candidates.has(packed) }

  // A title that's left behind wouldn't fit even if every less pressing one were taken off.
  claim every left in candidates {
    result.contents.has(left.id) or bytes_ahead(result.contents, left) + left.title.bytes > capacity
  }

  // An urgent title never loses its place to one that isn't urgent.
  claim every left in candidates {
    if left.urgent_stops > 0 and not result.contents.has(left.id) {
      urgent_bytes(result.contents) + left.title.bytes > capacity
    }
  }

  ranked = candidates.sorted_by(candidate => candidate.rank())
  var contents = Map<Text, Candidate>(), room: Int = capacity
  for at, candidate in ranked {
    invariant room >= 0 and room == capacity - contents.values().sum(packed => packed.title.bytes)
    invariant every i in at..ranked.size { bytes_ahead(contents, ranked[i]) == capacity - room }
    invariant every i in 0..at {
      contents.has(ranked[i].id)
        or bytes_ahead(contents, ranked[i]) + ranked[i].title.bytes > capacity
    }

    if candidate.title.bytes <= room and not contents.has(candidate.id) {
      contents[candidate.id] = candidate
      room -= candidate.title.bytes
    }
  }

  Load { capacity, contents }
}
