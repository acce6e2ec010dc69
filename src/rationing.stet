// Chooses which of the titles that are due at a school fit on its disk.
import ./catalog { ByteCount, DiskBytes }
import ./legs { Leg, is_due }
import ./needs { Need }
import ./space { Space }

// Earlier cases choose first.
pub type Group = urgent | new_edition | other

// A title that needs room.
data Bid { id: Text, group: Group, bytes: ByteCount }

// An edition that's larger than the drive won't arrive.
fn needs_room(need: Need, space: Space, capacity: ByteCount) -> Bool {
  not space.has_place_for(need) and need.title.bytes <= capacity
}

pub fn group_of(need: Need, space: Space) -> Group {
  // The claims about room call this too, so they wouldn't notice a mistake in it.
  claim (result is :urgent) == need.is_urgent
  claim (result is :new_edition)
    == (not need.is_urgent
      and space.installed.get(need.id) is some(had)
      and had < need.title.edition)

  is_update = space.installed.get(need.id) is some(edition) and edition < need.title.edition
  if need.is_urgent { :urgent } else if is_update { :new_edition } else { :other }
}

fn bid_for(need: Need, space: Space) -> Bid {
  Bid { id: need.id, group: group_of(need, space), bytes: need.title.bytes }
}

// Whether a title is due at the stop, has no room there yet and could go on the drive.
pub spec fn must_find_room(need: Need, expected_at: Moment, space: Space, capacity: Int) -> Bool {
  is_due(need, expected_at)
    and not space.is_promised_or_in_place(need)
    and need.title.bytes <= capacity
}

spec fn bytes_taken(
  needs: [Need],
  expected_at: Moment,
  no_space: Set<Text>,
  space: Space,
  capacity: Int,
  last: Group,
) -> Int {
  needs.sum(need => {
    is_given_room = must_find_room(need, expected_at, space, capacity) and not no_space.has(need.id)
    if is_given_room and Int(group_of(need, space)) <= Int(last) { need.title.bytes } else { 0 }
  })
}

// The room that the stop gives to the titles in this group and those before it.
spec fn room_taken(leg: Leg, space: Space, capacity: Int, last: Group) -> Int {
  bytes_taken(leg.needs, leg.expected_at, leg.no_space, space, capacity, last)
}

// Whether the stop's choices fit in the school's room, only the first two groups spend its reserve,
// and a title has no space only if it wouldn't fit even without the later groups.
pub spec fn keeps_to_disk(leg: Leg, disk: Space?, capacity: Int) -> Bool {
  space = disk else return leg.no_space.is_empty()
  room = space.room()
  room_taken(leg, space, capacity, :other) <= room
    and (every id in leg.no_space {
      any need in leg.needs {
        need.id == id and must_find_room(need, leg.expected_at, space, capacity)
      }
    })
    and every need in leg.needs {
      if must_find_room(need, leg.expected_at, space, capacity) {
        group = group_of(need, space)
        kept = if group is :other { space.reserve_bytes } else { 0 }
        if leg.no_space.has(need.id) {
          room_taken(leg, space, capacity, group) + need.title.bytes + kept > room
        } else {
          room_taken(leg, space, capacity, :other) + kept <= room
        }
      }
    }
}

// Has a stop choose among the titles that are due there.
pub fn choose(
  school: Str,
  expected_at: Moment,
  take needs: List<Need>,
  disk: Space?,
  capacity: ByteCount,
) -> Leg {
  proved require every j in 0..needs.size {
    every i in 0..j { needs[i].id != needs[j].id }
  }

  claim result.school == school and result.expected_at == expected_at
  claim identical(result.needs, old needs)
  claim keeps_to_disk(result, disk, capacity)

  space = disk else return Leg { school, expected_at, needs, no_space: Set() }
  bids = bids_of(needs, expected_at, space, capacity)
  no_space = refuse(bids, space.room_bytes(), space.reserve_bytes)
  Leg { school, expected_at, needs, no_space }
}

fn bids_of(needs: [Need], expected_at: Moment, space: Space, capacity: ByteCount) -> List<Bid> {
  proved require every j in 0..needs.size {
    every i in 0..j { needs[i].id != needs[j].id }
  }

  claim every j in 0..result.size {
    every i in 0..j { result[i].id != result[j].id }
  }

  claim every bid in result {
    any need in needs {
      need.id == bid.id and must_find_room(need, expected_at, space, capacity)
    }
  }

  claim every need in needs {
    if must_find_room(need, expected_at, space, capacity) { result.has(bid_for(need, space)) }
  }

  claim every refused: Set<Text>, last: Group {
    bytes_given(result, refused, last)
      == bytes_taken(needs, expected_at, refused, space, capacity, last)
  }

  var bids = List<Bid>()
  for at, need in needs {
    invariant every j in 0..bids.size {
      every i in 0..j { bids[i].id != bids[j].id }
    }

    invariant every bid in bids {
      any i in 0..at {
        needs[i].id == bid.id and must_find_room(needs[i], expected_at, space, capacity)
      }
    }

    invariant every refused: Set<Text>, last: Group {
      bytes_given(bids, refused, last)
        == bytes_taken(needs[..at], expected_at, refused, space, capacity, last)
    }

    if is_due(need, expected_at) and needs_room(need, space, capacity) {
      bids.push(bid_for(need, space))
    }
  }

  bids
}

// The room that goes to the bids in this group and those before it.
spec fn bytes_given(bids: [Bid], refused: Set<Text>, last: Group) -> Int {
  bids.sum(bid => if Int(bid.group) <= Int(last) and not refused.has(bid.id) {
    bid.bytes
  } else {
    0
  })
}

// Whether a bid is refused only if it wouldn't fit even without the later groups, and one in the
// last group is granted only if the reserve is left.
spec fn is_treated_fairly(
  bid: Bid,
  bids: [Bid],
  refused: Set<Text>,
  room: Int,
  reserve: Int,
) -> Bool {
  match (refused.has(bid.id), bid.group) {
    (true, :other) => bytes_given(bids, refused, :other) + bid.bytes + reserve > room
    (true, group) => bytes_given(bids, refused, group) + bid.bytes > room
    (false, :other) => bytes_given(bids, refused, :other) + reserve <= room
    (false, _) => true
  }
}

// Takes the bids by group, then size, then id. Returns the ids of those that have no space.
fn refuse(bids: [Bid], room: DiskBytes, reserve: DiskBytes) -> Set<Text> {
  proved require every j in 0..bids.size {
    every i in 0..j { bids[i].id != bids[j].id }
  }

  claim bytes_given(bids, result, :other) <= room
  claim every id in result {
    any bid in bids { bid.id == id }
  }

  claim every bid in bids { is_treated_fairly(bid, bids, result, room, reserve) }

  ranked = bids.sorted_by(bid => (Int(bid.group), bid.bytes, bid.id[..]))
  var refused = Set<Text>(), left: Int = room
  for at, bid in ranked {
    invariant every id in refused {
      any i in 0..at { ranked[i].id == id }
    }

    invariant left >= 0 and bytes_given(ranked[..at], refused, :other) == room - left
    invariant every i in at..ranked.size {
      bytes_given(ranked[..at], refused, ranked[i].group) == room - left
    }

    invariant every i in 0..at {
      is_treated_fairly(ranked[i], ranked[..at], refused, room, reserve)
    }

    must_leave = if bid.group is :other { reserve } else { 0 }
    spec before = refused
    prove not refused.has(bid.id)
      and every done in ranked[..at] { done.id != bid.id and Int(done.group) <= Int(bid.group) }
    if bid.bytes + must_leave <= left { left -= bid.bytes } else { refused.add(bid.id) }
    prove every group: Group {
      bytes_given(ranked[..at + 1], refused, group)
        == bytes_given(ranked[..at], before, group)
          + if Int(bid.group) <= Int(group) and not refused.has(bid.id) { bid.bytes } else { 0 }
    } by {
      one_more_bid(ranked, at, before, refused, group)
    }
  }

  refused
}

// Deciding one bid leaves the room that the earlier ones got as it was.
proof fn one_more_bid(bids: [Bid], at: Int, before: Set<Text>, after: Set<Text>, last: Group) {
  require 0 <= at < bids.size
  require every done in bids[..at] { after.has(done.id) == before.has(done.id) }
  claim bytes_given(bids[..at + 1], after, last)
    == bytes_given(bids[..at], before, last)
      + if Int(bids[at].group) <= Int(last) and not after.has(bids[at].id) {
        bids[at].bytes
      } else {
        0
      }
}
