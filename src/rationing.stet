// Shares out a school's room among the titles that are due there.
import ./catalog { ByteCount, DiskBytes }
import ./needs { Need }
import ./space { Space }

// Earlier cases choose first.
pub type Group = urgent | new_edition | other

// A title that needs room.
pub data Bid { id: Text, group: Group, bytes: ByteCount }

// An edition that's larger than the drive won't arrive.
pub fn needs_room(need: Need, space: Space, capacity: ByteCount) -> Bool {
  not space.has_place_for(need) and need.title.bytes <= capacity
}

pub fn group_of(need: Need, space: Space) -> Group {
  // The claims about room call this too, so they wouldn't notice a mistake in it.
  claim (result is :urgent) == need.is_urgent
  claim (result is :new_edition)
    == (not need.is_urgent
      and space.installed.get(need.id) is some(had)
      and had < need.title.edition)

  is_update = space.installed.get(need.id) is some(edition) and edition < need.title.edition
  if need.is_urgent { :urgent } else if is_update { :new_edition } else { :other }
}

pub fn bid_for(need: Need, space: Space) -> Bid {
  Bid { id: need.id, group: group_of(need, space), bytes: need.title.bytes }
}

// The room that goes to the bids in this group and those before it.
pub spec fn bytes_given(bids: [Bid], refused: Set<Text>, last: Group) -> Int {
  bids.sum(bid => if Int(bid.group) <= Int(last) and not refused.has(bid.id) {
    bid.bytes
  } else {
    0
  })
}

// Whether a bid is refused only if it wouldn't fit even without the later groups, and one in the
// last group is granted only if the reserve is left.
pub spec fn is_treated_fairly(
  bid: Bid,
  bids: [Bid],
  refused: Set<Text>,
  room: Int,
  reserve: Int,
) -> Bool {
  match (refused.has(bid.id), bid.group) {
    (true, :other) => bytes_given(bids, refused, :other) + bid.bytes + reserve > room
    (true, group) => bytes_given(bids, refused, group) + bid.bytes > room
    (false, :other) => bytes_given(bids, refused, :other) + reserve <= room
    (false, _) => true
  }
}

// Takes the bids by group, then size, then id. Returns the ids of those that have no space.
pub fn refuse(bids: [Bid], room: DiskBytes, reserve: DiskBytes) -> Set<Text> {
  proved require every j in 0..bids.size {
    every i in 0..j { bids[i].id != bids[j].id }
  }

  claim bytes_given(bids, result, :other) <= room
  claim every id in result {
    any bid in bids { bid.id == id }
  }

  claim every bid in bids { is_treated_fairly(bid, bids, result, room, reserve) }

  ranked = bids.sorted_by(bid => (Int(bid.group), bid.bytes, bid.id[..]))
  var refused = Set<Text>(), left: Int = room
  for at, bid in ranked {
    invariant every id in refused {
      any i in 0..at { ranked[i].id == id }
    }

    invariant left >= 0 and bytes_given(ranked[..at], refused, :other) == room - left
    invariant every i in at..ranked.size {
      bytes_given(ranked[..at], refused, ranked[i].group) == room - left
    }

    invariant every i in 0..at {
      is_treated_fairly(ranked[i], ranked[..at], refused, room, reserve)
    }

    must_leave = if bid.group is :other { reserve } else { 0 }
    spec before = refused
    prove not refused.has(bid.id)
      and every done in ranked[..at] { done.id != bid.id and Int(done.group) <= Int(bid.group) }
    if bid.bytes + must_leave <= left { left -= bid.bytes } else { refused.add(bid.id) }
    prove every group: Group {
      bytes_given(ranked[..at + 1], refused, group)
        == bytes_given(ranked[..at], before, group)
          + if Int(bid.group) <= Int(group) and not refused.has(bid.id) { bid.bytes } else { 0 }
    } by {
      one_more_bid(ranked, at, before, refused, group)
    }
  }

  refused
}

// Deciding one bid leaves the room that the earlier ones got as it was.
proof fn one_more_bid(bids: [Bid], at: Int, before: Set<Text>, after: Set<Text>, last: Group) {
  require 0 <= at < bids.size
  require every done in bids[..at] { after.has(done.id) == before.has(done.id) }
  claim bytes_given(bids[..at + 1], after, last)
    == bytes_given(bids[..at], before, last)
      + if Int(bids[at].group) <= Int(last) and not after.has(bids[at].id) {
        bids[at].bytes
      } else {
        0
      }
}
