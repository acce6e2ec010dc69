// Shares out a school's room among the titles that are due there.
import ./catalog { ByteCount, DiskBytes }
import ./needs { Need }
import ./space { Space }

// Earlier cases choose first.
pub type Group = urgent | new_edition | other

// A title that needs room.
pub data Bid { id: Text, group: Group, bytes: ByteCount }

// A promised edition has its room already, and one that's larger than the drive won't arrive.
pub fn needs_room(need: Need, space: Space, capacity: ByteCount) -> Bool {
  not space.has_promised(need) and need.title.bytes <= capacity
}

pub fn bid_for(need: Need, space: Space) -> Bid {
  is_update = space.installed.get(need.id) is some(edition) and edition < need.title.edition
  group: Group = if need.is_urgent { :urgent } else if is_update { :new_edition } else { :other }
  Bid { id: need.id, group, bytes: need.title.bytes }
}

// Takes the bids by group, then size, then id. Returns the ids of those that have no space.
pub fn refuse(bids: [Bid], room: DiskBytes, reserve: DiskBytes) -> Set<Text> {
  ranked = bids.sorted_by(bid => (Int(bid.group), bid.bytes, bid.id[..]))
  var refused = Set<Text>(), left: Int = room
  for bid in ranked {
    must_leave = if bid.group is :other { reserve } else { 0 }
    if bid.bytes + must_leave <= left { left -= bid.bytes } else { refused.add(bid.id) }
  }

  refused
}
