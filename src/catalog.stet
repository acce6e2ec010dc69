// The titles that schools can be sent, and the collections that group them.
import ./names { Name }

const hex_digits = ascii_set("0123456789abcdef")

pub type Edition = Int where 1 <= it <= 1_000_000_000

// The size of a file or a drive, up to a petabyte. JavaScript can read any of these exactly.
pub type ByteCount = Int where 1 <= it <= 1_000_000_000_000_000

// An amount of a school's disk, which may be none of it.
pub type DiskBytes = Int where 0 <= it <= 1_000_000_000_000_000

pub type Checksum = Text
  where it.size == 64 and it.skip(0, hex_digits) == 64, "must be 64 lower-case hex digits"

// A title and its current edition, which is the only one that's ever sent.
pub data Title { name: Name, edition: Edition, bytes: ByteCount, sha256: Checksum }

// Inventories name a file by its edition, so a number can never come to mean another file.
pub fn Title.may_become(self, next: Title) -> Bool {
  // The stored rule and the route both call this, so only these would notice a mistake in it.
  claim if result { next.edition >= @edition }
  claim if result and (next.bytes != @bytes or next.sha256 != @sha256) { next.edition != @edition }

  next.edition > @edition
    or (next.edition == @edition and next.bytes == @bytes and next.sha256 == @sha256)
}

// The editions that a title has had, whose numbers may have gaps. `first` is the one that it
// entered the catalog with.
pub data History { first: Edition, later: Set<Int> = Set() }

pub data Collection { name: Name, titles: List<Text> }
