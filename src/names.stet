// The ids and names that clients choose.
import error

const id_characters = ascii_set("abcdefghijklmnopqrstuvwxyz0123456789-_")

// An id may become a file's name on a drive, so it's safe as one on any file system.
pub type Id = Text
  where 1 <= it.size <= 64 and it.skip(0, id_characters) == it.size,
    "must be 1 to 64 of a-z, 0-9, - and _"

// A name is for people to read, and may be in any script.
pub type Name = Text
  where not it.is_blank() and it.char_count() <= 200, "must be 1 to 200 characters"

// The error for a field of a request's body whose id nothing has.
pub fn unknown(field: Str) -> error.Error {
  error.with_field(error.bad_request("nothing has this id", code: "unknown_id"), field)
}
