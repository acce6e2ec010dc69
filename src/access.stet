// Who is calling, and what they may do. Librarians may do anything, couriers work with every
// school's deliveries, and teachers only with their own school.
import codec
import error
import server/auth
import server/config
import server/http { SignedIn }
import server/verbs
import ./state { database, AccessKey, School, State }

const teacher_role = 0
const courier_role = 1
pub const librarian_role = 2

pub type Librarian = http.Staff<Text>
pub type CourierOrLibrarian = verbs.HasRole<Text, courier_role>

// A key's holder is known by this and the key's id. A librarian is known by their name in the
// setting, which ends at the first colon.
const holder_prefix = "holder:"

pub fn sign_in(librarians: config.Tokens, request: http.SignInRequest) -> auth.SignIn<Text> {
  if auth.verify_token(request.bearer(), librarians) is some(proof) {
    return auth.by_proof(proof, librarian_role)
  }

  auth.by_hash(request.bearer(), hash => {
    (id, key) = database.state().keys.find(it => it.hash, codec.hex(hash)) else return :unknown
    role = match key.holder {
      :courier => courier_role
      :teacher(_) => teacher_role
    }

    :found("{holder_prefix}{id}", role)
  })
}

fn key_of(state: State, caller: SignedIn<Text>) -> AccessKey? {
  state.keys.get(try caller.id.strip_prefix(holder_prefix))
}

fn teaches_at(state: State, caller: SignedIn<Text>, school: Str) -> Bool {
  key_of(state, caller)?.holder is some(:teacher(own)) and own == school
}

// To a teacher, another school gets 404, as if it didn't exist.
pub fn school_to_read(state: State, caller: SignedIn<Text>, school: Str) -> School {
  if caller.role < courier_role and not teaches_at(state, caller, school) { fail error.not_found() }
  error.found(state.schools.get(school))
}

// Returns the caller's name, if they may make and withdraw requests for this school.
pub fn requester_name(state: State, caller: SignedIn<Text>, school: Str) -> Text {
  if caller.role == courier_role { fail error.forbidden() }
  _ = school_to_read(state, caller, school)
  if key_of(state, caller) is some(key) { key.name } else { caller.id }
}

pub fn may_withdraw(caller: SignedIn<Text>, requester: Str) -> Bool {
  caller.role == librarian_role or caller.id == requester
}
