// Who is calling, and what they may do. Librarians may do anything, couriers work with every
// school's deliveries, and teachers only with their own school.
import codec
import error
import server/auth
import server/config
import server/http { SignedIn }
import server/verbs
import ./state { database, AccessKey, School, State }

const teacher_role = 0
const courier_role = 1
pub const librarian_role = 2

pub type Librarian = http.Staff<Text>
pub type CourierOrLibrarian = verbs.HasRole<Text, courier_role>

// A key's holder is known by this and the key's id. A librarian is known by their name in the
// setting, which ends at the first colon.
const holder_prefix = "holder:"

pub fn sign_in(librarians: config.Tokens, request: http.SignInRequest) -> auth.SignIn<Text> {
  if auth.verify_token(request.bearer(), librarians) is some(proof) {
    return auth.by_proof(proof, librarian_role)
  }

  auth.by_hash(request.bearer(), hash => {
    (id, key) = database.state().keys.find(it => it.hash, codec.hex(hash)) else return :unknown
    role = match key.holder {
      :courier => courier_role
      :teacher(_) => teacher_role
    }

    :found("{holder_prefix}{id}", role)
  })
}

fn key_of(state: State, caller: SignedIn<Text>) -> AccessKey? {
  state.keys.get(try caller.id.strip_prefix(holder_prefix))
}

fn teaches_at(state: State, caller: SignedIn<Text>, school: Str) -> Bool {
  key_of(state, caller)?.holder is some(:teacher(own)) and own == school
}

spec fn is_teacher_at(state: State, caller: SignedIn<Text>, school: Str) -> Bool {
  caller.id.strip_prefix(holder_prefix) is some(id)
    and state.keys.row(id)?.holder is some(:teacher(own))
    and own == school
}

// To a teacher, another school gets 404, as if it didn't exist.
pub fn school_to_read(state: State, caller: SignedIn<Text>, school: Str) -> School {
  claim succeeds
    == (state.schools.row(school) is not none
      and (caller.role >= courier_role or is_teacher_at(state, caller, school)))
  claim if succeeds { identical(state.schools.row(school), some(result)) }

  if caller.role < courier_role and not teaches_at(state, caller, school) { fail error.not_found() }
  error.found(state.schools.get(school))
}

// A teacher gets the very same refusal for another school, whatever is stored about it.
pub proof fn other_schools_are_hidden(a: State, b: State, caller: SignedIn<Text>, school: Str) {
  require caller.role == teacher_role
  require not is_teacher_at(a, caller, school) and not is_teacher_at(b, caller, school)
  claim school_to_read(a, caller, school) fails first
    and school_to_read(b, caller, school) fails second
    and identical(first, second)
}

// Returns the caller's name, if they may make and withdraw requests for this school, and report its
// damaged copies.
pub fn requester_name(state: State, caller: SignedIn<Text>, school: Str) -> Text {
  claim succeeds
    == (state.schools.row(school) is not none
      and caller.role != courier_role
      and (caller.role >= librarian_role or is_teacher_at(state, caller, school)))

  if caller.role == courier_role { fail error.forbidden() }
  _ = school_to_read(state, caller, school)
  if key_of(state, caller) is some(key) { key.name } else { caller.id }
}

pub fn may_withdraw(caller: SignedIn<Text>, requester: Str) -> Bool {
  caller.role == librarian_role or caller.id == requester
}
