// Who is calling, and what they may do.
import server/auth
import server/config
import server/http

pub const librarian_role = 2

pub type Librarian = http.Staff<Text>

pub fn sign_in(librarians: config.Tokens, request: http.SignInRequest) -> auth.SignIn<Text> {
  auth.by_proof(auth.verify_token(request.bearer(), librarians), librarian_role)
}
