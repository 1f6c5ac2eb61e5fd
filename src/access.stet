// Who is calling, and what they may do.
import server/auth
import server/config
import server/http

pub const staff_role = 2

pub type Tokens { staff: config.Tokens }

pub fn tokens_from_settings() -> Tokens { Tokens { staff: config.tokens_from_env("STAFF_TOKENS") } }

pub fn sign_in(tokens: Tokens, request: http.SignInRequest) -> auth.SignIn<Text> {
  auth.by_proof(auth.verify_token(request.bearer(), tokens.staff), staff_role)
}
