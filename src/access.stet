// Who is calling, and what they may do.
import error
import settings
import server/auth
import server/config
import server/http { SignedIn }
import server/verbs { NoDatabase }

// Headquarters is the system that receives the batches. Staff rank above it, but can't confirm one.
pub const headquarters_role = 1
pub const staff_role = 2

pub type Tokens { staff: config.Tokens, headquarters: config.Tokens }

pub fn tokens_from_settings() -> Tokens {
  staff = config.tokens_from_env("STAFF_TOKENS")
  headquarters = config.tokens_from_env("HEADQUARTERS_TOKENS")
  if headquarters.overlaps(staff) or headquarters.names().any(name => staff.has(name)) {
    fail settings.invalid("HEADQUARTERS_TOKENS", "can't share a name or a token with STAFF_TOKENS")
  }

  Tokens { staff, headquarters }
}

pub fn sign_in(tokens: Tokens, request: http.SignInRequest) -> auth.SignIn<Text> {
  if auth.verify_token(request.bearer(), tokens.staff) is some(proof) {
    return auth.by_proof(proof, staff_role)
  }

  auth.by_proof(auth.verify_token(request.bearer(), tokens.headquarters), headquarters_role)
}

pub check Headquarters { pub readonly caller: SignedIn<Text> }

pub Headquarters is verbs.Caller<Text> {
  checks = ["headquarters"]
  fn admit(take by: SignedIn<Text>, _given: (), edit _tx: NoDatabase) -> Headquarters {
    if by.role != headquarters_role { fail error.forbidden("only headquarters confirms batches") }
    Headquarters { caller: by }
  }
}
