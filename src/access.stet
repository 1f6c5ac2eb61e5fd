// Who is calling, and what they may do.
import codec
import error
import settings
import server/auth
import server/config
import server/http { SignedIn }
import server/verbs { NoDatabase }
import ./state { database, StoreId }

// Headquarters is the system that receives the batches. Staff rank above it, but can't confirm one.
pub const store_role = 0
pub const headquarters_role = 1
pub const staff_role = 2

pub type Tokens { staff: config.Tokens, headquarters: config.Tokens }

pub fn tokens_from_settings() -> Tokens {
  staff = config.tokens_from_env("STAFF_TOKENS")
  headquarters = config.tokens_from_env("HEADQUARTERS_TOKENS")
  if headquarters.overlaps(staff) or headquarters.names().any(name => staff.has(name)) {
    fail settings.invalid("HEADQUARTERS_TOKENS", "can't share a name or a token with STAFF_TOKENS")
  }

  Tokens { staff, headquarters }
}

pub fn sign_in(tokens: Tokens, request: http.SignInRequest) -> auth.SignIn<Text> {
  if auth.verify_token(request.bearer(), tokens.staff) is some(proof) {
    return auth.by_proof(proof, staff_role)
  }

  if auth.verify_token(request.bearer(), tokens.headquarters) is some(proof) {
    return auth.by_proof(proof, headquarters_role)
  }

  auth.by_hash(request.bearer(), hash => {
    (id, _) = database.state().keys.find(it => it.hash, codec.hex(hash)) else return :unknown
    :found(store_caller(id), store_role)
  })
}

// The name that a store's own server signs in under.
pub fn store_caller(id: Str) -> Text { "store:{id}" }

// A store's server deals only with that store. Staff and headquarters deal with them all.
pub fn may_reach(caller_id: Str, role: Int, id: Str) -> Bool {
  role > store_role or caller_id == store_caller(id)
}

pub fn permit_viewing(caller_id: Str, role: Int, id: Str) {
  if not may_reach(caller_id, role, id) { fail error.not_found() }
}

// A route's caller is checked before its body is read. Its change asks again, of the user that the
// store has been given, since that's who the rules in `State.rules` are proved about.
pub fn permit_confirming(role: Int) {
  if role != headquarters_role { fail error.forbidden("only headquarters confirms batches") }
}

pub fn permit_reporting(caller_id: Str, role: Int, id: Str) {
  permit_viewing(caller_id, role, id)
  if role == headquarters_role {
    fail error.forbidden("headquarters can't report for a store")
  }
}

pub fn permit_managing(role: Int) {
  if role != staff_role { fail error.forbidden() }
}

data InStore { id: StoreId }

// Someone who may read about the store in the path.
pub check Viewer { pub readonly store_id: StoreId }

pub Viewer is verbs.Caller<Text> {
  checks = ["own store"]
  may_write = false
  fn admit(take by: SignedIn<Text>, given: InStore, edit _tx: NoDatabase) -> Viewer {
    permit_viewing(by.id, by.role, given.id)
    Viewer { store_id: given.id }
  }
}

pub check Headquarters { pub readonly caller: SignedIn<Text> }

pub Headquarters is verbs.Caller<Text> {
  checks = ["headquarters"]
  fn admit(take by: SignedIn<Text>, _given: (), edit _tx: NoDatabase) -> Headquarters {
    permit_confirming(by.role)
    Headquarters { caller: by }
  }
}

// Someone who may report for the store in the path: its own server, or staff who have been told
// its state by a technician.
pub check Reporter { pub readonly caller: SignedIn<Text>, pub readonly store_id: StoreId }

pub Reporter is verbs.Caller<Text> {
  checks = ["own store", "not headquarters"]
  fn admit(take by: SignedIn<Text>, given: InStore, edit _tx: NoDatabase) -> Reporter {
    permit_reporting(by.id, by.role, given.id)
    Reporter { caller: by, store_id: given.id }
  }
}
