// Who is calling, and which tables they may change.
import json { Json }
import keys
import sql { Row }
import server/auth
import server/http
import server/tables

// ## Callers

// In order of rank, since the library knows a role by its number.
pub type Role = teacher | director
pub Role is Json, Row

// A member of staff, and which of the tokens that they've had was used.
pub data Badge { staff_id: Int, token_version: Int }

pub type Router = http.Router<Badge>
pub type AnyStaff = http.SignedIn<Badge>
pub type Director = http.Staff<Badge>

// The first migration adds this director, who signs in with the DIRECTOR_TOKEN setting.
pub const first_director_id = 1

data TokenOwner is Row { id: Int, role: Role, token_version: Int }

pub fn sign_in(request: http.SignInRequest, director_token: keys.Key) -> auth.SignIn<Badge> {
  proof = auth.verify_key("DIRECTOR_TOKEN", request.bearer(), director_token) catch e {
    return auth.key_unavailable(e)
  }

  if proof is not none {
    badge = Badge { staff_id: first_director_id, token_version: 0 }
    return auth.by_proof_lookup_with_id(proof, _ => :found(badge, Int(Role.director)), account_of)
  }

  auth.by_hash_with_id(request.bearer(), find_token_owner, account_of)
}

fn find_token_owner(take hash: [u8; 32]) -> auth.LookupResult<Badge> {
  owner = Staff.whole().find_by_token<TokenOwner>("token_hash", hash) else return :unknown
  :found(Badge { staff_id: owner.id, token_version: owner.token_version }, Int(owner.role))
}

fn account_of(badge: Badge) -> Text { "{badge.staff_id}" }

// ## Tables
// The lines are private, so a statement has to take each table from a function here.

pub type Staff {}
Staff is tables.Shared { name = "staff" }

pub fn staff() -> sql.Rows<Staff> { Staff.rows().read_only() }
