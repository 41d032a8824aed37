// Who is calling, and which tables they may change.
import error
import json { Json }
import keys
import sql { Row }
import server/auth
import server/db { Tx }
import server/http
import server/row
import server/tables
import ./steps { Person }

// ## Callers

// In order of rank, since the library knows a role by its number.
pub type Role = teacher | director
pub Role is Json, Row

// A member of staff, and which of the tokens that they've had was used.
pub data Badge { staff_id: Int, token_version: Int }

pub type Router = http.Router<Badge>
pub type AnyStaff = http.SignedIn<Badge>
pub type Director = http.Staff<Badge>

// The first migration adds this director, who signs in with the DIRECTOR_TOKEN setting.
pub const first_director_id = 1

data TokenOwner is Row { id: Int, role: Role, token_version: Int }

pub fn sign_in(request: http.SignInRequest, director_token: keys.Key) -> auth.SignIn<Badge> {
  proof = auth.verify_key("DIRECTOR_TOKEN", request.bearer(), director_token) catch e {
    return auth.key_unavailable(e)
  }

  if proof is not none {
    badge = Badge { staff_id: first_director_id, token_version: 0 }
    return auth.by_proof_lookup_with_id(proof, _ => :found(badge, Int(Role.director)), account_of)
  }

  auth.by_hash_with_id(request.bearer(), find_token_owner, account_of)
}

fn find_token_owner(take hash: [u8; 32]) -> auth.LookupResult<Badge> {
  owner = Staff.whole().find_by_token<TokenOwner>("token_hash", hash) else return :unknown
  :found(Badge { staff_id: owner.id, token_version: owner.token_version }, Int(owner.role))
}

fn account_of(badge: Badge) -> Text { "{badge.staff_id}" }

// A teacher can't sign a colleague in to a room, and so free themselves for a break.
pub fn may_record_for(caller: AnyStaff, person: Person) -> Bool {
  claim if caller.role == Int(Role.teacher) {
    result
      == (person is not Person { kind: :adult, .. } or person == Person.adult(caller.id.staff_id))
  }

  person.kind == :child or person.id == caller.id.staff_id or caller.role == Int(Role.director)
}

// ## Turns
// Changes happen one at a time, across all copies of the server. Each begins by locking the desk's
// only row, so what it reads afterward stays true until it commits.

// Holds the desk for the rest of a transaction. Each turn's `now` is later than the one before,
// even if a clock is set back, so records sort in the order in which they were made.
pub check Turn { pub readonly staff_id: Int, pub readonly now: Moment }
pub check DirectorTurn { pub readonly turn: Turn }

type Desk {}
Desk is tables.Shared { name = "desk" }

pub fn take_turn(edit tx: Tx, badge: Badge) -> Turn {
  // The clock is read after the wait for the lock, so that a change that waited isn't backdated.
  last_turn_at =
    row.required(tx.one<Moment>("select last_turn_at from {Desk.rows()} where id = 1 for update"))
  now = max(Clock.now(), last_turn_at + 1us)
  tx.must_change("update {Desk.rows()} set last_turn_at = {now} where id = 1")

  // The token may have been revoked since the request signed in.
  version = tx.one<Int>("select token_version from {Staff.rows()} where id = {badge.staff_id}")
  if version != some(badge.token_version) { fail error.new(401, code: "token_revoked") }

  Turn { staff_id: badge.staff_id, now }
}

pub fn take_director_turn(edit tx: Tx, director: Director) -> DirectorTurn {
  DirectorTurn { turn: take_turn(edit tx, director.id) }
}

// The present, for a query. No record that the query can see is later than this.
pub fn now(edit tx: Tx) -> Moment {
  max(Clock.now(), row.required(tx.one<Moment>("select last_turn_at from {Desk.rows()}")))
}

// ## Tables
// The lines are private, so a statement has to take each table from a function here. Any code may
// read one, but only a turn gives out rows that can be written.

pub type Writable<T> = sql.Writable<T, sql.Everyone>

pub type Staff {}
Staff is tables.Shared { name = "staff" }

pub fn staff() -> sql.Rows<Staff> { Staff.rows().read_only() }
pub fn DirectorTurn.staff(self) -> Writable<Staff> { Staff.rows() }

pub type RatioBands {}
RatioBands is tables.Shared { name = "ratio_band" }

pub fn ratio_bands() -> sql.Rows<RatioBands> { RatioBands.rows().read_only() }
pub fn DirectorTurn.ratio_bands(self) -> Writable<RatioBands> { RatioBands.rows() }

pub type Rooms {}
Rooms is tables.Shared { name = "room" }

pub fn rooms() -> sql.Rows<Rooms> { Rooms.rows().read_only() }
pub fn DirectorTurn.rooms(self) -> Writable<Rooms> { Rooms.rows() }

pub type Children {}
Children is tables.Shared { name = "child" }

pub fn children() -> sql.Rows<Children> { Children.rows().read_only() }
pub fn DirectorTurn.children(self) -> Writable<Children> { Children.rows() }

pub type Guardians {}
Guardians is tables.Shared { name = "guardian" }

pub fn guardians() -> sql.Rows<Guardians> { Guardians.rows().read_only() }
pub fn DirectorTurn.guardians(self) -> Writable<Guardians> { Guardians.rows() }

// The database calls an authorization a permit, and so do the statements and its rules' names.
pub type Authorizations {}

Authorizations is tables.Shared {
  name = "permit"
  fixed = ["child_id", "guardian_id", "granted_at", "granted_by"]
}

pub fn authorizations() -> sql.Rows<Authorizations> { Authorizations.rows().read_only() }
pub fn DirectorTurn.authorizations(self) -> Writable<Authorizations> { Authorizations.rows() }

pub type Entries {}
Entries is tables.Shared { name = "entry" }

// The entries that count, which leaves out the voided ones.
pub fn entries() -> sql.Rows<Entries> { Entries.rows().where("voided_in is null").read_only() }
pub fn entries_with_voided(_: Director) -> sql.Rows<Entries> { Entries.rows().read_only() }
pub fn Turn.entries(self) -> Writable<Entries> { Entries.rows() }

pub type Corrections {}
Corrections is tables.Shared { name = "correction" }

pub fn corrections() -> sql.Rows<Corrections> { Corrections.rows().read_only() }
pub fn DirectorTurn.corrections(self) -> Writable<Corrections> { Corrections.rows() }
