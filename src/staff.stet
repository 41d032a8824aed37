// The routes for teachers and directors.
import error
import json { Json }
import sql { Row }
import server/db
import server/verbs { Verbs }
import ./access { AnyStaff, Role }

pub fn add_routes(edit router: access.Router) { router.read("GET /me", show_me) }

data Member is Json, Row { id: Int, name: Text, role: Role }

fn show_me(caller: AnyStaff) -> Member {
  error.found(db.find<Member>(access.staff(), caller.id.staff_id))
}
