// The ratio and pickup desk of one child care center. Any number of copies can share the database.
// NOTES.md lists the rules that must always hold.

import cores
import keys
import settings
import system
import server/config
import server/db { Db }
import server/http
import ./access { Role }
import ./calendar
import ./database
import ./entries
import ./floor
import ./ratio_tables
import ./rooms
import ./children
import ./guardians
import ./desk
import ./whereabouts
import ./reports
import ./corrections
import ./staff
import ./writes

// Whichever route saves steps, their plan was made for everyone who was found in the rooms, and by
// the table in force, both as of this transaction's turn.
claim before entries.record(_, turn, _) inside db.change {
  last access.take_turn(_, _) returned taken and taken.now == turn.now
}

claim before entries.record(_, turn, plan) inside db.change {
  last floor.occupants(_, at, _) returned found and at == turn.now and floor.is_whole(plan, found)
}

claim before entries.record(_, turn, plan) inside db.change {
  last ratio_tables.in_force(_, at) returned ratios and at == turn.now and ratios == plan.ratios
}

// No other code can save a second plan from the same reading, or an entry that has no plan.
claim never uses entries.record except [desk.take_steps]
claim never uses entries.insert except [entries.record, entries.add_past]
claim never uses access.Turn.entries except [entries.insert, entries.void]

fn add_routes(edit router: access.Router) {
  staff.add_routes(edit router)
  ratio_tables.add_routes(edit router)
  rooms.add_routes(edit router)
  children.add_routes(edit router)
  guardians.add_routes(edit router)
  desk.add_routes(edit router)
  whereabouts.add_routes(edit router)
  reports.add_routes(edit router)
  corrections.add_routes(edit router)
  router.health("/healthz", () => true)
}

pub fn main() {
  system.private_file_modes()
  host = settings.host("HOST") else "127.0.0.1"
  port = settings.port("PORT") else 8080
  director_token =
    Keys.get("DIRECTOR_TOKEN") else fail config.invalid("DIRECTOR_TOKEN", "it isn't set")
  if not keys.has_min_size(director_token, 16) {
    fail config.invalid("DIRECTOR_TOKEN", "it's under 16 bytes, so it could be guessed")
  }

  center_zone = calendar.zone_from_settings()
  http_config = http.Config { max_body: 65_536, staff_role: Int(Role.director) }

  // Check the settings first, since a migration can't be undone.
  http_config.validate(host)

  // Changes take turns by a lock (`access.take_turn`), and each has to see the one before it.
  var opened = db.open_from_settings(db.all_read_committed())
  opened.migrate<database.Migrations>()

  cores.each(config.core_count(port), _ => {
    with Db = opened, settings.Given = settings.give(center_zone) {
      http.serve(
        host,
        port,
        http_config,
        request => access.sign_in(request, director_token),
        http.json_errors,
        add_routes,
        order: writes.QueryFirst {},
      )
    }
  })
}
