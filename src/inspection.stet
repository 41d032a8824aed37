// The routes that answer an inspector about a day or a month.
import json { Json }
import server/db { Tx }
import server/http
import server/verbs { Verbs }
import ./access { Director }
import ./calendar
import ./periods { Days, Span }
import ./ratio_tables
import ./rooms
import ./stays
import ./stretches { Past, Stretch }

// None of these may hold up the desk. So each takes no turn, and reads one long snapshot, since
// those get only a quarter of the connections. It then gives that up, and computes on another
// thread.
pub fn add_routes(edit router: access.Router) { router.read("GET /rooms/:id/log", show_log) }

fn period_of(edit tx: Tx, days: Days) -> Span {
  days.period(calendar.center_zone(), access.now(edit tx))
}

fn read_past(edit tx: Tx, period: Span) -> Past {
  all_stays = stays.during(edit tx, :child, period) + stays.during(edit tx, :adult, period)
  Past(period, all_stays, calendar.dates_during(period), ratio_tables.during(edit tx, period))
}

data RoomLog is Json { name: Text, start: Moment, end: Moment, stretches: List<Stretch> }

fn show_log(_: Director, request: http.Request, id: Int, days: Days) -> RoomLog {
  var no_output = ()
  (room, past) = db.long_snapshot(edit no_output, (tx, _) => {
    period = period_of(edit tx, days)
    (rooms.find(edit tx, id), read_past(edit tx, period))
  })

  log = request.compute(() => stretches.of_room(past, id))
  RoomLog { name: room.name, start: past.period.start, end: past.period.end, stretches: log }
}
