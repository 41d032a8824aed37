// The routes that answer an inspector about a day or a month. None of them may hold up the desk, so
// each takes no turn, and gives up its connection before it computes on another thread.
import error
import json { Json }
import server/db { Tx }
import server/http
import server/verbs { Verbs }
import ./access { Director }
import ./calendar
import ./lapses
import ./periods { Days, Span }
import ./ratio_tables
import ./rooms { Room }
import ./stays
import ./stretches { Past, Stretch }
import ./visits { Attendee }

pub fn add_routes(edit router: access.Router) {
  router.read("GET /rooms/:id/log", show_log)
  router.read("GET /lapses", show_lapses)
  router.read("GET /attendance", show_attendance)
}

// Reads one state of the record. Long snapshots get only a quarter of the connections, so however
// many reports are asked for, the desk has the rest.
fn read_once<R>(days: Days, read_period: fn(edit Tx, Span) -> R fails error.Error) -> R {
  // `long_snapshot` is meant for exports, and takes something to write to as it reads, such as a
  // stream. A report is only returned, so this stands in for that.
  var no_output = ()
  db.long_snapshot(edit no_output, (tx, _) => {
    // Postgres expects everyone to have the usual number of entries. With many who have none, it
    // would take far longer to compile a statement than to run it.
    _ = tx.one<Text>("select set_config('jit', 'off', true)")
    period = days.period(calendar.center_zone(), access.now(edit tx))
    read_period(edit tx, period)
  })
}

fn read_past(edit tx: Tx, period: Span) -> Past {
  all_stays = stays.during(edit tx, :child, period) + stays.during(edit tx, :adult, period)
  Past(period, all_stays, periods.dates_during(period), ratio_tables.during(edit tx, period))
}

data RoomLog is Json { name: Text, start: Moment, end: Moment, stretches: List<Stretch> }

fn show_log(_: Director, request: http.Request, id: Int, days: Days) -> RoomLog {
  (room, past) =
    read_once(days, (tx, period) => (rooms.find(edit tx, id), read_past(edit tx, period)))
  log = request.compute(() => stretches.of_room(past, id))
  RoomLog { name: room.name, start: past.period.start, end: past.period.end, stretches: log }
}

data RoomLapse {
  room_id: Int,
  name: Text,
  start: Moment,
  end: Moment,
  seconds: Int,
  adults_missing: Int?,
}

RoomLapse is Json { writes_null = true }

data Lapses is Json { start: Moment, end: Moment, lapses: List<RoomLapse> }

fn show_lapses(_: Director, request: http.Request, days: Days) -> Lapses {
  (all_rooms, past) =
    read_once(days, (tx, period) => (rooms.all(edit tx), read_past(edit tx, period)))
  found = request.compute(() => {
    all_rooms
      .flat_map(room => lapses_of(past, room))
      .sorted_by(lapse => (lapse.start, lapse.room_id))
  })

  Lapses { start: past.period.start, end: past.period.end, lapses: found }
}

fn lapses_of(past: Past, room: Room) -> List<RoomLapse> {
  lapses.in_log(stretches.of_room(past, room.id)).map(lapse => RoomLapse {
    room_id: room.id,
    name: room.name,
    start: lapse.start,
    end: lapse.end,
    seconds: (lapse.end - lapse.start).seconds(),
    adults_missing: lapse.adults_missing,
  })
}

data Attendance is Json {
  start: Moment,
  end: Moment,
  children: List<Attendee>,
  staff: List<Attendee>,
}

fn show_attendance(director: Director, request: http.Request, days: Days) -> Attendance {
  (span, children, staff) = read_once(
    days,
    (tx, period) => (
      period,
      visits.during(edit tx, director, :child, period),
      visits.during(edit tx, director, :adult, period),
    ),
  )

  request.compute(() => Attendance {
    start: span.start,
    end: span.end,
    children: children.attendees(),
    staff: staff.attendees(),
  })
}
