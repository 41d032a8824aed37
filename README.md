# Classroom Ratio and Pickup Desk

This is an HTTP service for a child care center, and it keeps its data in Postgres. Teachers use it to
record arrivals, room moves, breaks and pickups. It refuses any of those steps that would leave a room
short of adults, and releases a child only to an authorized guardian. The director can ask who was in
a room at any past moment, correct mistakes, and get reports for an inspector.

The ratio check is proved, and the pickup rule and the database work are tested.
[The last section](#whats-proved-and-what-isnt) says exactly how far each goes.

## Running it

You need Stet, Postgres 14 or later and, for the examples, curl 7.82 or later. This builds the
service, and serves it at http://127.0.0.1:8080 on a development database:

    export DIRECTOR_TOKEN=$(openssl rand -hex 16) TIME_ZONE=America/Chicago
    echo "$DIRECTOR_TOKEN"
    stet run

DIRECTOR_TOKEN signs in the first director, who is staff member 1. TIME_ZONE says at which midnight
children grow older and authorizations end.

The examples on this page are meant to be run in order, on an empty database. Open another shell, and
set DIRECTOR_TOKEN there to the value that was printed. Then define `call`, which sends a request as
the director, and prints the reply's body and status:

    call() { curl -s -w ' %{http_code}\n' -X "$1" "127.0.0.1:8080$2" -H "Authorization: Bearer $DIRECTOR_TOKEN" --json "${3:-}"; }

First the director sets up the center. Each comment shows what comes back, with `…` for what's left
out.

    call PUT /ratios '{"bands": [{"from_months": 0, "children_per_adult": 4}, {"from_months": 18, "children_per_adult": 6}]}'
    # {"shortages":[]} 200
    call POST /rooms '{"name": "Ducks"}'
    # {"id":1} 201
    call POST /staff '{"name": "Ann", "role": "teacher"}'
    # {"id":2} 201
    call POST /staff/2/token
    # {"token":"…"} 201
    call POST /children '{"name": "Ada", "born_on": "2026-06-01"}'
    # {"id":1} 201
    call POST /guardians '{"name": "Mae"}'
    # {"id":1} 201
    call PUT /children/1/guardians/1
    # 204

Ann now has a token of her own, which is shown only once, and Mae may pick Ada up. Next Ann and Ada
arrive. Ann is refused a break, since she's the only adult in the room, and then Mae takes Ada home.

    call POST /staff/2/arrival '{"room_id": 1}'
    # {"id":1,"staff_id":2,"action":"arrival","room_id":1,"at":"…","recorded_by":1} 201
    call POST /children/1/arrival '{"room_id": 1}'
    # {"id":2,"child_id":1,"action":"arrival","room_id":1,"at":"…","recorded_by":1} 201
    call POST /staff/2/break_start
    # {"error":"Room 1 would be short of adults, with 0 of the 1 needed (…).","code":"short_of_adults"} 409
    call POST /children/1/pickup '{"guardian_id": 1}'
    # {"id":3,"child_id":1,"action":"pickup","guardian_id":1,"at":"…","recorded_by":1} 201

If that pickup was a mistake, the director voids its entry. The room's history then has Ada in it
again.

    call POST /children/1/corrections '{"reason": "Ada is still here", "void": [3]}'
    # {"id":1,"added":[],"shortages":[]} 201
    sleep 1; call GET "/rooms/1/history?at=$(date -u +%FT%TZ)"
    # {"name":"Ducks",…"children":[{"id":1,"name":"Ada",…}],"adults":[{"id":2,"name":"Ann"}],…"status":"covered",…} 200

## Routes

Any teacher or director may call these. A teacher records any child's steps, but no other adult's.

| Route | Body, or what it shows |
|-|-|
| `POST /children/:id/arrival`, `/move` | `{room_id}` |
| `POST /children/:id/pickup` | `{guardian_id}` |
| `POST /staff/:id/arrival`, `/move`, `/break_end` | `{room_id}` |
| `POST /staff/:id/break_start`, `/departure` | No body |
| `POST /moves` | `{children: [{id, room_id}], staff: [{id, room_id}]}`. All move together, or nobody does |
| `GET /rooms/:id` | Its `children`, `adults` and `overdue` adults now, and its ratio |
| `GET /shortages` | The rooms that lack adults now |
| `GET /children/:id/guardians` | Who may pick the child up now, as `{id, name, last_day}`. The last is null if there's none |
| `GET /me`, `/ratios`, `/rooms`, `/staff`, `/children`, `/guardians` | The caller, the table in force, and the lists |

Only a director may call these.

| Route | Body, or what it shows |
|-|-|
| `PUT /ratios` | `{bands: [{from_months, children_per_adult}]}`. A band lasts until the next begins |
| `POST /rooms`, `/guardians` | `{name}` |
| `POST /children` | `{name, born_on}` |
| `POST /staff` | `{name, role}`, where the role is `teacher` or `director` |
| `PATCH /rooms/:id`, `/guardians/:id`, `/children/:id`, `/staff/:id` | `{name}` |
| `POST`, `DELETE /staff/:id/token` | Replaces or revokes their token |
| `PUT`, `DELETE /children/:id/guardians/:guardian_id` | Authorizes the guardian, or revokes that. A `PUT` may have `{last_day}` (below) |
| `GET /rooms/:id/history?at=TIME` | Who was in it then, and the ratio that applied. Send an RFC 3339 time, with `%2B` for a plus |
| `GET /rooms/:id/log`, `/lapses`, `/attendance` | Reports for an inspector (below). Each takes `?from=DATE&to=DATE` |
| `GET /children/:id/entries`, `/staff/:id/entries` | Their entries, newest first, with the voided ones |
| `POST /children/:id/corrections`, `/staff/:id/corrections` | `{reason, void: [entry ids], add: [{at, action, room_id or guardian_id}]}`. An action is named as its route is, or is `unauthorized_exit` (below) |
| `POST /children/:id/birth_date` | `{reason, born_on}` |
| `GET /corrections` | Who made each correction, when and why |

A list has `items` and, if there are more, a `next` to send back as `?after=`. `GET /healthz` needs no
token.

A write that the same person sends again within 30 days, with the same `idempotency-key` header, is
done once and gets its first reply. Replacing a token is the exception. Another request under that key
gets 409 `key_reused`. The key is forgotten after 31 days, and a repeat is then done again.

A `POST`, `PUT`, `PATCH` or `DELETE` with anything after a `?` in its address gets 400. So does one
with an unknown field in its body. A write that takes no body accepts an empty one or `{}`, and any
other gets 400. A step is recorded at the present, and only a correction can give an earlier time.

A refused step gets 409, with the reason in `error` and one of these in `code`: `short_of_adults`,
`no_ratio` (the table has no band for a child that young), `not_authorized`, `shift_over` (the adult
is overdue), or `out_of_place` (the step can't start from where the person is). A correction never
gets `shift_over`, but can get `same_moment`, `no_such_entry` or `before_birth`. NOTES.md has the
finer rules.

## An authorization with a last day

This lets a neighbor pick Ada up today only:

    today=$(TZ=America/Chicago date +%F)
    call POST /guardians '{"name": "Ned"}'
    # {"id":2} 201
    call PUT /children/1/guardians/2 "{\"last_day\": \"$today\"}"
    # 204
    call GET /children/1/guardians
    # {"items":[{"id":1,"name":"Mae","last_day":null},{"id":2,"name":"Ned","last_day":"…"}]} 200

It lasts through that day in the center's time zone, and ends at the first moment of the next. From
then on it's like a revoked one: a pickup at or after its end gets 409 `not_authorized`, even in a
correction, the guardian leaves the child's list, and revoking gets 404. With no body, or a missing
or null `last_day`, it has no end. A malformed date or an unknown field gets 400.

- If the guardian is authorized now, the request replaces the last day, or removes it if it has none.
  The new day may have passed already. But if this authorization has allowed a pickup since that day,
  the request gets 409 `later_pickup`, and **the guardian stays authorized.** Revoke them, give a later
  day, or correct that pickup first, as to an `unauthorized_exit`.
- Otherwise it authorizes them from this moment, and a `last_day` before today gets 400 `past`.

## Reports for an inspector

These ask for today's three reports. The log has the room empty, then with Ann, and then with Ada
too. No room has been short, so there are no lapses, and the attendance has one open visit for each
of them.

    today=$(TZ=America/Chicago date +%F)
    call GET "/rooms/1/log?from=$today&to=$today"
    # {"name":"Ducks",…"stretches":[{…"children":[],"adults":[],…},{…"children":[],"adults":[2],…},{…"children":[1],"adults":[2],…}]} 200
    call GET "/lapses?from=$today&to=$today"
    # {"start":"…","end":"…","lapses":[]} 200
    call GET "/attendance?from=$today&to=$today"
    # {…"children":[{"id":1,"name":"Ada",…"left_at":null,…}],"staff":[{"id":2,"name":"Ann",…"left_at":null,…}]} 200

`from` and `to` are days in the center's time zone, both included, and 31 at most. Each reply has the
period's `start`, which is the first moment of `from`, and its `end`, which is the first moment after
`to`, or the present if that's sooner. Every span includes its start and not its end. The reports
aren't paged, go by the record as now corrected, and include whoever was there at the start. All
`seconds` are elapsed time, totaled and then rounded down.

A missing or malformed date gets 400. So do too many days or `to` before `from` (`bad_period`), and
otherwise a `from` after today (`future`).

**A room's log** has its `name`, and `stretches` that cover the period in order. Each is
`{start, end, children, adults, overdue, ratio}`, with ascending ids in the lists and `ratio` as in
the history. A new one begins exactly when one of those four changes, even with no entry, as when an
adult becomes overdue, a table is set or the youngest child grows a month older.

**`lapses`** lists each unbroken time when a room wasn't `covered`, cut to the period, by start and
then room id. Each is `{room_id, name, start, end, seconds, adults_missing}`. The last is the most
that the room lacked in that time, or null if any of it was `no_ratio`. A lapse may have 0 seconds.

**The attendance** has `children` and `staff`, which list by id everyone with a visit that overlaps
the period, as `{id, name, seconds, visits}`. Their `seconds` is the sum of their visits'. A visit
runs from an arrival to the pickup, unauthorized exit or departure that ends it. The oldest is first.

| A visit's field | What it shows |
|-|-|
| `arrived_at`, `left_at` | The true times, even outside the period |
| `left_by` | The action that ended it. This and `left_at` are null while it's open |
| `guardian` | `{id, name}` for a pickup, even if they've since been revoked, and otherwise null |
| `seconds` | How long they counted in a room within the period, without breaks or overdue time |
| `corrected` | Whether a correction added one of its entries, or voided one of that person's dated from its arrival to its end, both included |

## Overdue adults

An adult counts for 14 hours of elapsed time from their latest arrival, whatever moves and breaks
they take. From then until they depart they are overdue, and count in no room, now or in the history.
No entry is made for that. The room where they're recorded lists them in `overdue`, as
`{id, name, arrived_at}`, and may become short. Their departure is never refused for a ratio, and
they can then arrive afresh. Any other step of theirs gets `shift_over`. Children are never overdue.

## A child who left without an authorized pickup

The director records that afterward, by a correction whose reason tells how. Its `at` is when the
child left, which here is a moment ago.

    left_at=$(date -u +%FT%TZ)
    call POST /children/1/corrections '{"reason": "Her uncle took her", "add": [{"at": "'"$left_at"'", "action": "unauthorized_exit"}]}'
    # {"id":2,"added":[{"id":4,"child_id":1,"action":"unauthorized_exit","at":"…","recorded_by":1,"added_in":2}],"shortages":[]} 201

The entry has no route of its own, and authorizes nobody. It takes neither `room_id` nor
`guardian_id` (400), and can only be a child's, from a room (409 `out_of_place`). From its moment the
child is away, and may arrive again. It's listed under its own name, and can be voided like any other.

## Running it in production

Set DATABASE_URL as well as the two settings above. Set HOST, PORT and HOSTS (the names that it
answers to) as needed. If DIRECTOR_TOKEN has under 16 bytes, or TIME_ZONE is missing or unknown, the
program names that setting and exits with status 2.

- Several copies can share one database. Kill a copy that stops answering `/healthz`, since each write
  that it had begun holds up everyone else's for three seconds.
- Keep every copy's clock right. The next section says what a wrong one does.
- Stop older builds when you upgrade. One from before there were last days lists guardians whose last
  day is over, and can no longer authorize anyone. It won't start again.

## Limits

- Enrolling or correcting a birth date gets 400 `too_old` if it makes the child 18 or older today, and
  `not_born` if it's in the future. A smaller slip isn't caught: a baby who is entered as born in 2016
  is watched at a ten-year-old's ratio. Children on file stay as they are, and the desk refuses nobody
  for being too old.
- The desk can't know when someone really left. An adult who goes home without signing out still
  counts for the rest of their 14 hours, unless the director corrects that. One who really stays
  longer stops counting until they sign out and in again.
- Revoking a teacher's token doesn't sign her out. She still counts in her room, so the director has
  to record her departure too.
- A mistyped ratio table can't be corrected for the time that it was in force, so it can hide a lapse.
  A new table applies only from the moment that it's set.
- A mistyped last day that's in the past leaves the time since then unauthorized for good. The guardian
  can be authorized again, but a pickup in between can only be recorded as an `unauthorized_exit`.
- Recorded time never runs backward. After a write while a clock was far ahead, new entries keep that
  time until the clock catches up. The history misses those days, and no route can undo that. The 14
  hours go by recorded time too: whoever was signed in is overdue at once, and whoever signs in
  afterward can't become overdue until the clock catches up. So do last days: one that's over by
  recorded time has ended, and can't be given to a new authorization.
- A key's days go by the database's clock, so setting that forward ends them early. A key that was
  used before the upgrade to 30 days lasts 24 hours.
- A report doesn't wait for a step that's still being saved. So the last moments of one that runs to
  the present may read differently afterward, as the history's may.
- A month's report for 10 rooms, 150 children and 30 adults takes about 0.1 seconds after three years
  of entries, and a step about 0.01. People with few or no entries add next to nothing. Run Postgres's
  `analyze` after a restore or a bulk import, or a report can take seconds.
- A month's log can fail for a room that 500 or more children enter and leave three times each
  weekday. With 600, `/lapses` fails too, and so can half a month. The reply says to ask for less.

## What's proved, and what isn't

A proof shows that part of the program is right in every case. A test shows that only for the cases
that it tries.

**It's proved** that the desk approves no step which makes a room short of adults, going by the
people, the ages and the ratio table that it has looked up. It's proved that only a correction can
skip that check, and that an adult stops counting 14 hours after the arrival that was looked up.
It's also proved that a room's lapses are exactly the times when its log doesn't show it covered.

**It's only tested** that the desk looks up the right people, that a child leaves only with an
authorized guardian, that requests which come together take turns, and that the history and the
attendance are right. As a second guard, the database itself refuses a step that leaves a room
short, a pickup by someone who isn't authorized, and a record of one person in two rooms.

`stet prove --thorough` checks the proofs, and `stet test --thorough --scripts` runs the tests.

### In detail

The proofs cover the decisions below, given the facts that each is handed. **The work around a
decision is only tested:** turning a request into steps, finding the facts in the database, saving
the right row, and putting the answer into a reply. So is the rule that a child leaves only with an
authorized guardian. The database checks that rule and the ratios again (below).

**Proved of the ratio check,** given the table, each person's age and place, and who is overdue:
- After steps that it approves, a room has enough adults if a child entered it or an adult who counts
  left it. No room that had enough becomes short.
- It refuses steps only if such a room would lack adults or have no ratio, a step can't start from
  where the person is, or an overdue adult does anything but depart. That the desk refuses nothing
  else without cause is only tested.
- An overdue adult is in no room's count. Their departure is always approved, and any other step of
  theirs is refused as `shift_over`.
- A refusal for the ratio is about a room that really would lack adults, and has the numbers that it
  would have. `adults_needed` is the fewest adults who would be enough.
- The youngest child sets a room's limit, by the band for their age. A room counts as covered exactly
  when every child in it is within the ratio for their own age.
- No approved step takes a child out of the rooms but a pickup, and nobody arrives while in a room.

**Proved of every step at the desk:**
- No route can skip the ratio check, apart from a correction. A request succeeds only after each of
  its steps was approved and handed over to be saved.
- A step is judged by the table and by everyone who was found in the rooms, both read after it took
  its turn. That this finds everyone, and that a turn holds other changes off, are only tested. That
  nobody was found twice is checked on every step.
- A teacher records no other adult's steps, given who is signed in and their role.

**Proved of an age,** given the center's date, from the day of birth on: it's the whole months since
birth, and it's no less on a later date. If a month lacks the day of birth, the child grows older on
the 1st of the next. Finding that date is only tested, including after the clock has been wrong.

**Proved of an adult,** given their place and their latest arrival: they're overdue exactly when they
aren't away and that arrival was 14 hours or more before.

**Proved of a last day** in the years 1 to 9997: its end is the first moment at which the center's
date is later. That pickups, lists and revocations keep to that end is only tested.

**Proved of a correction,** given the entries around it: the check of their order passes exactly when
each entry is later than the one before, and can start from where that left the person. That a
correction is refused if it fails this, or if it leaves an entry before the birth, is only tested.

**Proved of one room's log and lapses,** given who was in it for which times:
- Its stretches cover the period in order. None is empty, and each differs from the one before.
- No change is missed, however brief: at every moment, a stretch says what working the room out
  afresh would say. That working-out is only tested, including which table and which ages apply.
- Its lapses are exactly its log's uncovered times, and none is empty or split in two.
  `adults_missing` is the most that the room lacked in that time, or null if it ever had no ratio.

That `/lapses` and `/shortages` leave out no room is only tested. So are a report's period, the
lapses' order and `seconds`, and all of the attendance.

**Checked by the database on every write** (src/schema.sql and src/schema.stet):
- A step leaves enough adults in each room that a child entered or an adult left. It counts from the
  saved entries, leaves out overdue adults, and trusts the service for the center's date. A step that
  an older build saved has none, so there a child may count as a day older. A correction's entries
  and an overdue adult's steps are exempt.
- A pickup that's in force names a guardian who was authorized for that child at its time.
- An unauthorized exit is a child's, belongs to a correction, and names no guardian.
- An authorization is never deleted. Until it ends or is revoked, it can get another last day or be
  revoked, but neither may leave out a pickup that it allowed and that's still in force. Nothing else
  about it changes. The database trusts the service for the moment at which a last day ends.
- A guardian has at most one authorization for a child at a time.
- A step, an authorization, a revocation and a ratio table are dated by the latest turn, and turns
  never run backward.
- Nobody has two entries in force for one moment, so nobody is in two rooms.
- Entries, corrections and ratio tables are never deleted or changed, apart from voiding an entry.

**Only tested:**
- The answers about the past, and the whole service against a plain model of the spec, with
  corrections, departures, overdue adults, unauthorized exits, last days, birthdays and crashes.
- That an inspector's three reports agree with the history and with that model.
- That a report has a simultaneous group move or correction whole or not at all, writes nothing, and
  holds up no step, even when 40 are stalled at once.
- That simultaneous requests take turns, even across two copies of the server, and that a pickup
  that's sent again after a crash or a lost reply is saved once.
- That each write which is repeated under its key within 30 days gets its first reply, and changes
  nothing.
- That each write refuses a query, or more in its body than it reads, and then changes nothing.
- That a birth date is taken exactly when it makes a child of under 18 today.
- That people with few or no entries cost each step and report only a few more rows.
- That a change which waits for its turn is dated after that wait.
- That a revocation or a last day reaches just the child and the guardian that it names, and that
  authorizations from before there were last days have none.
- Who may call each route, that a teacher can't learn a correction's reason, and that no token is
  stored.
- The limits on names, reasons, bodies and pages, and that a bad setting stops the program.
- That the migrations leave exactly the tables and rules that src/schema.sql and src/schema.stet show.
