# Reviews

## 2027-01-07, of 55130b0
**No bug was found.**

### What was tried
All of it ran against the built program and Postgres. Later days were reached by setting recorded
time forward in the database.
- About 15,000 random steps, group moves, corrections and last days, in five time zones and across
  changes of the clocks, against a model written for this review. The replies, the history and the
  three reports all agreed with it. A sixth zone, Havana, was left out, since the program's zone data
  is newer than the model's and they differ there from November 2026.
- On two copies, 100 races each of two breaks, two arrivals of one child, and a pickup against a past
  last day. Just one was saved each time.
- 928 steps, retried by key through 8 kills of the server and 8 cuts of its database connections.
  Each was saved once. Repeating an authorization by its key didn't undo a revocation.
- Every route as a stranger, with a revoked token, and as a teacher.
- Odd bodies, names and cursors, the years 0 and 9999, the largest ratio, a correction of 1,100
  entries, and reports for 150 to 1,000 children.
- An upgrade from the build before last days, and README.md's examples.

### For the owner to decide
Each of these was seen. The first four follow the ticket or NOTES.md, but could hurt someone.
1. **A refused last day leaves the guardian able to take the child.** Ned has no last day, and picks
   Ada up on March 6. On March 8 the director sends a `last_day` of March 5, and gets 409
   `later_pickup`. His next pickup gets 201. The refusal does say that he's still authorized. The
   ticket has no such refusal, and it's the open question in NOTES.md. Should he be stopped from that
   moment anyway?
2. **A last day in the address is ignored.** `PUT /children/1/guardians/2?last_day=2027-03-02`, with
   no body, gets 204 and has no end, so his pickup on March 6 gets 201. It also removes a last day
   that he had. A misspelled field in the body gets 400. Should this too?
3. **A mistyped past last day can't be undone.** Ned has been authorized since March 2, 2027, with no
   pickup on record. On March 8 the director sends `2026-03-09`, and then `2027-03-09`, and both get
   204. He's authorized again, but March 2 to 8 stays unauthorized for good. So a correction that adds
   his real pickup on March 5 gets 409 `not_authorized`, and it can only be recorded as an
   `unauthorized_exit`. Nothing records who changed a last day, or what it was before.
4. **A pickup can be recorded after the last day that the director gave,** in two ways.
   - Ned was authorized through March 6, and again on March 8. She then sends March 3, and gets 204.
     A correction that adds his pickup on March 5 gets 201, under the earlier authorization.
   - A last day of March 2 is set while TIME_ZONE is wrongly America/Los_Angeles. With
     America/Chicago, his pickup at 01:00 on March 3 still gets 201.
5. **A month's reports fail if 500 children or more share one room.** Every child enters and leaves a
   hall three times each weekday, each at a moment of their own. With 450 children, December's reports
   all work. With 500, the hall's log gets 500 for CPU time, and with 600, that log and `/lapses` get
   507 for memory. Each reply says to ask for less, and half a month worked for 500. The owner asked
   for 150 children, where each took under a second, so this isn't counted as a bug. README.md's
   Limits doesn't mention it.
6. **One write while the clock is a year ahead stops one-day authorizations for that year.** Today's
   date then gets 400 `past`, and no route can undo it. README.md's Limits says so.

## 2027-01-07, of 5b1ba5a
**One bug was found, and it's about speed.** No wrong answer or lost data was seen.

### The bug: staff with no entries slow the reports and the desk
**Input.** Start the program on an empty database, and load three years of weekdays by the script
below, with `psql -v children=150 -v adults=30 -v breaks=3`. Set a ratio table. Add 20 teachers who
haven't come in yet, such as substitutes, by `POST /staff`, and run `vacuum analyze`. Then ask one
running copy for `/attendance`, `/lapses` and `/rooms/1/log` in turn, 12 times each, with
`?from=2026-12-01&to=2026-12-31`.

**The right answer.** README.md gives 0.1 to 0.2 seconds for this month, and the reports' ticket
(6c1212b) asks for under two. The 20 are in no room and no report, so they should cost next to nothing.

**What it did,** on Postgres 15 with its default planner settings:

| Children, adults, breaks | What was timed | Without the 20 | With them |
|-|-|-|-|
| 150, 30, 3 | The 36 reports | 0.1 to 0.5 s | 4 took 2.6 to 3.8 s, in each of two runs |
| 150, 30, 4 | The 36 reports | 0.1 to 0.5 s | 4 or more took 2 to 4.5 s, in each of two runs |
| 60, 15, 3 | Each attendance report | 0.2 s | About 2 s |
| 60, 15, 3 | Each child's arrival | 0.05 s | 0.6 to 0.75 s |
| 60, 15, 3 | The last of 20 arrivals sent together | 1.2 s | 15 s |

With 150 children only some calls were slow, and never the first five after a start, so timing each
report once doesn't show it. With one break a day none was. With 60 children every call was slow, even
with one break, and just 5 such teachers made an arrival take 0.2 s. A list of only 30 teachers, of
whom 10 began that December, gave reports of up to 1.5 s for 150 children, with four breaks.

```sql
insert into room (name) select n from generate_series(1, 10) n;
insert into staff (name, role) select 'Teacher', 'teacher' from generate_series(1, :adults);
insert into child (name, born_on) select 'Kid', '2022-06-01' from generate_series(1, :children * 4);
insert into guardian (name) values ('Mae');
insert into correction (staff_id, reason, made_at, made_by) values (1, 'Paper', now(), 1);
alter table entry disable trigger user;
insert into entry (child_id, staff_id, action, room_id, guardian_id, at, recorded_by, added_in)
select c, s, action, case when action in ('arrival', 'break_end') then coalesce(c, s) % 10 + 1 end,
  case when action = 'pickup' then 1 end, day + (hour + random()) * interval '1 hour' as at, 1, 1
from generate_series(timestamptz '2023-12-01Z', '2026-12-31Z', '24 hours') day join (
  select id, null::bigint, 2023 + (id - 1) / :children, step.*
  from child, (values ('arrival', 14), ('pickup', 22)) step
  union all
  select null, id, null, case when h = 13 then 'arrival' when h = 14 + :breaks * 2 then 'departure'
    when h % 2 = 0 then 'break_start' else 'break_end' end, h
  from staff, generate_series(13, 14 + :breaks * 2) h where id > 1
) daily (c, s, year, action, hour) on year is null or year = extract(year from day)
where extract(isodow from day) < 6 order by at;
alter table entry enable trigger user;
analyze staff, child, entry;
```

### What else was tried
All of it ran against the built program and Postgres, and held.
- A real midnight in Chicago, on two busy copies and an idle one. A last day ended and a child turned
  one at that moment, and an adult became overdue 3 seconds later. Of 644 pickups around it, none was
  saved after it.
- A last day's body sent late, chunked, cut short, compressed, as a form, or with its field twice. None
  became an authorization with no end.
- One idempotency key with another body, method, teacher or token. Odd director's tokens. A revoked
  token on the other copy.
- Four copies started together on an empty database, 40 kills during the first start, a dump and
  restore, and a copy frozen in the middle of racing breaks.
- Paging through 460 entries at just two moments, and 230 of the longest reasons.
- 180 reports for 150 children, 40 at a time. All worked, and a step meanwhile took up to 0.6 s.

### For the owner to decide
Each of these was seen. The earlier review's six are still open.
1. **A mistyped ratio table can hide a lapse for good.** The director sets 1 to 20 for 1 to 2, and four
   one-year-olds arrive with one adult. Once she mends it, the history still calls that time `covered`,
   and `/lapses` begins only at the mend. That follows NOTES.md, but an entry or a birth date can be
   corrected, and a table can't. Should it be?
2. **An idempotency key lasts only 24 hours,** though README.md gives no limit. Ned is authorized under
   a key, and then revoked. A repeat at once changes nothing. With the key aged 25 hours in the
   database, a repeat authorizes him again, and his pickup gets 201. A device that resends on Monday
   what it sent on Friday would do this.
3. **A route that takes no body ignores one.** A departure or a `break_start` with an earlier `at` gets
   201, and is recorded at the present. So the adult counts for the time between. An arrival with `at`
   gets 400. Should these too?
4. **A teacher whose token is revoked still covers a room,** as NOTES.md says. A child's move to the
   room where she's the only adult gets 201. If she was dismissed and sent home, the director has to
   record her departure too, and nothing says so when the token is revoked.
