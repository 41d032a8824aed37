# Reviews

## 2027-01-07, of 55130b0
**No bug was found.**

### What was tried
All of it ran against the built program and Postgres. Later days were reached by setting recorded
time forward in the database.
- About 15,000 random steps, group moves, corrections and last days, in five time zones and across
  changes of the clocks, against a model written for this review. The replies, the history and the
  three reports all agreed with it. A sixth zone, Havana, was left out, since the program's zone data
  is newer than the model's and they differ there from November 2026.
- On two copies, 100 races each of two breaks, two arrivals of one child, and a pickup against a past
  last day. Just one was saved each time.
- 928 steps, retried by key through 8 kills of the server and 8 cuts of its database connections.
  Each was saved once. Repeating an authorization by its key didn't undo a revocation.
- Every route as a stranger, with a revoked token, and as a teacher.
- Odd bodies, names and cursors, the years 0 and 9999, the largest ratio, a correction of 1,100
  entries, and reports for 150 to 1,000 children.
- An upgrade from the build before last days, and README.md's examples.

### For the owner to decide
Each of these was seen. The first four follow the ticket or NOTES.md, but could hurt someone.
1. **A refused last day leaves the guardian able to take the child.** Ned has no last day, and picks
   Ada up on March 6. On March 8 the director sends a `last_day` of March 5, and gets 409
   `later_pickup`. His next pickup gets 201. The refusal does say that he's still authorized. The
   ticket has no such refusal, and it's the open question in NOTES.md. Should he be stopped from that
   moment anyway?
2. **A last day in the address is ignored.** `PUT /children/1/guardians/2?last_day=2027-03-02`, with
   no body, gets 204 and has no end, so his pickup on March 6 gets 201. It also removes a last day
   that he had. A misspelled field in the body gets 400. Should this too?
3. **A mistyped past last day can't be undone.** Ned has been authorized since March 2, 2027, with no
   pickup on record. On March 8 the director sends `2026-03-09`, and then `2027-03-09`, and both get
   204. He's authorized again, but March 2 to 8 stays unauthorized for good. So a correction that adds
   his real pickup on March 5 gets 409 `not_authorized`, and it can only be recorded as an
   `unauthorized_exit`. Nothing records who changed a last day, or what it was before.
4. **A pickup can be recorded after the last day that the director gave,** in two ways.
   - Ned was authorized through March 6, and again on March 8. She then sends March 3, and gets 204.
     A correction that adds his pickup on March 5 gets 201, under the earlier authorization.
   - A last day of March 2 is set while TIME_ZONE is wrongly America/Los_Angeles. With
     America/Chicago, his pickup at 01:00 on March 3 still gets 201.
5. **A month's reports fail if 500 children or more share one room.** Every child enters and leaves a
   hall three times each weekday, each at a moment of their own. With 450 children, December's reports
   all work. With 500, the hall's log gets 500 for CPU time, and with 600, that log and `/lapses` get
   507 for memory. Each reply says to ask for less, and half a month worked for 500. The owner asked
   for 150 children, where each took under a second, so this isn't counted as a bug. README.md's
   Limits doesn't mention it.
6. **One write while the clock is a year ahead stops one-day authorizations for that year.** Today's
   date then gets 400 `past`, and no route can undo it. README.md's Limits says so.
