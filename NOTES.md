# Notes

## Rules that must always hold
1. No break, move, arrival or end of a shift leaves a room short of adults, even when requests come
   together. The refusal says why. So an arrival at a full room is refused, like a move.
2. The youngest child in a room sets its limit, and no child is watched at a looser ratio than their
   own age allows.
3. No step is allowed, and no room is called covered at any moment, on the strength of an adult whose
   latest arrival was 14 hours or more before. Their departure takes nobody from the count.
4. At the desk, a child leaves only with a guardian who is authorized for that child at that moment.
   Only a director can record anything else, afterward and with a reason, and it never reads as a
   pickup.
5. An authorization ends when it's revoked, or by itself once its last day is over. Either reaches
   only the child and the guardian that it names.
6. Nobody is ever recorded in two rooms at once.
7. No entry or authorization is ever erased, no entry is rewritten, and no revocation is moved or
   undone.
8. The director is told who really was in a room at a past moment, and the ratio that applied then.
   At every moment of a period, the log, the lapses and the attendance agree with that history. No
   lapse is left out, however brief, and none is invented.
9. A report shows one state of the record, so a group move or a correction that's saved meanwhile is
   in it whole or not at all. It changes nothing, and no step has to wait its turn behind it.
10. Only a director changes the ratios, the guardians, the staff or the past, or reads why the past
    was changed.
11. A write that's repeated under its key within 30 days is done once. Replacing a token takes no key.
12. No write succeeds while ignoring something in its body or after a `?`. A refused one says why, and
    changes nothing.
13. No step or report takes much longer because of people who have few or no entries.

## Other rules
These are the ones that neither SPEC.md nor README.md gives.

### Steps and ratios
- A child may leave, and an adult may enter, a room that stays short. So a pickup is never refused
  because of a ratio.
- A director counts as an adult in a room, like a teacher. Someone on a break counts nowhere, and may
  come back to any room or go home.
- A group move that names an overdue adult gets `shift_over`, even if it's out of place or would
  leave a room short too.
- Nobody is signed out at closing time. A child whose pickup was forgotten counts as present until
  it's recorded.
- A ratio table applies from the moment it's set, and no child can arrive before there is one. It's
  taken even if it leaves rooms short, and the reply lists them. It's refused if it's stricter for
  older children than for younger ones.

### Time and age
- A step is recorded when it's judged, after any wait for other changes.
- A report's "today" and its present go by recorded time, so it reaches every moment that the history
  does, even while recorded time is ahead of the clock.
- Nobody counts as older than the clock's date makes them, so a clock that's wrongly behind makes
  the ratios stricter until it's put right.
- The limit of 18 years on a new birth date goes by the age that the ratios use. So someone who was
  born on February 29 reaches it on March 1.

### Corrections
- A correction says what really happened, so it's saved even if it shows that a room was short. It
  can't add an entry in the future, and has to leave the person's entries in an order that could have
  happened.
- The past is worked out afresh from what's corrected. A new birth date changes the ratio that's
  reported, and adding or voiding an adult's arrival or departure changes when they counted.
- Voiding a child's arrival takes them out of the room with no pickup, since it says that they never
  came.
- A correction can't add an entry before the child's birth, or move a birth date to after their first
  entry. If both are wrong, mend the other one first.

### Authorizations
- An authorization can't be backdated, and one that has ended or been revoked is never changed. The
  guardian can be authorized again from that moment on. The time between stays unauthorized, and the
  new one's last day doesn't shorten an earlier one.
- A correction can't record a pickup by someone who wasn't authorized at its time. That's an
  `unauthorized_exit`.
- A last day may be moved to before its authorization began. That one is kept, and covers no moment.
- A last day's end is fixed when it's set, so a later change of TIME_ZONE doesn't move it.

### The history and the reports
- The past is shown with people's and rooms' names as they are now.
- A room's log for a time before the room was added shows it empty and covered.
- A report from today that's asked for at the very first moment of the day has `end` equal to `start`,
  and lists nothing.
- A visit that's still open is `corrected` by a voided entry of any time from its arrival on. A
  corrected birth date marks no visit.

### Requests
- A repeat doesn't make its key last longer, and a refused write uses up no key.
- A write with something after a `?` gets its 400 before its route or its caller is checked. A `?`
  with nothing after it is allowed.
- People and rooms are never deleted, and a role never changes.
- A name has up to 200 characters, a reason up to 2,000, a request's body up to 64 KiB, and a page
  up to 200 items. No two rooms have the same name.
