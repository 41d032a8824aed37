# Notes

## Rules that must always hold
1. No break, move, arrival or end of a shift leaves a room short of adults, even when requests come
   together. The refusal says why. An overdue adult's departure takes nobody from the count.
2. The youngest child in a room sets its limit, and no child is watched at a looser ratio than their
   own age allows.
3. At the desk, a child leaves only with a guardian who is authorized for that child at that moment.
   Only a director can record anything else, afterward and with a reason, and it never reads as a
   pickup. No authorization is ever erased, and no revocation is moved or undone.
4. Nobody is ever recorded in two rooms at once.
5. The director is told who really was in a room at a past moment, and the ratio that applied then.
   No entry is ever erased or rewritten.
6. Only a director changes the ratios, the guardians, the staff or the past, or reads why the past
   was changed.
7. No step is allowed, and no room is called covered at any moment, on the strength of an adult whose
   latest arrival was 14 hours or more before.
8. At every moment of a period, the log, the lapses and the attendance agree with the rooms' history.
   No lapse is left out, however brief, and none is invented.
9. A report shows one state of the record. A group move or a correction that's saved meanwhile is in
   it whole or not at all.
10. A report changes nothing, and no step at the desk has to wait its turn behind one.
11. Once an authorization's last day is over, the desk refuses that guardian, though nobody has done
    anything more.
12. A last day reaches only the child and the guardian that it names. Authorizations from before
    there were last days have none.
13. A write that's repeated under its key within 30 days is done once. Replacing a token takes no key.
14. No write succeeds while ignoring something in its body or after a `?`. A refused one says why, and
    changes nothing.
15. No step or report takes much longer because of people who have few or no entries.

## Other rules
- An arrival at a full room is refused, like a move. Bring in another adult or choose another room.
- A pickup is never refused because of a ratio.
- A child may leave, and an adult may enter, a room that stays short.
- A director counts as an adult in a room, like a teacher. Someone on a break counts nowhere, and may
  come back to any room or go home.
- A group move that names an overdue adult gets `shift_over`, even if it's out of place or would
  leave a room short too.
- A correction may add an adult's entries after their 14 hours. Adding or voiding an arrival or a
  departure changes when they counted.
- A step is recorded at the server's time when it's judged, after any wait for other changes. Only a
  correction can give another time, and never a future one.
- Recorded time never runs backward. If the clock is set back, it stands almost still until the
  clock catches up. So after a clock was far ahead, entries keep that time until then.
- The 14 hours go by recorded time. So someone who signs in while it stands still isn't overdue until
  the clock has caught up and 14 more hours have passed.
- Nobody counts as older than the clock's date makes them, so a clock that's wrongly behind makes
  the ratios stricter until it's put right.
- Nobody is signed out at closing time. A child whose pickup was forgotten counts as present until
  it's recorded. An adult counts until they depart or are overdue, even if their token is revoked.
- Age is in whole months. If a month lacks the day of birth, the child grows older on the 1st of the
  next.
- A ratio table applies from the moment it's set, and can't be backdated. It's taken even if it
  leaves rooms short, and the reply lists them. No child can arrive before there is one.
- A table that's stricter for older children than for younger ones is refused.
- A correction says what really happened, so it's saved even if it shows that a room was short.
- The limit of 18 years on a new birth date goes by the age that the ratios use. So someone who was
  born on February 29 reaches it on March 1.
- A corrected birth date changes the ratio that's reported for the past.
- A correction has to leave the person's entries in an order that could have happened. Voiding a
  child's arrival takes them out of the room with no pickup, since it says that they never came.
- A correction can't add an entry before the child's birth, or move a birth date to after their first
  entry. If both are wrong, mend the other one first.
- Revoking a guardian for one child leaves them authorized for any other, such as a sibling. They
  can be authorized again, from that moment on.
- An authorization can't be backdated, so a correction can't record a pickup by someone who wasn't
  authorized at its time. That's an `unauthorized_exit`.
- An authorization that has ended is never changed. Authorizing the guardian again leaves the time
  between unauthorized, and the new one's last day doesn't shorten an earlier one.
- A last day that's before a pickup which the authorization allowed gets 409 `later_pickup`, since
  nothing unauthorized may read as a pickup. The guardian stays authorized.
- A last day may be moved to before its authorization began. That one is kept, and covers no moment.
- Whether a last day is over, or `past`, goes by recorded time. Its end is fixed when it's set, so a
  later change of TIME_ZONE doesn't move it.
- The past is shown with people's and rooms' names as they are now.
- A report's "today" and its present go by recorded time, so it reaches every moment that the history
  does, even while recorded time is ahead of the clock.
- A room's log for a time before the room was added shows it empty and covered.
- A report from today that's asked for at the very first moment of the day has `end` equal to `start`,
  and lists nothing.
- A visit that's still open is `corrected` by a voided entry of any time from its arrival on. A
  corrected birth date marks no visit.
- A repeat doesn't make its key last longer, and a refused write uses up no key.
- A write with something after a `?` gets its 400 before its route or its caller is checked. A `?`
  with nothing after it is allowed.
- People and rooms are never deleted, and a role never changes.
- A name has up to 200 characters, a reason up to 2,000, a request's body up to 64 KiB, and a page
  up to 200 items. No two rooms have the same name.
