# Notes

## Open questions about the spec
- **May a ratio table be stricter for older children than for younger ones?** The youngest child
  sets the limit, so under such a table a baby coming in would loosen it for the others, and a
  birthday could leave a room short. Such a table is refused as a likely typo.
- **What about a room that is short already?** A stricter table or a correction can make it so. Read
  strictly, the spec refuses any move after which it is still short, even one that helps. Here a
  child may always leave a room and an adult may always enter one.
- **Is a correction a "break or move"?** Here it isn't. It says what really happened, so it's saved
  even if it shows that a room was short. Refusing it would keep an absent adult in the count.

## Rules that must always hold
1. No break, move, arrival or end of a shift leaves a room short of adults, even when requests come
   together. The refusal says why.
2. The youngest child in a room sets its limit, and no child is watched at a looser ratio than their
   own age allows.
3. A child is released only to a guardian who is authorized for that child at that moment.
4. Nobody is ever recorded in two rooms at once.
5. The director is told who really was in a room at a past moment, and the ratio that applied then.
   No entry is ever erased or rewritten.
6. Only a director changes the ratios, the guardians, the staff or the past.
