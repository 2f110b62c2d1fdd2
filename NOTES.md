# Notes

## Rules that must always hold
1. No rack or deck is ever booked for more trays than it holds, even when two of us claim it at once.
2. My batch gets both its rack and its deck, or neither. If a new plan is refused, I keep the old one.
3. Overproofed dough never goes into the oven unless a lead has decided to bake it, and dough that's
   within its limit is never held back. That limit is its own recipe's.
4. Only a lead sets a capacity, sets a recipe's limits or decides about overproofed dough, and each
   decision is carried out, and is kept with its verdict and that lead's name.
5. Nobody but me or a lead changes my batch.
6. Whatever happened to a batch stays in its history, and what the service confirmed survives a crash.
7. A time that was recorded is never rewritten, and dough never goes back from the oven.
8. While a stage of mine is under way, no new plan puts its booking off or changes it to one that's over, so
   if the booking covered the present, it still does. A stage is under way from when its start is recorded
   until its end is, even if the dough is held or approved, but not once it's sent to be reworked. A plan
   gets 409 `under_way`, even from a lead, if it changes that booking to one that ends now or earlier, or
   that starts later than both now and the old start. A time within the current millisecond counts as now.
9. My new plan is accepted if it has room and meets rule 8 and those under "Plans" and "Limits" below.
10. A plan that's found is one that I could have sent by hand at that moment. It never has my dough going
    into the oven past its limit, unless a lead has decided to bake it.
11. I get `no_room` only when no plan fits, and otherwise the best one by the order in README.md. Bakers who
    search at once are answered as if one after another, and never get `rack_full` or `deck_full`.
12. A search never changes anyone else's batch, and a preview or a refusal changes nothing at all.
13. Changing my trays leaves my batch's plan, status, recorded times, `bake_by` and decision as they were,
    and changes no other batch.
14. From its history I can tell every number of trays that my batch has had, and who changed it when.
15. A plan that's found keeps my proofing dough's rack booked from now until it's ready, if that rack has
    room for the added time. If it hasn't, I still get any plan that fits with the booking that I have.
16. A request with input that its route doesn't use changes nothing.

## Other rules
These are the ones that neither SPEC.md nor README.md gives.

### Plans
- A booking includes its start and not its end, so one may start as another ends.
- A new booking may start at most five minutes ago. A new plan may keep an earlier start on the same
  rack or deck.
- The bake can't be booked to start before the proof's booking ends, until the proof has really ended.
- Until dough starts to rise, its plan has to give it the recipe's minimum on the rack, and reach the
  oven within the maximum. After that those limits don't apply to a new plan, and dough that's really
  baked sooner than the minimum isn't refused.
- Once a stage has ended, its booking can't change, so a new plan has to repeat it as it is.

### Room
- Only what a change adds needs room, but it needs it even in minutes that have passed. A new plan, sent or
  found, adds the time that the batch didn't have on that rack or deck. For a search, that can include the
  start of the current minute, or all the time since a rack booking ran out. More trays are added for the
  whole of each open booking. So a shorter booking, fewer trays, and the trays of dough that's waiting to be
  reworked are never refused for room, even after a capacity is lowered.
- An open booking whose time has passed stays on its station's list, but takes no room now.
- A capacity of 0 takes a rack or a deck out of service.

### Overproofing and decisions
- Dough that has risen for exactly its limit hasn't overproofed.
- Editing a recipe doesn't change the limit of a rise whose start is recorded, so it never releases a held
  batch. A search goes by that limit too, but `proof_minutes` defaults to the recipe's minimum as it is now.
- Whether dough is held goes by the clock, and not by the time that a baker gives. So a bake that began in
  time, but is only recorded after the limit, needs a lead's decision too.
- A step's time can't be before a decision that it needed.
- A lead can only decide about dough that isn't in the oven yet, which may be their own. A decision to bake
  doesn't expire, but a lead may still replace it with rework or discard.
- Reworked dough needs a new decision if it overproofs again. If it's canceled, the decision stays on record.
- A reworked, discarded or canceled batch's recorded times are only shown in its history.

### Searches
- A search passes over a station that has all the open bookings it may have, unless one is this batch's.
  So it gets `no_room`, and never `too_many_bookings`.
- A search's `from` may be in the past, and its 14 days still count from then. A null in `find` gets 400.
- A preview doesn't use up its `Idempotency-Key`.

### Limits
- A name is 1 to 64 of a-z, 0-9, - and _. A rack or a deck holds at most 100,000 trays and has at most
  5,000 open bookings, a proofing limit is at most a year, and a note is at most 2,000 bytes.
- Bakers have no quota. One can book a deck for years, use up its open bookings, or grow the history,
  which is kept in memory, without limit.

### People
- Adding or removing a person takes a restart. Whoever has a name has that name's batches, so don't
  give it to someone else. A name that's listed for both a baker and a lead is one person, whose role goes
  by the token that they send. The service won't start if a baker and a lead have the same token.
