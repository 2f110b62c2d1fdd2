# Notes

## Rules that must always hold
1. No rack or deck is ever booked for more trays than it holds, even when two of us claim it at once.
2. My batch gets both its rack and its deck, or neither. If a new plan is refused, I keep the old one.
3. Overproofed dough never goes into the oven unless a lead has decided to bake it, and dough that's
   within its limit is never held back. That limit is its own recipe's.
4. Only a lead sets a capacity, sets a recipe's limits or decides about overproofed dough, and each
   decision is carried out, and is kept with its verdict and that lead's name.
5. Nobody but me or a lead changes my batch.
6. Whatever happened to a batch stays in its history, and what the service confirmed survives a crash.
7. A time that was recorded is never rewritten, and dough never goes back from the oven.
8. While my dough is on the rack or in the oven, no new plan puts that stage's booking off into the future,
   or changes it to one that's already over. If the booking covered the present, it still does.
9. My new plan is accepted if it has room and meets the rules below.
10. A plan that's found is one that I could have sent by hand at that moment. It never has my dough going
    into the oven past its limit, unless a lead has decided to bake it.
11. I get `no_room` only when no plan fits, and otherwise the best one by the order in README.md. Bakers who
    search at once are answered as if one after another, and never get `rack_full` or `deck_full`.
12. A search never changes anyone else's batch, and a preview or a refusal changes nothing at all.
13. Changing my trays leaves my batch's plan, status, recorded times, `bake_by` and decision as they were,
    and changes no other batch.
14. From its history I can tell every number of trays that my batch has had, and who changed it when.
15. A plan that's found keeps my proofing dough's rack booked from now until it's ready, if that rack has
    room for the added time. If it hasn't, I still get any plan that fits with the booking that I have.
16. A request with input that its route doesn't use changes nothing.

## Other rules
- A booking includes its start and not its end, so one may start as another ends. Dough that has
  risen for exactly its limit hasn't overproofed.
- Rising counts from the recorded start of the proof until the dough goes into the oven, so dough that
  waits on the bench can overproof too.
- A rise keeps the limit that its recipe had when its start was recorded, so editing a recipe never
  releases a held batch.
- An early start or an overrun is recorded as it happened, and doesn't move the booking. Capacity limits
  what's booked.
- A new booking may start at most five minutes ago. A new plan may keep an earlier start on the same
  rack or deck.
- A new plan only needs room for the time that it adds on a rack or a deck, including any in the past.
  So a booking that only gets shorter is never refused for room, even after a capacity is lowered.
- The bake can't be booked to start before the proof's booking ends, until the proof has really ended.
- Until dough starts to rise, its plan has to give it the recipe's minimum on the rack, and reach the
  oven within the maximum. After that those limits don't apply to a new plan, and it's held if it overproofs.
- The minimum only applies to plans. Dough that's really baked sooner isn't refused.
- A booking is open until its stage is recorded as ended, or its batch is canceled, discarded or sent
  to be reworked. One whose time has passed stays on its station's list, but takes no room now.
- A stage is under way once its start is recorded, and until its end is. That includes held or approved
  dough that's still on its rack, but not dough that's waiting to be reworked.
- A new plan that changes the booking of a stage that's under way gets 409 `under_way`, even from a lead,
  if the new booking ends now or earlier, or starts later than both now and the old booking's start. A time
  within the current millisecond counts as now. A plan that repeats the booking as it is never gets this.
- A search passes over a station that has all the open bookings it may have, unless one is this batch's.
  So it gets `no_room`, and never `too_many_bookings`.
- A search's `from` may be in the past, and its 14 days still count from then. A null in `find` gets 400.
- A search for rising dough goes by the limit that its rise began with, but `proof_minutes` defaults to
  the recipe's minimum as it is now.
- The time that a search adds to a proofing batch's rack booking needs room even where it has passed. That's
  the start of the current minute, or all the time since a booking that's over ended.
- A preview holds no room, and doesn't use up its `Idempotency-Key`.
- Once a stage has ended, its booking can't change, so a new plan has to repeat it as it is.
- Steps are recorded in order, once each, and can't be corrected. A step's time can't be in the future,
  before the step that it follows, or before a decision that it needed. The service's clock counts
  whole milliseconds, so a time within the current one is saved as now.
- A hold goes by the clock, and not by the time that a baker gives. So a bake that began in time, but
  is only recorded after the limit, needs a lead's decision too.
- That's the machine's clock, even when it's set back, so dough that's within its limit by the new time
  is released. But for at most a minute after the clock is set back, a write may still treat such dough as
  held, and a lead can then decide about it.
- A lead can only decide about overproofed dough that isn't in the oven yet, which may be their own.
  A decision to bake doesn't expire, but a lead may still replace it with rework or discard.
- Reworked dough gives up both bookings and needs a new plan. Its rise starts again, and needs a new
  decision if it overproofs again.
- A batch can be canceled until it's in the oven, but not while its dough is overproofed, unless a lead
  has sent it to be reworked. Then its baker may cancel it too, and the decision stays on record.
- A batch's recipe never changes. To change it, cancel the batch and book another.
- A batch's trays can be changed until it's in the oven or over, but not while it's held. Overproofed
  dough that a lead has decided to bake or rework isn't held.
- More trays need room for the whole of each open booking, including any of it that's in the past, or they
  get `rack_full` or `deck_full`. Fewer trays are never refused for room, and nor are those of dough that's
  waiting to be reworked.
- A reworked, discarded or canceled batch's recorded times are only shown in its history.
- A capacity can't be lowered below what's booked from now on. Nothing is ever deleted, but a
  capacity of 0 takes a rack or a deck out of service.
- A name is 1 to 64 of a-z, 0-9, - and _. A rack or a deck holds at most 100,000 trays and has at most
  5,000 open bookings, a proofing limit is at most a year, and a note is at most 2,000 bytes.
- Bakers have no quota. One can book a deck for years, use up its open bookings, or grow the history,
  which is kept in memory, without limit.
- Adding or removing a person takes a restart. Whoever has a name has that name's batches, so don't
  give it to someone else. A name that's listed for both a baker and a lead is one person, whose role goes
  by the token that they send. The service won't start if a baker and a lead have the same token.
