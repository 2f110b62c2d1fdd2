# Notes

## Open questions
- **Does dough stop rising when it leaves the rack?** We say no. Rising counts from the recorded
  start of the proof until the dough goes into the oven, so dough that waits on the bench can
  overproof too.
- **Does a recipe's new limit apply to dough that's already rising?** We say no. A batch keeps the
  limit that its recipe had when the start of its proof was recorded, so editing a recipe never
  releases a held batch.
- **May a stage really run outside its booking?** We say yes. A booking is a plan and a record is a
  fact, so an early start or an overrun is recorded as it happened, and doesn't move the booking.
  Capacity limits what's booked.

## Rules that must always hold
1. No rack or deck is ever booked for more trays than it holds, even when two of us claim it at once.
2. My batch gets both its rack and its deck, or neither. If a new plan is refused, I keep the old one.
3. Overproofed dough never goes into the oven unless a lead has decided to bake it, and dough that's
   within its limit is never held back.
4. Only a lead sets a capacity, sets a recipe's limits or decides about overproofed dough, and each
   decision is kept with that lead's name.
5. Nobody but me or a lead changes my batch.
6. Whatever happened to a batch stays in its history, and what the service confirmed survives a crash.
