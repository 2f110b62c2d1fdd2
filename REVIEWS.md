# Reviews

## 2027-01-06, at b37bdb7
One minor bug. Nothing was found that overbooks a station, gets around a lead, changes someone else's
batch, panics, or loses a confirmed write in a crash.

In the cases below, rack `left` holds 20 trays, deck `top` holds 12, and times are minutes from now.

### Bug
**After the clock is set back a little, dough that's shown as released is still refused as overproofed.**
It lasts under a minute, and only affects dough that's about to be held again.
- Input, in a scene with a simulated clock: Ann records `start_proof` and `end_proof` for a recipe whose
  limit is 90 minutes. After 90 minutes and 10 seconds, a lead sets an unrelated rack's capacity. The clock
  is then set back 40 seconds, and Ann sends `start_bake`.
- Right answer: 200 and `baking`. NOTES.md says that "dough that's within its limit by the new time is
  released", and this has 30 seconds left.
- What it did: 409 `overproofed`, while the batch showed as `proofed` and `GET /batches/held` was empty.

### For the owner to decide
Each of these was seen on the built server, and none goes against NOTES.md.
1. **Should minutes that have passed block more trays?** Ann has 6 trays proofing on `left`, -3 to 60. Bob
   booked 14 there for -3 to -1, and never came. Ann sends 7 and gets `rack_full`, though she has the rack
   to herself from now on. It works once she moves her booking's start to now. This is the open question
   in NOTES.md. The ticket's "It doesn't matter if its bookings began a while ago" could be read against it.
2. **Should a search be able to find room for a new number of trays?** With a deck `small` of 6, a search
   puts Ann's 6 trays on it. She sends 7 and gets `deck_full`. README.md says to move the batch, but a new
   search still counts 6 trays and picks `small` again, though `top` is empty. So she has to send a plan by
   hand. A search prefers the smallest station, so the ticket's own story can easily end this way.
3. **Should dough that has outstayed its booking need room for more trays?** Ann's 6 trays are still
   proofing on `left`, which she booked for -3 to -1. Bob's 14 are proofing there, booked for -1 to 60. Ann
   sends 12 and gets 200, so 26 trays are recorded as on a rack of 20, with no warning.
4. **Should a search give back rack time that an earlier one cut?** Ann's dough is proofing on `left`, 0 to
   60. A search books her bake at 30, and cuts the rack booking to end then. A second moves the bake back to
   60, but the rack booking still ends at 30, so her place is free for others unless she lengthens it.
5. **Does a lead's approval cover trays that are added later?** A lead decides to bake 1 overproofed tray.
   Ann then sends 12 and gets 200, and the batch shows 12 trays with that lead's decision. Only the history
   shows that the lead approved 1.
6. **Should a mistyped time be correctable?** A `start_proof` with last year's date is accepted, and holds
   good dough at once. Ann can neither record it again nor cancel, so a lead has to decide.
7. **Should README.md ask for backups?** With the data file cut in half by hand, the server started and
   served 45 of 100 batches. Of that loss, its log said only that it removed 266 bytes of an incomplete line.
   This is the store's way of starting, and no kill caused it. An empty or missing file stops the start.

### What was tried
- About 20,000 random writes from 8 callers at once, with 10 kills, and a retry of each write that got no
  reply. Nothing was lost, done twice or overbooked, and the lists and histories agreed with the batches.
- A stranger and another baker on the writes that aren't theirs, and more trays racing new bookings.
- Idempotency keys: after a restart, from another baker, with another body, after a preview, and on a
  number of trays that changed nothing.
- Odd numbers, notes, ids, cursors and token lists. Times in the years 0 and 9999, before 1970, on a leap
  second, with offsets and with nanoseconds. Each list, a page at a time.
- A rack and a deck with 5,000 bookings each: more trays took 0.11 s, and a search 3 ms, or 15 ms with
  1,000 more stations.
- A second server on the same data (refused), data behind a link (read), and a data file replaced while
  in use (writes get 503, and nothing is lost).
