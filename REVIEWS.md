# Reviews

The owner has answered both reviews below, in the ticket at 6b7efe7. It dealt with the clock bug and questions
8, 10, 11 and 14. For the other questions, the service keeps its behavior.

## 2027-01-06, at b37bdb7
One minor bug. Nothing was found that overbooks a station, gets around a lead, changes someone else's
batch, panics, or loses a confirmed write in a crash.

In the cases below, rack `left` holds 20 trays, deck `top` holds 12, and times are minutes from now.

### Bug
**After the clock is set back a little, dough that's shown as released is still refused as overproofed.**
It lasts under a minute, and only affects dough that's about to be held again.
- Input, in a scene with a simulated clock: Ann records `start_proof` and `end_proof` for a recipe whose
  limit is 90 minutes. After 90 minutes and 10 seconds, a lead sets an unrelated rack's capacity. The clock
  is then set back 40 seconds, and Ann sends `start_bake`.
- Right answer: 200 and `baking`. NOTES.md says that "dough that's within its limit by the new time is
  released", and this has 30 seconds left.
- What it did: 409 `overproofed`, while the batch showed as `proofed` and `GET /batches/held` was empty.

### For the owner to decide
Each of these was seen on the built server, and none goes against NOTES.md.
1. **Should minutes that have passed block more trays?** Ann has 6 trays proofing on `left`, -3 to 60. Bob
   booked 14 there for -3 to -1, and never came. Ann sends 7 and gets `rack_full`, though she has the rack
   to herself from now on. It works once she moves her booking's start to now. This is the open question
   in NOTES.md. The ticket's "It doesn't matter if its bookings began a while ago" could be read against it.
2. **Should a search be able to find room for a new number of trays?** With a deck `small` of 6, a search
   puts Ann's 6 trays on it. She sends 7 and gets `deck_full`. README.md says to move the batch, but a new
   search still counts 6 trays and picks `small` again, though `top` is empty. So she has to send a plan by
   hand. A search prefers the smallest station, so the ticket's own story can easily end this way.
3. **Should dough that has outstayed its booking need room for more trays?** Ann's 6 trays are still
   proofing on `left`, which she booked for -3 to -1. Bob's 14 are proofing there, booked for -1 to 60. Ann
   sends 12 and gets 200, so 26 trays are recorded as on a rack of 20, with no warning.
4. **Should a search give back rack time that an earlier one cut?** Ann's dough is proofing on `left`, 0 to
   60. A search books her bake at 30, and cuts the rack booking to end then. A second moves the bake back to
   60, but the rack booking still ends at 30, so her place is free for others unless she lengthens it.
5. **Does a lead's approval cover trays that are added later?** A lead decides to bake 1 overproofed tray.
   Ann then sends 12 and gets 200, and the batch shows 12 trays with that lead's decision. Only the history
   shows that the lead approved 1.
6. **Should a mistyped time be correctable?** A `start_proof` with last year's date is accepted, and holds
   good dough at once. Ann can neither record it again nor cancel, so a lead has to decide.
7. **Should README.md ask for backups?** With the data file cut in half by hand, the server started and
   served 45 of 100 batches. Of that loss, its log said only that it removed 266 bytes of an incomplete line.
   This is the store's way of starting, and no kill caused it. An empty or missing file stops the start.

### What was tried
- About 20,000 random writes from 8 callers at once, with 10 kills, and a retry of each write that got no
  reply. Nothing was lost, done twice or overbooked, and the lists and histories agreed with the batches.
- A stranger and another baker on the writes that aren't theirs, and more trays racing new bookings.
- Idempotency keys: after a restart, from another baker, with another body, after a preview, and on a
  number of trays that changed nothing.
- Odd numbers, notes, ids, cursors and token lists. Times in the years 0 and 9999, before 1970, on a leap
  second, with offsets and with nanoseconds. Each list, a page at a time.
- A rack and a deck with 5,000 bookings each: more trays took 0.11 s, and a search 3 ms, or 15 ms with
  1,000 more stations.
- A second server on the same data (refused), data behind a link (read), and a data file replaced while
  in use (writes get 503, and nothing is lost).

## 2027-01-06, a second review, at 3be7b37
No new bug. This looked where the review above didn't. The code is the same, so that one's bug and
questions are still open.

As above, `left` holds 20 trays, `top` holds 12, and times are minutes from now. `rye` proofs for 30 to 90.

### For the owner to decide
None of these goes against a ticket or NOTES.md, and the likeliest come first. 13 and 15 were seen in a
scene with a simulated clock, and the rest on the built server.

8. **Should a search leave some slack before `bake_by`?** Ann's dough is `proofed`, with `bake_by` 2. A search
   for the `latest` books her bake at 2. A second into that booking she sends `start_bake`, and gets
   `overproofed`, even with `at` set to the booked start. So she needs a lead unless she records it early.
9. **Should a search avoid a deck that's recorded as in use?** Ann booked 12 trays on `top` for 60 to 100,
   and records `start_bake` now. Bob's search for his 12 proofed trays books `top` for 1 to 41. Ann then gets
   `deck_full` when she brings her booking forward. Bob's `start_bake` gets 200, so 24 trays are `baking` on
   a deck of 12, with no warning. README.md names this gap, but here the service picks the clash itself.
10. **Should a search bring forward the rack booking of dough that started early?** Ann booked `left` for
    120 to 180, and records `start_proof` at 0, so `bake_by` is 90. In an otherwise empty kitchen, her search
    gets `no_room`. By hand, `left` 0 to 30 and `top` 30 to 70 is accepted. If she believes the search, her
    dough overproofs beside an empty oven.
11. **Should a search lengthen the rack booking to cover `proof_minutes`?** Ann's 12 trays began proofing at
    0, with `left` booked until 30. She searches with `proof_minutes` 80, and gets a bake at 80 with the rack
    still ending at 30. Bob then books 12 trays on `left` for 30 to 60. This is like 4, but takes one search.
12. **What should a change of recipe do to batches that are already booked?** In each case, Ann has booked
    `left` 0 to 60 and `top` 60 to 100.
    - A lead cuts the limits to 20 and 40. The batch still shows as `planned`, with no warning. It only shows
      that the bake is too late once she records `start_proof` at 0, which gives a `bake_by` of 40.
    - A lead raises the maximum to 200, and only then does Ann record `start_proof` at -100. It's `proofing`,
      though it was past its limit before the change. Had she recorded it first, it would be held.
    - She records `start_proof` at 0, and a lead raises the limits to 100 and 200. A search with no
      `proof_minutes` gets `no_room` in an otherwise empty kitchen, as the new minimum is past her `bake_by`.
13. **Should a lead be able to get past a time that a fast clock recorded?** Ann records `end_proof` while
    the machine's clock is 20 minutes fast, and the clock is then put right. Her dough is within its limit,
    but `start_bake` gets `too_early`, naming a time 20 minutes off. A lead gets the same, and `not_held` for
    a decision.
14. **Should input that a route doesn't use be refused?** `POST /batches?preview=true` with a `find` really
    books. A cancel with the body `{"note": "dropped", "preview": true}` cancels, and keeps no note.
    `GET /batches?status=held` lists planned batches too. The other bodies that were tried refuse an unknown field.
15. **Should README.md say that an `Idempotency-Key` lasts a day?** A search that was sent again under its
    key got the first reply after 13 hours, but booked a second batch after 26. That's the library's default.

### What was tried
- About 37,000 random writes in 150 small kitchens, against a separate model of README.md and NOTES.md. The
  two agreed on what was accepted, on each search's plan or error, and after every write on the batches'
  statuses, plans, trays and `bake_by`, and on the held list and its order.
- Data that the build at 75f3576 saved, with a batch in each status. It loads unchanged, keeps its idempotency
  keys, and takes new trays. After that the old build refuses to start on it, and leaves it unharmed.
- 40,000 batches, nearly all baked, and a history of 1,200 lines. After a kill, the server started in 0.3 s with
  every list and history the same. Deciding about 400 held batches while paging through them skipped none.
- A rack and a deck with 5,000 overlapping bookings in random order. More trays took 0.16 s. Of 40 such
  changes at once, all got 200, the last after 5.6 s.
- In a scene, a full disk (507, and the retry was done once), a failed sync and then a power cut (503, and
  nothing confirmed was lost), and dough that passed its limit while the server was down (held).
- One name with both roles: its baker's token can't repeat its lead's decision by key, or change Ann's batch.
  A key that's used again on another batch gets `key_reused`.
- Repeated JSON fields and query names, very long paths, wrong methods, a baker's name with accents and
  spaces, and repeating an ended booking that has fractions of a second, after a restart.
- README.md's example requests, as they're written.
