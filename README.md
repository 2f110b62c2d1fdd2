# Dough Oven Planner

This is an HTTP service for bakers who share a kitchen. A *batch* is some trays of one recipe's dough. It
first *proofs*, or rises, on a rack, and then bakes on a *deck*, which is one shelf of an oven. Racks and
decks are both called *stations*, and each has room for a set number of trays.

A baker books a batch with a *plan*, which is a time on a rack and a time on a deck, and then records when
each of those two stages really starts and ends. The service refuses a plan that would overfill a station.
A lead baker, or *lead*, sets up the stations and recipes, and decides about dough that has risen too long.

## Baking a batch
The examples on this page follow on from each other in one bash session, and need curl, openssl and GNU date.
First build the service, and start it on a temporary data folder, with a token for Lea, who is a lead, and
one for Ann, who is a baker.

    stet build
    LEAD=$(openssl rand -hex 16) BAKER=$(openssl rand -hex 16)
    LEAD_TOKENS=lea:$LEAD BAKER_TOKENS=ann:$BAKER DATA=$(mktemp -d) tmp/main &
    curl -s -o /dev/null --retry 5 --retry-connrefused 127.0.0.1:8080/healthz   # Wait until it's up.

    # `api TOKEN METHOD PATH BODY` sends a request, and `at N` is the time N minutes from now.
    api() { curl -s -H "Authorization: Bearer $1" -X "$2" "127.0.0.1:8080$3" ${4:+--json "$4"}; echo; }
    at() { date -u -d "$1 minutes" +%FT%TZ; }

Lea sets up a rack, a deck, and a recipe whose dough has to proof for 30 to 90 minutes.

    api $LEAD PUT /racks/left '{"capacity": 20}'
    api $LEAD PUT /decks/top '{"capacity": 12}'
    api $LEAD PUT /recipes/rye '{"min_proof_minutes": 30, "max_proof_minutes": 90}'

Ann books 4 trays for an hour on the rack and then 40 minutes on the deck, and keeps the reply's `id`.

    BATCH='{"recipe": "rye", "trays": 4, "plan": {
      "proof": {"rack": "left", "start": "'$(at 0)'", "end": "'$(at 60)'"},
      "bake": {"deck": "top", "start": "'$(at 60)'", "end": "'$(at 100)'"}}}'
    ID=$(api $BAKER POST /batches "$BATCH" | cut -d'"' -f4)

She records each of the four steps as she takes it. You don't have to wait between them, since a step that's
early or late is recorded as it happened, and doesn't move the booking.

    api $BAKER POST /batches/$ID/steps '{"step": "start_proof"}'   # The batch is now proofing,
    api $BAKER POST /batches/$ID/steps '{"step": "end_proof"}'     # then proofed,
    api $BAKER POST /batches/$ID/steps '{"step": "start_bake"}'    # then baking,
    api $BAKER POST /batches/$ID/steps '{"step": "end_bake"}'      # and then baked.

Each reply shows the whole batch. Here is the last one, spaced out for reading.

```json
{"id": "066468b3018a9806d05ace770bb66043", "baker": "ann", "recipe": "rye", "trays": 4,
 "status": "baked", "overproofed": false,
 "plan": {
  "proof": {"rack": "left", "start": "2027-01-06T15:51:42.000Z", "end": "2027-01-06T16:51:42.000Z"},
  "bake": {"deck": "top", "start": "2027-01-06T16:51:42.000Z", "end": "2027-01-06T17:31:42.000Z"}},
 "recorded": {
  "start_proof": "2027-01-06T15:51:42.876Z", "end_proof": "2027-01-06T15:51:42.889Z",
  "start_bake": "2027-01-06T15:51:42.903Z", "end_bake": "2027-01-06T15:51:42.915Z"}}
```

## Dough that has risen too long
Dough rises from its recorded `start_proof` until it goes into the oven, even while it waits on the *bench*,
between its rack and its deck. Until then, the batch's `bake_by` says when it will reach its recipe's maximum,
which is its *limit*. Past that it has *overproofed*, and is *held*: it can't be baked until a lead decides.

    # This dough began to rise two hours ago.
    ID=$(api $BAKER POST /batches "$BATCH" | cut -d'"' -f4)
    api $BAKER POST /batches/$ID/steps '{"step": "start_proof", "at": "'$(at -120)'"}'
    api $BAKER POST /batches/$ID/steps '{"step": "end_proof"}'
    api $BAKER POST /batches/$ID/steps '{"step": "start_bake"}'    # This is refused as overproofed.
    api $LEAD POST /batches/$ID/decisions '{"verdict": "bake", "note": "Still has spring"}'
    api $BAKER POST /batches/$ID/steps '{"step": "start_bake"}'
    api $BAKER GET /batches/$ID/history

The other verdicts are `discard`, which ends the batch, and `rework`, after which it needs a new plan and
starts to rise again. Both give up its bookings. So does canceling, which is allowed until a batch is in the
oven, but not while its dough is overproofed, unless a lead has sent it to be reworked.

## Routes
| Route | Who | What it does |
|-|-|-|
| `PUT /racks/:name`, `PUT /decks/:name` | A lead | Sets `capacity`, in trays |
| `PUT /recipes/:name` | A lead | Sets `min_proof_minutes` and `max_proof_minutes` |
| `GET /racks`, `GET /decks`, `GET /recipes` | Any baker | Lists them |
| `GET /racks/:name`, `GET /decks/:name` | Any baker | Shows its open bookings, in order of time |
| `POST /batches` | Any baker | Books a `plan` for some `trays` of a `recipe`, or one that it can `find` |
| `GET /batches`, `GET /batches?baker=ann` | Any baker | Lists batches, newest first |
| `GET /batches/held` | Any baker | Lists those that are waiting for a lead |
| `GET /batches/:id`, `GET /batches/:id/history` | Any baker | Shows a batch, or all that happened to it |
| `PUT /batches/:id/plan` | Its baker or a lead | Reschedules it, to a new `proof` and `bake`, or to what it can `find` |
| `PUT /batches/:id/trays` | Its baker or a lead | Changes its number of `trays`, and keeps its plan |
| `POST /batches/:id/steps` | Its baker or a lead | Records a `step`, taken now or `at` an earlier time: `start_proof`, `end_proof`, `start_bake`, `end_bake` |
| `POST /batches/:id/cancel` | Its baker or a lead | Cancels it |
| `POST /batches/:id/decisions` | A lead | Gives a `verdict` of `bake`, `rework` or `discard`, and maybe a `note` |
| `GET /healthz` | Anyone, with no token | Says that the service is up |

A batch's `status` is `planned`, `proofing`, `proofed`, `held`, `baking`, `baked`, `reworking`,
`discarded` or `canceled`. Times are in RFC 3339. A list has `items` and `next`, which you pass as `?from=`
for the next page, and takes a `limit` of 1 to 200, which is 50 by default. A refusal has an `error`, such as
`deck_full`, and a `message`.

Once a stage has started, its booking can be lengthened, shortened, brought forward or moved to another
station, but a plan that puts it off or makes it end by now is refused as `under_way`. NOTES.md has the
finer rules.

## Finding a plan
Send `find` in place of a plan, and the best plan that fits is booked as if you had sent it by hand.

    # When is the last chance to have 4 trays baked within five hours?
    api $BAKER POST /batches '{"recipe": "rye", "trays": 4, "find": {
      "bake_minutes": 40, "until": "'$(at 300)'", "prefer": "latest", "preview": true}}'

    # Book the first chance, and then move that batch to start no sooner than two hours from now.
    ID=$(api $BAKER POST /batches '{"recipe": "rye", "trays": 4, "find": {
      "proof_minutes": 60, "bake_minutes": 40, "until": "'$(at 300)'"}}' | cut -d'"' -f4)
    api $BAKER PUT /batches/$ID/plan '{"find": {
      "bake_minutes": 40, "from": "'$(at 120)'", "until": "'$(at 300)'"}}'

| Field | What it says | Default |
|-|-|-|
| `bake_minutes` | The bake's length, 1 to 1,440 | Required |
| `proof_minutes` | The time on the rack, 1 to 525,600 | The recipe's minimum, or 1 if that's 0 |
| `from` | No start that's chosen is before this | Now |
| `until` | The bake ends by this, which is after `from` by at most 14 days | Required |
| `prefer` | The `earliest` bake or the `latest` | `earliest` |
| `preview` | Whether to just show `{"plan": …}`, or the refusal, and book nothing | `false` |

Each start that's chosen is a whole minute, and later than now. All the trays go on one rack and one
deck, where the batch's own bookings don't count against it. Dough may wait on the bench, within the
recipe's maximum. Of the plans that fit, you get the one with:
1. the earliest bake, or the latest if that's preferred (with time to spare for rising dough, as below);
2. then the shortest wait on the bench;
3. then the deck and the rack of smallest capacity;
4. then those that come first by name, in byte order.

If none fits and no other refusal applies, the answer is 409 `no_room`.

| The batch is | What a search does |
|-|-|
| New, `planned` or `reworking` | Finds both stages. A `proof_minutes` outside the recipe's limits gets `proof_too_short` or `would_overproof` |
| `proofing` | Keeps the rack booked until the dough is ready, as below. Finds a bake that starts once it's ready, and later than the rack booking starts. That booking is cut to end at the bake, if it would run past it |
| `proofed` | Finds a bake, and leaves the rack booking as it is. `proof_minutes` is unused |
| `held` | Gets 409 `overproofed` |
| `baking`, `baked`, `discarded` or `canceled` | Gets 409 `too_late` |

Proofing dough is *ready* at its recorded start plus `proof_minutes`. It stays on the same rack:
- A rack booking that hasn't begun is brought forward to the start of the current minute, whatever `from`
  is. It ends when the dough is ready, or at the first whole minute later than now if that's later.
- One that has begun, and ends before a ready time that's still to come, is lengthened to that time.
- If the rack lacks room for any of the added time, the booking is neither brought forward nor lengthened.
  The dough may then have no rack booked for part of its rise, or get `no_room` because its booking starts
  too late. A search doesn't try another rack, so move it by hand.

Rising dough's bake starts no later than `bake_by`, unless a lead has decided to bake it. To leave
time to start it, `latest` takes the latest bake that starts at least five minutes before `bake_by`. If none
fits, it answers as `earliest` would, which may be as late as `bake_by` itself. Those five minutes don't apply
to dough that a lead has decided to bake, or that hasn't started.

## Changing the trays
    api $BAKER PUT /batches/$ID/trays '{"trays": 5}'

This takes 1 to 100,000 trays, for a batch that's `planned`, `proofing`, `proofed` or `reworking`. One
that's `held` gets 409 `overproofed`, and any other gets 409 `too_late`. The plan stays as it is, so
more trays than its open bookings have room for get 409 `rack_full` or `deck_full`. Then move the batch
to where there's room, and send the number again.

The history gets a line whose `event` is `trays_changed`, with `trays` and `previous_trays`, unless the
batch already had that number.

## Running it for a kitchen
`LEAD_TOKENS` and `BAKER_TOKENS` list `name:token` pairs, with commas between them. The service listens on
`HOST` and `PORT`, which are 127.0.0.1 and 8080 by default. It keeps its data in the folder that `DATA` names,
or else in `data`. That folder needs backups, since a data file that's cut short loads without its end.

### Retries
To retry a write safely, send it with an `Idempotency-Key` header. The same request with the same key then
gets the first reply. A key lasts a day, and after that the request is carried out again.

### Input that a route doesn't use
A query name or a body's field that the route doesn't use gets 400 `unknown_name`, with a message that names
it. Lists that come in pages use `from` and `limit`, and `GET /batches` also uses `baker`. No other route
uses any query name, though `/healthz` ignores them. A cancel takes no body or `{}`, and any other gets 400.

### Setting the clock back
Setting the machine's clock back releases dough that's within its limit by the new time. For at most a minute
after the service notices that, which takes up to a second, a write may still treat such dough as held, though
it isn't shown or listed as `held`. A lead can then decide about it.

## What's proved, and what's only tested
`stet prove` checks the proofs, which cover every input, and `stet test --scripts` runs the tests. All of the
proofs have these limits:
- They assume that sign-in names the right person, and that the store makes one change at a time and
  saves nothing of one that fails.
- They count the trays that are booked. Dough that starts early or overruns isn't counted outside its
  booking, so a station can really have more trays on it than it holds.
- They go by the machine's clock. Setting that back can release a held batch, or bring back a booking that
  had passed before its station's capacity was lowered.

### Proved for every route
**Room**
- No change books more trays on a station at a moment when they don't fit, or lowers a capacity below
  what's booked from then on.
- A batch's rack booking is *open* until its proof ends, and its deck booking until its bake ends, unless
  it's canceled, discarded or sent to be reworked, which closes both. It never has a rack without a deck.
- While a stage is under way, its booking is never put off into the future, or changed to one that's
  over. If it covered the present, it still does after any change that leaves the stage under way.

**Overproofing and decisions**
- A rise takes the limit that the batch's recipe has when its start is recorded.
- A batch that went into the oven was within its limit by its recorded times, or a lead had already
  decided to bake it.
- A held batch stays held until a lead decides, and nothing else restarts a rise.
- Only overproofed dough gets a verdict, and it gets what the verdict says. Nothing is reworked or
  discarded without one.
- Overproofed dough can't be canceled unless it was sent to be reworked.

**Who may do what**
- Only a lead sets a capacity or a recipe's limits, or makes a decision. A decision has that lead's name.
- Only a batch's baker or a lead changes it, and nobody does once it's baked, discarded or canceled.

**Steps, trays and recipes**
- Steps are recorded in order, and never with a time that's in the future or before the last step's.
- A recorded time is never rewritten, and dough that's in the oven can only come out baked.
- A batch's trays only change before it's in the oven, and not while it's held. That change leaves its
  plan, its progress, its recorded times, its limit and its decision as they were.
- A batch keeps its recipe.

**History**
- Each change to a batch adds one line to its history, with the caller's name and the time.
- The line tells just what changed: the new plan, the old and new trays, the step and its time, the verdict
  and its note, or the canceling.
- No line is ever changed, and no line, batch, recipe, rack or deck is ever removed.

### Proved of the planner
The planner is the code that decides each request. These are proved of it unless it panics (stops on an
internal error). It's only tested that a route passes on what was sent, and shows what was saved.

**Plans, trays and capacities**
- A batch is booked, or is rescheduled for its baker or a lead, just when the plan meets the rules in
  NOTES.md, there's room for the time that it adds, and no station would have over 5,000 open bookings.
  It then has that plan, and no other batch has changed.
- A number of trays is accepted from a batch's baker or a lead just when the status allows it and, if it's
  more than before, there's room for the whole of each open booking, even minutes that have passed. The
  batch then has that number, and no other batch has changed.
- Sending the number of trays that a batch already has changes nothing, and adds no line.
- A capacity is refused just when more than that is booked at some moment from now on.

**Searches**
- A plan that's found meets the rules under "Finding a plan", and would be accepted by hand at that
  moment. It doesn't have dough reach the oven past its limit, unless a lead has decided to bake it.
- A search finds nothing only when no such plan exists, and otherwise finds the best one.
- A search is refused just for a missing recipe or batch, someone else's batch, a status that rules it out,
  or a `proof_minutes` outside the limits of dough that hasn't started.
- If its rack has room for the added time, a plan that's found keeps proofing dough's rack booked from now
  until it's ready, and the search only finds nothing when there's no deck for it in time.
- A bake that's found for rising dough starts at least five minutes before the dough would be held, if any
  that fits does.

**Steps and decisions**
- Dough is held just when it has risen past its limit with no decision to bake it. Any lead can give a
  held batch any verdict.
- A batch's next step is accepted from its baker or a lead, at any time from its last step and its last
  decision up to now, unless it would put held dough in the oven or the clock has been set back.
- A step, a decision or a canceling that's accepted is saved as it was given, except that a time within
  the current millisecond is saved as now.

### Only tested
The tests compare the planner and the search with slow models, break each rule on purpose, race callers
against each other, and crash the server as it writes. They are all that checks the following.
- Sign-in names the right person, the JSON is read and written rightly, and a refusal has the right error.
- A batch shows the right `status` and `bake_by`, and the lists are right, including that of held batches.
- A valid request doesn't panic, and one with input that its route doesn't use changes nothing.
- Canceling is accepted when it should be. The same goes for a `start_bake` whose time is before a lead's
  decision to bake.
- A search gets its defaults for `from` and `prefer`, keeps to 14 days, and answers within a second with 20
  stations and 5,000 open batches.
- The plan that's found is then booked, and a preview changes nothing.
- Callers who act at once are served one at a time, and what was confirmed survives a crash.
- A retry with an `Idempotency-Key` isn't done twice, and the key lasts a day.
- Writes go by the new time a minute after the clock is set back.
