# Dough Oven Planner

An HTTP service where bakers reserve proofing racks and oven decks for their batches of dough, and
record when each stage really starts and ends. Dough that has risen longer than its recipe allows is
held until a lead decides to bake, rework or discard it. NOTES.md has the finer rules.

## Running it
    stet build
    LEAD=$(openssl rand -hex 16) BAKER=$(openssl rand -hex 16)
    LEAD_TOKENS=lea:$LEAD BAKER_TOKENS=ann:$BAKER tmp/main &

`LEAD_TOKENS` and `BAKER_TOKENS` list `name:token` pairs, with commas between them. The service
listens on `HOST` and `PORT` (127.0.0.1:8080), and keeps its data in the folder `DATA` (data).

    api() { curl -s -H "Authorization: Bearer $1" -X "$2" "127.0.0.1:8080$3" ${4:+--json "$4"}; echo; }
    at() { date -u -d "$1 minutes" +%FT%TZ; }

    api $LEAD PUT /racks/left '{"capacity": 10}'
    api $LEAD PUT /decks/top '{"capacity": 6}'
    api $LEAD PUT /recipes/rye '{"min_proof_minutes": 30, "max_proof_minutes": 90}'
    ID=$(api $BAKER POST /batches '{"recipe": "rye", "trays": 4, "plan": {
      "proof": {"rack": "left", "start": "'$(at 0)'", "end": "'$(at 60)'"},
      "bake": {"deck": "top", "start": "'$(at 60)'", "end": "'$(at 100)'"}}}' | cut -d'"' -f4)

    # This dough really began to rise two hours ago, so it needs a lead.
    api $BAKER POST /batches/$ID/steps '{"step": "start_proof", "at": "'$(at -120)'"}'
    api $BAKER POST /batches/$ID/steps '{"step": "end_proof"}'
    api $BAKER POST /batches/$ID/steps '{"step": "start_bake"}'    # refused as overproofed
    api $LEAD POST /batches/$ID/decisions '{"verdict": "bake", "note": "Still has spring"}'
    api $BAKER POST /batches/$ID/steps '{"step": "start_bake"}'
    api $BAKER GET /batches/$ID/history

## Routes
| Route | Who | What it does |
|-|-|-|
| `PUT /racks/:name`, `PUT /decks/:name` | A lead | Sets `capacity`, in trays |
| `PUT /recipes/:name` | A lead | Sets `min_proof_minutes` and `max_proof_minutes` |
| `GET /racks`, `GET /decks`, `GET /recipes` | Any baker | Lists them |
| `GET /racks/:name`, `GET /decks/:name` | Any baker | Shows its open bookings, in order of time |
| `POST /batches` | Any baker | Books a `plan` for some `trays` of a `recipe` |
| `GET /batches`, `GET /batches?baker=ann` | Any baker | Lists batches, newest first |
| `GET /batches/held` | Any baker | Lists those that are waiting for a lead |
| `GET /batches/:id`, `GET /batches/:id/history` | Any baker | Shows a batch, or all that happened to it |
| `PUT /batches/:id/plan` | Its baker or a lead | Reschedules it, to a new `proof` and `bake` |
| `POST /batches/:id/steps` | Its baker or a lead | Records a `step`, taken now or `at` an earlier time: `start_proof`, `end_proof`, `start_bake`, `end_bake` |
| `POST /batches/:id/cancel` | Its baker or a lead | Cancels it |
| `POST /batches/:id/decisions` | A lead | Gives a `verdict` of `bake`, `rework` or `discard`, and maybe a `note` |
| `GET /healthz` | Anyone, with no token | Says that the service is up |

A batch's `status` is `planned`, `proofing`, `proofed`, `held`, `baking`, `baked`, `reworking`,
`discarded` or `canceled`. While it rises, `bake_by` says when it will overproof. Times are RFC 3339.
A list has `items` and `next`, which you pass as `?from=` for the next page, and takes a `limit` of up
to 200. A refusal has an `error`, such as `deck_full`, and a `message`. To retry a write safely, send
it with an `Idempotency-Key` header.

## What's proved, and what isn't
These are proved for every route. They take the store's word that it makes changes one at a time and
saves nothing of one that fails, and sign-in's word for who is asking.
- No change leaves a rack or deck booked beyond its capacity, at any moment from then on.
- A batch that went into the oven was within its limit by its recorded times, or a lead had already
  decided to bake it. A held batch stays held until a lead decides, and nothing else restarts a rise.
- Only a lead sets a capacity or a recipe's limits, or makes a decision, and it has that lead's name.
- Only a batch's baker or a lead changes it, and nobody does once it's baked, discarded or canceled.
- Each change to a batch adds a line to its history, with the caller's name and the time, and no line
  is ever changed or removed.

These are proved of the functions that decide them, and it's only tested that the routes pass those
the right values:
- A rise takes its recipe's limit. Dough is held just when it has risen past that with no decision to
  bake it, and dough that's off its rack and within its limit can always go in.
- The check for room refuses a booking only if it would overfill its station, or pass the quota.

A plan's type has both stages, so one can't be saved alone. Capacity is also checked at run time,
before each change is saved.

The rest is only tested: sign-in, the JSON, what a history line says, when bookings are given up, and
the rules for plans and for the order of steps. The tests compare the planner with a slow model, race
callers against each other, and crash the server as it writes.
