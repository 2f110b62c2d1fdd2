// Compares the search with a slow model of README.md's rules for it. The model lists every plan
// that the baker asked for, puts them in order, and sends each by hand until one is accepted.
import random
import server/saved_state { Tx }
import ./access
import ./batch { Batch, Step, Verdict }
import ./kitchen { Kind, Name, Recipe, station_key }
import ./plan { Booking, Plan }
import ./planner
import ./schedule { Trays, Window }
import ./search { Wish }
import ./state { State }
import ./views

const names: List<Name> = ["a_", "a-", "a0"]

// `id` is a new batch's if the kitchen doesn't have it.
data Request { id: Text, trays: Trays, wish: Wish }

fn send_by_hand(edit state: State, tx: Tx, request: Request, plan: Plan) {
  if state.batches.has(request.id) {
    planner.reschedule(edit state, tx, request.id, plan)
  } else {
    planner.add_batch(edit state, tx, request.id, "rye", request.trays, plan)
  }
}

// Every booking of this length that has a start which the search may choose.
fn bookings(now: Moment, wish: Wish, minutes: Int) -> List<Booking> {
  var found = List<Booking>(), start = wish.from.round_down(1m)
  while start + 1m * minutes <= wish.until {
    if start > now and start >= wish.from {
      window = Window { start, end: start + 1m * minutes }
      for station in names { found.push(Booking { station, window }) }
    }

    start += 1m
  }

  found
}

fn status_of(state: State, id: Str, now: Moment) -> Text {
  views.show_batch(id, state.batches.get(id) else return "new", now).status
}

// A proofing batch's rack booking, brought forward or lengthened if there's room.
fn stay_on_rack(state: State, dough: Batch, now: Moment, ready: Moment) -> Window {
  Booking { station, window: own } = dough.plan.rack
  var start = own.start, end = own.end
  if start > now {
    start = now.round_down(1m)
    end = max(ready, (now + 1us).round_up(1m))
  } else if end < ready and now < ready {
    end = ready
  }

  // Every time in this test is a multiple of 20 seconds.
  var at = start
  while at < end {
    if at < own.start or at >= own.end {
      others = state.peak(:rack, station, at, at + 1us).trays
      if others + dough.trays > size(state, :rack, dough.plan) { return own }
    }

    at += 20s
  }

  Window { start, end }
}

type Answer = found(Plan) | refused(Text)

fn slow_search(state: State, tx: Tx, request: Request) -> Answer {
  (wish, status) = (request.wish, status_of(state, request.id, tx.now))
  if status == "held" { return :refused("overproofed") }
  if status is "baking" | "baked" | "discarded" | "canceled" { return :refused("too_late") }
  recipe = state.recipes.get("rye") else panic("the recipe is missing")
  proof_minutes = wish.proof_minutes else if recipe.min_proof == 0 { 1 } else { recipe.min_proof }
  bakes = bookings(tx.now, wish, wish.bake_minutes)

  var plans = List<Plan>(), bake_by: Moment? = none
  if state.batches.get(request.id) is some(dough) and status is "proofing" | "proofed" {
    shown = views.show_batch(request.id, dough, tx.now)
    if shown.decision?.verdict != some(:bake) { bake_by = shown.bake_by }
    for deck in bakes {
      start = deck.window.start
      if bake_by is some(limit) and start > limit { continue }
      var rack = dough.plan.rack
      if status == "proofing" and shown.recorded.start_proof is some(began) {
        ready = began + 1m * proof_minutes
        stay = stay_on_rack(state, dough, tx.now, ready)
        if start < ready or start <= stay.start { continue }
        rack.window = if stay.end > start { Window { start: stay.start, end: start } } else { stay }
      }

      plans.push(Plan { rack, deck })
    }
  } else {
    if proof_minutes < recipe.min_proof { return :refused("proof_too_short") }
    if proof_minutes > recipe.max_proof { return :refused("would_overproof") }
    for rack in bookings(tx.now, wish, proof_minutes) {
      for deck in bakes { plans.push(Plan { rack, deck }) }
    }
  }

  // A sort is stable, so the last of these counts the most.
  plans.sort_by(plan => (plan.deck.station[..], plan.rack.station[..]))
  plans.sort_by(plan => (size(state, :deck, plan), size(state, :rack, plan)))
  plans.sort_by(plan => plan.deck.window.start - plan.rack.window.end)
  plans.sort_by(plan => plan.deck.window.start.ms() * if wish.prefer is :latest { -1 } else { 1 })
  for plan in plans {
    if wish.prefer is :latest and bake_by is some(limit) and plan.deck.window.start + 5m > limit {
      continue
    }

    var trial = copy state
    send_by_hand(edit trial, tx, request, plan) catch _ { continue }
    return :found(plan)
  }

  if wish.prefer is :latest and bake_by is not none {
    return slow_search(state, tx, Request { ..request, wish: Wish { ..wish, prefer: :earliest } })
  }

  :refused("no_room")
}

fn size(state: State, kind: Kind, plan: Plan) -> Int {
  state.capacities.get(station_key(kind, plan.booking(kind).station)) else panic("no such station")
}

fn real_search(state: State, tx: Tx, request: Request) -> Answer {
  Request { id, trays, wish } = request
  found = {
    if state.batches.has(id) {
      planner.find_for_booked_batch(state, tx, id, wish)
    } else {
      planner.find_for_new_batch(state, tx, id, "rye", trays, wish)
    }
  } catch e {
    return :refused("{e.code}")
  }

  :found(found else return :refused("no_room"))
}

// Times are drawn in thirds of a minute, so that bookings often meet or overlap within a minute.
fn draw_booking(edit rng: random.Rng, from: Moment) -> Booking {
  start = from + 20s * rng.below(9)
  window = Window { start, end: start + 20s * (1 + rng.below(12)) }
  Booking { station: names[rng.below(3)], window }
}

fn draw_wish(edit rng: random.Rng, now: Moment) -> Wish {
  from = now + 20s * (rng.below(9) - 3)
  Wish {
    bake_minutes: 1 + rng.below(3),
    proof_minutes: if rng.below(2) == 0 { none } else { 1 + rng.below(4) },
    from,
    until: from + 20s * (6 + rng.below(24)),
    prefer: if rng.below(2) == 0 { :earliest } else { :latest },
  }
}

// Something else that happens in the kitchen, which may be refused.
fn act(edit state: State, edit rng: random.Rng, tx: Tx, request: Request) {
  id = request.id
  match rng.below(16) {
    0..=4 => {
      rack = draw_booking(edit rng, tx.now)
      deck = draw_booking(edit rng, rack.window.end)
      send_by_hand(edit state, tx, request, Plan { rack, deck })
    }
    5 => {
      (kind, name) = (Kind.all[rng.below(2)], names[rng.below(3)])
      planner.set_capacity(edit state, tx.now, kind, name, rng.below(6))
    }
    6 => state.recipes.put("rye", Recipe { min_proof: rng.below(3), max_proof: 3 + rng.below(5) })
    7 => planner.cancel(edit state, tx, id)
    8..=10 =>
      planner.decide(edit state, tx, id, [Verdict.bake, :bake, :rework, :discard][rng.below(4)], "")
    else => {
      next = Step.all.first_where(step => state.batches.get(id)?.time_of(step) is none) else return
      planner.record(edit state, tx, id, next, tx.now - 40s * rng.below(10) * rng.below(2))
    }
  }
}

test "a search finds the first plan in order that would be accepted by hand" {
  set_time_limit(5m)
  var seen = Set<Text>()
  for seed in 0..120 {
    var rng = random.new(u64(seed)), state = State {}, now = Moment.epoch() - 10m

    // Only the longer limit lets a bake have five minutes to spare.
    state.recipes.put("rye", Recipe { min_proof: 1, max_proof: if seed < 80 { 5 } else { 9 } })
    for kind in Kind.all {
      for name in names {
        state.capacities.put(station_key(kind, name), 2 + rng.below(3))
      }
    }

    for _ in 0..250 {
      if rng.below(6) == 0 { now += 20s }
      tx = saved_state.fake_tx("lea", now, access.lead_role)
      id = "batch {state.batches.size() - rng.below(min(state.batches.size() + 1, 5))}"
      request = Request { id, trays: 1 + rng.below(4), wish: draw_wish(edit rng, now) }
      var next = copy state
      if rng.below(3) > 0 {
        act(edit next, edit rng, tx, request) catch _ { continue }
      } else {
        answer = real_search(state, tx, request)
        expect answer == slow_search(state, tx, request)
        status = status_of(state, id, now)
        match answer {
          :refused(code) => seen.add(if code == "no_room" { "{status}:no_room" } else { code })
          :found(plan) => {
            seen.add("{status}:found")
            if status == "new" and plan.rack.window.end < plan.deck.window.start {
              seen.add("bench")
            }

            if status == "proofing" and state.batches.get(id)?.plan.rack.window is some(own) {
              if plan.rack.window.start > now { seen.add("left_for_later") }
              if plan.rack.window.start < own.start { seen.add("brought_forward") }
              if own.start <= now and plan.rack.window.end > own.end { seen.add("lengthened") }
            }

            if request.wish.prefer is :latest
                and state.batches.get(id)?.held_after() is some(limit) {
              seen.add(
                if plan.deck.window.start + 5m > limit { "latest:close" } else { "latest:spare" }
              )
            }

            send_by_hand(edit next, tx, request, plan)
          }
        }
      }

      state = next
    }
  }

  // The runs reached each kind of answer.
  expect seen.keys().sorted().join(" ")
    == "bench brought_forward latest:close latest:spare left_for_later lengthened "
      + "new:found new:no_room overproofed planned:found planned:no_room proof_too_short "
      + "proofed:found proofed:no_room proofing:found proofing:no_room reworking:found "
      + "reworking:no_room too_late would_overproof"
}

test "a station at its quota of open bookings is only found for a batch that has one of them" {
  set_time_limit(5m)
  var state = State {}
  tx = saved_state.fake_tx("ann", Moment.epoch(), access.baker_role)
  state.recipes.put("rye", Recipe { min_proof: 1, max_proof: 5 })
  for kind in Kind.all { state.capacities.put(station_key(kind, "a0"), 10_000) }
  wish = Wish {
    bake_minutes: 1,
    proof_minutes: 1,
    from: tx.now,
    until: tx.now + 1h,
    prefer: :earliest,
  }

  new = Request { id: "new", trays: 1, wish }
  :found(plan) = real_search(state, tx, new) else panic("an empty kitchen has room")
  for number in 1..5_000 { state.batches.put("{number}", Batch("ann", "rye", 1, plan)) }
  expect real_search(state, tx, new) == :found(plan)

  send_by_hand(edit state, tx, new, plan)
  expect real_search(state, tx, new) == :found(plan)
  expect real_search(state, tx, Request { ..new, id: "one too many" }) == :refused("no_room")
}
