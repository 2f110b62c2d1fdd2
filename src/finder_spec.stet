// What a search should find, apart from how src/finder.stet works it out. None of this runs.
part of planner

// The order of plans, in the words of README.md: whether `found` comes before `other`, or ties.
spec fn is_no_worse(state: State, wish: Wish, deadline: Moment?, found: Plan, other: Plan) -> Bool {
  if found.deck.window.start != other.deck.window.start {
    return wish.prefers(found.deck.window, other.deck.window, deadline)
  }

  if found.rack.window.end != other.rack.window.end {
    return found.rack.window.end > other.rack.window.end
  }

  // The deck and the rack don't depend on each other, so one plan has the best of both.
  is_no_larger(state, :deck, found.deck, other.deck)
    and is_no_larger(state, :rack, found.rack, other.rack)
}

spec fn is_no_larger(state: State, kind: Kind, chosen: Booking, other: Booking) -> Bool {
  (size, other_size) = (state.capacity(kind, chosen.station), state.capacity(kind, other.station))
  size < other_size or (size == other_size and not (other.station < chosen.station))
}

// Whether a plan for a new batch is as wished, and would be accepted by hand.
spec fn fits_new_batch(
  state: State,
  tx: Tx,
  id: Str,
  recipe: Name,
  trays: Trays,
  wish: Wish,
  plan: Plan,
) -> Bool {
  state.recipes.row(recipe) is some(limits)
    and wish.suits_proof(plan.rack.window, tx.now, limits)
    and wish.suits_bake(plan.deck.window, tx.now)
    and may_add(state, tx, id, recipe, trays, plan)
}

spec fn is_within_limits(wish: Wish, recipe: Recipe) -> Bool {
  recipe.min_proof * 60_000_000 <= wish.proof_micros(recipe) <= recipe.max_proof * 60_000_000
}

// Whether a new plan for a batch is as wished for its status, and would be accepted by hand.
spec fn fits_booked_batch(state: State, tx: Tx, id: Str, wish: Wish, plan: Plan) -> Bool {
  dough = state.batches.row(id) else return false
  recipe = state.recipes.row(dough.recipe) else return false
  (own, bake) = (dough.plan.rack, plan.deck.window.start)
  suits_status = match dough.progress {
    :planned | :reworking => wish.suits_proof(plan.rack.window, tx.now, recipe)
    :proofing(rise) => {
      ready = rise.started.micros() + wish.proof_micros(recipe)
      (start, end) = rack_micros(state, dough, tx.now, ready)
      may_bake_at(dough, rise, bake)
        and bake.micros() >= ready
        and (plan.rack.station, plan.rack.window.start.micros()) == (own.station, start)
        and plan.rack.window.end.micros() == min(end, bake.micros())
    }

    :proofed(rise, _) => may_bake_at(dough, rise, bake) and plan.rack == own
    :baking(_, _, _) | :baked(_, _, _, _) | :discarded | :canceled => false
  }

  suits_status and wish.suits_bake(plan.deck.window, tx.now) and may_reschedule(state, tx, id, plan)
}

spec fn may_bake_at(dough: Batch, rise: Rise, at: Moment) -> Bool {
  at.micros() - rise.started.micros() <= rise.limit * 60_000_000
    or dough.decision?.verdict == some(:bake)
}

// Whether dough that follows this plan isn't held when its bake starts.
spec fn reaches_oven_in_time(state: State, dough: Batch, plan: Plan) -> Bool {
  not dough.is_held(plan.deck.window.start)
    and if dough.rising() is none and state.recipes.row(dough.recipe) is some(limits) {
      plan.deck.window.start - plan.rack.window.start <= 1m * limits.max_proof
    }
}

// When the batch `id` is ready, in microseconds, if it's proofing.
spec fn ready_micros(state: State, id: Str, wish: Wish) -> Int? {
  dough = try state.batches.row(id)
  :proofing(rise) = dough.progress else return none
  rise.started.micros() + wish.proof_micros(try state.recipes.row(dough.recipe))
}

// The start of the current minute, and the first whole minute that's later than now, in
// microseconds.
spec fn this_minute(now: Moment) -> Int { now.micros().floor_div(60_000_000) * 60_000_000 }

spec fn next_minute(now: Moment) -> Int { (now.micros() + 1_000).ceil_div(60_000_000) * 60_000_000 }

// Whether a batch's rack has room for it between two times, apart from any that it has booked.
spec fn may_stay(state: State, dough: Batch, from_micros: Int, until_micros: Int) -> Bool {
  Booking { station, window } = dough.plan.rack
  every at: Moment {
    if from_micros <= at.micros() < until_micros and not (window.start <= at < window.end) {
      state.booked(:rack, station, at) + dough.trays <= state.capacity(:rack, station)
    }
  }
}

// The start and end of proofing dough's rack booking once a search has brought it forward or
// lengthened it, in the words of README.md.
spec fn rack_micros(state: State, dough: Batch, now: Moment, ready: Int) -> (Int, Int) {
  own = dough.plan.rack
  as_it_is = (own.window.start.micros(), own.window.end.micros())
  (start, end) = if not own.has_begun(now) {
    (this_minute(now), max(ready, next_minute(now)))
  } else if as_it_is.1 < ready and ready - now.micros() >= 1_000 {
    (as_it_is.0, ready)
  } else {
    as_it_is
  }

  if may_stay(state, dough, start, end) { (start, end) } else { as_it_is }
}

// Whether nothing is in the way of a booking that reaches through this minute, and on to `ready`.
spec fn has_room_to_rise(state: State, dough: Batch, now: Moment, ready: Int) -> Bool {
  from = min(this_minute(now), dough.plan.rack.window.end.micros())
  may_stay(state, dough, from, max(ready, next_minute(now)))
}

// Whether a booking keeps dough on its own rack from now until it's ready.
spec fn keeps_its_place(dough: Batch, rack: Booking, now: Moment, ready: Int) -> Bool {
  rack.station == dough.plan.rack.station
    and rack.has_begun(now)
    and (ready - now.micros() < 1_000 or ready <= rack.window.end.micros())
}

// Whether each bake that's as wished, once the dough is ready, is too late or has no room.
spec fn has_no_deck(
  state: State,
  id: Str,
  dough: Batch,
  wish: Wish,
  now: Moment,
  ready: Int,
) -> Bool {
  every deck: Booking {
    if wish.suits_bake(deck.window, now) and ready <= deck.window.start.micros() {
      dough.is_held(deck.window.start) or not state.could_book(id, dough.trays, :deck, deck)
    }
  }
}
