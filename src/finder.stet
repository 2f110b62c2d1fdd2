// Searches for a plan. These only read the State, and what they find is then booked as if it had
// been sent by hand, in the same change.
part of planner

// The best plan for the new batch `id`, or none if no plan fits.
pub fn find_first_plan(
  state: State,
  tx: Tx,
  id: Str,
  recipe: Name,
  trays: Trays,
  wish: Wish,
) -> Plan? {
  find_both(state, tx.now, id, find_recipe(state, recipe), trays, wish)
}

// The best new plan for the batch `id`, or none if no plan fits.
pub fn find_new_plan(state: State, tx: Tx, id: Str, wish: Wish) -> Plan? {
  dough = batch_to_change(state, tx, id)
  (recipe, rack) = (recipe_of(state, dough), dough.plan.rack)
  if dough.is_held(tx.now) { fail needs_decision() }
  match dough.progress {
    :planned | :reworking => find_both(state, tx.now, id, recipe, dough.trays, wish)
    :proofing(rise) => {
      // The rack's booking is cut to end by the bake, which has to leave some of it.
      ready = max(rise.started + 1m * wish.minutes_on_rack(recipe), rack.window.start + 1us)
      deck = try find_bake(state, tx.now, id, dough, ready, wish)
      window = Window { start: rack.window.start, end: min(rack.window.end, deck.window.start) }
      Plan { rack: Booking { ..rack, window }, deck }
    }

    :proofed(_, _) => Plan { rack, deck: try find_bake(state, tx.now, id, dough, tx.now, wish) }
    :baking(_, _, _) | :baked(_, _, _, _) | :discarded | :canceled => fail in_oven_or_over()
  }
}

fn find_bake(
  state: State,
  now: Moment,
  id: Str,
  dough: Batch,
  ready: Moment,
  wish: Wish,
) -> Booking? {
  wish.find_bake(now, ready, dough.held_after(), vacancies(state, id, dough.trays, :deck))
}

fn find_both(
  state: State,
  now: Moment,
  id: Str,
  recipe: Recipe,
  trays: Trays,
  wish: Wish,
) -> Plan? {
  on_rack = 1m * wish.minutes_on_rack(recipe)
  check_proof_times(recipe, on_rack, until_oven: on_rack)
  racks = vacancies(state, id, trays, :rack)
  wish.find_both(now, recipe, racks, vacancies(state, id, trays, :deck))
}

// The room for the batch `id` on each station of this kind whose quota has a place for it.
fn vacancies(state: State, id: Str, trays: Trays, kind: Kind) -> List<Vacancy> {
  own = state.batches.get(id)?.booking(kind)
  var found = List<Vacancy>()
  for ((_, key), capacity) in state.capacities.all().under(kind.name).to_list() {
    name = Name.of(key) else panic("a station is only saved under a valid name")
    held = if own?.station == name { own?.window } else { none }
    others = state.count_open(kind, name) - if held is none { 0 } else { 1 }
    if others < max_open_bookings {
      crowding = state.crowding(kind, name, capacity - trays)
      found.push(Vacancy { name, capacity, crowding, held })
    }
  }

  found
}
