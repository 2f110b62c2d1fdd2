// Searches for a plan. These only read the State, and what they find is then booked as if it had
// been sent by hand, in the same change.
part of planner

// The best plan for the new batch `id`, or none if no plan fits.
pub fn find_first_plan(
  state: State,
  tx: Tx,
  id: Str,
  recipe: Name,
  trays: Trays,
  wish: Wish,
) -> Plan? {
  find_both(state, tx.now, id, find_recipe(state, recipe), trays, wish)
}

fn find_both(
  state: State,
  now: Moment,
  id: Str,
  recipe: Recipe,
  trays: Trays,
  wish: Wish,
) -> Plan? {
  on_rack = 1m * wish.minutes_on_rack(recipe)
  check_proof_times(recipe, on_rack, until_oven: on_rack)
  racks = vacancies(state, id, trays, :rack)
  wish.find_both(now, recipe, racks, vacancies(state, id, trays, :deck))
}

// The room for the batch `id` on each station of this kind whose quota has a place for it.
fn vacancies(state: State, id: Str, trays: Trays, kind: Kind) -> List<Vacancy> {
  own = state.batches.get(id)?.booking(kind)
  var found = List<Vacancy>()
  for ((_, key), capacity) in state.capacities.all().under(kind.name).to_list() {
    name = Name.of(key) else panic("a station is only saved under a valid name")
    held = if own?.station == name { own?.window } else { none }
    others = state.count_open(kind, name) - if held is none { 0 } else { 1 }
    if others < max_open_bookings {
      crowding = state.crowding(kind, name, capacity - trays)
      found.push(Vacancy { name, capacity, crowding, held })
    }
  }

  found
}
