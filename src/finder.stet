// Searches for a plan. These only read the State, and what they find is then booked as if it had
// been sent by hand, in the same change. src/finder_spec.stet has the terms that their claims use.
part of planner

// The best plan for the new batch `id`, or none if no plan fits.
pub fn find_for_new_batch(
  state: State,
  tx: Tx,
  id: Str,
  recipe: Name,
  trays: Trays,
  wish: Wish,
) -> Plan? {
  require not state.batches.has(id)
  claim succeeds == (state.recipes.row(recipe) is some(limits) and is_within_limits(wish, limits))
  claim if succeeds and result is some(found) {
    fits_new_batch(state, tx, id, recipe, trays, wish, found)
  }

  claim every other: Plan {
    if fits_new_batch(state, tx, id, recipe, trays, wish, other) {
      succeeds and result is some(found) and is_no_worse(state, wish, deadline: none, found, other)
    }
  }

  // The dough doesn't reach the oven past its limit.
  claim if succeeds and result is some(found) and state.recipes.row(recipe) is some(limits) {
    found.deck.window.start - found.rack.window.start <= 1m * limits.max_proof
  }

  find_both(state, tx.now, id, find_recipe(state, recipe), trays, wish)
}

// The best new plan for the batch `id`, or none if no plan fits.
pub fn find_for_booked_batch(state: State, tx: Tx, id: Str, wish: Wish) -> Plan? {
  claim succeeds
    == (state.batches.row(id) is some(was)
      and access.may_change(tx, was)
      and if was.progress is :planned | :reworking {
        state.recipes.row(was.recipe) is some(limits) and is_within_limits(wish, limits)
      } else {
        was.rising() is not none and not was.is_held(tx.now)
      })

  claim if succeeds and result is some(found) { fits_booked_batch(state, tx, id, wish, found) }
  claim every other: Plan {
    if fits_booked_batch(state, tx, id, wish, other) {
      succeeds
        and result is some(found)
        and is_no_worse(state, wish, state.batches.row(id)?.held_after(), found, other)
    }
  }

  // Dough that follows the plan isn't held at the oven, whether or not it has started to rise.
  claim if succeeds and result is some(found) and state.batches.row(id) is some(was) {
    reaches_oven_in_time(state, was, found)
  }

  // A baker can be five minutes late to the oven without rising dough being held, if any plan that
  // fits would let them.
  claim every other: Plan {
    if state.batches.row(id) is some(was)
        and fits_booked_batch(state, tx, id, wish, other)
        and not was.is_held(other.deck.window.start + 5m) {
      succeeds and result is some(found) and not was.is_held(found.deck.window.start + 5m)
    }
  }

  // If its rack has room, proofing dough has a place there from now until it's ready, and is only
  // told that no plan fits when there's no deck for it.
  claim if succeeds
      and state.batches.row(id) is some(was)
      and ready_micros(state, id, wish) is some(ready)
      and has_room_to_rise(state, was, tx.now, ready) {
    match result {
      some(found) => keeps_its_place(was, found.rack, tx.now, ready)
      none => has_no_deck(state, id, was, wish, tx.now, ready)
    }
  }

  dough = batch_to_change(state, tx, id)
  assert_station_is_valid(state, dough, :rack)
  assert_station_is_valid(state, dough, :deck)
  (recipe, rack) = (recipe_of(state, dough), dough.plan.rack)
  if dough.is_held(tx.now) { fail needs_decision() }
  match dough.progress {
    :planned | :reworking => find_both(state, tx.now, id, recipe, dough.trays, wish)
    :proofing(rise) => {
      ready = rise.started + 1m * wish.minutes_on_rack(recipe)
      find_while_proofing(state, tx, id, dough, ready, wish)
    }

    :proofed(_, _) => {
      decks = vacancies(state, id, dough.trays, :deck)
      Plan { rack, deck: try wish.find_bake(tx.now, ready: tx.now, dough.held_after(), decks) }
    }

    :baking(_, _, _) | :baked(_, _, _, _) | :discarded | :canceled => fail in_oven_or_over()
  }
}

// Whether `dough` is the batch `id`, and is proofing.
spec fn is_proofing(state: State, id: Str, dough: Batch) -> Bool {
  identical(state.batches.row(id), some(dough)) and dough.progress is :proofing(_)
}

// Proofing dough stays on its rack until it's `ready`, so only its bake is searched for.
fn find_while_proofing(
  state: State,
  tx: Tx,
  id: Str,
  dough: Batch,
  ready: Moment,
  wish: Wish,
) -> Plan? {
  proved require is_proofing(state, id, dough)

  Window { start, end } = time_on_rack(state, tx, id, dough, ready)
  decks = vacancies(state, id, dough.trays, :deck)

  // The rack's booking is cut to end by the bake, which has to leave some of it.
  deck = try wish.find_bake(tx.now, max(ready, start + 1us), dough.held_after(), decks)
  window = Window { start, end: min(end, deck.window.start) }
  Plan { rack: Booking { ..dough.plan.rack, window }, deck }
}

// The time that proofing dough needs on its rack, or what it has if there isn't room for all of
// that.
fn time_on_rack(state: State, tx: Tx, id: Str, dough: Batch, ready: Moment) -> Window {
  proved require is_proofing(state, id, dough)
  claim (result.start.micros(), result.end.micros())
    == rack_micros(state, dough, tx.now, ready.micros())

  // A booking that's changed covers the present.
  claim result == dough.plan.rack.window
    or result.start.micros() - tx.now.micros() < 1_000 <= result.end.micros() - tx.now.micros()

  Booking { station, window: own } = dough.plan.rack
  needed = if is_to_come(own.start, tx.now) {
    // The dough started early, so its booking is brought forward to cover the present.
    Window { start: tx.now.round_down(1m), end: max(ready, just_after(tx.now).round_up(1m)) }
  } else if is_to_come(ready, tx.now) {
    // The booking has begun, so it's only lengthened, if it would end before the dough is ready.
    Window { ..own, end: max(own.end, ready) }
  } else {
    own
  }

  rack = vacancy(state, id, dough.trays, :rack, station)
    else panic("a batch has a place in its own rack's quota")
  if rack.has_room(needed) { needed } else { own }
}

// A search may keep a booking on its station, which relies on what was checked when it was made.
fn assert_station_is_valid(state: State, dough: Batch, kind: Kind) {
  booking = dough.booking(kind) else return
  if not state.capacities.has(station_key(kind, booking.station))
      or state.count_open(kind, booking.station) > max_open_bookings {
    panic("an open booking is on a station that was set up, and within its quota")
  }
}

// Whether the batch `id` has this many trays, if it exists yet.
spec fn has_trays(state: State, id: Str, trays: Trays) -> Bool {
  if state.batches.row(id) is some(row) { row.trays == trays }
}

fn find_both(
  state: State,
  now: Moment,
  id: Str,
  recipe: Recipe,
  trays: Trays,
  wish: Wish,
) -> Plan? {
  proved require has_trays(state, id, trays)

  on_rack = 1m * wish.minutes_on_rack(recipe)
  check_proof_times(recipe, on_rack, until_oven: on_rack)
  racks = vacancies(state, id, trays, :rack)
  wish.find_both(now, recipe, racks, vacancies(state, id, trays, :deck))
}

// The room for the batch `id` on each station of this kind whose quota has a place for it.
fn vacancies(state: State, id: Str, trays: Trays, kind: Kind) -> List<Vacancy> {
  proved require has_trays(state, id, trays)
  claim every listed in result { is_true_of(state, id, trays, kind, listed) }
  claim every wanted: Booking {
    if state.could_book(id, trays, kind, wanted) {
      any listed in result { listed.name == wanted.station and listed.fits(wanted.window) }
    }
  }

  keys = state.capacities.all().under(kind.name).keys()
  var found = List<Vacancy>()
  for done, (_, key) in keys {
    invariant every listed in found { is_true_of(state, id, trays, kind, listed) }
    invariant every wanted: Booking {
      if state.could_book(id, trays, kind, wanted)
          and keys[..done].has(station_key(kind, wanted.station)) {
        any listed in found { listed.name == wanted.station and listed.fits(wanted.window) }
      }
    }

    name = Name.of(key) else panic("a station is only saved under a valid name")
    if vacancy(state, id, trays, kind, name) is some(room) { found.push(room) }
  }

  found
}

spec fn is_true_of(state: State, id: Str, trays: Trays, kind: Kind, listed: Vacancy) -> Bool {
  listed.capacity == state.capacity(kind, listed.name) and every window: Window {
    listed.fits(window)
      == state.could_book(id, trays, kind, Booking { station: listed.name, window })
  }
}

fn vacancy(state: State, id: Str, trays: Trays, kind: Kind, name: Name) -> Vacancy? {
  proved require has_trays(state, id, trays)
  claim if result is some(room) {
    room.name == name and is_true_of(state, id, trays, kind, room)
  } else {
    every wanted: Booking {
      if wanted.station == name { not state.could_book(id, trays, kind, wanted) }
    }
  }

  capacity = try state.capacities.get(station_key(kind, name))
  booking = state.batches.get(id)?.booking(kind)
  own = if booking?.station == name { booking?.window } else { none }
  others = state.count_open(kind, name) - if own is none { 0 } else { 1 }
  if others >= max_open_bookings { return none }
  Vacancy { name, capacity, crowding: state.crowding(kind, name, capacity - trays), own }
}
