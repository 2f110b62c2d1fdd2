// The changes that people make to the State. Each is made inside one of the store's changes, which
// run one at a time, and which save nothing if they fail.
part finder, finder_spec

import error
import server/saved_state { Tx }
import ./access
import ./batch {
  Batch, Decision, Entry, Event, Note, Rise, Step, Verdict, in_oven_or_over, needs_decision,
}
import ./changes
import ./kitchen { Capacity, Kind, Name, Recipe, station_key }
import ./plan { Booking, Plan, check_proof_times }
import ./present { is_to_come, just_after }
import ./schedule { Trays, Window }
import ./search { Vacancy, Wish }
import ./state { State }

// This keeps the search for a station's fullest moment quick.
const max_open_bookings = 5_000

pub fn set_capacity(edit state: State, now: Moment, kind: Kind, name: Name, capacity: Capacity) {
  claim succeeds == every at: Moment {
    if at >= now { (old state).booked(kind, name, at) <= capacity }
  }

  claim if succeeds { state.capacity(kind, name) == capacity }

  fullest = state.peak(kind, name, now, none)
  if fullest.trays > capacity {
    fail error.conflict(
      "{fullest.trays} trays are booked at {fullest.at}, so move some of them first",
      code: "already_booked",
    )
  }

  state.capacities.put(station_key(kind, name), capacity)
}

spec fn may_add(state: State, tx: Tx, id: Str, recipe: Name, trays: Trays, plan: Plan) -> Bool {
  state.recipes.row(recipe) is some(found)
    and plan.rack.starts_in_time(tx.now)
    and plan.is_in_order()
    and plan.suits(found)
    and state.could_book(id, trays, :rack, plan.rack)
    and state.could_book(id, trays, :deck, plan.deck)
}

// Books both stages of a new batch.
pub fn add_batch(edit state: State, tx: Tx, id: Str, recipe: Name, trays: Trays, plan: Plan) {
  require not state.batches.has(id)

  // A valid plan is accepted just when there's room on both of its stations.
  claim succeeds == may_add(old state, tx, id, recipe, trays, plan)

  claim if succeeds {
    state.batches.row(id) is some(added)
      and (added.baker, added.recipe, added.trays) == (tx.user_id, recipe, trays)
      and added.open_booking(:rack) == plan.rack
      and added.open_booking(:deck) == plan.deck
  }

  claim state.batches.differs_only_at((old state).batches, id)

  limits = find_recipe(state, recipe)
  plan.rack.check_start(none, tx.now)
  plan.check_order()
  plan.check_limits(limits)
  save(edit state, tx, id, Batch(tx.user_id, recipe, trays, plan), :booked(plan))
}

// Whether there's room for each open booking that a new plan changes.
spec fn has_room_to_move(state: State, id: Str, dough: Batch, plan: Plan) -> Bool {
  keeps_rack = dough.open_booking(:rack) == plan.rack or dough.time_of(:end_proof) is not none
  keeps_deck = dough.open_booking(:deck) == plan.deck
  (keeps_rack or state.could_book(id, dough.trays, :rack, plan.rack))
    and (keeps_deck or state.could_book(id, dough.trays, :deck, plan.deck))
}

spec fn may_reschedule(state: State, tx: Tx, id: Str, plan: Plan) -> Bool {
  state.batches.row(id) is some(was)
    and access.may_change(tx, was)
    and state.recipes.row(was.recipe) is some(recipe)
    and was.may_move_to(plan, tx.now, recipe)
    and has_room_to_move(state, id, was, plan)
}

pub fn reschedule(edit state: State, tx: Tx, id: Str, plan: Plan) {
  // A valid plan is accepted just when there's room for it, and a batch is never in its own way.
  claim succeeds == may_reschedule(old state, tx, id, plan)

  claim if succeeds {
    state.batches.row(id) is some(moved)
      and moved.plan == plan
      and moved.open_booking(:deck) == plan.deck
      and (moved.open_booking(:rack) == plan.rack or moved.time_of(:end_proof) is not none)
  }

  claim state.batches.differs_only_at((old state).batches, id)

  var changed = batch_to_change(state, tx, id)
  spec earlier = changed
  changed.reschedule(plan, tx.now, recipe_of(state, changed))
  prove has_room_to_move(state, id, earlier, plan)
    == (may_save(state, id, changed, :rack) and may_save(state, id, changed, :deck))
  save(edit state, tx, id, changed, :rescheduled(plan))
}

// `tx.now` is rounded down, so the true time may be anywhere in the millisecond that it begins.
spec fn may_have_happened(at: Moment, tx: Tx) -> Bool { at.micros() - tx.now.micros() < 1_000 }

// Whether it's this step's turn by then, and no decision that the oven might wait for came later.
spec fn is_due(dough: Batch, step: Step, at: Moment) -> Bool {
  changes.is_next(dough, step, at)
    and (step is not :start_bake or (dough.decision?.at else at) <= at)
}

pub fn record(edit state: State, tx: Tx, id: Str, step: Step, at: Moment) {
  claim if succeeds { may_have_happened(at, tx) }
  claim if succeeds { state.batches.row(id)?.time_of(step) == min(at, tx.now) }

  // A step that has been taken is accepted in its turn, unless it puts held dough in the oven.
  claim if (old state).batches.row(id) is some(was)
      and access.may_change(tx, was)
      and may_have_happened(at, tx)
      and is_due(was, step, at)
      and is_due(was, step, tx.now) {
    succeeds == not (step is :start_bake and was.is_held(tx.now))
  }

  claim state.batches.differs_only_at((old state).batches, id)

  // A time that counts as now is saved as `tx.now`, so that no saved time is ahead of that.
  taken = if is_to_come(at, tx.now) { at } else { min(at, tx.now) }
  var changed = batch_to_change(state, tx, id)
  changed.record(step, taken, tx.now, recipe_of(state, changed))
  save(edit state, tx, id, changed, :recorded(step, taken))
}

// Whether each open booking of the batch `id` would have room with this many trays.
spec fn has_room_to_grow(state: State, id: Str, dough: Batch, trays: Trays) -> Bool {
  every kind: Kind {
    if dough.open_booking(kind) is some(own) { state.could_book(id, trays, kind, own) }
  }
}

pub fn set_trays(edit state: State, tx: Tx, id: Str, trays: Trays) {
  // Only more trays can be refused for room, and the plan's times and recipe's limits don't count.
  claim succeeds
    == ((old state).batches.row(id) is some(was)
      and access.may_change(tx, was)
      and was.progress is :planned | :proofing(_) | :proofed(_, _) | :reworking
      and not was.is_held(tx.now)
      and (trays <= was.trays or has_room_to_grow(old state, id, was, trays)))

  claim if succeeds and (old state).batches.row(id) is some(was) {
    state.batches.row(id) is some(row)
      and (row.trays, row.baker, row.recipe) == (trays, was.baker, was.recipe)
      and (row.plan, row.progress, row.decision) == (was.plan, was.progress, was.decision)
  }

  claim if (old state).batches.row(id)?.trays == trays { identical(state, old state) }
  claim state.batches.differs_only_at((old state).batches, id)

  var changed = batch_to_change(state, tx, id)
  previous = changed.trays
  changed.set_trays(trays, tx.now)
  if trays != previous {
    save(edit state, tx, id, changed, :trays_changed(previous, trays))
  }
}

pub fn cancel(edit state: State, tx: Tx, id: Str) {
  claim if succeeds { state.batches.row(id)?.progress == some(:canceled) }
  claim state.batches.differs_only_at((old state).batches, id)

  var changed = batch_to_change(state, tx, id)
  changed.cancel(tx.now)
  save(edit state, tx, id, changed, :canceled)
}

pub fn decide(edit state: State, tx: Tx, id: Str, verdict: Verdict, note: Note) {
  claim if succeeds {
    state.batches.row(id)?.decision == Decision { verdict, lead: tx.user_id, at: tx.now, note }
  }

  // No batch is held for good, since any lead can give it any verdict.
  claim if access.is_lead(tx.role)
      and (old state).batches.row(id) is some(was)
      and was.is_held(tx.now) {
    succeeds and state.batches.row(id)?.is_held(tx.now) == false
  }

  claim state.batches.differs_only_at((old state).batches, id)

  var changed = batch_to_change(state, tx, id)
  changed.decide(Decision { verdict, lead: tx.user_id, at: tx.now, note })
  save(edit state, tx, id, changed, :decided(verdict, note))
}

fn batch_to_change(state: State, tx: Tx, id: Str) -> Batch {
  found = error.found(state.batches.get(id))
  if not access.may_change(tx, found) {
    fail error.forbidden("only its baker or a lead can change a batch", code: "not_yours")
  }

  found
}

// Whether a batch needs no room on this kind of station beyond what it has, or else there's room.
spec fn may_save(state: State, id: Str, saved: Batch, kind: Kind) -> Bool {
  wanted = saved.open_booking(kind) else return true
  (state.batches.row(id) is some(was)
      and was.open_booking(kind) == wanted
      and was.trays >= saved.trays)
    or state.could_book(id, saved.trays, kind, wanted)
}

// Every change to a batch ends here. Its new bookings are checked once it has replaced the old row,
// so that a batch that moves doesn't compete with itself.
fn save(edit state: State, tx: Tx, id: Str, saved: Batch, take event: Event) {
  claim succeeds
    == (may_save(old state, id, saved, :rack) and may_save(old state, id, saved, :deck))
  claim identical(state.batches.row(id), some(saved))
  claim state.batches.differs_only_at((old state).batches, id)

  was = state.batches.get(id)
  state.batches.put(id, saved)
  if saved.new_booking(was, :rack) is some(booking) {
    check_room(state, :rack, booking, saved.own_time(was, :rack))
  }

  if saved.new_booking(was, :deck) is some(booking) {
    check_room(state, :deck, booking, saved.own_time(was, :deck))
  }

  number = state.history.count_under(id)
  state.history.insert((id, number), Entry { by: tx.user_id, at: tx.now, event })
}

fn recipe_of(state: State, dough: Batch) -> Recipe {
  state.recipes.get(dough.recipe) else panic("a recipe is never removed")
}

fn find_recipe(state: State, name: Str) -> Recipe {
  state.recipes.get(name) else fail error.bad_request("there's no such recipe", code: "no_recipe")
}

// Fails if there's no room for what a booking adds to its `own` time. `state` already counts it.
fn check_room(state: State, kind: Kind, booking: Booking, own: Window?) {
  // Room that's free is only refused by the quota.
  claim if state.capacities.has(station_key(kind, booking.station))
      and state.open_bookings(kind, booking.station) <= max_open_bookings {
    succeeds == every at: Moment {
      if booking.adds(at, own) {
        state.booked(kind, booking.station, at) <= state.capacity(kind, booking.station)
      }
    }
  }

  capacity = state.capacities.get(station_key(kind, booking.station))
    else fail error.bad_request("there's no such {kind}", code: "no_{kind}")
  if state.count_open(kind, booking.station) > max_open_bookings {
    fail error.conflict(
      "a {kind} can have at most {max_open_bookings} open bookings",
      code: "too_many_bookings",
    )
  }

  if state.find_excess(kind, booking, own, capacity) is some(fullest) {
    fail error.conflict(
      "the {kind} holds {capacity} trays, and this would put {fullest.trays} on it at {fullest.at}",
      code: "{kind}_full",
    )
  }
}
