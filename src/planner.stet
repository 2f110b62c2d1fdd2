// The changes that people make to the State. Each is made inside one of the store's changes, which
// run one at a time, and which save nothing if they fail.
import error
import server/saved_state { Tx }
import ./access
import ./batch { Batch, Entry, Event, Step }
import ./kitchen { Capacity, Kind, Name, Recipe, station_key }
import ./plan { Plan }
import ./schedule { Trays }
import ./state { State }

// This keeps the search for a station's fullest moment quick.
const max_open_bookings = 5_000

pub fn set_capacity(edit state: State, now: Moment, kind: Kind, name: Name, capacity: Capacity) {
  fullest = state.peak(kind, name, now, none)
  if fullest.trays > capacity {
    fail error.conflict(
      "{fullest.trays} trays are booked at {fullest.at}, so move some of them first",
      code: "already_booked",
    )
  }

  state.capacities.put(station_key(kind, name), capacity)
}

// Books both stages of a new batch, and returns its id.
pub fn add_batch(edit state: State, edit tx: Tx, recipe: Name, trays: Trays, plan: Plan) -> Text {
  plan.check_new(find_recipe(state, recipe), tx.now)
  id = tx.new_id()
  added = Batch(tx.user_id, recipe, trays, plan)
  state.batches.insert(id, added)
  check_room(state, added, :rack)
  check_room(state, added, :deck)
  add_to_history(edit state, tx, id, :booked(plan))
  id
}

pub fn record(edit state: State, tx: Tx, id: Str, step: Step, at: Moment) {
  var changed = batch_to_change(state, tx, id)
  recipe = state.recipes.get(changed.recipe) else panic("a recipe is never removed")
  changed.record(step, at, tx.now, recipe)
  state.batches.put(id, changed)
  add_to_history(edit state, tx, id, :recorded(step, at))
}

fn batch_to_change(state: State, tx: Tx, id: Str) -> Batch {
  found = error.found(state.batches.get(id))
  if not access.may_change(tx, found) {
    fail error.forbidden("only its baker or a lead can change a batch", code: "not_yours")
  }

  found
}

fn add_to_history(edit state: State, tx: Tx, id: Str, take event: Event) {
  number = state.history.count_under(id)
  state.history.insert((id, number), Entry { by: tx.user_id, at: tx.now, event })
}

fn find_recipe(state: State, name: Str) -> Recipe {
  state.recipes.get(name) else fail error.bad_request("there's no such recipe", code: "no_recipe")
}

// Fails if there's no room for a booking of this batch, which `state` already counts.
fn check_room(state: State, saved: Batch, kind: Kind) {
  booking = saved.booking(kind) else return
  key = station_key(kind, booking.station)
  capacity = state.capacities.get(key)
    else fail error.bad_request("there's no such {kind}", code: "no_{kind}")
  if state.batches.count_by(it => it.station, key) > max_open_bookings {
    fail error.conflict(
      "a {kind} can have at most {max_open_bookings} open bookings",
      code: "too_many_bookings",
    )
  }

  fullest = state.peak(kind, booking.station, booking.window.start, booking.window.end)
  if fullest.trays > capacity {
    fail error.conflict(
      "the {kind} holds {capacity} trays, and this would put {fullest.trays} on it at {fullest.at}",
      code: "{kind}_full",
    )
  }
}
