// The stored data, and the rules that every change to it has to pass.
part occupancy

import server/saved_state { Tx }
import server/store
import ./access
import ./batch { Batch, Entry }
import ./changes
import ./crowding { Crowding }
import ./kitchen { Capacity, Kind, Recipe, station_key }
import ./plan { Booking }
import ./schedule { Load, Peak, Window }

// A booking is only stored in its batch, so a station's schedule is found through `station`.
pub data BatchIndexes {
  station: store.Index<(Text, Text)>,
  baker: store.Index<Text>,
  held_after: store.Index<Moment>,
}

pub BatchIndexes is store.Indexes<Text, Batch> {
  fn add_keys(edit self, _id: Text, row: Batch) {
    @baker.add(row.baker)
    if row.held_after() is some(moment) { @held_after.add(moment) }
    if row.booking(:rack) is some(booking) { @station.add(station_key(:rack, booking.station)) }
    if row.booking(:deck) is some(booking) { @station.add(station_key(:deck, booking.station)) }
  }
}

pub type State {
  pub recipes: store.Table<Text, Recipe> = store.Table(),
  pub capacities: store.Table<(Text, Text), Capacity> = store.Table(),  // by `station_key`
  pub batches: store.Table<Text, Batch, store.InMemory, BatchIndexes> = store.Table(),
  pub history: store.Table<(Text, Int), Entry> = store.Table(),  // by batch, and numbered from 0
}

pub State is store.Tables

pub const database = saved_state.Database<State>.new()

// Whether a batch's booking is within its station's capacity, apart from time that it already had.
fn State.adds_no_excess(self, was: Batch?, saved: Batch, kind: Kind) -> Bool {
  booking = saved.new_booking(was, kind) else return true
  capacity = @capacities.get(station_key(kind, booking.station)) else return false
  @find_excess(kind, booking, saved.own_time(was, kind), capacity) is none
}

// Whether the batch's decision is one that a lead is making in this change.
fn is_decided_in(tx: Tx, row: Batch) -> Bool {
  access.is_lead(tx.role)
    and row.decision is some(decided)
    and decided.lead == tx.user_id
    and decided.at == tx.now
}

pub State is saved_state.Stored {
  // This runs after every change, whichever route made it. If a rule is broken, nothing is saved.
  // The rules are grouped by what they guard. They stay in this one function, because a `proved
  // require` in a helper would have to hold for any change, and not just for those that routes make.
  fn rules(before: State, after: State, edit tx: Tx) {
    // A new table won't compile until it's listed here.
    State { recipes, capacities, batches, history } = after
    is_lead = access.is_lead(tx.role)

    // ---- Setup: only leads set up the kitchen.

    leads_set_recipes = recipes.all_changes(before.recipes, (_, _, _) => is_lead)
    kept_leads_set_recipes = tx.keeps_rule("only a lead sets a recipe's limits", leads_set_recipes)
    proved require kept_leads_set_recipes

    recipes_stay = recipes.all_changes(before.recipes, (_, _, saved) => saved is not none)
    kept_recipes_stay = tx.keeps_rule("a recipe is never removed", recipes_stay)
    proved require kept_recipes_stay

    leads_set_capacities = capacities.all_changes(before.capacities, (_, _, _) => is_lead)
    kept_leads_set_capacities = tx.keeps_rule("only a lead sets a capacity", leads_set_capacities)
    proved require kept_leads_set_capacities

    // ---- Room: no station is overbooked, and no room that's in use is given up.

    bookings_fit = batches.all_changes(before.batches, (_, was, saved) => {
      saved is some(row)
        and after.adds_no_excess(was, row, :rack)
        and after.adds_no_excess(was, row, :deck)
    })

    kept_bookings_fit =
      tx.keeps_rule("a batch is kept, and its new bookings fit their stations", bookings_fit)
    proved require kept_bookings_fit

    capacities_fit = capacities.all_changes(before.capacities, ((kind_name, name), _, saved) => {
      saved is some(capacity)
        and Kind.from_name(kind_name) is some(kind)
        and after.peak(kind, name, tx.now, none).trays <= capacity
    })

    kept_capacities_fit =
      tx.keeps_rule("a station is kept, with room for what's booked from now on", capacities_fit)
    proved require kept_capacities_fit

    // A new kitchen fits, and every change keeps it so, even without the two guards above.
    if not tx.skips_proof {
      proved require if before.fits_from(tx.now) { after.fits_from(tx.now) }
      proved require after.only_fills_free_room(before)
    }

    room_stays = batches.all_changes(before.batches, (_, was, saved) => {
      saved is some(row)
        and changes.keeps_its_room(was, row, :rack, tx.now)
        and changes.keeps_its_room(was, row, :deck, tx.now)
    })

    kept_room_stays = tx.keeps_rule("a stage that's under way keeps its room", room_stays)
    proved require kept_room_stays

    // This is the harm that the rule above has to prevent, whichever change might do it.
    if not tx.skips_proof {
      proved require after.frees_no_room_in_use(before, tx.now)
    }

    // ---- Batches: who may change one, and which of its details may change.

    in_right_hands = batches.all_changes(before.batches, (_, was, saved) => match was {
      some(earlier) => access.may_change(tx, earlier) and saved?.baker == earlier.baker
      none => saved?.baker == tx.user_id
    })

    kept_in_right_hands =
      tx.keeps_rule("a batch stays its baker's, and only they or a lead change it", in_right_hands)
    proved require kept_in_right_hands

    end_is_final = batches.all_old_rows(before.batches, earlier => {
      earlier.progress is not :baked(_, _, _, _) | :discarded | :canceled
    })

    kept_end_is_final = tx.keeps_rule("a batch that's over never changes", end_is_final)
    proved require kept_end_is_final

    same_recipe = batches.all_changes(before.batches, (_, was, saved) => {
      saved is some(row) and changes.keeps_its_recipe(was, row)
    })

    kept_same_recipe = tx.keeps_rule("a batch keeps its recipe", same_recipe)
    proved require kept_same_recipe

    trays_in_time = batches.all_changes(before.batches, (_, was, saved) => {
      saved is some(row) and changes.trays_change_in_time(was, row, tx.now)
    })

    kept_trays_in_time =
      tx.keeps_rule("trays only change before the oven, and not while held", trays_in_time)
    proved require kept_trays_in_time

    // ---- Decisions: overproofed dough waits for a lead, and gets their verdict.
    // The claims on `Batch`, in src/batch.stet, also keep it out of the oven until then.

    stays_held = batches.all_changes(before.batches, (_, was, saved) => {
      not (was is some(earlier) and earlier.is_held(tx.now))
        or (saved is some(row) and (row.is_held(tx.now) or is_decided_in(tx, row)))
    })

    kept_stays_held = tx.keeps_rule("a held batch stays held until a lead decides", stays_held)
    proved require kept_stays_held

    leads_decide = batches.all_changes(before.batches, (_, was, saved) => {
      saved?.decision == was?.decision or (saved is some(row) and is_decided_in(tx, row))
    })

    kept_leads_decide = tx.keeps_rule("only a lead decides, and under their own name", leads_decide)
    proved require kept_leads_decide

    as_decided = batches.all_changes(before.batches, (_, was, saved) => {
      saved is some(row) and changes.follows_verdict(was, row, tx.now)
    })

    kept_as_decided =
      tx.keeps_rule("only overproofed dough gets a verdict, which is followed", as_decided)
    proved require kept_as_decided

    // ---- Rises: the start and the limit that say when dough overproofs.

    rise_is_fixed = batches.all_changes(before.batches, (_, was, saved) => {
      was?.rise() is none
        or saved?.rise() == was?.rise()
        or (saved is some(row) and (row.progress is :canceled or is_decided_in(tx, row)))
    })

    kept_rise_is_fixed = tx.keeps_rule("only a lead's decision restarts a rise", rise_is_fixed)
    proved require kept_rise_is_fixed

    takes_limit = batches.all_changes(before.batches, (_, was, saved) => {
      saved is some(row) and changes.new_rise_takes_limit(was, row, before.recipes.get(row.recipe))
    })

    kept_takes_limit = tx.keeps_rule("a new rise takes its recipe's limit", takes_limit)
    proved require kept_takes_limit

    // ---- Steps: the times that bakers record.

    times_stay = batches.all_changes(before.batches, (_, was, saved) => {
      saved is some(row) and changes.keeps_its_times(was, row)
    })

    kept_times_stay = tx.keeps_rule("a recorded time is never rewritten or undone", times_stay)
    proved require kept_times_stay

    in_order = batches.all_changes(before.batches, (_, was, saved) => {
      saved is some(row) and changes.steps_are_in_order(was, row, tx.now)
    })

    kept_in_order = tx.keeps_rule("a step is recorded in its turn, once it's taken", in_order)
    proved require kept_in_order

    // ---- History: it's complete and true.

    is_recorded = batches.all_changes(before.batches, (id, _, _) => {
      history.count_under(id) > before.history.count_under(id)
    })

    kept_is_recorded = tx.keeps_rule("each change to a batch is in its history", is_recorded)
    proved require kept_is_recorded

    only_grows = history.all_changes(before.history, (_, was, saved) => {
      was is none and saved is some(entry) and entry.by == tx.user_id and entry.at == tx.now
    })

    kept_only_grows =
      tx.keeps_rule("history is only added to, with the true name and time", only_grows)
    proved require kept_only_grows

    is_true = history.all_changes(before.history, ((id, number), _, saved) => {
      number == before.history.count_under(id)
        and saved is some(line)
        and batches.get(id) is some(row)
        and changes.is_told_by(before.batches.get(id), row, line)
    })

    kept_is_true = tx.keeps_rule("a batch's next line of history tells just what changed", is_true)
    proved require kept_is_true
  }
}
