// Compares the planner with a slow model of SPEC.md and NOTES.md, which shares no code with it. The
// model counts time in ticks of ten minutes, and adds up the trays at every tick.
import random
import ./schedule { Window }
import ./views

data Slot { station: Int, start: Int, end: Int }

data Dough {
  trays: Int,
  slots: List<Slot>,      // the rack's and then the deck's
  times: List<Int> = [],  // of the steps that have been recorded in this rise
  limit: Int = 0,
  is_approved: Bool = false,
  decided: Int? = none,
  needs_plan: Bool = false,
  is_dropped: Bool = false,
}

// Stations 0 and 1 are racks, and 2 and 3 are decks.
data Model {
  now: Int = 0,
  capacities: List<Int> = [4, 4, 4, 4],
  shortest: Int = 1,
  longest: Int = 3,
  doughs: List<Dough> = [],
}

type Action =
  | wait
  | set_capacity(station: Int, trays: Capacity)
  | set_recipe(shortest: Int, longest: Int)
  | add(trays: Trays, slots: List<Slot>)
  | move(dough: Int, slots: List<Slot>)
  | set_trays(dough: Int, trays: Trays)
  | record(dough: Int, step: Int, at: Int)
  | cancel(dough: Int)
  | decide(dough: Int, verdict: Verdict)

fn Dough.has_booking(self, stage: Int) -> Bool {
  not @is_dropped and not @needs_plan and @times.size < 2 * (stage + 1)
}

fn Dough.is_too_risen(self, at: Int) -> Bool {
  not @is_dropped and 1 <= @times.size <= 2 and at - @times[0] > @limit
}

fn Model.trays_on(self, station: Int, tick: Int) -> Int {
  var total = 0
  for dough in @doughs {
    for stage, slot in dough.slots {
      if dough.has_booking(stage) and slot.station == station and slot.start <= tick < slot.end {
        total += dough.trays
      }
    }
  }

  total
}

fn Model.fits(self, slot: Slot) -> Bool {
  for tick in slot.start..slot.end {
    if @trays_on(slot.station, tick) > @capacities[slot.station] { return false }
  }

  true
}

// Whether the slot's station is overbooked at a tick when it's fuller than it was `before`.
fn Model.overfills(self, before: Model, slot: Slot) -> Bool {
  for tick in slot.start..slot.end {
    trays = @trays_on(slot.station, tick)
    if trays > @capacities[slot.station] and trays > before.trays_on(slot.station, tick) {
      return true
    }
  }

  false
}

fn Model.move(edit self, index: Int, slots: [Slot]) -> Bool {
  (unmoved, was) = (copy self, copy @doughs[index])
  if was.is_dropped or was.times.size == 4 { return false }
  (rack, deck) = (slots[0], slots[1])
  if was.times.size < 2 and rack.end > deck.start { return false }
  if was.times.is_empty() {
    if rack.end - rack.start < @shortest or deck.start - rack.start > @longest { return false }
  }

  @doughs[index] = Dough { ..was, slots: copy slots, needs_plan: false }
  for stage, slot in slots {
    before = was.slots[stage]
    if not was.needs_plan and slot == before { continue }
    if not was.needs_plan and not was.has_booking(stage) { return false }
    is_under_way = was.times.size == 2 * stage + 1
    if is_under_way and (slot.end <= @now or slot.start > max(@now, before.start)) { return false }
    keeps_start =
      was.has_booking(stage) and slot.station == before.station and slot.start == before.start
    if (slot.start < @now and not keeps_start) or @overfills(unmoved, slot) { return false }
  }

  true
}

fn Model.set_trays(edit self, index: Int, trays: Int) -> Bool {
  (before, was) = (copy self, copy @doughs[index])
  if was.is_dropped or was.times.size > 2 { return false }
  if was.is_too_risen(@now) and not was.is_approved { return false }
  @doughs[index].trays = trays
  not was.slots.any(slot => @overfills(before, slot))
}

fn Model.record(edit self, index: Int, step: Int, at: Int) -> Bool {
  edit dough = @doughs[index]
  if dough.is_dropped or dough.needs_plan or step != dough.times.size or at > @now { return false }
  if dough.times.any(earlier => at < earlier) { return false }
  if step == 2 and dough.is_too_risen(@now) and not dough.is_approved { return false }
  waited_for_lead = step == 0 or (step == 2 and dough.is_too_risen(at))
  if waited_for_lead and dough.decided is some(decided) and at < decided { return false }
  if step == 0 { dough.limit = @longest }
  dough.times.push(at)
  true
}

// Returns whether the action is allowed. If it isn't, the model is left half changed.
fn Model.take_action(edit self, action: Action) -> Bool {
  match action {
    :wait => @now += 1
    :set_capacity(station, trays) => {
      @capacities[station] = trays
      return @fits(Slot { station, start: @now, end: @now + 20 })
    }
    :set_recipe(shortest, longest) => {
      @shortest = shortest
      @longest = longest
    }
    :add(trays, slots) => {
      @doughs.push(Dough { trays, slots, needs_plan: true })
      return @move(@doughs.size - 1, slots)
    }
    :move(index, slots) => return @move(index, slots)
    :set_trays(index, trays) => return @set_trays(index, trays)
    :record(index, step, at) => return @record(index, step, at)
    :cancel(index) => {
      edit dough = @doughs[index]
      if dough.is_dropped or dough.times.size > 2 or dough.is_too_risen(@now) { return false }
      dough.is_dropped = true
    }
    :decide(index, verdict) => {
      edit dough = @doughs[index]
      if not dough.is_too_risen(@now) or (dough.is_approved and verdict is :bake) { return false }
      dough.is_approved = verdict is :bake
      dough.is_dropped = verdict is :discard
      dough.needs_plan = verdict is :rework
      dough.decided = @now
      if verdict is :rework { dough.times = [] }
    }
  }

  true
}

// Mostly draws what a baker might really do next, so that batches get far.
fn Model.draw(self, edit rng: random.Rng) -> Action {
  start = @now - 1 + rng.below(4)
  rack = Slot { station: rng.below(2), start, end: start + 1 + rng.below(3) }
  deck_start = rack.end + [-1, 0, 0, 0, 1][rng.below(5)]
  deck = Slot { station: 2 + rng.below(2), start: deck_start, end: deck_start + 1 + rng.below(3) }
  if @doughs.is_empty() or rng.below(6) == 0 { return :add(1 + rng.below(3), [rack, deck]) }
  index = @doughs.size - 1 - rng.below(min(@doughs.size, 4))
  dough = @doughs[index]
  own = dough.slots[0]
  match rng.below(27) {
    0..=3 => :wait
    4 => :set_capacity(rng.below(4), 1 + rng.below(5))
    5 => :set_recipe(rng.below(3), 2 + rng.below(3))
    6 | 7 => :move(index, [rack, deck])
    8 => :move(index, [own, deck])
    9 => :move(index, [Slot { ..own, end: own.end + 1 }, deck])
    10 => :cancel(index)
    11..=13 => :decide(index, Verdict.all[rng.below(3)])
    14 => :record(index, rng.below(4), @now + rng.below(2))
    15 | 16 => :set_capacity(dough.slots[rng.below(2)].station, dough.trays)
    17 | 18 => {
      var slots = copy dough.slots
      edit slot = slots[rng.below(2)]
      slot.end = max(slot.start + 1, slot.end - 1 + 2 * rng.below(2))
      :move(index, slots)
    }
    19..=21 => :set_trays(index, 1 + rng.below(4))
    else => :record(index, dough.times.size % 4, @now - rng.below(4))
  }
}

fn moment(tick: Int) -> Moment { Moment.epoch() + 10m * tick }

fn kind_of(station: Int) -> Kind {
  if station < 2 { :rack } else { :deck }
}

fn name_of(station: Int) -> Name { "s{station % 2}" }

fn booking_of(slot: Slot) -> Booking {
  window = Window { start: moment(slot.start), end: moment(slot.end) }
  Booking { station: name_of(slot.station), window }
}

fn plan_of(slots: [Slot]) -> Plan {
  Plan { rack: booking_of(slots[0]), deck: booking_of(slots[1]) }
}

fn run(edit state: State, edit ids: List<Text>, tx: Tx, action: Action) {
  match action {
    :wait => {}
    :set_capacity(station, trays) =>
      set_capacity(edit state, tx.now, kind_of(station), name_of(station), trays)
    :set_recipe(shortest, longest) =>
      state.recipes.put("rye", Recipe { min_proof: shortest * 10, max_proof: longest * 10 })
    :add(trays, slots) => {
      id = "batch {ids.size}"
      add_batch(edit state, tx, id, "rye", trays, plan_of(slots))
      ids.push(id)
    }
    :move(index, slots) => reschedule(edit state, tx, ids[index], plan_of(slots))
    :set_trays(index, trays) => set_trays(edit state, tx, ids[index], trays)
    :record(index, step, at) => record(edit state, tx, ids[index], Step.all[step], moment(at))
    :cancel(index) => cancel(edit state, tx, ids[index])
    :decide(index, verdict) => decide(edit state, tx, ids[index], verdict, "")
  }
}

fn compare(state: State, ids: [Text], model: Model) {
  now = moment(model.now)
  listed_as_held = state.batches.all_by(it => it.held_after).before(now).keys()
  for index, dough in model.doughs {
    real = state.batches.get(ids[index]) else panic("a batch is missing")
    is_held = dough.is_too_risen(model.now) and not dough.is_approved
    expect real.is_held(now) == is_held and listed_as_held.has(ids[index]) == is_held

    shown = views.show_batch(ids[index], real, now)
    expect (shown.status == "held") == is_held and shown.trays == dough.trays
    views.Recorded { start_proof, end_proof, start_bake, end_bake } = shown.recorded
    for step, at in [start_proof, end_proof, start_bake, end_bake] {
      expect at
        == if dough.is_dropped { none } else { dough.times.get(step).map(tick => moment(tick)) }
    }

    for stage, slot in dough.slots {
      expected = if dough.has_booking(stage) { some(booking_of(slot)) } else { none }
      expect real.booking(kind_of(slot.station)) == expected
    }
  }
}

// Whether a move changed a booking whose past minutes no longer fit, as a capacity was lowered.
fn Model.has_moved_past_excess(self, before: Model, index: Int, slots: [Slot]) -> Bool {
  [0, 1].any(stage => slots[stage] != before.doughs[index].slots[stage] and not @fits(slots[stage]))
}

test "the planner allows and refuses just what the model does" {
  var seen = Set<Text>(), trays_refused = Set<Text>()
  for seed in 0..40 {
    var rng = random.new(u64(seed)), model = Model {}, state = State {}, ids = List<Text>()
    state.recipes.put("rye", Recipe { min_proof: 10, max_proof: 30 })
    for station in 0..4 {
      state.capacities.put(station_key(kind_of(station), name_of(station)), 4)
    }

    for _ in 0..300 {
      action = model.draw(edit rng)
      var next_model = copy model, next = copy state
      var tx = saved_state.fake_tx("lea", moment(model.now), access.lead_role)
      is_allowed = next_model.take_action(action)
      run(edit next, edit ids, tx, action) catch e {
        expect not is_allowed
        seen.add("{e.code}")
        if action is :set_trays(_, _) { trays_refused.add("{e.code}") }
        continue
      }

      expect is_allowed
      saved_state.run_rules(state, next, edit tx)
      expect tx.broken_rule is none
      if action is :move(index, slots) and next_model.has_moved_past_excess(model, index, slots) {
        seen.add("moved_past_excess")
      }

      state = next
      model = next_model
      compare(state, ids, model)
      if model.doughs.any(dough => dough.is_approved and dough.times.size == 4) {
        seen.add("baked")
      }
    }
  }

  // The runs reached each kind of refusal, and the two rarest kinds of success.
  expect seen.keys().sorted().join(" ")
    == "already_approved already_booked baked deck_full in_the_future in_the_past "
      + "moved_past_excess not_held out_of_order overproofed proof_too_short rack_full too_early "
      + "too_late under_way would_overproof wrong_step"
  expect trays_refused.keys().sorted().join(" ") == "deck_full overproofed rack_full too_late"
}

// A baker's clock may give microseconds, but the store rounds `tx.now` down to the millisecond.
test "a step that was taken a moment ago isn't refused as being in the future" {
  var state = State {}
  tx = saved_state.fake_tx("ann", moment(0), access.baker_role)
  state.recipes.put("rye", Recipe { min_proof: 10, max_proof: 30 })
  for kind in Kind.all { state.capacities.put(station_key(kind, "s0"), 4) }
  slots = [Slot { station: 0, start: 0, end: 1 }, Slot { station: 2, start: 1, end: 2 }]
  add_batch(edit state, tx, "a", "rye", 1, plan_of(slots))
  for step in Step.all {
    var unsaved = copy state
    expect record(edit unsaved, tx, "a", step, tx.now + 1ms) fails e and e.code == "in_the_future"
    record(edit state, tx, "a", step, tx.now + 999us)
    expect state.batches.get("a")?.time_of(step) == tx.now
  }
}
