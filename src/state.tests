// These tests break each rule in `State.rules` on purpose. The routes never do, so nothing else
// would notice if a rule were weakened or removed.
import ./plan { Plan }

// Returns the name of the rule that this edit breaks, if any. Lea and Max are the leads.
fn broken_rule(before: State, who: Str, make_edit: fn(edit State)) -> Text? {
  role = if who == "lea" or who == "max" { access.lead_role } else { access.baker_role }
  var after = copy before, tx = saved_state.fake_tx(who, Moment.epoch(), role)
  make_edit(edit after)
  saved_state.run_rules(before, after, edit tx)
  tx.broken_rule.map(failure => "{failure.text()}")
}

const rye = Recipe { min_proof: 30, max_proof: 90 }

test "only a lead sets a recipe's limits" {
  expect broken_rule(State {}, "lea", state => state.recipes.put("rye", rye)) is none
  expect broken_rule(State {}, "ann", state => state.recipes.put("rye", rye))
    == "only a lead sets a recipe's limits"
}

test "only a lead sets a capacity" {
  key = kitchen.station_key(:rack, "r")
  expect broken_rule(State {}, "lea", state => state.capacities.put(key, 4)) is none
  expect broken_rule(State {}, "ann", state => state.capacities.put(key, 4))
    == "only a lead sets a capacity"
}

// Ann's batch, which is on rack r for the first hour and on deck d for the second.
fn dough(trays: schedule.Trays) -> Batch {
  (start, middle, end) = (Moment.epoch(), Moment.epoch() + 1h, Moment.epoch() + 2h)
  plan = Plan {
    rack: Booking { station: "r", window: schedule.Window { start, end: middle } },
    deck: Booking { station: "d", window: schedule.Window { start: middle, end } },
  }

  Batch("ann", "rye", trays, plan)
}

fn canceled() -> Batch {
  var row = dough(4)
  row.cancel(Moment.epoch())
  row
}

fn entry_by(who: Str) -> Entry {
  Entry { by: who, at: Moment.epoch(), event: :booked(dough(1).plan) }
}

fn save_as(edit state: State, who: Str, id: Str, row: Batch, event: batch.Event) {
  state.batches.put(id, row)
  state.history.put((id, state.history.count_under(id)), Entry { ..entry_by(who), event })
}

// Saves a batch, with the line of history that a route would add.
fn save(edit state: State, who: Str, id: Str, row: Batch) {
  var event: batch.Event = if row.progress is :canceled { :canceled } else { :booked(row.plan) }
  for step in batch.Step.all {
    if row.time_of(step) is some(at) { event = :recorded(step, at) }
  }

  if row.decision is some(decided) and state.batches.get(id)?.decision != decided {
    event = :decided(decided.verdict, decided.note)
  }

  save_as(edit state, who, id, row, event)
}

// The rack holds 10 trays and the deck holds 6, of which batch "a" has 4.
fn busy_kitchen() -> State {
  var state = State {}
  state.recipes.put("rye", rye)
  state.capacities.put(station_key(:rack, "r"), 10)
  state.capacities.put(station_key(:deck, "d"), 6)
  save(edit state, "ann", "a", dough(4))
  state
}

test "no change overbooks a station, or removes a batch" {
  rule = "a batch is kept, and its new bookings fit their stations"
  expect broken_rule(busy_kitchen(), "ann", state => save(edit state, "ann", "b", dough(2))) is none
  expect broken_rule(busy_kitchen(), "ann", state => save(edit state, "ann", "b", dough(3))) == rule
  expect broken_rule(busy_kitchen(), "ann", state => save(edit state, "ann", "a", dough(7))) == rule
  expect broken_rule(busy_kitchen(), "ann", state => state.batches.remove("a")) == rule
}

test "a batch needs room for the time that it adds, and not for what it already had" {
  rule = "a batch is kept, and its new bookings fit their stations"
  var overfull = busy_kitchen()
  overfull.capacities.put(station_key(:deck, "d"), 3)
  overfull.capacities.put(station_key(:deck, "other"), 3)
  for (station, start, end, fits) in [
    ("d", 60, 119, true),
    ("d", 61, 120, true),
    ("d", 59, 120, false),
    ("d", 60, 121, false),
    ("other", 60, 119, false),
  ] {
    deck = Booking {
      station: kitchen.Name.of(station) else panic("it's a name"),
      window: Window { start: minute(start), end: minute(end) },
    }

    row = Batch("ann", "rye", 4, Plan { ..dough(4).plan, deck })
    expect broken_rule(overfull, "ann", state => {
      save_as(edit state, "ann", "a", row, :rescheduled(row.plan))
    }) == if fits { none } else { some(rule) }
  }
}

test "no change takes away room that's booked" {
  rule = "a station is kept, with room for what's booked from now on"
  key = station_key(:deck, "d")
  expect broken_rule(busy_kitchen(), "lea", state => state.capacities.put(key, 4)) is none
  expect broken_rule(busy_kitchen(), "lea", state => state.capacities.put(key, 3)) == rule
  expect broken_rule(busy_kitchen(), "lea", state => state.capacities.remove(key)) == rule
}

test "no change to a batch is left out of its history" {
  expect broken_rule(busy_kitchen(), "ann", state => state.batches.put("b", dough(1)))
    == "each change to a batch is in its history"
}

test "history isn't rewritten or forged" {
  rule = "history is only added to, with the true name and time"
  kitchen_now = busy_kitchen()
  backdated = Entry { ..entry_by("bo"), at: Moment.epoch() - 1s }
  expect broken_rule(kitchen_now, "lea", state => state.history.remove(("a", 0))) == rule
  for (number, entry) in [(0, entry_by("bo")), (1, entry_by("lea")), (1, backdated)] {
    expect broken_rule(kitchen_now, "bo", state => state.history.put(("a", number), entry)) == rule
  }
}

test "a baker can't change, take or invent another's batch" {
  rule = "a batch stays its baker's, and only they or a lead change it"
  taken = Batch("lea", "rye", 4, dough(4).plan)
  expect broken_rule(busy_kitchen(), "lea", state => save(edit state, "lea", "a", canceled()))
    is none
  expect broken_rule(busy_kitchen(), "bo", state => save(edit state, "bo", "a", dough(1))) == rule
  expect broken_rule(busy_kitchen(), "bo", state => save(edit state, "bo", "b", dough(1))) == rule
  expect broken_rule(busy_kitchen(), "lea", state => save(edit state, "lea", "a", taken)) == rule
}

// Batch "a" began to rise two hours ago.
fn kitchen_with_held_batch() -> State {
  var state = busy_kitchen(), held = dough(4)
  held.record(:start_proof, Moment.epoch() - 2h, Moment.epoch(), rye)
  save(edit state, "ann", "a", held)
  state
}

test "nobody resets a held batch's clock without a decision" {
  for who in ["ann", "lea"] {
    expect broken_rule(
      kitchen_with_held_batch(),
      who,
      state => save(edit state, who, "a", dough(4)),
    ) == "a held batch stays held until a lead decides"
  }
}

fn approve(edit state: State, who: Str, under_name: Str) {
  var held = state.batches.get("a") else panic("there's no such batch")
  held.decide(batch.Decision { verdict: :bake, lead: under_name, at: Moment.epoch(), note: "" })
  save(edit state, who, "a", held)
}

test "only a lead decides, and under their own name" {
  held = kitchen_with_held_batch()
  expect broken_rule(held, "lea", state => approve(edit state, "lea", "lea")) is none
  for (who, under_name) in [("ann", "ann"), ("ann", "lea"), ("lea", "max")] {
    expect broken_rule(held, who, state => approve(edit state, who, under_name))
      == "a held batch stays held until a lead decides"
  }

  // Nor can a decision be erased once the batch is no longer held.
  var approved = kitchen_with_held_batch()
  approve(edit approved, "lea", "lea")
  expect broken_rule(approved, "ann", state => save(edit state, "ann", "a", dough(4)))
    == "only a lead decides, and under their own name"
}

test "a baker can't restart a rise just before its limit" {
  var state = busy_kitchen(), rising = dough(4), restarted = dough(4)
  rising.record(:start_proof, Moment.epoch() - 89m, Moment.epoch(), rye)
  restarted.record(:start_proof, Moment.epoch(), Moment.epoch(), rye)
  save(edit state, "ann", "a", rising)
  expect broken_rule(state, "ann", after => save(edit after, "ann", "a", restarted))
    == "only a lead's decision restarts a rise"
}

test "a canceled batch doesn't come back" {
  var state = busy_kitchen()
  save(edit state, "ann", "a", canceled())
  expect broken_rule(state, "lea", after => save(edit after, "lea", "a", dough(4)))
    == "a batch that's over never changes"
}

test "a recipe is never removed" {
  expect broken_rule(busy_kitchen(), "lea", state => state.recipes.remove("rye"))
    == "a recipe is never removed"
}

test "a batch doesn't become another recipe, or another amount unless its history says so" {
  spelt = Batch("ann", "spelt", 4, dough(4).plan)
  for (row, rule) in [(spelt, "a batch keeps its recipe"), (dough(1), untrue_line)] {
    expect broken_rule(busy_kitchen(), "ann", state => save(edit state, "ann", "a", row)) == rule
  }
}

fn start_rise(edit state: State, limit: kitchen.Minutes) {
  var rising = dough(4)
  rising.record(:start_proof, Moment.epoch(), Moment.epoch(), Recipe { ..rye, max_proof: limit })
  save(edit state, "ann", "a", rising)
}

test "a new rise gets neither more time than its recipe allows, nor less" {
  rule = "a new rise takes its recipe's limit"
  expect broken_rule(busy_kitchen(), "ann", state => start_rise(edit state, 90)) is none
  expect broken_rule(busy_kitchen(), "ann", state => start_rise(edit state, 91)) == rule
  expect broken_rule(busy_kitchen(), "ann", state => start_rise(edit state, 89)) == rule
}

fn minute(n: Int) -> Moment { Moment.epoch() + 1m * n }

// Ann's batch, with its first steps taken at these minutes. The changes are made at minute 0.
fn with_steps(minutes: [Int]) -> Batch {
  var row = dough(4)
  for index, at in minutes {
    row.record(batch.Step.all[index], minute(at), minute(at), rye)
  }

  row
}

// Returns the rule that's broken if batch "a" goes from `was` to `row`.
fn broken_by(who: Str, was: Batch, row: Batch) -> Text? {
  var before = busy_kitchen()
  save(edit before, "ann", "a", was)
  broken_rule(before, who, state => save(edit state, who, "a", row))
}

test "a recorded time isn't rewritten, and dough doesn't go back from the oven" {
  rule = "a recorded time is never rewritten or undone"
  (on_bench, in_oven) = (with_steps([-60, -30]), with_steps([-60, -30, -20]))
  for row in [with_steps([-60]), with_steps([-60, -31]), with_steps([-60, -29, -20])] {
    expect broken_by("ann", on_bench, row) == rule
  }

  for row in [on_bench, canceled(), with_steps([-60, -30, -19]), with_steps([-60, -30, -21, 0])] {
    expect broken_by("lea", in_oven, row) == rule
  }
}

test "a step isn't skipped, or recorded before it happens" {
  rule = "a step is recorded in its turn, once it's taken"
  minutes = [-60, -30, -20, 0]
  for done in 0..4 {
    was = with_steps(minutes[..done])
    expect broken_by("ann", was, with_steps(minutes[..done + 1])) is none
    expect broken_by("ann", was, with_steps(minutes[..done] + [1])) == rule
    if done < 3 {
      expect broken_by("ann", was, with_steps(minutes[..done + 2])) == rule
    }
  }

  // This would put dough in the oven without its ever being on a rack, where it could be held.
  var empty = busy_kitchen()
  empty.batches.remove("a")
  expect broken_rule(empty, "ann", state => save(edit state, "ann", "a", with_steps(minutes[..3])))
    == rule
}

fn by_lea(verdict: batch.Verdict) -> batch.Decision {
  batch.Decision { verdict, lead: "lea", at: Moment.epoch(), note: "slack" }
}

test "dough gets just what the lead decided, and only once it has overproofed" {
  rule = "only overproofed dough gets a verdict, which is followed"
  (held, in_time) = (with_steps([-91]), with_steps([-90]))
  outcomes: List<batch.Progress> = [held.progress, :reworking, :discarded]
  for index, verdict in batch.Verdict.all {
    for other, progress in outcomes {
      if verdict is :bake and progress is :reworking { continue }  // Batch's claim rules this out.
      row = batch.forged(held, progress, by_lea(verdict))
      expect broken_by("lea", held, row) == if other == index { none } else { some(rule) }
    }

    early = batch.forged(
      in_time,
      if verdict is :bake { in_time.progress } else { outcomes[index] },
      by_lea(verdict),
    )
    expect broken_by("lea", in_time, early) == rule
  }
}

test "dough isn't thrown out without a verdict, unless it's canceled in time" {
  rule = "only overproofed dough gets a verdict, which is followed"
  expect broken_by("ann", with_steps([-90]), canceled()) is none
  expect broken_by("ann", dough(4), batch.forged(dough(4), :discarded, none)) == rule
  var approved = with_steps([-91])
  approved.decide(by_lea(:bake))
  expect broken_by("ann", approved, batch.forged(approved, :canceled, approved.decision)) == rule
}

const untrue_line = "a batch's next line of history tells just what changed"

// The same as `broken_by`, for a change that Lea makes and describes as `event`.
fn broken_by_line(was: Batch, row: Batch, event: batch.Event) -> Text? {
  var before = busy_kitchen()
  save(edit before, "ann", "a", was)
  broken_rule(before, "lea", state => save_as(edit state, "lea", "a", row, event))
}

fn after_verdict(verdict: batch.Verdict) -> Batch {
  var held = with_steps([-100])
  held.decide(by_lea(verdict))
  held
}

// The batch with an hour more on its deck.
fn moved(take row: Batch) -> Batch {
  window = schedule.Window { start: minute(60), end: minute(180) }
  row.reschedule(Plan { ..row.plan, deck: Booking { station: "d", window } }, minute(0), rye)
  row
}

test "each change passes with its own line of history, and with no other" {
  held = with_steps([-100])
  told: List<(Batch, Batch, batch.Event)> = [
    (held, after_verdict(:bake), :decided(:bake, "slack")),
    (held, after_verdict(:rework), :decided(:rework, "slack")),
    (held, after_verdict(:discard), :decided(:discard, "slack")),
    (held, with_steps([-100, -5]), :recorded(:end_proof, minute(-5))),
    (held, with_steps([-100, -4]), :recorded(:end_proof, minute(-4))),
    (held, moved(held), :rescheduled(moved(held).plan)),
    (held, held, :rescheduled(held.plan)),
    (dough(4), with_steps([-100]), :recorded(:start_proof, minute(-100))),
    (dough(4), canceled(), :canceled),
    (dough(4), dough(5), :trays_changed(4, 5)),
    (dough(4), dough(3), :trays_changed(4, 3)),
    (dough(3), dough(5), :trays_changed(3, 5)),
  ]

  events =
    told.map(each => each.2) + [:booked(held.plan), :decided(:bake, ""), :trays_changed(4, 4)]
  for (was, row, true_event) in told {
    for event in events {
      expect broken_by_line(was, row, event)
        == if event == true_event { none } else { some(untrue_line) }
    }
  }
}

test "a line of history can't hide a second change, or tell of a decision again" {
  (held, approved) = (with_steps([-100]), after_verdict(:bake))
  expect broken_by_line(held, moved(approved), :rescheduled(moved(approved).plan)) == untrue_line
  expect broken_by_line(held, moved(approved), :decided(:bake, "slack")) == untrue_line
  expect broken_by_line(approved, approved, :decided(:bake, "slack")) == untrue_line
}

test "trays don't change along with anything else, whichever of the two the line tells" {
  (rising, approved) = (with_steps([-10]), after_verdict(:bake))
  discarded = batch.forged(approved, :discarded, by_lea(:discard))
  others: List<(Batch, Batch, batch.Event)> = [
    (dough(4), moved(dough(4)), :rescheduled(moved(dough(4)).plan)),
    (dough(4), rising, :recorded(:start_proof, minute(-10))),
    (dough(4), canceled(), :canceled),
    (approved, discarded, :decided(:discard, "slack")),
  ]

  for (was, row, other_event) in others {
    expect broken_by_line(was, row, other_event) is none
    for event in [other_event, :trays_changed(4, 5)] {
      expect broken_by_line(was, batch.with_trays(row, 5), event) == untrue_line
    }
  }
}

test "trays don't change in the oven, or while the dough is held" {
  rule = "trays only change before the oven, and not while held"
  for (was, may_change) in [
    (dough(4), true),
    (with_steps([-90]), true),
    (with_steps([-91]), false),
    (with_steps([-90, -30]), true),
    (with_steps([-91, -30]), false),
    (after_verdict(:bake), true),
    (after_verdict(:rework), true),
    (with_steps([-60, -30, -20]), false),
  ] {
    expect broken_by_line(was, batch.with_trays(was, 5), :trays_changed(4, 5))
      == if may_change { none } else { some(rule) }
  }
}

test "a line of history doesn't skip a number, or belong to no batch" {
  line = Entry { ..entry_by("ann"), event: :rescheduled(dough(4).plan) }
  expect broken_rule(busy_kitchen(), "ann", state => state.history.put(("a", 1), line)) is none
  for key in [("a", 2), ("b", 0)] {
    expect broken_rule(busy_kitchen(), "ann", state => state.history.put(key, line)) == untrue_line
  }
}

test "a new batch's history begins with its own plan" {
  other_plan: batch.Event = :booked(moved(dough(1)).plan)
  for event in [other_plan, :rescheduled(dough(1).plan)] {
    expect broken_rule(
      busy_kitchen(),
      "ann",
      state => save_as(edit state, "ann", "b", dough(1), event),
    ) == untrue_line
  }
}

test "a step isn't dated before the last one, or before the rework that it follows" {
  rule = "a step is recorded in its turn, once it's taken"
  rising = with_steps([-60])
  rise = rising.rise() else panic("it has begun to rise")
  expect broken_by("ann", rising, batch.forged(rising, :proofed(rise, minute(-61)), none)) == rule

  reworked = batch.forged(dough(4), :planned, by_lea(:rework))
  expect broken_by("ann", reworked, batch.forged(reworked, rising.progress, reworked.decision))
    == rule
}

test "a stage that's under way isn't put off or given a booking that's over, but others may be" {
  rule = "a stage that's under way keeps its room"
  kind = each(Kind.all)
  done = each(0..4)
  was = with_steps([-60, -30, -20][..done])
  is_under_way = done == if kind is :rack { 1 } else { 3 }
  own = was.plan.booking(kind)
  (start, end) = (own.window.start, own.window.end)
  for (from, until, keeps_room) in [
    (start, end + 1m, true),
    (start + 1m, end, false),
    (minute(-1), minute(0) + 1ms, true),
    (minute(-1), minute(0) + 999us, false),
    (minute(0) + 999us, end, true),
    (max(start + 1us, minute(0) + 1ms), end, false),
  ] {
    wanted = Booking { ..own, window: Window { start: from, end: until } }
    plan = if kind is :rack {
      Plan { ..was.plan, rack: wanted }
    } else {
      Plan { ..was.plan, deck: wanted }
    }

    expect broken_by_line(was, batch.with_plan(was, plan), :rescheduled(plan))
      == if is_under_way and not keeps_room { some(rule) } else { none }
  }
}
