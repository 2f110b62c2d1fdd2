// What one change may do to one batch, which was `was` and is saved as `row`. `State.rules` holds
// every route to these. The routes don't call them, so a slip in a route isn't repeated here.
import ./batch { Batch, Decision, Entry, Step }
import ./kitchen { Kind, Recipe }

// Another recipe would bring another limit, and the history tells of neither.
pub fn keeps_its_recipe(was: Batch?, row: Batch) -> Bool {
  earlier = was else return true
  row.recipe == earlier.recipe
}

// Trays only change before the oven, and not while the dough is waiting for a lead.
pub fn trays_change_in_time(was: Batch?, row: Batch, now: Moment) -> Bool {
  earlier = was else return true
  is_before_oven = earlier.progress is :planned | :proofing(_) | :proofed(_, _) | :reworking
  row.trays == earlier.trays or (is_before_oven and not earlier.is_held(now))
}

pub fn new_rise_takes_limit(was: Batch?, row: Batch, recipe: Recipe?) -> Bool {
  rise = row.rise() else return true
  was?.rise() == rise or recipe?.max_proof == rise.limit
}

// The booking of a stage that's under way may only change to one that has time left, and that
// starts by now or by when the old one did. All of the current millisecond counts as now.
pub fn keeps_its_room(was: Batch?, row: Batch, kind: Kind, now: Moment) -> Bool {
  earlier = was else return true
  (own, wanted) = (earlier.plan.booking(kind), row.plan.booking(kind))
  if not earlier.is_under_way(kind) or wanted == own { return true }
  (start, end) = (wanted.window.start, wanted.window.end)
  end - now >= 1ms and (start - now < 1ms or start <= own.window.start)
}

// Until the dough is in the oven, all of its times may be dropped along with its rise. So a batch
// never goes back a step.
pub fn keeps_its_times(was: Batch?, row: Batch) -> Bool {
  earlier = was else return true
  if row.progress is :reworking | :discarded | :canceled {
    return earlier.time_of(:start_bake) is none
  }

  Step.all.all(step => earlier.time_of(step) is none or row.time_of(step) == earlier.time_of(step))
}

pub fn steps_are_in_order(was: Batch?, row: Batch, now: Moment) -> Bool {
  Step.all.all(step => {
    at = row.time_of(step) else return true
    was is some(earlier)
      and (earlier.time_of(step) == at or (at <= now and is_next(earlier, step, at)))
  })
}

// Dough that was reworked can't have begun to rise again before a lead said so.
pub fn is_next(was: Batch, step: Step, at: Moment) -> Bool {
  match (step, was.progress) {
    (:start_proof, :planned) => (was.decision?.at else at) <= at
    (:end_proof, :proofing(rise)) => rise.started <= at
    (:start_bake, :proofed(_, off_rack)) => off_rack <= at
    (:end_bake, :baking(_, _, into_oven)) => into_oven <= at
    else => false
  }
}

// Whether the batch has a new decision, or has had done to it what only a decision may do.
fn is_decided(was: Batch?, row: Batch) -> Bool {
  row.decision != was?.decision
    or (row.progress is :reworking | :discarded and was?.progress != row.progress)
}

// Dough is only decided about while it's overproofed, and then gets what the lead said. It can't be
// canceled instead, since that would throw it out with no lead's name on it.
pub fn follows_verdict(was: Batch?, row: Batch, now: Moment) -> Bool {
  is_overproofed =
    was is some(earlier) and earlier.rising() is not none and earlier.is_overproofed(now)
  if not is_decided(was, row) { return not (is_overproofed and row.progress is :canceled) }
  decided = row.decision else return false
  is_carried_out = match decided.verdict {
    :bake => was?.progress == row.progress
    :rework => row.progress is :reworking
    :discard => row.progress is :discarded
  }

  is_overproofed and decided.at == now and is_carried_out
}

// Whether a line of history is true, and leaves out nothing that changed. A batch keeps only its
// latest plan, trays, rise and decision, so the line is all that will be left of them.
pub fn is_told_by(was: Batch?, row: Batch, line: Entry) -> Bool {
  earlier = was
    else return line.event == :booked(row.plan)
      and row.progress is :planned
      and row.decision is none

  if row.trays != earlier.trays and line.event is not :trays_changed(_, _) { return false }
  (same_plan, same_decision) = (row.plan == earlier.plan, row.decision == earlier.decision)
  match line.event {
    :booked(_) => false
    :rescheduled(plan) => {
      progress = if earlier.progress is :reworking { :planned } else { earlier.progress }
      row.plan == plan and row.progress == progress and same_decision
    }

    :recorded(step, at) =>
      earlier.time_of(step) is none and row.time_of(step) == at and same_plan and same_decision
    :decided(verdict, note) => is_decided(was, row)
      and row.decision == Decision { verdict, lead: line.by, at: line.at, note }
      and same_plan
    :canceled => earlier.progress is not :canceled
      and row.progress is :canceled
      and same_plan
      and same_decision
    :trays_changed(previous, trays) => (previous, trays) == (earlier.trays, row.trays)
      and trays != previous
      and row.progress == earlier.progress
      and same_plan
      and same_decision
  }
}
