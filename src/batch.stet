// One batch of dough, and the rules that need no other batch.
import error
import ./kitchen { Kind, Name, Recipe }
import ./schedule { Trays, Window }

pub data Booking { station: Name, window: Window }

// A batch's two stages. There's no way to write down just one of them.
pub data Plan { rack: Booking, deck: Booking }

pub fn Plan.booking(self, kind: Kind) -> Booking {
  match kind {
    :rack => @rack
    :deck => @deck
  }
}

pub data Batch { baker: Text, recipe: Name, trays: Trays, plan: Plan }

// The booking that the batch holds on this kind of station, if it still needs one.
pub fn Batch.booking(self, kind: Kind) -> Booking? { @plan.booking(kind) }

pub type Event = booked(Plan)

// A line of a batch's history. `at` is when the service was told.
pub data Entry { by: Text, at: Moment, event: Event }

// A booking may start this long ago, so that "now" on a baker's clock isn't refused.
const grace = 5m

// Fails unless dough that hasn't begun to rise could follow this plan, and stay within its limits.
pub fn check_new_plan(plan: Plan, recipe: Recipe, now: Moment) {
  (rack, deck) = (plan.rack.window, plan.deck.window)
  check_not_past(rack.start, now)
  check_order(plan)
  if rack.end - rack.start < 1m * recipe.min_proof {
    fail error.conflict(
      "this recipe proofs for at least {recipe.min_proof} minutes",
      code: "proof_too_short",
    )
  }

  if deck.start - rack.start > 1m * recipe.max_proof {
    fail error.conflict(
      "this recipe has to be in the oven within {recipe.max_proof} minutes of starting to proof",
      code: "would_overproof",
    )
  }
}

fn check_not_past(start: Moment, now: Moment) {
  error.check(start >= now - grace, "a booking can't start in the past", code: "in_the_past")
}

fn check_order(plan: Plan) {
  error.check(
    plan.rack.window.end <= plan.deck.window.start,
    "the bake can't start before the proof ends",
    code: "out_of_order",
  )
}
