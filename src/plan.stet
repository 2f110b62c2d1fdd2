// A batch's two bookings, and what they have to meet apart from capacity.
import error
import ./kitchen { Kind, Name, Recipe }
import ./schedule { Window }

pub data Booking { station: Name, window: Window }

// A batch's two stages. There's no way to write down just one of them.
pub data Plan { rack: Booking, deck: Booking }

pub fn Plan.booking(self, kind: Kind) -> Booking {
  match kind {
    :rack => @rack
    :deck => @deck
  }
}

// A booking may start this long ago, so that "now" on a baker's clock isn't refused.
const grace = 5m

// Fails unless dough that hasn't begun to rise could follow this plan, and stay within its limits.
pub fn Plan.check_new(self, recipe: Recipe, now: Moment) {
  (rack, deck) = (@rack.window, @deck.window)
  check_not_past(rack.start, now)
  @check_order()
  if rack.end - rack.start < 1m * recipe.min_proof {
    fail error.conflict(
      "this recipe proofs for at least {recipe.min_proof} minutes",
      code: "proof_too_short",
    )
  }

  if deck.start - rack.start > 1m * recipe.max_proof {
    fail error.conflict(
      "this recipe has to be in the oven within {recipe.max_proof} minutes of starting to proof",
      code: "would_overproof",
    )
  }
}

fn check_not_past(start: Moment, now: Moment) {
  error.check(start >= now - grace, "a booking can't start in the past", code: "in_the_past")
}

fn Plan.check_order(self) {
  error.check(
    @rack.window.end <= @deck.window.start,
    "the bake can't start before the proof ends",
    code: "out_of_order",
  )
}
