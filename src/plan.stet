// A batch's two bookings, and what they have to meet apart from capacity.
import error
import ./kitchen { Kind, Name, Recipe }
import ./present { is_to_come }
import ./schedule { Window }

pub data Booking { station: Name, window: Window }

// Whether a booking takes a moment that its batch didn't already have on that station.
pub spec fn Booking.adds(self, at: Moment, own: Window?) -> Bool {
  @window.start <= at < @window.end and not (own is some(was) and was.start <= at < was.end)
}

// A batch's two stages. There's no way to write down just one of them.
pub data Plan { rack: Booking, deck: Booking }

pub fn Plan.booking(self, kind: Kind) -> Booking {
  match kind {
    :rack => @rack
    :deck => @deck
  }
}

// The rules for plans, in the words of NOTES.md and apart from how the checks below work them out.
pub spec fn Booking.starts_in_time(self, now: Moment) -> Bool {
  now.micros() - @window.start.micros() <= 5 * 60_000_000
}

// The clock is rounded down, so any time in the millisecond that `now` begins counts as now.
pub spec fn Booking.has_begun(self, now: Moment) -> Bool {
  @window.start.micros() - now.micros() < 1_000
}

pub spec fn Booking.has_ended(self, now: Moment) -> Bool {
  @window.end.micros() - now.micros() < 1_000
}

pub spec fn Plan.is_in_order(self) -> Bool { not (@deck.window.start < @rack.window.end) }

pub spec fn Plan.suits(self, recipe: Recipe) -> Bool {
  start = @rack.window.start.micros()
  @rack.window.end.micros() - start >= recipe.min_proof * 60_000_000
    and @deck.window.start.micros() - start <= recipe.max_proof * 60_000_000
}

// A booking may start this long ago, so that "now" on a baker's clock isn't refused.
const grace = 5m

// Fails if the booking starts in the past, unless it only changes the end of its batch's `own`.
pub fn Booking.check_start(self, own: Booking?, now: Moment) {
  if own is some(was) and was.station == @station and was.window.start == @window.start { return }
  error.check(
    @window.start >= now - grace,
    "a booking can't start in the past",
    code: "in_the_past",
  )
}

// Fails if this would put off `own`, the booking of a stage that's under way, or replace it with
// one that's over.
pub fn Booking.check_under_way(self, own: Booking, kind: Kind, now: Moment) {
  if self == own { return }
  is_put_off = is_to_come(@window.start, now) and @window.start > own.window.start
  if is_put_off or not is_to_come(@window.end, now) {
    stage: Literal = if kind is :rack { "proof" } else { "bake" }
    fail error.conflict(
      "the {stage} is under way, so its booking can't be put off or end by now; instead, give it any end that's still to come, or move it to another {kind} from now",
      code: "under_way",
    )
  }
}

pub fn Plan.check_order(self) {
  error.check(
    @rack.window.end <= @deck.window.start,
    "the bake can't start before the proof ends",
    code: "out_of_order",
  )
}

// Fails unless dough that follows this plan would stay within its recipe's limits.
pub fn Plan.check_limits(self, recipe: Recipe) {
  (rack, deck) = (@rack.window, @deck.window)
  check_proof_times(recipe, on_rack: rack.end - rack.start, until_oven: deck.start - rack.start)
}

pub fn check_proof_times(recipe: Recipe, on_rack: Duration, until_oven: Duration) {
  if on_rack < 1m * recipe.min_proof {
    fail error.conflict(
      "this recipe proofs for at least {recipe.min_proof} minutes",
      code: "proof_too_short",
    )
  }

  if until_oven > 1m * recipe.max_proof {
    fail error.conflict(
      "this recipe has to be in the oven within {recipe.max_proof} minutes of starting to proof",
      code: "would_overproof",
    )
  }
}
