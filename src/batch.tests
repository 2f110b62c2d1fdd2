import ./schedule { Window }

fn minute(n: Int) -> Moment { Moment.epoch() + 1m * n }

const rye = Recipe { min_proof: 30, max_proof: 90 }

// Dough that started to rise at minute 0, and left its rack at minute 60.
fn proofed_rye() -> Batch {
  rack = Booking { station: "r", window: Window { start: minute(0), end: minute(60) } }
  deck = Booking { station: "d", window: Window { start: minute(60), end: minute(90) } }
  var dough = Batch("ann", "rye", 4, Plan { rack, deck })
  dough.record(:start_proof, minute(0), minute(0), rye)
  dough.record(:end_proof, minute(60), minute(60), rye)
  dough
}

test "dough may go in exactly at its limit, and not a microsecond later" {
  var dough = proofed_rye()
  late = minute(90) + 1us
  expect dough.record(:start_bake, late, late, rye) fails e and e.code == "overproofed"
  dough.record(:start_bake, minute(90), minute(90), rye)
  expect not dough.is_overproofed(minute(1000))
}

// A baker's clock may give microseconds, but the store rounds `now` down to the millisecond.
test "a bake can move from now but can't end now, whichever microsecond the baker calls now" {
  var dough = proofed_rye()
  dough.record(:start_bake, minute(60), minute(60), rye)
  now = minute(70)
  for (start, end, is_accepted) in [
    (now + 1ms, minute(90), false),
    (now + 999us, minute(90), true),
    (now - 1m, now, false),
    (now - 1m, now + 999us, false),
    (now - 1m, now + 1ms, true),
  ] {
    var moved = copy dough
    plan = Plan { ..dough.plan, deck: Booking { station: "other", window: Window { start, end } } }
    if is_accepted {
      moved.reschedule(plan, now, rye)
      expect moved.plan == plan
    } else {
      expect moved.reschedule(plan, now, rye) fails e and e.code == "under_way"
    }
  }
}

// A batch that its own methods wouldn't make, for the tests that break a rule on purpose.
pub fn forged(dough: Batch, progress: Progress, decision: Decision?) -> Batch {
  // It still has to meet the claims on Batch.
  require progress is not :baking(_, _, _) | :baked(_, _, _, _)
  require not (progress is :planned | :reworking and decision?.verdict == some(:bake))

  Batch { ..dough, progress, decision }
}

// The same, for a plan that `reschedule` might refuse.
pub fn with_plan(dough: Batch, plan: Plan) -> Batch { Batch { ..dough, plan } }

// The same, for trays that `set_trays` might refuse.
pub fn with_trays(dough: Batch, trays: Trays) -> Batch { Batch { ..dough, trays } }
