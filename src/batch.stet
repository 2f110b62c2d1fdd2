// One batch of dough, and the rules that need no other batch.
import error
import server/store
import ./kitchen { Kind, Minutes, Name, Recipe }
import ./plan { Booking, Plan }
import ./schedule { Trays, Window }

// When the proof really started, and the recipe's limit when that was recorded.
pub data Rise { started: Moment, limit: Minutes }

pub fn Rise.deadline(self) -> Moment { @started + 1m * @limit }

// Dough rises until it's in the oven, whether or not it's still on its rack.
pub fn Rise.is_over(self, at: Moment) -> Bool { at > @deadline() }

// How far a batch has come, with the times that were recorded on the way.
pub type Progress =
  | planned
  | proofing(rise: Rise)
  | proofed(rise: Rise, off_rack: Moment)
  | baking(rise: Rise, off_rack: Moment, into_oven: Moment)
  | baked(rise: Rise, off_rack: Moment, into_oven: Moment, out_of_oven: Moment)
  | reworking  // It has no bookings until it's given a new plan.
  | discarded
  | canceled

pub type Verdict = bake | rework | discard
pub type Note = Text where it.size <= 2_000, "can have at most 2,000 bytes"
pub data Decision { verdict: Verdict, lead: Text, at: Moment, note: Note }

pub type Batch {
  pub readonly baker: Text,
  pub readonly recipe: Name,
  pub readonly trays: Trays,
  pub readonly plan: Plan,
  pub readonly progress: Progress = :planned,
  pub readonly decision: Decision? = none,  // The latest one. The history has them all.
}
  // Dough that went into the oven was within its limit then, or a lead had already said to bake it.
  claim if @progress is :baking(rise, _, into_oven) | :baked(rise, _, into_oven, _) {
    not is_too_long(rise, into_oven)
      or (@decision is some(decided) and decided.verdict is :bake and decided.at <= into_oven)
  }

  // No dough starts to rise with an approval in hand.
  claim if @progress is :planned | :reworking { @decision?.verdict != some(:bake) }

// What overproofed means, in microseconds, apart from how the code works it out.
spec fn is_too_long(rise: Rise, until: Moment) -> Bool {
  until.micros() - rise.started.micros() > rise.limit * 60_000_000
}

pub Batch is store.Row

pub fn Batch.new(baker: Str, recipe: Name, trays: Trays, plan: Plan) -> Batch {
  Batch { baker, recipe, trays, plan }
}

// Which booking is open, in the words of README.md and apart from how the code works it out. The
// proofs about capacity count these.
pub spec fn Batch.open_booking(self, kind: Kind) -> Booking? {
  if @progress is :canceled | :discarded | :reworking { return none }
  match kind {
    :rack => if @progress is :planned | :proofing(_) { @plan.rack } else { none }
    :deck => if @progress is :baked(_, _, _, _) { none } else { @plan.deck }
  }
}

// A batch has a deck booking until its bake ends. That needn't cover the time that it really bakes.
pub proof fn both_stages_or_neither(dough: Batch) {
  claim if dough.progress is :planned { dough.booking(:rack) == dough.plan.rack }
  claim if dough.booking(:rack) is not none
      or dough.progress is :proofing(_) | :proofed(_, _) | :baking(_, _, _) {
    dough.booking(:deck) == dough.plan.deck
  }
}

// The booking that the batch has on this kind of station. It's given up when its stage ends.
pub fn Batch.booking(self, kind: Kind) -> Booking? {
  claim result == @open_booking(kind)

  is_needed = match @progress {
    :planned | :proofing(_) => true
    :proofed(_, _) | :baking(_, _, _) => kind is :deck
    :baked(_, _, _, _) | :reworking | :discarded | :canceled => false
  }

  if is_needed { @plan.booking(kind) } else { none }
}

// That booking, unless the batch already had it when it was `was`.
pub fn Batch.new_booking(self, was: Batch?, kind: Kind) -> Booking? {
  booking = try @booking(kind)
  if @own_time(was, kind) == booking.window { none } else { booking }
}

// The time that these trays already had on that booking's station, when the batch was `was`.
pub fn Batch.own_time(self, was: Batch?, kind: Kind) -> Window? {
  earlier = try was
  own = try earlier.booking(kind)
  had_room = own.station == @plan.booking(kind).station and earlier.trays >= @trays
  if had_room { own.window } else { none }
}

// The rise that's going on now, if there is one.
pub fn Batch.rising(self) -> Rise? {
  match @progress {
    :proofing(rise) | :proofed(rise, _) => rise
    :planned | :baking(_, _, _) | :baked(_, _, _, _) | :reworking | :discarded | :canceled => none
  }
}

// The batch's latest rise, unless that came to nothing.
pub fn Batch.rise(self) -> Rise? {
  match @progress {
    :baking(rise, _, _) | :baked(rise, _, _, _) => rise
    else => @rising()
  }
}

// Whether the dough has risen too long, or had when it went into the oven or a lead turned it down.
pub fn Batch.is_overproofed(self, now: Moment) -> Bool {
  claim if @rise() is some(rise) {
    result == is_too_long(rise, @time_of(:start_bake) else now)
  } else {
    result == (@progress is :reworking | :discarded)
  }

  match @progress {
    :proofing(rise) | :proofed(rise, _) => rise.is_over(now)
    :baking(rise, _, into_oven) | :baked(rise, _, into_oven, _) => rise.is_over(into_oven)
    :reworking | :discarded => true
    :planned | :canceled => false
  }
}

// Any later decision replaces this one, so it never carries over to a reworked batch.
fn Batch.is_approved(self) -> Bool { @decision is some(decided) and decided.verdict is :bake }

// The moment after which the batch has to wait for a lead, if there is one.
pub fn Batch.held_after(self) -> Moment? {
  if @is_approved() { none } else { @rising()?.deadline() }
}

pub fn Batch.is_held(self, now: Moment) -> Bool {
  claim result
    == (@progress is :proofing(rise) | :proofed(rise, _)
      and is_too_long(rise, now)
      and @decision?.verdict != some(:bake))

  @held_after() is some(moment) and now > moment
}

pub type Step = start_proof | end_proof | start_bake | end_bake

// When a step was taken, if it has been, and the batch wasn't since reworked or given up.
pub fn Batch.time_of(self, step: Step) -> Moment? {
  match (step, @progress) {
    (:start_proof, _) => @rise()?.started
    (:end_proof, :proofed(_, at) | :baking(_, at, _) | :baked(_, at, _, _)) => at
    (:start_bake, :baking(_, _, at) | :baked(_, _, at, _)) => at
    (:end_bake, :baked(_, _, _, at)) => at
    else => none
  }
}

// Whether the start of the stage on this kind of station is recorded, and its end isn't yet.
pub fn Batch.is_under_way(self, kind: Kind) -> Bool {
  match kind {
    :rack => @time_of(:start_proof) is not none and @time_of(:end_proof) is none
    :deck => @time_of(:start_bake) is not none and @time_of(:end_bake) is none
  }
}

// Records that a step was taken at `at`, which may be earlier than `now`.
pub fn Batch.record(edit self, step: Step, at: Moment, now: Moment, recipe: Recipe) {
  claim if succeeds and step is :start_proof {
    @progress == :proofing(Rise { started: at, limit: recipe.max_proof })
  }

  // Dough that's off its rack and within its limit can always go in.
  claim if step is :start_bake and old @progress is :proofed(rise, off_rack) {
    if off_rack <= at <= now and not is_too_long(rise, now) { succeeds }
  }

  error.check(at <= now, "a step can't be recorded before it happens", code: "in_the_future")

  // This goes by `now` and not by `at`, so that giving an earlier time can't get around a lead.
  if step is :start_bake and @is_held(now) { fail needs_decision() }

  @progress = match (step, @progress) {
    (:start_proof, :planned) => {
      @check_after_decision(at)
      :proofing(Rise { started: at, limit: recipe.max_proof })
    }

    (:end_proof, :proofing(rise)) => :proofed(rise, not_before(rise.started, at))
    (:start_bake, :proofed(rise, off_rack)) => {
      if rise.is_over(at) { @check_after_decision(at) }
      :baking(rise, off_rack, not_before(off_rack, at))
    }

    (:end_bake, :baking(rise, off_rack, into_oven)) =>
      :baked(rise, off_rack, into_oven, not_before(into_oven, at))
    else => fail error.conflict("{step} isn't this batch's next step", code: "wrong_step")
  }
}

// A step that needed a lead's decision can't have been taken before that was made.
fn Batch.check_after_decision(self, at: Moment) {
  if @decision is some(decided) { _ = not_before(decided.at, at) }
}

fn not_before(earliest: Moment, at: Moment) -> Moment {
  if at < earliest {
    fail error.conflict("this step can't have been before {earliest}", code: "too_early")
  }

  at
}

// Which new plans are valid, in the words of NOTES.md.
pub spec fn Batch.may_move_to(self, plan: Plan, now: Moment, recipe: Recipe) -> Bool {
  suits_proof = if @time_of(:end_proof) is none {
    @may_start(:rack, plan.rack, now) and plan.is_in_order()
  } else {
    plan.rack == @plan.rack
  }

  @progress is not :baked(_, _, _, _) | :discarded | :canceled
    and suits_proof
    and @may_start(:deck, plan.deck, now)
    and (@time_of(:start_proof) is not none or plan.suits(recipe))
    and not @leaves_dough(:rack, plan.rack, now)
    and not @leaves_dough(:deck, plan.deck, now)
}

spec fn Batch.leaves_dough(self, kind: Kind, wanted: Booking, now: Moment) -> Bool {
  own = @plan.booking(kind)
  is_put_off = not wanted.has_begun(now) and wanted.window.start > own.window.start
  @is_under_way(kind) and wanted != own and (wanted.has_ended(now) or is_put_off)
}

spec fn Batch.may_start(self, kind: Kind, wanted: Booking, now: Moment) -> Bool {
  wanted.starts_in_time(now)
    or (@open_booking(kind) is some(own)
      and own.station == wanted.station
      and own.window.start == wanted.window.start)
}

// Replaces the plan. Whether its stations have room is for the caller to check.
pub fn Batch.reschedule(edit self, take plan: Plan, now: Moment, recipe: Recipe) {
  claim succeeds == (old self).may_move_to(plan, now, recipe)
  claim if succeeds {
    progress = if old @progress is :reworking { :planned } else { old @progress }
    identical(self, Batch { ..old self, plan, progress })
  }

  match @progress {
    :planned | :reworking => {
      plan.rack.check_start(@booking(:rack), now)
      plan.check_order()
      plan.check_limits(recipe)
    }

    // Rising dough may be given a deck after its limit, since there may be none sooner.
    :proofing(_) => {
      plan.rack.check_under_way(@plan.rack, :rack, now)
      plan.rack.check_start(@booking(:rack), now)
      plan.check_order()
    }

    :proofed(_, _) | :baking(_, _, _) => if plan.rack != @plan.rack {
      fail error.conflict("the proof has ended, so its booking can't change", code: "too_late")
    }

    :baked(_, _, _, _) | :discarded | :canceled =>
      fail error.conflict("this batch is over", code: "too_late")
  }

  if @progress is :baking(_, _, _) { plan.deck.check_under_way(@plan.deck, :deck, now) }
  plan.deck.check_start(@booking(:deck), now)
  @plan = plan
  if @progress is :reworking { @progress = :planned }
}

// Corrects the number of trays. Whether its stations have room is for the caller to check.
pub fn Batch.set_trays(edit self, trays: Trays, now: Moment) {
  match @progress {
    :planned | :reworking => {}
    :proofing(_) | :proofed(_, _) => if @is_held(now) { fail needs_decision() }
    :baking(_, _, _) | :baked(_, _, _, _) | :discarded | :canceled => fail in_oven_or_over()
  }

  @trays = trays
}

pub fn Batch.cancel(edit self, now: Moment) {
  match @progress {
    :planned | :reworking => {}
    :proofing(rise) | :proofed(rise, _) => if rise.is_over(now) { fail needs_decision() }
    :baking(_, _, _) | :baked(_, _, _, _) | :discarded | :canceled => fail in_oven_or_over()
  }

  @progress = :canceled
}

// A lead who has said to bake the dough may still rework or discard it, until it's in the oven.
pub fn Batch.decide(edit self, take decision: Decision) {
  if not (@rising() is some(rise) and rise.is_over(decision.at)) {
    fail error.conflict("this batch has no overproofed dough to decide about", code: "not_held")
  }

  match decision.verdict {
    :bake => if @is_approved() {
      fail error.conflict("a lead has already decided to bake this", code: "already_approved")
    }
    :rework => @progress = :reworking
    :discard => @progress = :discarded
  }

  @decision = decision
}

pub fn in_oven_or_over() -> error.Error {
  error.conflict("this batch is in the oven, or is over", code: "too_late")
}

pub fn needs_decision() -> error.Error {
  error.conflict("this dough has overproofed, so a lead has to decide", code: "overproofed")
}

pub type Event =
  | booked(Plan)
  | rescheduled(Plan)
  | recorded(Step, Moment)
  | decided(Verdict, Note)
  | canceled
  | trays_changed(previous: Trays, trays: Trays)

// A line of a batch's history. `at` is when the service was told.
pub data Entry { by: Text, at: Moment, event: Event }
