// Plans and batches as JSON. These have their own types, so that the stored ones can change.
import error
import json { Json }
import ./api
import ./batch { Batch, Entry, Progress, Verdict }
import ./kitchen { Name }
import ./plan { Booking, Plan }
import ./schedule { Window }
import ./search { BakeMinutes, Preference, ProofMinutes, Wish }

pub data RackTime is Json { rack: Name, start: Moment, end: Moment }
pub data DeckTime is Json { deck: Name, start: Moment, end: Moment }
pub data PlanView is Json { proof: RackTime, bake: DeckTime }

pub fn read_plan(sent: PlanView) -> Plan {
  Plan {
    rack: read_booking(sent.proof.rack, sent.proof.start, sent.proof.end),
    deck: read_booking(sent.bake.deck, sent.bake.start, sent.bake.end),
  }
}

fn read_booking(station: Name, start: Moment, end: Moment) -> Booking {
  error.check(start < end, "a booking has to end after it starts", code: "out_of_order")
  Booking { station, window: Window { start: api.valid_time(start), end: api.valid_time(end) } }
}

pub fn show_plan(plan: Plan) -> PlanView {
  Plan { rack, deck } = plan
  PlanView {
    proof: RackTime { rack: rack.station, start: rack.window.start, end: rack.window.end },
    bake: DeckTime { deck: deck.station, start: deck.window.start, end: deck.window.end },
  }
}

pub data Find {
  bake_minutes: BakeMinutes,
  proof_minutes: ProofMinutes?,
  from: Moment?,
  until: Moment,
  prefer: Preference = :earliest,
  preview: Bool = false,
}

pub Find is Json { null_is_none = false }

const longest_search = 24h * 14

pub fn read_wish(sent: Find, now: Moment) -> Wish {
  (from, until) = (api.valid_time(sent.from else now), api.valid_time(sent.until))
  error.check(
    from < until and until - from <= longest_search,
    "until has to be after from, by at most 14 days",
  )

  Find { bake_minutes, proof_minutes, prefer, .. } = sent
  Wish { bake_minutes, proof_minutes, from, until, prefer }
}

// When each step was really taken. Those that haven't been are left out.
pub data Recorded {
  start_proof: Moment? = none,
  end_proof: Moment? = none,
  start_bake: Moment? = none,
  end_bake: Moment? = none,
}

fn show_recorded(progress: Progress) -> Recorded {
  match progress {
    :planned | :reworking | :discarded | :canceled => Recorded {}
    :proofing(rise) => Recorded { start_proof: rise.started }
    :proofed(rise, end_proof) => Recorded { start_proof: rise.started, end_proof }
    :baking(rise, end_proof, start_bake) => Recorded {
      start_proof: rise.started,
      end_proof,
      start_bake,
    }
    :baked(rise, end_proof, start_bake, end_bake) => Recorded {
      start_proof: rise.started,
      end_proof,
      start_bake,
      end_bake,
    }
  }
}

fn status(shown: Batch, now: Moment) -> Str {
  if shown.is_held(now) { return "held" }
  match shown.progress {
    :planned => "planned"
    :proofing(_) => "proofing"
    :proofed(_, _) => "proofed"
    :baking(_, _, _) => "baking"
    :baked(_, _, _, _) => "baked"
    :reworking => "reworking"
    :discarded => "discarded"
    :canceled => "canceled"
  }
}

pub data DecisionView { verdict: Verdict, lead: Text, at: Moment, note: Text }

pub data BatchView is Json {
  id: Text,
  baker: Text,
  recipe: Text,
  trays: Int,
  status: Text,
  overproofed: Bool,
  bake_by: Moment?,
  plan: PlanView,
  recorded: Recorded,
  decision: DecisionView?,
}

pub fn show_batch(id: Str, shown: Batch, now: Moment) -> BatchView {
  BatchView {
    id,
    baker: shown.baker,
    recipe: shown.recipe,
    trays: shown.trays,
    status: status(shown, now),
    overproofed: shown.is_overproofed(now),
    bake_by: shown.rising()?.deadline(),
    plan: show_plan(shown.plan),
    recorded: show_recorded(shown.progress),
    decision: shown.decision.map(decided => {
      DecisionView {
        verdict: decided.verdict,
        lead: decided.lead,
        at: decided.at,
        note: decided.note,
      }
    }),
  }
}

// The fields after `event` are left out where they don't apply.
pub data EntryView is Json {
  by: Text,
  at: Moment,
  event: Text,
  plan: PlanView? = none,
  happened_at: Moment? = none,
  verdict: Verdict? = none,
  note: Text? = none,
  trays: Int? = none,
  previous_trays: Int? = none,
}

pub fn show_entry(entry: Entry) -> EntryView {
  Entry { by, at, event } = entry
  match event {
    :booked(plan) => EntryView { by, at, event: "booked", plan: show_plan(plan) }
    :rescheduled(plan) => EntryView { by, at, event: "rescheduled", plan: show_plan(plan) }
    :decided(verdict, note) => EntryView { by, at, event: "decided", verdict, note }
    :canceled => EntryView { by, at, event: "canceled" }
    :recorded(step, happened_at) => EntryView { by, at, event: step.name, happened_at }
    :trays_changed(previous_trays, trays) => EntryView {
      by,
      at,
      event: "trays_changed",
      trays,
      previous_trays,
    }
  }
}
