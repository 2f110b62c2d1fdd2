// Plans and batches as JSON. These have their own types, so that the stored ones can change.
import error
import json { Json }
import ./batch { Batch, Booking, Entry, Plan }
import ./kitchen { Name }
import ./schedule { Window }

pub data RackTime is Json { rack: Name, start: Moment, end: Moment }
pub data DeckTime is Json { deck: Name, start: Moment, end: Moment }
pub data PlanView is Json { proof: RackTime, bake: DeckTime }

pub fn read_plan(sent: PlanView) -> Plan {
  Plan {
    rack: read_booking(sent.proof.rack, sent.proof.start, sent.proof.end),
    deck: read_booking(sent.bake.deck, sent.bake.start, sent.bake.end),
  }
}

fn read_booking(station: Name, start: Moment, end: Moment) -> Booking {
  error.check(start < end, "a booking has to end after it starts", code: "out_of_order")
  Booking { station, window: Window { start, end } }
}

fn show_plan(plan: Plan) -> PlanView {
  Plan { rack, deck } = plan
  PlanView {
    proof: RackTime { rack: rack.station, start: rack.window.start, end: rack.window.end },
    bake: DeckTime { deck: deck.station, start: deck.window.start, end: deck.window.end },
  }
}

pub data BatchView { id: Text, baker: Text, recipe: Text, trays: Int, plan: PlanView }
pub BatchView is Json { writes_null = true }

pub fn show_batch(id: Str, shown: Batch) -> BatchView {
  BatchView {
    id,
    baker: shown.baker,
    recipe: shown.recipe,
    trays: shown.trays,
    plan: show_plan(shown.plan),
  }
}

// The fields after `event` are left out where they don't apply.
pub data EntryView is Json { by: Text, at: Moment, event: Text, plan: PlanView? = none }

pub fn show_entry(entry: Entry) -> EntryView {
  Entry { by, at, event } = entry
  match event {
    :booked(plan) => EntryView { by, at, event: "booked", plan: show_plan(plan) }
  }
}
