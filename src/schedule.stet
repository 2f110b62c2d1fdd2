// How full a rack or a deck is over time.

pub type Trays = Int where 1 <= it <= 100_000

// A stretch of time that includes its start but not its end, so one may start as another ends.
pub data Window { start: Moment, end: Moment } where start < end

// Part of a Window. It's empty unless `from` is before `until`.
pub data Part { from: Moment, until: Moment }

// Only the time that a booking adds needs room. If its batch already has `own` on that station,
// that's the part before `own` and the part after it.
pub fn Window.added_to(self, own: Window) -> (Part, Part) {
  (
    Part { from: @start, until: min(@end, own.start) },
    Part { from: max(@start, own.end), until: @end },
  )
}

// Some trays on one station for a stretch of time.
pub data Load { window: Window, trays: Trays }

pub spec fn share(load: Load, at: Moment) -> Int {
  if load.window.start <= at < load.window.end { load.trays } else { 0 }
}

pub spec fn total(loads: [Load], at: Moment) -> Int { loads.sum(load => share(load, at)) }

fn trays_at(loads: [Load], at: Moment) -> Int {
  claim result == total(loads, at)

  loads.sum(load => if load.window.start <= at and at < load.window.end {
    Int(load.trays)
  } else {
    0
  })
}

pub data Peak { at: Moment, trays: Int }

// Returns the fullest moment that's at or after `from`, and before `until` if there is one.
pub fn peak(loads: [Load], from: Moment, until: Moment?) -> Peak {
  require is_before(from, until)
  claim from <= result.at and is_before(result.at, until)
  claim result.trays == total(loads, result.at)
  claim every at: Moment {
    if from <= at and is_before(at, until) { total(loads, at) <= result.trays }
  }

  // The total only goes up when a load starts, so no other moment can be fuller than these.
  var fullest = Peak { at: from, trays: trays_at(loads, from) }
  for done, load in loads {
    invariant fullest.trays == total(loads, fullest.at) and fullest.trays >= total(loads, from)
    invariant every i in 0..done {
      start = loads[i].window.start
      if from < start and is_before(start, until) { total(loads, start) <= fullest.trays }
    }

    at = load.window.start
    if from < at and is_before(at, until) {
      trays = trays_at(loads, at)
      if trays > fullest.trays { fullest = Peak { at, trays } }
    }
  }

  prove every at: Moment {
    if from <= at and is_before(at, until) { total(loads, at) <= fullest.trays }
  } by {
    fullest_at_a_start(loads, from, at)
  }

  fullest
}

pub fn is_before(at: Moment, until: Moment?) -> Bool {
  match until {
    some(end) => at < end
    none => true
  }
}

// The last moment up to `at` when a load started, or `from` if none has started since.
spec fn last_start(loads: [Load], from: Moment, at: Moment) -> Moment {
  claim from <= result and (result <= at or result == from)
  claim result == from or any load in loads { load.window.start == result }
  claim every load in loads {
    if load.window.start <= at { load.window.start <= result }
  }

  last = loads.last() else return from
  earlier = last_start(loads[..loads.size - 1], from, at)
  if earlier < last.window.start <= at { last.window.start } else { earlier }
}

// Every load that covers `at` also covers the last start before it.
proof fn fullest_at_a_start(loads: [Load], from: Moment, at: Moment) {
  claim if from <= at {
    total(loads, at) <= total(loads, last_start(loads, from, at))
  }
}
