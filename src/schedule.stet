// How full a rack or a deck is over time.

pub type Trays = Int where 1 <= it <= 100_000

// A stretch of time that includes its start but not its end, so one may start as another ends.
pub data Window { start: Moment, end: Moment } where start < end

// Some trays on one station for a stretch of time.
pub data Hold { window: Window, trays: Trays }

pub spec fn share(hold: Hold, at: Moment) -> Int {
  if hold.window.start <= at < hold.window.end { hold.trays } else { 0 }
}

pub spec fn total(holds: [Hold], at: Moment) -> Int { holds.sum(hold => share(hold, at)) }

fn trays_at(holds: [Hold], at: Moment) -> Int {
  claim result == total(holds, at)

  holds.sum(hold => if hold.window.start <= at and at < hold.window.end {
    Int(hold.trays)
  } else {
    0
  })
}

pub data Peak { at: Moment, trays: Int }

// Returns the fullest moment that's at or after `from`, and before `until` if there is one.
pub fn peak(holds: [Hold], from: Moment, until: Moment?) -> Peak {
  require is_before(from, until)
  claim from <= result.at and is_before(result.at, until)
  claim result.trays == total(holds, result.at)
  claim every at: Moment {
    if from <= at and is_before(at, until) { total(holds, at) <= result.trays }
  }

  // The total only goes up when a hold starts, so no other moment can be fuller than these.
  var fullest = Peak { at: from, trays: trays_at(holds, from) }
  for done, hold in holds {
    invariant fullest.trays == total(holds, fullest.at) and fullest.trays >= total(holds, from)
    invariant every i in 0..done {
      start = holds[i].window.start
      if from < start and is_before(start, until) { total(holds, start) <= fullest.trays }
    }

    at = hold.window.start
    if from < at and is_before(at, until) {
      trays = trays_at(holds, at)
      if trays > fullest.trays { fullest = Peak { at, trays } }
    }
  }

  prove every at: Moment {
    if from <= at and is_before(at, until) { total(holds, at) <= fullest.trays }
  } by {
    fullest_at_a_start(holds, from, at)
  }

  fullest
}

pub fn is_before(at: Moment, until: Moment?) -> Bool {
  match until {
    some(end) => at < end
    none => true
  }
}

// The last moment up to `at` when a hold started, or `from` if none has started since.
spec fn last_start(holds: [Hold], from: Moment, at: Moment) -> Moment {
  claim from <= result and (result <= at or result == from)
  claim result == from or any hold in holds { hold.window.start == result }
  claim every hold in holds {
    if hold.window.start <= at { hold.window.start <= result }
  }

  last = holds.last() else return from
  earlier = last_start(holds[..holds.size - 1], from, at)
  if earlier < last.window.start <= at { last.window.start } else { earlier }
}

// Every hold that covers `at` also covers the last start before it.
proof fn fullest_at_a_start(holds: [Hold], from: Moment, at: Moment) {
  claim if from <= at {
    total(holds, at) <= total(holds, last_start(holds, from, at))
  }
}
