// What counts as now. The store rounds `now` down to the millisecond, and a baker's clock may not,
// so the present is all of the millisecond that `now` begins.

const tick = 1ms

// The first moment that's later than now.
pub fn just_after(now: Moment) -> Moment { now + tick }

pub fn is_to_come(at: Moment, now: Moment) -> Bool { at - now >= tick }
