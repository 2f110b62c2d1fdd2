// What a baker asks a search for, and the best times and stations for that among those with room.
import ./crowding { Crowding }
import ./kitchen { Capacity, Name, Recipe }
import ./plan { Booking, Plan }
import ./schedule { Window }

pub type BakeMinutes = Int where 1 <= it <= 1_440
pub type ProofMinutes = Int where 1 <= it <= 525_600
pub type Preference = earliest | latest

pub data Wish {
  bake_minutes: BakeMinutes,
  proof_minutes: ProofMinutes?,
  from: Moment,
  until: Moment,
  prefer: Preference,
}

pub fn Wish.minutes_on_rack(self, recipe: Recipe) -> ProofMinutes {
  @proof_minutes else max(recipe.min_proof, 1)
}

// The room that one station has for one batch, which may already have `held` some time on it.
pub data Vacancy { name: Name, capacity: Capacity, crowding: Crowding, held: Window? }

// As with a plan that's sent by hand, only the time that's added needs room.
fn Vacancy.has_room(self, window: Window) -> Bool {
  Window { start, end } = window
  held = @held else return @crowding.is_clear(start, end)
  @crowding.is_clear(start, min(end, held.start)) and @crowding.is_clear(max(start, held.end), end)
}

fn any_has_room(stations: [Vacancy], window: Window) -> Bool {
  stations.any(station => station.has_room(window))
}

// Books the smallest station that has room, and of those the first by name.
fn smallest_with_room(stations: [Vacancy], window: Window) -> Booking {
  with_room = stations.filter(station => station.has_room(window))
  best = with_room.min_by(station => (station.capacity, station.name[..]))
    else panic("a time is only chosen if some station has room then")
  Booking { station: best.name, window }
}

// A start is a whole minute, so a search counts in minutes since 1970.
const micros_per_minute = 60_000_000

fn minute_of(at: Moment) -> Int { at.micros().floor_div(micros_per_minute) }

fn first_minute_from(at: Moment) -> Int { at.micros().ceil_div(micros_per_minute) }

fn window_at(minute: Int, minutes: Int) -> Window {
  Window {
    start: Moment.from_seconds(minute * 60),
    end: Moment.from_seconds((minute + minutes) * 60),
  }
}

fn Wish.first_start(self, now: Moment) -> Int { max(minute_of(now) + 1, first_minute_from(@from)) }

fn Wish.last_bake_start(self) -> Int { minute_of(@until) - @bake_minutes }

// The best plan for dough that hasn't started to rise.
pub fn Wish.find_both(
  self,
  now: Moment,
  recipe: Recipe,
  racks: [Vacancy],
  decks: [Vacancy],
) -> Plan? {
  proof_minutes = @minutes_on_rack(recipe)

  // Of the proofs that end by a bake, the last to start leaves the shortest wait on the bench.
  var last_proof: Int? = none, best: (Int, Int)? = none
  for bake in @first_start(now) + proof_minutes..@last_bake_start() + 1 {
    if any_has_room(racks, window_at(bake - proof_minutes, proof_minutes)) {
      last_proof = bake - proof_minutes
    }

    if last_proof is some(start)
        and bake - start <= recipe.max_proof
        and any_has_room(decks, window_at(bake, @bake_minutes)) {
      best = (start, bake)
      if @prefer is :earliest { break }
    }
  }

  (proof_start, bake_start) = try best
  Plan {
    rack: smallest_with_room(racks, window_at(proof_start, proof_minutes)),
    deck: smallest_with_room(decks, window_at(bake_start, @bake_minutes)),
  }
}

// The best bake that starts no sooner than `ready`, and no later than `deadline` if there is one.
pub fn Wish.find_bake(
  self,
  now: Moment,
  ready: Moment,
  deadline: Moment?,
  decks: [Vacancy],
) -> Booking? {
  first = max(@first_start(now), first_minute_from(ready))
  last = min(@last_bake_start(), minute_of(deadline else @until))
  var best: Int? = none
  for bake in first..last + 1 {
    if any_has_room(decks, window_at(bake, @bake_minutes)) {
      best = bake
      if @prefer is :earliest { break }
    }
  }

  smallest_with_room(decks, window_at(try best, @bake_minutes))
}
