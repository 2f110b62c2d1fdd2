// What a baker asks a search for, and the best times and stations for that among those with room.
import ./crowding { Crowding }
import ./kitchen { Capacity, Name, Recipe }
import ./plan { Booking, Plan }
import ./present { just_after }
import ./schedule { Window }

pub type BakeMinutes = Int where 1 <= it <= 1_440
pub type ProofMinutes = Int where 1 <= it <= 525_600
pub type Preference = earliest | latest

pub data Wish {
  bake_minutes: BakeMinutes,
  proof_minutes: ProofMinutes?,
  from: Moment,
  until: Moment,
  prefer: Preference,
}

pub fn Wish.minutes_on_rack(self, recipe: Recipe) -> ProofMinutes {
  @proof_minutes else max(recipe.min_proof, 1)
}

// What a wish asks for, in the words of README.md and apart from how the search works it out.
spec fn Wish.may_start(self, at: Moment, now: Moment) -> Bool {
  at.micros() % 60_000_000 == 0 and at.micros() - now.micros() >= 1_000 and at >= @from
}

pub spec fn Wish.proof_micros(self, recipe: Recipe) -> Int {
  60_000_000 * (@proof_minutes else if recipe.min_proof == 0 { 1 } else { recipe.min_proof })
}

pub spec fn Wish.suits_proof(self, window: Window, now: Moment, recipe: Recipe) -> Bool {
  @may_start(window.start, now)
    and window.end.micros() - window.start.micros() == @proof_micros(recipe)
}

pub spec fn Wish.suits_bake(self, window: Window, now: Moment) -> Bool {
  @may_start(window.start, now)
    and window.end.micros() - window.start.micros() == @bake_minutes * 60_000_000
    and window.end <= @until
}

// `deadline` is when rising dough would be held, if it would.
pub spec fn Wish.prefers(self, bake: Window, other: Window, deadline: Moment?) -> Bool {
  match (@prefer, has_time_to_spare(bake, deadline), has_time_to_spare(other, deadline)) {
    (:latest, true, true) => bake.start > other.start
    (:latest, true, false) => true
    (:latest, false, true) => false
    else => bake.start < other.start
  }
}

spec fn has_time_to_spare(bake: Window, deadline: Moment?) -> Bool {
  if deadline is some(bake_by) { bake_by.micros() - bake.start.micros() >= 5 * 60_000_000 }
}

// The room that one station has for one batch, which may already have some time of its `own` there.
pub data Vacancy { name: Name, capacity: Capacity, crowding: Crowding, own: Window? }

// As with a plan that's sent by hand, only the time that's added needs room.
pub spec fn Vacancy.fits(self, window: Window) -> Bool {
  every at: Moment {
    if window.start <= at < window.end and @crowding.is_over(at) {
      @own is some(own) and own.start <= at < own.end
    }
  }
}

pub fn Vacancy.has_room(self, window: Window) -> Bool {
  claim result == @fits(window)

  own = @own else return @crowding.is_clear(window.start, window.end)
  (earlier, later) = window.added_to(own)
  @crowding.is_clear(earlier.from, earlier.until) and @crowding.is_clear(later.from, later.until)
}

pub spec fn any_fits(stations: [Vacancy], window: Window) -> Bool {
  any station in stations { station.fits(window) }
}

fn any_has_room(stations: [Vacancy], window: Window) -> Bool {
  claim result == any_fits(stations, window)

  stations.any(station => station.has_room(window))
}

// Whether a booking is on the smallest station that has room, and of those the first by name.
pub spec fn is_on_smallest(stations: [Vacancy], booking: Booking) -> Bool {
  any chosen in stations {
    chosen.name == booking.station and chosen.fits(booking.window) and every other in stations {
      if other.fits(booking.window) {
        chosen.capacity < other.capacity
          or (chosen.capacity == other.capacity and not (other.name < chosen.name))
      }
    }
  }
}

fn smallest_with_room(stations: [Vacancy], window: Window) -> Booking {
  proved require any_fits(stations, window)
  claim result.window == window and is_on_smallest(stations, result)

  with_room = stations.filter(station => station.has_room(window))
  best = with_room.min_by(station => (station.capacity, station.name[..]))
    else panic("a time is only chosen if some station has room then")
  Booking { station: best.name, window }
}

// A start is a whole minute, so a search counts in minutes since 1970.
const micros_per_minute = 60_000_000

fn minute_of(at: Moment) -> Int { at.micros().floor_div(micros_per_minute) }

fn first_minute_from(at: Moment) -> Int { at.micros().ceil_div(micros_per_minute) }

fn window_at(minute: Int, minutes: Int) -> Window {
  Window {
    start: Moment.from_seconds(minute * 60),
    end: Moment.from_seconds((minute + minutes) * 60),
  }
}

fn Wish.first_start(self, now: Moment) -> Int { first_minute_from(max(just_after(now), @from)) }

fn Wish.last_bake_start(self) -> Int { minute_of(@until) - @bake_minutes }

// Whether a proof and a bake are as wished and within the recipe's maximum, and both have room.
pub spec fn Wish.allows_both(
  self,
  now: Moment,
  recipe: Recipe,
  racks: [Vacancy],
  decks: [Vacancy],
  on_rack: Window,
  on_deck: Window,
) -> Bool {
  @suits_proof(on_rack, now, recipe)
    and @suits_bake(on_deck, now)
    and on_rack.end <= on_deck.start
    and on_deck.start.micros() - on_rack.start.micros() <= recipe.max_proof * 60_000_000
    and any_fits(racks, on_rack)
    and any_fits(decks, on_deck)
}

// The best plan for dough that hasn't started to rise.
pub fn Wish.find_both(
  self,
  now: Moment,
  recipe: Recipe,
  racks: [Vacancy],
  decks: [Vacancy],
) -> Plan? {
  claim if result is some(found) {
    @allows_both(now, recipe, racks, decks, found.rack.window, found.deck.window)
      and is_on_smallest(racks, found.rack)
      and is_on_smallest(decks, found.deck)
  }

  claim every on_rack: Window, on_deck: Window {
    if @allows_both(now, recipe, racks, decks, on_rack, on_deck) {
      result is some(found)
        and (@prefers(found.deck.window, on_deck, deadline: none)
          or (found.deck.window == on_deck and on_rack.end <= found.rack.window.end))
    }
  }

  proof_minutes = @minutes_on_rack(recipe)

  // Of the proofs that end by a bake, the last leaves the shortest wait on the bench.
  var last_proof: Window? = none, best: (Window, Window)? = none
  for minute in @first_start(now) + proof_minutes..@last_bake_start() + 1 {
    invariant if last_proof is some(last) {
      @suits_proof(last, now, recipe)
        and any_fits(racks, last)
        and last.end.micros() < minute * micros_per_minute
    }

    invariant every on_rack: Window {
      if @suits_proof(on_rack, now, recipe)
          and any_fits(racks, on_rack)
          and on_rack.end.micros() < minute * micros_per_minute {
        last_proof is some(last) and on_rack.end <= last.end
      }
    }

    invariant if best is some((on_rack, on_deck)) {
      @prefer is :latest
        and @allows_both(now, recipe, racks, decks, on_rack, on_deck)
        and on_deck.start.micros() < minute * micros_per_minute
    }

    invariant every on_rack: Window, on_deck: Window {
      if @allows_both(now, recipe, racks, decks, on_rack, on_deck)
          and on_deck.start.micros() < minute * micros_per_minute {
        best is some((best_proof, best_bake))
          and (on_deck.start < best_bake.start
            or (on_deck == best_bake and on_rack.end <= best_proof.end))
      }
    }

    (just_before, bake) =
      (window_at(minute - proof_minutes, proof_minutes), window_at(minute, @bake_minutes))
    if any_has_room(racks, just_before) { last_proof = just_before }
    if last_proof is some(last)
        and bake.start - last.start <= 1m * recipe.max_proof
        and any_has_room(decks, bake) {
      best = (last, bake)
      if @prefer is :earliest { break }
    }
  }

  (on_rack, on_deck) = try best
  Plan { rack: smallest_with_room(racks, on_rack), deck: smallest_with_room(decks, on_deck) }
}

pub spec fn Wish.allows_bake(
  self,
  now: Moment,
  ready: Moment,
  deadline: Moment?,
  decks: [Vacancy],
  on_deck: Window,
) -> Bool {
  @suits_bake(on_deck, now)
    and ready <= on_deck.start <= (deadline else on_deck.start)
    and any_fits(decks, on_deck)
}

// The latest bake starts this long before its deadline, so that a baker has time to start it.
const time_to_spare = 5m

// The best bake that starts no sooner than `ready`, and no later than `deadline` if there is one.
pub fn Wish.find_bake(
  self,
  now: Moment,
  ready: Moment,
  deadline: Moment?,
  decks: [Vacancy],
) -> Booking? {
  claim if result is some(found) {
    @allows_bake(now, ready, deadline, decks, found.window) and is_on_smallest(decks, found)
  }

  claim every on_deck: Window {
    if @allows_bake(now, ready, deadline, decks, on_deck) {
      result is some(found)
        and (@prefers(found.window, on_deck, deadline) or found.window == on_deck)
    }
  }

  first = max(@first_start(now), first_minute_from(ready))
  last = min(@last_bake_start(), minute_of(deadline else @until))
  var best: Window? = none
  for minute in first..last + 1 {
    invariant if best is some(found) {
      @prefer is :latest
        and @allows_bake(now, ready, deadline, decks, found)
        and has_time_to_spare(found, deadline)
    }

    invariant every on_deck: Window {
      if @allows_bake(now, ready, deadline, decks, on_deck)
          and on_deck.start.micros() < minute * micros_per_minute {
        best is some(found) and on_deck.start <= found.start
      }
    }

    bake = window_at(minute, @bake_minutes)
    if any_has_room(decks, bake) {
      // A bake that's too close to the deadline is only taken if it's the first that fits.
      is_too_close = deadline is some(bake_by) and bake_by - bake.start < time_to_spare
      if best is none or not is_too_close { best = bake }
      if @prefer is :earliest or is_too_close { break }
    }
  }

  smallest_with_room(decks, try best)
}
