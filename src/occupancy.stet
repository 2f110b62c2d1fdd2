// How many trays are booked on each station, and the proof that the index finds them all.
part of state

// The trays that one batch has booked on a station at one moment.
spec fn trays_on(row: Batch, kind: Kind, name: Str, at: Moment) -> Int {
  booking = row.open_booking(kind) else return 0
  if booking.station == name and booking.window.start <= at < booking.window.end {
    row.trays
  } else {
    0
  }
}

// The same for every batch there is, whatever the index says.
pub spec fn State.booked(self, kind: Kind, name: Str, at: Moment) -> Int {
  @batches.sum(row => trays_on(row, kind, name, at))
}

spec fn bookings_on(row: Batch, kind: Kind, name: Str) -> Int {
  if row.open_booking(kind) is some(booking) and booking.station == name { 1 } else { 0 }
}

pub spec fn State.open_bookings(self, kind: Kind, name: Str) -> Int {
  @batches.sum(row => bookings_on(row, kind, name))
}

// A station that was never set up holds nothing.
pub spec fn State.capacity(self, kind: Kind, name: Str) -> Int {
  @capacities.row(station_key(kind, name)) else 0
}

// No station is overbooked at any moment from `now` on. Earlier ones are left out, since a lead may
// lower a capacity below what was once booked.
pub spec fn State.fits_from(self, now: Moment) -> Bool {
  every kind: Kind, name: Text, at: Moment {
    if at >= now { @booked(kind, name, at) <= @capacity(kind, name) }
  }
}

// Trays are only added where they fit. Unlike `fits_from`, this covers a booking's minutes in the
// past, and doesn't depend on the clock or on the rows that were saved before.
pub spec fn State.only_fills_free_room(self, before: State) -> Bool {
  every kind: Kind, name: Text, at: Moment {
    @booked(kind, name, at) <= max(before.booked(kind, name, at), @capacity(kind, name))
  }
}

spec fn is_booked_now(row: Batch, kind: Kind, now: Moment) -> Bool {
  row.open_booking(kind) is some(booking) and booking.has_begun(now) and not booking.has_ended(now)
}

// Dough that had room for the present, and is still on a rack or in the oven, still has room.
pub spec fn State.frees_no_room_in_use(self, before: State, now: Moment) -> Bool {
  every id: Text, kind: Kind {
    if before.batches.row(id) is some(was)
        and was.is_under_way(kind)
        and is_booked_now(was, kind, now) {
      @batches.row(id) is some(row)
        and (is_booked_now(row, kind, now) or not row.is_under_way(kind))
    }
  }
}

// Whether the batch `id` could have this booking in place of any that it has. That takes a station
// that was set up, a place in its quota, and room at each moment that it would make fuller.
pub spec fn State.could_book(self, id: Str, trays: Int, kind: Kind, wanted: Booking) -> Bool {
  own = if @batches.row(id) is some(row) { bookings_on(row, kind, wanted.station) } else { 0 }
  @capacities.row(station_key(kind, wanted.station)) is not none
    and @open_bookings(kind, wanted.station) - own < 5_000
    and every at: Moment {
      if wanted.window.start <= at < wanted.window.end {
        @booked_by_others(id, kind, wanted.station, at) + trays
          <= max(@booked(kind, wanted.station, at), @capacity(kind, wanted.station))
      }
    }
}

pub spec fn State.booked_by_others(self, id: Str, kind: Kind, name: Str, at: Moment) -> Int {
  own = if @batches.row(id) is some(row) { trays_on(row, kind, name, at) } else { 0 }
  @booked(kind, name, at) - own
}

pub proof fn new_state_fits(now: Moment) { claim State {}.fits_from(now) }

pub fn State.count_open(self, kind: Kind, name: Str) -> Int {
  claim result == min(@open_bookings(kind, name), 1 << 50)

  key = station_key(kind, name)
  count = @batches.count_by(it => it.station, key)
  proof index_counts_all(@batches.contents(), @batches.rows_with(it => it.station, key), kind, name)
  count
}

// The index lists as many batches as have an open booking on the station.
proof fn index_counts_all(
  rows: SpecMap<Text, Batch>,
  listed: SpecMap<Text, Batch>,
  kind: Kind,
  name: Str,
) {
  require every id: Text {
    listed.has(id) == (rows.get(id) is some(row) and bookings_on(row, kind, name) == 1)
  }

  claim listed.size() == rows.entry_list().sum(entry => bookings_on(entry.value, kind, name))
  decreases rows.size()

  if rows.entry_list().last() is some(last) {
    index_counts_all(rows.without(last.key), listed.without(last.key), kind, name)
  }
}

fn State.loads(self, kind: Kind, name: Str) -> List<Load> {
  claim every at: Moment { schedule.total(result, at) == @booked(kind, name, at) }

  ids = @batches.all_with_key(it => it.station, station_key(kind, name)).keys()
  var loads = List<Load>()
  for done, id in ids {
    invariant every at: Moment {
      schedule.total(loads, at) == sum_under(@batches.contents(), ids[..done], kind, name, at)
    }

    dough = @batches.get(id) else panic("the index only has batches that exist")
    booking = dough.booking(kind) else panic("the index only has batches that have a booking")
    loads.push(Load { window: booking.window, trays: dough.trays })
  }

  prove every at: Moment {
    sum_under(@batches.contents(), ids, kind, name, at) == @booked(kind, name, at)
  } by {
    others_add_nothing(@batches.contents(), ids, kind, name, at)
  }

  loads
}

// The trays that the batches with these ids have booked on a station at one moment.
spec fn sum_under(
  rows: SpecMap<Text, Batch>,
  ids: [Text],
  kind: Kind,
  name: Str,
  at: Moment,
) -> Int {
  ids.sum(id => if rows.get(id) is some(row) { trays_on(row, kind, name, at) } else { 0 })
}

// A total over all of the rows only needs those that the index lists.
proof fn others_add_nothing(
  rows: SpecMap<Text, Batch>,
  ids: [Text],
  kind: Kind,
  name: Str,
  at: Moment,
) {
  require every i in 0..ids.size, j in 0..i { ids[i] != ids[j] }
  require every id: Text {
    if rows.get(id) is some(row) and not ids.has(id) { trays_on(row, kind, name, at) == 0 }
  }

  claim sum_under(rows, ids, kind, name, at)
    == rows.entry_list().sum(entry => trays_on(entry.value, kind, name, at))

  if ids.last() is some(last) {
    others_add_nothing(rows.without(last), ids[..ids.size - 1], kind, name, at)
  }
}

// A station's fullest moment that's at or after `from`, and before `until` if there is one.
pub fn State.peak(self, kind: Kind, name: Str, from: Moment, until: Moment?) -> Peak {
  require schedule.is_before(from, until)
  claim from <= result.at and schedule.is_before(result.at, until)
  claim result.trays == @booked(kind, name, result.at)
  claim every at: Moment {
    if from <= at and schedule.is_before(at, until) { @booked(kind, name, at) <= result.trays }
  }

  schedule.peak(@loads(kind, name), from, until)
}

pub fn State.crowding(self, kind: Kind, name: Str, limit: Int) -> Crowding {
  claim every at: Moment { result.is_over(at) == (@booked(kind, name, at) > limit) }

  Crowding(@loads(kind, name), limit)
}

// A moment of a booking when its station has more than `capacity` trays. Its batch's `own` time
// there is left out, since a capacity may have been lowered below what was booked in the past.
pub fn State.find_excess(self, kind: Kind, booking: Booking, own: Window?, capacity: Int) -> Peak? {
  claim (result is none) == every at: Moment {
    if booking.adds(at, own) { @booked(kind, booking.station, at) <= capacity }
  }

  Booking { station, window } = booking
  skipped = own else return @peak_over(capacity, kind, station, window.start, window.end)
  (earlier, later) = window.added_to(skipped)
  @peak_over(capacity, kind, station, earlier.from, earlier.until)
    else @peak_over(capacity, kind, station, later.from, later.until)
}

fn State.peak_over(self, limit: Int, kind: Kind, name: Str, from: Moment, until: Moment) -> Peak? {
  claim (result is none) == every at: Moment {
    if from <= at < until { @booked(kind, name, at) <= limit }
  }

  if until <= from { return none }
  fullest = @peak(kind, name, from, until)
  if fullest.trays > limit { fullest } else { none }
}
