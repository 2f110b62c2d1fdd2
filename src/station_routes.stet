// The routes for racks and decks, which work alike.
import error
import json { Json }
import server/http { Request, Response, SignedIn, Staff }
import server/verbs { Verbs }
import ./api { Listing, Paging }
import ./kitchen { Capacity, Kind, station_key }
import ./planner
import ./queries
import ./schedule { Window }
import ./state { database }

pub fn add_routes(edit router: http.Router<Text>) {
  router.read("GET /racks", list_racks)
  router.read("GET /decks", list_decks)
  router.read("GET /racks/:name", show_rack)
  router.read("GET /decks/:name", show_deck)
  router.write("PUT /racks/:name", set_rack)
  router.write("PUT /decks/:name", set_deck)
}

// The routes above that take a query. src/queries.stet refuses any other query name.
pub const route_queries: List<queries.RouteQuery> = [
  queries.of<Paging>("/racks"),
  queries.of<Paging>("/decks"),
]

data Setting is Json { capacity: Capacity }
data StationView is Json { name: Text, capacity: Int }

fn list_racks(_: SignedIn<Text>, request: Request, paging: Paging) -> Listing<StationView> {
  list(request, :rack, paging)
}

fn list_decks(_: SignedIn<Text>, request: Request, paging: Paging) -> Listing<StationView> {
  list(request, :deck, paging)
}

fn list(request: Request, kind: Kind, paging: Paging) -> Listing<StationView> {
  database.read(request, state => {
    rows = state.capacities.all().under(kind.name)
    api.listing(rows.page(paging.from, paging.limit, ((_, name), capacity) => {
      StationView { name, capacity }
    }))
  })
}

data BookingView { batch: Text, baker: Text, trays: Int, start: Moment, end: Moment }
data ScheduleView is Json { name: Text, capacity: Int, bookings: List<BookingView> }

fn show_rack(_: SignedIn<Text>, request: Request, name: Str) -> ScheduleView {
  show(request, :rack, name)
}

fn show_deck(_: SignedIn<Text>, request: Request, name: Str) -> ScheduleView {
  show(request, :deck, name)
}

// A station has a limited number of open bookings, so they don't come in pages.
fn show(request: Request, kind: Kind, name: Str) -> ScheduleView {
  key = station_key(kind, name)
  database.read(request, state => {
    capacity = error.found(state.capacities.get(key))
    var bookings = state.batches.all_with_key(it => it.station, key).map(row => {
      dough = row.value()
      booking = dough.booking(kind) else panic("the index only has batches that have a booking")
      Window { start, end } = booking.window
      BookingView { batch: row.key(), baker: dough.baker, trays: dough.trays, start, end }
    })

    bookings.sort_by(booking => booking.start)
    ScheduleView { name, capacity, bookings }
  })
}

fn set_rack(lead: Staff<Text>, request: Request, name: Str, setting: Setting) -> Response {
  set(lead, request, :rack, name, setting.capacity)
}

fn set_deck(lead: Staff<Text>, request: Request, name: Str, setting: Setting) -> Response {
  set(lead, request, :deck, name, setting.capacity)
}

fn set(lead: Staff<Text>, request: Request, kind: Kind, name: Str, capacity: Capacity) -> Response {
  valid_name = api.valid_name(name)
  database.write(request, lead, (state, tx) => {
    planner.set_capacity(edit state, tx.now, kind, valid_name, capacity)
    http.json_of(200, StationView { name, capacity })
  })
}
