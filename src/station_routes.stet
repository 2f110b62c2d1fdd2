// The routes for racks and decks, which work alike.
import json { Json }
import server/http { Request, Response, SignedIn, Staff }
import server/verbs { Verbs }
import ./api { Listing, Paging }
import ./kitchen { Capacity, Kind }
import ./planner
import ./state { database }

pub fn add_routes(edit router: http.Router<Text>) {
  router.read("GET /racks", list_racks)
  router.read("GET /decks", list_decks)
  router.write("PUT /racks/:name", set_rack)
  router.write("PUT /decks/:name", set_deck)
}

data Setting is Json { capacity: Capacity }
data StationView is Json { name: Text, capacity: Int }

fn list_racks(_: SignedIn<Text>, request: Request, paging: Paging) -> Listing<StationView> {
  list(request, :rack, paging)
}

fn list_decks(_: SignedIn<Text>, request: Request, paging: Paging) -> Listing<StationView> {
  list(request, :deck, paging)
}

fn list(request: Request, kind: Kind, paging: Paging) -> Listing<StationView> {
  database.read(request, state => {
    rows = state.capacities.all().under(kind.name)
    api.listing(rows.page(paging.from, paging.limit, ((_, name), capacity) => {
      StationView { name, capacity }
    }))
  })
}

fn set_rack(lead: Staff<Text>, request: Request, name: Str, setting: Setting) -> Response {
  set(lead, request, :rack, name, setting.capacity)
}

fn set_deck(lead: Staff<Text>, request: Request, name: Str, setting: Setting) -> Response {
  set(lead, request, :deck, name, setting.capacity)
}

fn set(lead: Staff<Text>, request: Request, kind: Kind, name: Str, capacity: Capacity) -> Response {
  valid_name = api.valid_name(name)
  database.write(request, lead, (state, tx) => {
    planner.set_capacity(edit state, tx.now, kind, valid_name, capacity)
    http.json_of(200, StationView { name, capacity })
  })
}
