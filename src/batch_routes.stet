// The routes for batches.
import error
import format
import json { Json }
import server/http { Created, Reply, Request, Response, SignedIn, Staff }
import server/saved_state { Tx }
import server/verbs { Verbs }
import ./api { Listing, Paging }
import ./batch { Note, Step, Verdict }
import ./kitchen { Name }
import ./plan { Plan }
import ./planner
import ./queries
import ./schedule { Trays }
import ./search { Wish }
import ./state { database, State }
import ./views { BatchView, DeckTime, EntryView, Find, PlanView, RackTime }

pub fn add_routes(edit router: http.Router<Text>) {
  router.write("POST /batches", add)
  router.read("GET /batches", list)
  router.read("GET /batches/held", list_held)
  router.read("GET /batches/:id", show)
  router.read("GET /batches/:id/history", show_history)
  router.write("POST /batches/:id/steps", record)
  router.write("PUT /batches/:id/plan", reschedule)
  router.write("PUT /batches/:id/trays", set_trays)
  router.write("POST /batches/:id/cancel", cancel)
  router.write("POST /batches/:id/decisions", decide)
}

// The routes above that take a query. src/queries.stet refuses any other query name.
pub const route_queries: List<queries.RouteQuery> = [
  queries.of<BatchQuery>("/batches"),
  queries.of<Paging>("/batches/held"),
  queries.of<Paging>("/batches/:id/history"),
]

fn view(state: State, id: Str, now: Moment) -> BatchView {
  views.show_batch(id, error.found(state.batches.get(id)), now)
}

// A plan is either sent by hand or searched for.
type Asked = by_hand(Plan) | search(Find)

fn search_alone(find: Find, has_plan: Bool) -> Asked {
  error.check(not has_plan, "send a plan or find, but not both")
  :search(find)
}

// The plan that was sent, or else the one that `search` finds.
fn Asked.choose_plan(self, now: Moment, search: fn(Wish) -> Plan? fails error.Error) -> Plan {
  match self {
    :by_hand(sent) => sent
    :search(find) => search(views.read_wish(find, now))
      else fail error.conflict("no plan fits between from and until", code: "no_room")
  }
}

fn Asked.is_preview(self) -> Bool { self is :search(find) and find.preview }

data Preview is Json { plan: PlanView }

// A preview edits nothing, and this keeps it from using up an idempotency key too.
fn preview(edit tx: Tx, plan: Plan) -> Response {
  tx.rollback()
  http.json_of(200, Preview { plan: views.show_plan(plan) })
}

data NewBatch { recipe: Name, trays: Trays, plan: PlanView?, find: Find? }
NewBatch is Json { null_is_none = false }

fn NewBatch.read(self) -> Asked {
  if @find is some(find) { return search_alone(find, @plan is not none) }
  :by_hand(views.read_plan(error.check_field("plan", @plan, "is needed")))
}

fn add(caller: SignedIn<Text>, request: Request, new: NewBatch) -> Response {
  asked = new.read()
  database.write(request, caller, (state, tx) => {
    id = tx.new_id()
    plan = asked.choose_plan(tx.now, wish => {
      planner.find_for_new_batch(state, tx, id, new.recipe, new.trays, wish)
    })

    if asked.is_preview() { return preview(edit tx, plan) }

    // allow(slow-guard): The guard is one lookup by key.
    planner.add_batch(edit state, tx, id, new.recipe, new.trays, plan)
    Created(view(state, id, tx.now)).respond()
  })
}

fn show(_: SignedIn<Text>, request: Request, id: Str) -> BatchView {
  now = Clock.now()
  database.read(request, state => view(state, id, now))
}

data BatchQuery is http.Query { baker: Text?, paging: format.Flat<Paging> }

// The newest batch comes first.
fn list(_: SignedIn<Text>, request: Request, query: BatchQuery) -> Listing<BatchView> {
  Paging { from, limit } = query.paging.value
  now = Clock.now()
  database.read(request, state => api.listing(match query.baker {
    some(name) => state.batches
      .all_with_key(it => it.baker, name)
      .reversed()
      .page(from, limit, (id, row) => views.show_batch(id, row, now))
    none =>
      state.batches.all().reversed().page(from, limit, (id, row) => views.show_batch(id, row, now))
  }))
}

// The batch that has been held the longest comes first.
fn list_held(_: SignedIn<Text>, request: Request, paging: Paging) -> Listing<BatchView> {
  now = Clock.now()
  database.read(request, state => {
    held = state.batches.all_by(it => it.held_after).before(now)
    api.listing(held.page(paging.from, paging.limit, (id, row) => views.show_batch(id, row, now)))
  })
}

fn show_history(
  _: SignedIn<Text>,
  request: Request,
  id: Str,
  paging: Paging,
) -> Listing<EntryView> {
  database.read(request, state => {
    if not state.batches.has(id) { fail error.not_found() }
    entries = state.history.all().under(id)
    api.listing(entries.page(paging.from, paging.limit, (_, entry) => views.show_entry(entry)))
  })
}

// A step with no time was taken just now.
data NewStep is Json { step: Step, at: Moment? }

fn record(caller: SignedIn<Text>, request: Request, id: Str, new: NewStep) -> Response {
  database.write(request, caller, (state, tx) => {
    planner.record(edit state, tx, id, new.step, api.valid_time(new.at else tx.now))
    http.json_of(200, view(state, id, tx.now))
  })
}

data NewPlan { proof: RackTime?, bake: DeckTime?, find: Find? }
NewPlan is Json { null_is_none = false }

fn NewPlan.read(self) -> Asked {
  if @find is some(find) {
    return search_alone(find, @proof is not none or @bake is not none)
  }

  proof_time = error.check_field("proof", @proof, "is needed")
  bake_time = error.check_field("bake", @bake, "is needed")
  :by_hand(views.read_plan(PlanView { proof: proof_time, bake: bake_time }))
}

fn reschedule(caller: SignedIn<Text>, request: Request, id: Str, new: NewPlan) -> Response {
  asked = new.read()
  database.write(request, caller, (state, tx) => {
    plan = asked.choose_plan(tx.now, wish => planner.find_for_booked_batch(state, tx, id, wish))
    if asked.is_preview() { return preview(edit tx, plan) }

    planner.reschedule(edit state, tx, id, plan)
    http.json_of(200, view(state, id, tx.now))
  })
}

data NewTrays is Json { trays: Trays }

fn set_trays(caller: SignedIn<Text>, request: Request, id: Str, new: NewTrays) -> Response {
  database.write(request, caller, (state, tx) => {
    planner.set_trays(edit state, tx, id, new.trays)
    http.json_of(200, view(state, id, tx.now))
  })
}

data NoFields is Json {}

// A cancel takes no body, or `{}`.
fn cancel(
  caller: SignedIn<Text>,
  request: Request,
  id: Str,
  body: http.Body,
  fields: http.Later<NoFields>,
) -> Response {
  if not body.bytes.is_empty() { _ = fields.read() }
  database.write(request, caller, (state, tx) => {
    planner.cancel(edit state, tx, id)
    http.json_of(200, view(state, id, tx.now))
  })
}

data NewDecision is Json { verdict: Verdict, note: Note = "" }

fn decide(lead: Staff<Text>, request: Request, id: Str, new: NewDecision) -> Response {
  database.write(request, lead, (state, tx) => {
    planner.decide(edit state, tx, id, new.verdict, new.note)
    http.json_of(200, view(state, id, tx.now))
  })
}
