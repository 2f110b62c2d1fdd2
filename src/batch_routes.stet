// The routes for batches.
import error
import json { Json }
import server/http { Created, Reply, Request, Response, SignedIn }
import server/verbs { Verbs }
import ./kitchen { Name }
import ./planner
import ./schedule { Trays }
import ./state { database, State }
import ./views { BatchView, PlanView }

pub fn add_routes(edit router: http.Router<Text>) {
  router.write("POST /batches", add)
  router.read("GET /batches/:id", show)
}

fn view(state: State, id: Str) -> BatchView {
  views.show_batch(id, error.found(state.batches.get(id)))
}

data NewBatch is Json { recipe: Name, trays: Trays, plan: PlanView }

fn add(caller: SignedIn<Text>, request: Request, new: NewBatch) -> Response {
  plan = views.read_plan(new.plan)
  database.write(request, caller, (state, tx) => {
    id = planner.add_batch(edit state, edit tx, new.recipe, new.trays, plan)
    Created(view(state, id)).respond()
  })
}

fn show(_: SignedIn<Text>, request: Request, id: Str) -> BatchView {
  database.read(request, state => view(state, id))
}
