// The routes for recipes and their proofing limits.
import error
import json { Json }
import server/http { Request, Response, SignedIn, Staff }
import server/verbs { Verbs }
import ./api { Listing, Paging }
import ./kitchen { Minutes, Recipe }
import ./queries
import ./state { database }

pub fn add_routes(edit router: http.Router<Text>) {
  router.read("GET /recipes", list)
  router.write("PUT /recipes/:name", set)
}

// The routes above that take a query. src/queries.stet refuses any other query name.
pub const route_queries: List<queries.RouteQuery> = [queries.of<Paging>("/recipes")]

data Limits is Json { min_proof_minutes: Minutes, max_proof_minutes: Minutes }
data RecipeView is Json { name: Text, min_proof_minutes: Int, max_proof_minutes: Int }

fn view(name: Str, recipe: Recipe) -> RecipeView {
  RecipeView { name, min_proof_minutes: recipe.min_proof, max_proof_minutes: recipe.max_proof }
}

fn list(_: SignedIn<Text>, request: Request, paging: Paging) -> Listing<RecipeView> {
  database.read(request, state => {
    api.listing(state.recipes.all().page(paging.from, paging.limit, (name, row) => view(name, row)))
  })
}

fn set(lead: Staff<Text>, request: Request, name: Str, limits: Limits) -> Response {
  valid_name = api.valid_name(name)
  (min_proof, max_proof) = (limits.min_proof_minutes, limits.max_proof_minutes)
  error.check(
    min_proof <= max_proof and max_proof > 0,
    "max_proof_minutes must be at least 1, and at least min_proof_minutes",
  )

  recipe = Recipe { min_proof, max_proof }
  database.write(request, lead, (state, _) => {
    state.recipes.put(valid_name, recipe)
    http.json_of(200, view(name, recipe))
  })
}
